import ./family { Sex }
import ./names

test "a name is set smaller only if it's too wide, and no more than it has to be" {
  expect size_to_fit("Jo", 14, 59) == 14.0
  expect size_to_fit("Montgomery", 14, 92) == 14.0
  expect size_to_fit("Montgomery", 14, 59) == 9.7
  expect size_to_fit("ÆÆÆÆÆÆÆÆÆÆ", 14, 59) == 5.9
}

test "the program's names are never set smaller, under a face or in the narrowest place" {
  for name in names.of(each(Sex.all)) {
    expect size_to_fit(name, 12, 58) == 12.0 and size_to_fit(name, 14, 59) == 14.0
  }
}
