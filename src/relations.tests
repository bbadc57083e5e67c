import ./samples

fn said(from: Int, to: Int) -> Text? {
  chains = shortest_chains(Kinship(samples.four_generations()), from)
  samples.in_english(try chains[to])
}

expect said(12, 13) == "second cousin" and said(7, 11) == "cousin's wife"
expect said(3, 5) == "sister-in-law's husband"
expect said(8, 11) == "wife's cousin's wife"

test "every pair is listed, both ways round" {
  lines = list(:en, samples.small_puzzle()).lines().filter(line => not line.is_empty())
  expect lines.size == 8 * 7
  expect lines.has("Fay is Ann's sister-in-law.") and lines.has("Gus is Hal's grandson.")
}
