// These tests run the real main on a simulated machine.
import server/scenarios { CommandResult, read_file, run_command, write_file }

fn with_tool(scene: fn()) { scenarios.run(main, autostart: false, scene) }

const not_a_name = "isn't a name of 2 to 10 English, Spanish or French letters"
const shared_name = "two people in this puzzle would be called"
const advice = " (give more names or try another seed)"

// Expects the options to be refused with nothing written, whether the sheet is printed or saved.
fn expect_refusal(options: Str, message: Str) {
  for sheet_option in ["", "--out sheet.svg"] {
    expect run_command("{options} {sheet_option} -k key.svg -r pairs.txt")
      == CommandResult { exit_code: 2, stderr: "family-tree: {message}\n" }

    for file in ["sheet.svg", "key.svg", "pairs.txt"] { expect read_file("{file}") is none }
  }
}

fn seed_on(page: Str) -> Text {
  (_, some(rest)) = page.cut_text(" · seed ") else panic("the page has no seed")
  rest.cut('<').0.cut(' ').0
}

// ---- Seeds

test "a seed gives the same sheet, printed or saved" with scenarios {
  with_tool(() => {
    printed = run_command("--seed 7 -g 4 -l hard")
    expect printed.exit_code == 0 and printed.stdout.starts_with("<svg ")
    expect run_command("--seed 7 -g 4 -l hard -o sheet.svg") == CommandResult {}
    expect read_file("sheet.svg") == printed.stdout
    expect run_command("--seed 8 -g 4 -l hard").stdout != printed.stdout
  })
}

test "a random sheet says how to make it again" with scenarios {
  with_tool(() => {
    first = run_command("").stdout
    expect run_command("--seed {seed_on(first)}").stdout == first
  })
}

// ---- Options and their defaults

test "a puzzle is medium, with three generations, unless it's asked otherwise" with scenarios {
  with_tool(() => {
    expect run_command("--seed 7") == run_command("--seed 7 --generations 3 --level medium")
  })
}

test "the paper is A4, unless it's asked otherwise" with scenarios {
  with_tool(() => {
    expect run_command("--seed 7 -k default.svg") == run_command("--seed 7 -k a4.svg --paper a4")
    expect read_file("default.svg") == read_file("a4.svg")
  })
}

test "the language is English, unless it's asked otherwise" with scenarios {
  with_tool(() => {
    expect run_command("-s 7 -l easy -k default.svg -r default.txt")
      == run_command("-s 7 -l easy -k en.svg -r en.txt --language en")
    expect read_file("default.svg") == read_file("en.svg")
    expect read_file("default.txt") == read_file("en.txt")
  })
}

test "the paper applies to the sheet, printed or saved, and to the key" with scenarios {
  with_tool(() => {
    (paper, size) =
      each(("a4", "width='210mm' height='297mm'"), ("letter", "width='8.5in' height='11in'"))
    recipe = each("--seed 7 --level easy", "-g 4 -l hard -s 312", "-g 4 -l hard -s 100082")
    expect run_command("{recipe} --paper {paper} --out sheet.svg --key key.svg") == CommandResult {}
    expect read_file("sheet.svg")?.contains(size) == true
    expect read_file("key.svg")?.contains(size) == true
    expect read_file("sheet.svg") == run_command("{recipe} -p {paper}").stdout
  })
}

test "for every option but the lists of names, the last wins" with scenarios {
  with_tool(() => {
    earlier = "-s 8 -g 4 -l hard -p letter --language fr -o a -k b -r c"
    later = "-s 7 -g 3 -l easy -p a4 --language en -o d -k e -r f"
    expect run_command("{earlier} {later}") == CommandResult {}
    expect run_command("-s 7 -l easy -o sheet.svg -k key.svg -r pairs.txt") == CommandResult {}
    for (first, last, alone) in [
      ("a", "d", "sheet.svg"),
      ("b", "e", "key.svg"),
      ("c", "f", "pairs.txt"),
    ] {
      expect read_file(first) is none and read_file(last) == read_file(alone)
    }
  })
}

test "a wrong option is refused" with scenarios {
  with_tool(() => {
    (options, named) = each(
      ("-g 2", "--generations"),
      ("-g 5", "--generations"),
      ("-l tricky", "--level"),
      ("--seed -1", "--seed"),
      ("--seed 4294967296", "--seed"),
      ("extra", "operands"),
    )
    result = run_command(options)
    expect result.exit_code == 2 and result.stdout == "" and result.stderr.contains(named)
  })
}

test "any other paper is refused, and nothing is written" with scenarios {
  with_tool(() => {
    paper = each("legal", "A4", "let")
    expect_refusal("--seed 7 --paper {paper}", "--paper has to be one of a4, letter (see --help)")
  })
}

test "any other language is refused, and nothing is written" with scenarios {
  with_tool(() => {
    language = each("de", "ES", "spanish", "e")
    expect_refusal(
      "--seed 7 --language {language}",
      "--language has to be one of en, es, fr (see --help)",
    )
  })
}

// ---- Outputs

test "the key is saved beside the same sheet" with scenarios {
  with_tool(() => {
    expect run_command("--seed 7 --key key.svg") == run_command("--seed 7")
    key_page = read_file("key.svg") else panic("no key")
    expect key_page.count("class='name'") == key_page.count("class='place'")
    expect key_page.count("class='step'") == key_page.count("class='place'")
  })
}

test "the relations are saved beside the same sheet" with scenarios {
  with_tool(() => {
    expect run_command("--seed 7 --relations pairs.txt") == run_command("--seed 7")
    expect read_file("pairs.txt")?.contains("'s cousin.\n") == true
  })
}

// Each file is named for its language, generations, level and seed.
const expected_relations = embed "../test/relations/"

test "the relations are listed in full, in each language and with a teacher's names"
    with scenarios {
  set_time_limit(120s)
  with_tool(() => {
    (file, options) = each(
      ("en-3-easy-7.txt", "-l easy -s 7 --paper letter"),
      ("es-3-easy-7.txt", "-g 3 -l easy -s 7 --language es --paper a4"),
      ("fr-3-easy-7.txt", "-g 3 -l easy -s 7 --language fr --paper a4"),
      ("es-3-hard-135.txt", "-g 3 -l hard -s 135 --language es --paper a4"),
      ("fr-4-hard-100082.txt", "-g 4 -l hard -s 100082 --language fr --paper letter"),
      ("es-4-hard-312.txt", "-g 4 -l hard -s 312 --language es --paper letter"),
      ("fr-4-medium-12.txt", "-g 4 -l medium -s 12 --language fr --paper a4"),
      ("own-en-3-easy-7.txt", "-l easy -s 7 --girls Ana,Marta --boys Juan"),
      (
        "joined-en-3-easy-7.txt",
        "-l easy -s 7 --girls Ana --boys Emile --girls Esmé,Olivia --boys JUAN",
      ),
      (
        "look-alike-en-3-easy-7.txt",
        "-s 8 -l hard --language fr --girls Grace,Zoé,Sara,Sarah,Esmé,SARA -s 7 -l easy --language en",
      ),
      (
        "own-es-3-easy-7.txt",
        "-l easy -s 7 --language es --boys 'Raúl, Juan, Íñigo, Al, Pedro, Iker, Mateo'",
      ),
      (
        "own-fr-3-medium-7.txt",
        "-s 7 --language fr --girls Hélène,Inès,Yvonne,Éloïse,Manon,Anaïs --boys Luc,Émile,Henri",
      ),
      (
        "own-en-4-hard-312.txt",
        "-g 4 -l hard -s 312 --paper letter "
          + "--girls Wilhelmina,Margarita,Guadalupe,Alexandra,Jo,Madeleine,Emmanuelle "
          + "--boys Maximilian,Mohammed,Guillermo,Alessandro,Christophe,Muhammad,Abdoulaye,"
          + "Sebastián,Al,Montgomery",
      ),
    )
    (_, listed) = expected_relations.first_where(((name, _)) => name == file) else panic("no list")
    expect run_command("{options} --out sheet.svg --key key.svg --relations /dev/stdout")
      == CommandResult { stdout: listed.utf8_lossy() }
  })
}

test "outputs replace what's there, in order, until one fails" with scenarios {
  with_tool(() => {
    for name in ["sheet.svg", "pairs.txt"] { write_file("{name}", "old") }
    expect run_command("--seed 7 -r pairs.txt -k missing/key.svg -o sheet.svg").exit_code == 1
    expect read_file("sheet.svg") == run_command("--seed 7").stdout
    expect read_file("pairs.txt") == "old"
  })
}

test "a sheet that can't be saved is reported" with scenarios {
  with_tool(() => {
    expect run_command("{each("", "--seed 7")} -o missing/sheet.svg") == CommandResult {
      exit_code: 1,
      stderr: "family-tree: \"missing/sheet.svg\": no such file or folder\n",
    }
  })
}

test "the key never replaces the sheet" with scenarios {
  with_tool(() => {
    expect run_command("--seed 7 -o page.svg --key ./page.svg") == CommandResult {
      exit_code: 2,
      stderr: "family-tree: ./page.svg is named for two outputs\n",
    }

    expect read_file("page.svg") == run_command("--seed 7").stdout
  })
}

test "the key never replaces the sheet on Letter paper either" with scenarios {
  with_tool(() => {
    expect run_command("--seed 7 --paper letter --out page.svg --key page.svg")
      == CommandResult { exit_code: 2, stderr: "family-tree: page.svg is named for two outputs\n" }

    expect read_file("page.svg") == run_command("--seed 7 --paper letter").stdout
  })
}

test "the relations never replace the sheet or the key" with scenarios {
  with_tool(() => {
    expect run_command("--seed 7 -o sheet.svg -k key.svg") == CommandResult {}
    name = each("sheet.svg", "key.svg")
    saved = read_file("{name}")
    expect run_command("--seed 7 -o sheet.svg -k key.svg -r {name}")
      == CommandResult { exit_code: 2, stderr: "family-tree: {name} is named for two outputs\n" }

    expect read_file("{name}") == saved
  })
}

// ---- A teacher's names that are accepted

test "with either option, the line with the seed ends in own names on both pages" with scenarios {
  with_tool(() => {
    option = each("--girls Ana", "--boys Juan", "--girls Esme")  // Esme is first already.
    (language, ending) = each(("en", "own names"), ("fr", "fr · own names"))
    expect run_command("-l easy -s 7 --language {language} {option} -o sheet.svg -k key.svg")
      == CommandResult {}
    for name in ["sheet.svg", "key.svg"] {
      expect read_file("{name}")?.contains(">3 generations · easy · seed 7 · {ending}<") == true
    }
  })
}

test "a second list is joined to the first" with scenarios {
  with_tool(() => {
    option = each("--girls", "--boys")
    expect run_command("--seed 7 {option} Ana {option} Marta")
      == run_command("--seed 7 {option} Ana,Marta")
    expect_refusal("--seed 7 {option} R2D2 {option} Marta", "{option}: R2D2 {not_a_name}")
  })
}

// A name on a command line. It may follow a comma, if the name before it is of the same sex.
data Typed { sex: Sex, follows_comma: Bool }
type Class = List<Typed> where 1 <= it.size <= 16

fn options_for(class: Class, spelled: [Text]) -> Text {
  var options = ""
  for at, typed in class {
    is_same_list = typed.follows_comma and at > 0 and class[at - 1].sex == typed.sex
    option = if typed.sex == :female { "--girls" } else { "--boys" }
    options.add(if is_same_list { ",{spelled[at]}" } else { " {option} {spelled[at]}" })
  }

  options
}

test "however names are typed, each is checked, and they're used in order until nobody is left" (
  class: Class,
  wrong: u8,
) with scenarios {
  set_time_limit(120s)
  with_tool(() => {
    spelled = List.filled_by(class.size, at => "Pupil{Char(u8(at) + 'A')}")

    // The puzzle's own names, with the first to be replaced at the end.
    var women: List<Text> = ["Ruth", "Olive", "Nora", "Grace", "Esme"]
    var men: List<Text> = ["Max", "Luis", "Emil", "Diego", "Arthur"]
    var expected = run_command("-l easy -s 7 -o sheet.svg -r /dev/stdout").stdout
    for at, typed in class {
      edit left = if typed.sex == :female { women } else { men }
      if left.pop() is some(name) { expected = expected.replace(name, spelled[at]) }
    }

    expect run_command("-l easy -s 7 -o sheet.svg -r /dev/stdout {options_for(class, spelled)}")
      == CommandResult { stdout: expected }

    var misspelled = copy spelled
    misspelled[wrong % class.size] = "R2D2"
    refused = run_command("-l easy -s 7 {options_for(class, misspelled)}")
    expect refused.exit_code == 2 and refused.stdout == "" and refused.stderr.contains("R2D2")
  })
}

test "with a seed, a name may be repeated if it goes unused, or given if it's replaced"
    with scenarios {
  with_tool(() => {
    expect run_command("-l easy -s 7 --girls Ana,Bea,Eva,Jo,Mia,ANA")
      == run_command("-l easy -s 7 --girls Ana,Bea,Eva,Jo,Mia")
    expect run_command("-l easy -s 7 --girls Grace,Esmé -o sheet.svg") == CommandResult {}
  })
}

test "without a seed, names always get a puzzle, and its seed makes it again" with scenarios {
  set_time_limit(120s)
  with_tool(() => {
    (recipe, girls, boys, runs) = each(
      ("", "Lucy,Emma,Grace", "Noah,Leo,Sam", 20),
      ("--generations 4 --level hard", "Zoe,Yasmin,Wendy", "Zack,Yusuf,Walter", 1),
    )
    options = "{recipe} --girls {girls} --boys {boys}"
    var seeds = Set<Text>()
    for _ in 0..runs {
      expect run_command("{options} -o sheet.svg -k key.svg -r pairs.txt") == CommandResult {}
      sheet_page = read_file("sheet.svg") else panic("no sheet")
      for list in [girls, boys] { expect sheet_page.contains(list.replace(",", ", ")) }

      seed = seed_on(sheet_page)
      seeds.add(seed)
      expect run_command("{options} -s {seed} -k again.svg -r again.txt")
        == CommandResult { stdout: sheet_page }
      expect read_file("again.svg") == read_file("key.svg")
      expect read_file("again.txt") == read_file("pairs.txt")
    }

    expect seeds.size > runs / 2  // It picks at random.
  })
}

// ---- A teacher's names that are refused

test "a wrong name is refused, even if it's unused, and nothing is written" with scenarios {
  with_tool(() => {
    (options, named) = each(
      ("--boys Juan,Christopher", "--boys: Christopher"),
      ("--girls Ana,,Marta", "--girls: \"\""),
      ("--girls ''", "--girls: \"\""),
      ("--level easy --boys Raúl,Juan,Iker,Al,Pedro,Mateo,R2D2", "--boys: R2D2"),
      ("--girls Ana --boys Björn", "--boys: \"Björn\""),
      ("--girls 'Ana María' --boys Juan", "--girls: \"Ana María\""),
      ("--girls -Ana", "--girls: -Ana"),
    )
    expect_refusal("--seed 7 {options}", "{named} {not_a_name}")
  })
}

// This puzzle has Esme, Grace, Nora, Olive and Ruth, and Arthur, Diego, Emil, Luis and Max.
test "names that would give two people the same one are refused" with scenarios {
  with_tool(() => {
    (options, option, ending) = each(
      ("--girls Ana,Ana", "--girls", "Ana"),
      ("--girls Alex --boys Alex", "--boys", "Alex"),
      ("--girls Nora", "--girls", "Nora{advice}"),
      ("--boys Nora", "--boys", "Nora{advice}"),
      ("--girls Ana,Max", "--girls", "Max{advice}"),
      ("--boys Al,Bo,Ed,Jo,ruth", "--boys", "ruth{advice}"),
      ("--girls Ana,Bea,LUIS", "--girls", "LUIS{advice}"),
      ("--girls Ana,Bea,Eva,Jo,EMIL", "--girls", "EMIL{advice}"),  // Emil is listed before her.
      ("--girls Esme --boys Esme", "--boys", "Esme"),  // She's given the name that she had.
      ("--girls Nora,Nora", "--girls", "Nora{advice}"),
      ("--girls Ana,Bea,Eva,Jo,Mia,Al --boys Al,Al", "--boys", "Al"),
      ("--girls Zoé,Zoe\u{301}", "--girls", "\"Zoé\""),
    )
    expect_refusal("-l easy -s 7 {options}", "{option}: {shared_name} {ending}")
  })
}

test "names that differ only in capitals or accents are refused" with scenarios {
  with_tool(() => {
    (options, option, ending) = each(
      ("--language es --girls Sofía", "--girls", "\"Sofía\"{advice}"),
      ("--level easy --girls RUTH", "--girls", "RUTH{advice}"),
      ("--level easy --girls Noël,Ana --boys NOEL", "--boys", "NOEL"),
      ("--girls Lætitia,Laetitia", "--girls", "\"Lætitia\""),
    )
    expect_refusal("--seed 7 {options}", "{option}: {shared_name} {ending}")
  })
}

test "without a seed, a name that's given twice is refused, even if it might go unused"
    with scenarios {
  with_tool(() => {
    eleven = "Ana,Bea,Cruz,Dora,Eva,Flor,Gema,Inés,Julia,Lola,Marta"
    (options, option, name) = each(
      ("--girls {eleven},Ines", "--girls", "Ines"),
      ("--girls {eleven} --boys MARTA", "--boys", "MARTA"),
      ("--boys {eleven} --boys Juan,Lóla", "--boys", "\"Lóla\""),
      ("--girls Ana,Ana", "--girls", "Ana"),
    )
    expect_refusal("--level easy {options}", "{option}: {shared_name} {name}")
  })
}
