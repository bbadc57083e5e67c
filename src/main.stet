// The command: reads the options, makes a puzzle, and prints or saves it.
import cli
import io
import ./edition { Edition }
import ./family { Sex }
import ./grow { Generations }
import ./key
import ./language { Language }
import ./maker { Level }
import ./own_names { NotAName, OwnNames, SharedName }
import ./page { Paper }
import ./relations
import ./sheet

// Makes a kinship puzzle: an SVG sheet with an empty family tree, and remarks that fill it in.
data Options {
  generations: Generations = 3,  // how many rows the tree has
  level: Level = :medium,        // how hard the puzzle is
  seed: u32?,                    // make the puzzle with this number, and not a random one
  paper: Paper = :a4,            // what the sheet and the key will be printed on
  language: Language = :en,      // English, Spanish or French, for the pages and the relations
  girls: List<cli.AnyText>,      // your own names for the women and girls, as in Ana,Marta
  boys: List<cli.AnyText>,       // your own names for the men and boys, as in Juan,Luc
  out: cli.File?,                // save the sheet here, and don't print it
  key: cli.File?,                // also save the answer key, as SVG
  relations: cli.File?,          // also save how each pair is related, as text
}

Options is cli.Cli {
  generations as "-g --generations",
  level as "-l --level",
  seed as "-s --seed",
  paper as "-p --paper",
  language as "--language",
  girls as "--girls NAMES",
  boys as "--boys NAMES",
  out as "-o --out",
  key as "-k --key",
  relations as "-r --relations"
}

table option_for(sex: Sex) -> LogLine {
  :female => "--girls"
  :male   => "--boys"
}

fn refusal(shared: SharedName) -> LogLine {
  clash: LogLine =
    "{option_for(shared.sex)}: two people in this puzzle would be called {shared.name}"
  if shared.is_kept { "{clash} (give more names or try another seed)" } else { clash }
}

fn names_in(lists: [cli.AnyText], sex: Sex) -> List<Text> {
  lists.flat_map(typed => own_names.parse(sex, typed.text()))
}

fn run(options: Options) {
  own = OwnNames { girls: names_in(options.girls, :female), boys: names_in(options.boys, :male) }
  (recipe, english) = own_names.make_puzzle(own, options.generations, options.level, options.seed)
  language = options.language
  puzzle = english.translated(language)
  edition = Edition { recipe, language, paper: options.paper, has_own_names: not own.is_empty() }

  var used = List<io.Stat>()
  write(options.out, sheet.draw(edition, puzzle.party, puzzle.remarks), edit used)
  if options.key is some(file) { write(file, key.draw(edition, puzzle), edit used) }
  if options.relations is some(file) { write(file, relations.list(language, puzzle), edit used) }
}

type SameFile { name: Text }

// Saves the text, or prints it if there's no file. It never writes to one of the `used` files,
// which are those that this run's earlier outputs went to.
fn write(file: cli.File?, text: Str, edit used: List<io.Stat>) {
  // A shell's `>` may have sent standard output to a file that an option names too.
  path: Path = file?.path() else "/dev/stdout"

  // Nothing can be lost in /dev/null, so any number of outputs may go there.
  if io.is_same_file(path, "/dev/null") { return }

  // A save puts a new file in the old one's place, but a stream still leads to the old one. So both
  // count as used.
  if io.stat(path) is some(existing) {
    if used.any(earlier => earlier.is_same_file(existing)) {
      fail SameFile { name: file?.text() else "standard output" }
    }

    used.push(existing)
  }

  io.save_or_print(file?.path(), add => add(text))
  if io.stat(path) is some(written) { used.push(written) }
}

fn main() -> u8 {
  options = cli.read<Options>("family-tree") catch e { return cli.report(e) }
  run(options) catch failure {
    return match failure {
      NotAName(bad) => io.report(
        2,
        "family-tree: {option_for(bad.sex)}: {bad.name} isn't a name of 2 to 10 English, Spanish or French letters",
      )
      SharedName(shared) => io.report(2, "family-tree: {refusal(shared)}")
      SameFile(same) => io.report(2, "family-tree: {same.name} is named for two outputs")
      io.Error(e) => io.report(1, "family-tree: {e}")
    }
  }

  0
}
