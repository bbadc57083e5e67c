// The command: reads the options, makes a puzzle, and prints or saves it.
import cli
import io
import ./grow { Generations }
import ./maker { Level, Recipe }
import ./sheet

// Makes a kinship puzzle: an SVG sheet with an empty family tree, and remarks that fill it in.
data Options {
  generations: Generations = 3,  // how many rows the tree has
  level: Level = :medium,        // how hard the puzzle is
  seed: u32?,                    // make the puzzle with this number, and not a random one
  out: cli.File?,                // save the sheet here, and don't print it
}

Options is cli.Cli {
  generations as "-g --generations", level as "-l --level", seed as "-s --seed", out as "-o --out"
}

// A random seed is short enough to copy from a printed sheet.
const random_seeds = 1_000_000

fn run(options: Options) {
  seed = options.seed else u32(Random.below(random_seeds))
  recipe = Recipe { seed, generations: options.generations, level: options.level }
  puzzle = maker.make(recipe)
  io.save_or_print(
    options.out?.path(),
    add => add(sheet.draw(recipe, puzzle.party, puzzle.remarks)),
  )
}

fn main() -> u8 {
  options = cli.read<Options>("family-tree") catch e { return cli.report(e) }
  run(options) catch e { return io.report(1, "family-tree: {e}") }

  0
}
