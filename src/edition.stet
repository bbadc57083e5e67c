// The options that a puzzle's pages are drawn for.
import ./language { Language }
import ./maker { Recipe }
import ./page { Paper }

pub data Edition {
  recipe: Recipe,
  language: Language,
  paper: Paper,
  has_own_names: Bool,  // whether a teacher gave any names
}

// Returns the line with the seed. It's in English on every page, since it's what has to be typed.
pub fn Edition.seed_line(self) -> Text {
  var line = @recipe.text()
  if @language != :en { line.add(" · {@language.name}") }
  if @has_own_names { line.add(" · own names") }
  line
}
