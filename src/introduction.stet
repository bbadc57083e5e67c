// The wording of the paragraph that opens a sheet.
import ./language { Language }

// Returns the news of the baby, and the pupil's task.
pub fn wording(language: Language, baby: Str) -> (Text, Text) {
  match language {
    :en => (
      "{baby} has arrived!",
      "The whole family is at the party, and everything they say is true. Write one name in each "
        + "place on the tree. Only one way fits.",
    )
    :es => (
      "¡{baby} ya está aquí!",
      "Toda la familia está en la fiesta, y todo lo que dice es verdad. Escribe un nombre en cada "
        + "lugar del árbol. Solo hay una solución.",
    )
    :fr => (
      "{baby} est là\u{a0}!",
      "Toute la famille est à la fête, et tout ce qu'elle dit est vrai. Écris un prénom à chaque "
        + "place de l'arbre. Il n'y a qu'une solution.",
    )
  }
}

// "Écris" is measured with a small é, which keeps "de" on the first line for a baby such as Keiko.
// Every paragraph is wrapped that way, so this also decides where a line breaks around a teacher's
// name that has "Écris" in it.
pub fn as_measured(word: Str) -> Text { word.replace("Écris", "écris") }
