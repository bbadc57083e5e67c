"""What a reader of each language knows before they pick up a page: its grammar and its stock phrases.

A pupil learns the kinship words from the sheet, and only a teacher has the dictionary at the end. In
every language a phrase is kept in English order, so "el padre de mi primo" is "primo's padre".
`sex_of` gives a word's sex.
"""
import re
import unicodedata


class English:
    code = "en"
    titles = "Fill In the Family Tree", "Answer Key"
    baby, baby_mark = ["Baby"] * 2, ["the baby"] * 2
    introduction = (
        "{} has arrived! The whole family is at the party, and everything they say is true. "
        "Write one name in each place on the tree. Only one way fits."
    )
    lists, colon, added_clue = ["Women and girls", "Men and boys"], ": ", "added clue"

    # pages.py reads a sheet by these rules, so a guide that says anything else may mislead a pupil.
    guide_lead = "What the words mean. "
    guide = (
        "Ovals are for women and girls, and boxes for men and boys. "
        "Brothers and sisters hang from their parents' double line, with the oldest on the left. "
        "“My aunt” means one of my aunts, and I may have others. "
        "“My aunt's son” means a son of one of my aunts. "
        "Where a definition has two words, the first is for an oval and the second for a box."
    )

    and_word, or_word = "and", "or"
    goes_in = "{} goes in {}."
    is_baby = ["The sheet names the baby, and marks the baby's place."] * 2
    only_empty = ["It's the only oval that's still empty.", "It's the only box that's still empty."]
    citation = r"(?:Remark|Added clue) (\d+)"
    remark_says = "Remark {} says {}."
    clue_says = "Added clue {} tells two matching branches apart: {}."
    neither = "Neither is placed yet, but among the empty places {} can only be in {}."
    partner = "{} (with {} in {})"
    follows = "{} is in {}, so {} is in {}"
    by_way_of = ", by way of {} in {}"
    taken = "{} is taken", "{} are taken"
    only_fits = "Only {} fits both.", "Only {} fits them all."

    def the(self, word, _sex_of):
        return f"the {word}"

    def remark(self, subject, phrase, _sex_of):
        return f"{subject} is my {phrase}"

    def statement(self, subject, owner, phrase, _sex_of):
        return f"{subject} is {owner}'s {phrase}"

    def read_remark(self, said):
        return re.fullmatch(r"(?:Baby )?(\w+) is my (.+)\.", said).groups()

    def routes(self, definition, _entries):
        if found := re.match(r"a sibling who .* your (left|right)$|a (\w+), ", definition):
            return [[found[1] or found[2]]]
        return [way.removeprefix("your ").split("'s ") for way in definition.split(", or ")]


class Romance:
    def remark(self, subject, phrase, sex_of):
        first, *rest = phrase.split("'s ")
        return self.join(subject, self.my(first, sex_of), rest, sex_of)

    def statement(self, subject, owner, phrase, sex_of):
        return self.join(subject, owner, phrase.split("'s "), sex_of)

    def join(self, subject, relative, words, sex_of):
        for word in words:
            relative = f"{self.the(word, sex_of)} {self.of(relative)}"
        return f"{subject} {self.verb} {relative}"

    def read_remark(self, said):
        subject, last, first = re.fullmatch(self.remark_pattern, said).groups()
        return subject, f"{first}'s {last}" if last else first

    def routes(self, definition, entries):
        """`entries` has the sheet's definitions, by their woman's word and their man's."""
        if definition in self.drawn:
            return [[self.drawn[definition]]]
        return [route for way in definition.split(self.or_else) for route in self.follow(way, entries)]

    def follow(self, way, entries, is_owner=False):
        """Takes only steps that name both sexes, in good grammar, by words that the sheet defines."""
        sex_of = {word: sex for pair in entries for sex, word in enumerate(pair)}
        for pair, definition in entries.items():
            yours, theirs = (
                f" {self.or_word} ".join(
                    self.of(form(word, sex_of)) if is_owner else form(word, sex_of) for word in pair
                )
                for form in [self.your, self.the]
            )
            if way == yours:
                return self.routes(definition, entries)
            if way.startswith(theirs + " "):
                starts = self.follow(way.removeprefix(theirs + " "), entries, is_owner=True)
                return [start + end for start in starts for end in self.routes(definition, entries)]
        raise AssertionError(f"a pupil can't follow '{way}'")


class Spanish(Romance):
    code = "es"
    titles = "El árbol genealógico", "Solución"
    baby, baby_mark = ["La bebé", "El bebé"], ["la bebé", "el bebé"]
    introduction = (
        "¡{} ya está aquí! Toda la familia está en la fiesta, y todo lo que dice es verdad. "
        "Escribe un nombre en cada lugar del árbol. Solo hay una solución."
    )
    lists, colon, added_clue = ["Mujeres y niñas", "Hombres y niños"], ": ", "pista añadida"
    guide_lead = "Qué significan las palabras. "
    guide = (
        "Los óvalos son para mujeres y niñas, y los rectángulos, para hombres y niños. "
        "Hermanas y hermanos cuelgan de la línea doble de su madre y su padre, de mayor a menor, "
        "de izquierda a derecha. «Mi tía» es una de mis tías, y puedo tener otras. "
        "Así, «el hijo de mi tía» es un hijo de una de mis tías, y puede ser uno de varios. "
        "Las palabras en negrita van primero en femenino (óvalo) y luego en masculino (rectángulo)."
    )
    drawn = {
        "una persona de la pareja a la que sube tu línea": "parent",
        "alguien que te tiene como madre o padre": "child",
        "otra persona con la misma madre y el mismo padre que tú": "sibling",
        "la persona unida a ti por una línea doble": "spouse",
        "una hermana o un hermano más a la izquierda que tú": "left",
        "una hermana o un hermano más a la derecha que tú": "right",
    }

    verb, and_word, or_word, or_else = "es", "y", "o", ", o bien "
    remark_pattern = r"(?:La bebé |El bebé )?(\w+) es (?:(?:el|la) (.+) de )?mi (.+)\."
    goes_in = "{} va en {}."
    is_baby = [f"La hoja da el nombre {whose} bebé y marca su lugar." for whose in ["de la", "del"]]
    only_empty = [f"Es el único {shape} que queda vacío." for shape in ["óvalo", "rectángulo"]]
    citation = r"(?:Según la frase|La pista añadida) (\d+)"
    remark_says = "Según la frase {}, {}."
    clue_says = "La pista añadida {} distingue dos ramas iguales: {}."
    neither = (
        "Ninguno de los dos nombres está colocado aún, pero entre los lugares vacíos {} solo puede "
        "estar en {}."
    )
    partner = "{} (con {} en {})"
    follows = "{} está en {}, así que {} está en {}"
    by_way_of = ", pasando por {} en {}"
    taken = "El lugar {} está ocupado", "Los lugares {} están ocupados"
    only_fits = "Solo el lugar {} cumple las dos frases.", "Solo el lugar {} cumple todas estas frases."

    def the(self, word, sex_of):
        return ["la ", "el "][sex_of[word]] + word

    def my(self, word, _sex_of):
        return f"mi {word}"

    def your(self, word, _sex_of):
        return f"tu {word}"

    def of(self, owner):
        return re.sub("^de el ", "del ", f"de {owner}")


def elided(text):
    """Changes a French phrase's first word if a vowel follows it. H and Y don't count as vowels."""
    first, rest = text.split(" ", 1)
    before_a_vowel = {"la": "l'", "le": "l'", "de": "d'", "ma": "mon ", "ta": "ton "}
    if first in before_a_vowel and unicodedata.normalize("NFD", rest)[0].lower() in "aeiouæœ":
        return before_a_vowel[first] + rest
    return text


class French(Romance):
    code = "fr"
    titles = "L'arbre généalogique", "Corrigé"
    baby, baby_mark = ["Bébé"] * 2, ["le bébé"] * 2
    introduction = (
        "{} est là ! Toute la famille est à la fête, et tout ce qu'elle dit est vrai. "
        "Écris un prénom à chaque place de l'arbre. Il n'y a qu'une solution."
    )
    lists, colon, added_clue = ["Femmes et filles", "Hommes et garçons"], " : ", "indice ajouté"
    guide_lead = "Le sens des mots. "
    guide = (
        "Les ovales sont pour les femmes et les filles, les rectangles pour les hommes et les garçons. "
        "Sœurs et frères sont sous la ligne double de leur mère et de leur père, par âge, avec la "
        "personne la plus âgée à gauche. « Ma tante » est une de mes tantes, et je peux en avoir "
        "d'autres. Ainsi, « le fils de ma tante » est un fils d'une de mes tantes, et il peut y en "
        "avoir plusieurs. Les mots en gras sont d'abord au féminin (ovale), puis au masculin (rectangle)."
    )
    drawn = {
        "une personne du couple vers lequel monte ta ligne": "parent",
        "une personne dont tu es la mère ou le père": "child",
        "une autre personne qui a la même mère et le même père que toi": "sibling",
        "la personne reliée à toi par une ligne double": "spouse",
        "une sœur ou un frère plus à gauche que toi": "left",
        "une sœur ou un frère plus à droite que toi": "right",
    }

    verb, and_word, or_word, or_else = "est", "et", "ou", ", ou bien "
    remark_pattern = r"(?:Bébé )?(\w+) est (?:(?:le |la |l')(.+) de )?(?:ma|mon) (.+)\."
    goes_in = "{} va en {}."
    is_baby = ["La feuille donne le prénom du bébé et marque sa place."] * 2
    only_empty = [f"C'est le seul {shape} encore vide." for shape in ["ovale", "rectangle"]]
    citation = r"(?:D'après la phrase|L'indice ajouté) (\d+)"
    remark_says = "D'après la phrase {}, {}."
    clue_says = "L'indice ajouté {} distingue deux branches identiques : {}."
    neither = (
        "Aucun des deux prénoms n'est encore placé, mais parmi les places vides, {} ne peut être "
        "qu'en {}."
    )
    partner = "{} (avec {} en {})"
    follows = "{} est en {}, donc {} est en {}"
    by_way_of = ", en passant par {} en {}"
    taken = "La place {} est prise", "Les places {} sont prises"
    only_fits = (
        "Seule la place {} convient aux deux phrases.",
        "Seule la place {} convient à toutes ces phrases.",
    )

    def the(self, word, sex_of):
        return elided(["la ", "le "][sex_of[word]] + word)

    def my(self, word, sex_of):
        return elided(["ma ", "mon "][sex_of[word]] + word)

    def your(self, word, sex_of):
        return elided(["ta ", "ton "][sex_of[word]] + word)

    def of(self, owner):
        return elided(re.sub("^de le ", "du ", f"de {owner}"))


LANGUAGES = {language.code: language for language in [English(), Spanish(), French()]}

# A sheet defines only the words that it uses, and the list of relations may use any.
DICTIONARY = {
    "mother, father": "parent",
    "daughter, son": "child",
    "sister, brother": "sibling",
    "wife, husband": "spouse",
    "grandmother, grandfather": "parent parent",
    "granddaughter, grandson": "child child",
    "aunt, uncle": "parent sibling, parent sibling spouse",
    "niece, nephew": "sibling child, spouse sibling child",
    "cousin": "parent sibling child",
    "mother-in-law, father-in-law": "spouse parent",
    "daughter-in-law, son-in-law": "child spouse",
    "sister-in-law, brother-in-law": "spouse sibling, sibling spouse",
    "great-grandmother, great-grandfather": "parent parent parent",
    "great-granddaughter, great-grandson": "child child child",
    "great-aunt, great-uncle": "parent parent sibling, parent parent sibling spouse",
    "great-niece, great-nephew": "sibling child child, spouse sibling child child",
    "second cousin": "parent parent sibling child child",
    "older sister, older brother": "left",
    "younger sister, younger brother": "right",
}
ENGLISH = {
    word: ([route.split() for route in routes.split(", ")], {sex} if "," in words else {0, 1})
    for words, routes in DICTIONARY.items()
    for sex, word in enumerate(words.split(", "))
}
