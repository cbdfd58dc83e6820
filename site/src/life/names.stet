// There are just enough names for every minotaur to have his own.

const beginnings: List<Text> = [
  "Aster", "Bas", "Cleob", "Dam", "Eub", "Glauc", "Hil", "Isid",
  "Leand", "Melan", "Nest", "Olymp", "Phil", "Soph", "Theod", "Xen",
]

const endings: List<Text> = ["ion", "os", "ias", "on", "ides", "eus"]

const epithets: List<Text> = [
  "Mild", "Patient", "Peckish", "Polite", "Hopeful", "Bashful", "Tidy", "Drowsy", "Earnest",
  "Gentle", "Trusting", "Obliging", "Wistful", "Modest", "Chatty", "Younger", "Elder", "Placid",
  "Punctual", "Kindly", "Vague", "Sensible", "Cheerful", "Meek", "Unhurried",
]

pub fn name_of(who: Size) -> Text {
  beginning = beginnings[who % beginnings.size]
  ending = endings[who / beginnings.size % endings.size]
  "{beginning}{ending} the {epithets[who % epithets.size]}"
}

expect name_of(0) == "Asterion the Mild"
expect Set.of(List.filled_by(2400, who => name_of(who))).size == 2400
