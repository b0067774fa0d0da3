import ./fixtures { small_survey }

fn split(text: Str) -> List<Text> {
  survey = small_survey()
  parse(text, survey).map(sentence => sentence.source(survey))
}

expect split("").is_empty()

expect split("It was 4.2 ft. deep. Was it? [highest] it was!")
  == ["It was 4.2 ft. deep. ", "Was it? ", "[highest] it was!"]

expect split("Dr. Oh saw No. 4 (e.g. Tuesday.) Good")
  == ["Dr. Oh saw No. 4 (e.g. Tuesday.) ", "Good"]

expect split("A list\n\nof things") == ["A list\n\n", "of things"]

test "only a citation's name makes a citation" {
  [sentence] =
    parse("[sic] [[highest]] [GP-9, Oct 5] [lowest", small_survey()) else panic("there's one")
  expect sentence.cites().map(cite => cite.citation) == [:figure(:highest, :quarter)]
}

const fragments: List<Text> = [
  "[highest]", "[GP-1, Oct 5]", "[", "]", ". ", ".", "\n", " ", "É", "a", "No", ")",
]

test "what's typed comes back exactly" (choices: List<u8>) {
  text = choices.map(choice => fragments[choice % fragments.size]).join("")
  expect split(text).join("") == text
}
