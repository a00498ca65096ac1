// Generated phrases in tags, to which words are added that could be taken for their own.
import ./helpers/calls { by_each_call }

type Word = the | report | vote

table Tags | open: Str | close: Str         | close_text: Str {
  link     | "<a>"     | "</a>"             | ""
  nested   | "<b><a>"  | "</a></b>"         | ""
  marked   | "<a>"     | "</a><sup>1</sup>" | "1"
}

fn phrase(words: [Word]) -> Text { words.first_items(3).map(word => "{word.name} ").join("") }

test "words that are added beside some tags stay out of them, whatever words they repeat" (
  lead: List<Word>,
  linked: (Word, List<Word>),
  trail: List<Word>,
  tags: Tags,
  before: List<Word>,
  after: List<Word>,
  has_typos: Bool,
) {
  // With typos around them, the new words are found by a search, and not as all that differs.
  typo = if has_typos { "Teh" } else { "The" }
  (start, end) = ("one two six {phrase(lead)}", " {phrase(trail)}ten red hats")
  inside = phrase(linked.1) + linked.0.name
  added = " {phrase(after)}".trim_end()
  text = by_each_call(
    "{typo} {start}{tags.open}{inside}{tags.close}{end} {typo}",
    "The {start}{phrase(before)}{inside}{added}{tags.close_text}{end} The",
  )

  // Any copy of the phrase will do.
  expect text.contains("{tags.open}{inside}</a>")
  expect tags is not :marked or text.contains("<sup>1</sup>")
}
