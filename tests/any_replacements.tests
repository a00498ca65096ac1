// Generated words in tags, which are replaced while the signs beside them come and go.
import ./helpers/calls { all_made, by_each_call, fix }

// With so few letters, two words often have some in common, or are as long as each other.
type Letter = a | b | c
data Word { first: Letter, others: List<Letter> }

table Sign | source: Str | text: Str {
  comma    | ","         | ","
  bracket  | "("         | "("
  quote    | "&quot;"    | "\""
  dash     | "—"         | "—"
}

data Signed { lead: List<Sign>, word: Word, trail: List<Sign> }

fn Word.text(self) -> Text {
  @first.name + @others.first_items(5).map(one => one.name).join("")
}

fn sources(signs: [Sign]) -> Text { signs.first_items(2).map(sign => sign.source).join("") }
fn texts(signs: [Sign]) -> Text { signs.first_items(2).map(sign => sign.text).join("") }
fn Signed.text(self) -> Text { texts(@lead) + @word.text() + texts(@trail) }

test "the tags that were around a word are around all of the one that replaces it" (
  was: Signed,
  now: Signed,
  has_typo: Bool,
) {
  start = if has_typo { "Teh" } else { "The" }
  page = "{start} {sources(was.lead)}<a><b>{was.word.text()}</b></a>{sources(was.trail)} end"
  for text in [
    by_each_call(page, "The {now.text()} end"),
    all_made(page, [fix(4, 4 + was.text().size, now.text())]),
  ] {
    (_, rest) = text.cut_text("<a><b>")
    inside = (rest else panic("no tag is lost")).cut_text("</b></a>").0
    expect inside.contains(now.word.text()) and not inside.has(' ')
  }
}
