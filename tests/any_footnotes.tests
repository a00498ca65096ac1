// Generated pages on which words come and go before footnote marks.
import cleancopy { Fix }
import ./helpers/calls { all_made, by_each_call, fix }

// Some of these are like each other, or end as a mark does.
table Word | text: Str {
  short    | "up"
  article  | "the"
  longer   | "rose"
  alike    | "roses"
  owner    | "Ann’s"
  price    | "$50"
  year     | "2021"
  unspaced | "报告"
}

table Mark | source: Str                            | text: Str {
  plain    | "<sup>1</sup>"                         | "1"
  linked   | "<sup><a href=n>21</a></sup>"          | "21"
  escaped  | "<sup>&#55;</sup>"                     | "7"
  double   | "<sup>3</sup><sup><img><b>4</b></sup>" | "34"
}

// What follows the mark, where a typo is fixed too.
table Ending | source: Str | text: Str {
  space      | " "         | " "
  article    | " the "     | " the "
  paragraph  | ".</p><p>"  | ".\n"
  typo       | " teh "     | " teh "
}

data Clause { kept: List<Word>, gone: List<Word>, added: List<Word>, mark: Mark, ending: Ending }

fn phrase(words: [Word]) -> Text { words.first_items(3).map(word => " {word.text}").join("") }

test "whatever words come or go before a mark, it stays in its tags, alone" (
  clauses: List<Clause>,
) {
  var page = "", view = "", edited = "", expected = "", fixes = List<Fix>()
  for index, Clause { kept, gone, added, mark, ending } in clauses.first_items(6) {
    // These words are the clause's own, and outnumber the rest, so none is taken to have moved
    // here.
    lead = List.filled_by(12, i => "w{i}c{index}x").join(" ") + phrase(kept)
    (was, now) = (phrase(gone), phrase(added))
    start = view.size + lead.size
    fixes.push(fix(start, start + was.size, now))
    page.add("{lead}{was}{mark.source}{ending.source}")
    view.add("{lead}{was}{mark.text}{ending.text}")
    edited.add("{lead}{now}{mark.text}{ending.text}")
    expected.add("{lead}{now}{mark.source}{ending.source}")
  }

  expect by_each_call(page, edited.replace("teh", "the")) == expected.replace("teh", "the")
  expect all_made(page, fixes) == expected
}
