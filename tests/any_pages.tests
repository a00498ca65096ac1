// Generated pages and edits for `apply`. Each answer is either known, or checked by a plain reader
// that shares no code with the package.
import cleancopy { Document, Update }
import ../demo/simple_html
import ./helpers/calls { updated }
import ./helpers/formats { quoted }
import ./helpers/keystrokes { Keystrokes, Typable, edited_by }

// With so few parts, words repeat and edits often land on a tag or an escape.
table Part      | source: Str | text: Str {
  a             | "a"         | "a"
  cat           | "cat"       | "cat"
  accented      | "é"         | "é"
  accent        | "\u{301}"   | "\u{301}"
  han           | "猫"        | "猫"
  half_flag     | "🇫"         | "🇫"
  emoji         | "👩"        | "👩"
  joiner        | "\u{200d}"  | "\u{200d}"
  comma         | ","         | ","
  gap           | "\u{2003}"  | "\u{2003}"
  escaped       | "&eacute;"  | "é"
  ampersand     | "&amp;"     | "&"
  two_letters   | "&fjlig;"   | "fj"
  f             | "f"         | "f"
  line_break    | "<br>"      | "\n"
  bold          | "<b>"       | ""
  end_bold      | "</b>"      | ""
  picture       | "<img>"     | ""
  // An edit next to one of these may have to be refused.
  space         | " "         | " "
  spaces        | "\n\t"      | " "
  end_paragraph | "</p>"      | "\n"
}

pub Part is Typable {
  fn typed(self) -> Text { @text }
}

type SafePart = Part where it is not (:space | :spaces | :end_paragraph)

// A page's text, and its tags other than `<br>`.
fn plainly_read(page: Str) -> (Text, List<Text>) {
  var text = "", tags = List<Text>(), rest = page, skips_spaces = false
  while rest.chars.first() is some(c) {
    if c is ' ' | '\n' | '\t' {
      if not skips_spaces { text.add(" ") }
      skips_spaces = true
      rest = rest[1..]
    } else if c is '<' | '&' {
      part = Part.all.first_where(part => rest.starts_with(part.source)) else panic("stray {c}")
      text.add(part.text)
      if c == '<' and part != :line_break { tags.push(part.source) }
      skips_spaces = part.text == "\n"
      rest = rest[part.source.size..]
    } else {
      text.push_char(c)
      skips_spaces = false
      rest = rest[c.utf8_size()..]
    }
  }

  (text, tags)
}

fn expect_faithful(page: Str, edited: Str, update: Update) {
  (text, tags) = plainly_read(update.text)
  expect text == edited and tags == plainly_read(page).1

  // An editor that makes the edits from last to first gets the same text.
  var bytes = copy page.bytes
  for change in reverse update.edits {
    expect not page[change.span.start..change.span.end].contains("b>")
    bytes = concat([bytes[..change.span.start], change.text, bytes[change.span.end..]])
  }

  expect bytes == update.text.bytes
}

test "an edit is carried back exactly, or refused" (
  parts: List<Part>,
  strokes: List<Keystrokes<Part>>,
) {
  page = parts.map(part => part.source).join("")
  document = Document(page, simple_html.format)
  expect document.view() == plainly_read(page).0

  edited = edited_by(document.view(), strokes.first_items(4))
  update = document.apply(edited) catch refusal {
    removed = document.view()[refusal.view.start..refusal.view.end]
    expect removed != edited[refusal.edited.start..refusal.edited.end]
    expect refusal.original.end <= page.size
    return
  }

  expect_faithful(page, edited, update)
}

test "an edit that the format can hold is never refused" (
  parts: List<SafePart>,
  strokes: List<Keystrokes<Part>>,
) {
  page = parts.map(part => part.source).join("")
  document = Document(page, simple_html.format)
  edited = edited_by(document.view(), strokes).replace(" ", Part.gap.text)
  expect_faithful(page, edited, document.apply(edited))
}

test "a view can be replaced by any other" (parts: List<SafePart>, others: List<SafePart>) {
  page = parts.map(part => part.source).join("")
  edited = others.map(part => part.text).join("")
  expect_faithful(page, edited, Document(page, simple_html.format).apply(edited))
}

fn in_quotes(text: Str) -> Text {
  "\"" + text.replace(`\`, `\\`).replace("\"", `\"`).replace("\n", `\n`) + "\""
}

// Here each text has only one spelling, so the whole answer is known.
test "any text can be edited into any other" (start: Text, was: Text, now: Text, end: Text) {
  edited = (start + now + end).replace("\t", "\r\n")
  original = in_quotes((start + was + end).replace("\t", "\r\n"))
  expect updated(original, quoted, edited) == in_quotes(edited)
}

// What happens to one word of a page.
type Fate = kept | respelled | extended | followed
data Word { is_bold: Bool, is_wrapped: Bool, fate: Fate }

test "fixing some words changes nothing else" (words: List<Word>) {
  var page = "", edited = "", expected = ""
  for index, word in words {
    fixed = match word.fate {
      :kept | :followed => "teh"
      :respelled => "the"
      :extended => "tehs"
    }

    (open, close) = if word.is_bold { ("<b>", "</b>") } else { ("", "") }
    space = if word.is_wrapped { "\n  " } else { " " }
    extra = if word.fate is :followed { ", and" } else { "" }
    page.add("{open}&#233;{index}teh{close}{space}")
    expected.add("{open}&#233;{index}{fixed}{close}{extra}{space}")
    edited.add("é{index}{fixed}{extra} ")
  }

  expect Document(page, simple_html.format).apply(edited).text == expected
}

test "deleting some words leaves the others with their tags and escapes" (are_kept: List<Bool>) {
  var page = "", edited = "", survivors = List<Text>()
  for index, is_kept in are_kept {
    source = "<a id={index}>&#233;{index}</a>"
    page.add("{source} ")
    if is_kept {
      edited.add("é{index} ")
      survivors.push(source)
    }
  }

  text = Document(page, simple_html.format).apply(edited).text
  expect survivors.all(source => text.contains(source))
}

table Casing | article: Str | pronoun: Str | noun: Str {
  lower      | "the"        | "i"          | "été"
  title      | "The"        | "I"          | "Été"
  upper      | "THE"        | "I"          | "ÉTÉ"
}

type Speech = article | pronoun | noun
data Recased { speech: Speech, was: Casing, now: Casing, has_period: Bool }

fn Recased.text(self, casing: Casing) -> Str {
  match @speech {
    :article => casing.article
    :pronoun => casing.pronoun
    :noun => casing.noun
  }
}

test "the case of any words can be changed, and each keeps its tags" (words: List<Recased>) {
  var page = "", edited = "", expected = ""
  for index, word in words {
    period = if word.has_period { "." } else { "" }
    page.add("<a id={index}>{word.text(word.was)}</a>{period}\n")
    expected.add("<a id={index}>{word.text(word.now)}</a>{period}\n")
    edited.add("{word.text(word.now)}{period} ")
  }

  expect Document(page, simple_html.format).apply(edited).text == expected
}

type Answer = yes | no
type Separator = Part where it is :comma | :ampersand | :space
type Answers = List<(Answer, Separator)>

fn sources(answers: Answers) -> Text {
  answers.map(((answer, separator)) => answer.name + separator.source).join("")
}

// It can't be told which copies of the words were replaced, but no more of them may be rewritten.
test "in repetitive text, an edit rewrites no more than it replaced" (
  start: Answers,
  was: Answers,
  now: Answers,
  end: Answers,
) {
  page = sources(start + was + end)
  edited = plainly_read(sources(start + now + end)).0
  update = Document(page, simple_html.format).apply(edited)
  removed = update.edits.map(change => page[change.span.start..change.span.end]).join("")
  expect plainly_read(removed.replace(" ", ",")).0.size <= plainly_read(sources(was)).0.size
}

test "any cells of a column can be changed" (cells: List<(Bool, Bool)>) {
  var page = "", edited = "", expected = ""
  for index, (was, now) in cells {
    page.add("<td id={index}><b>{was}</b></td>")
    expected.add("<td id={index}><b>{now}</b></td>")
    edited.add("{now}\n")
  }

  expect Document(page, simple_html.format).apply(edited).text == expected
}
