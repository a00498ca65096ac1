// Generated pages with swaps, whose answers are built from README.md's rules under "Two words that
// trade places".
import cleancopy { Document, Refusal }
import unicode
import ../demo/simple_html
import ./helpers/jobs { Job }

// Each copy gets its own number in place of `#`. `capital` is its source once its first letter is
// one.
table Word | source: Str          | text: Str | capital: Str {
  short    | "a#"                 | "a#"      | "A#"
  longer   | "a#n"                | "a#n"     | "A#n"
  form     | "form#"              | "form#"   | "Form#"
  alike    | "fr&#111;m#"         | "from#"   | "Fr&#111;m#"
  accented | "&eacute;t&eacute;#" | "été#"    | "Ét&eacute;#"
  owner    | "cat#&rsquo;s"       | "cat#’s"  | "Cat#&rsquo;s"
  other    | "dog#’s"             | "dog#’s"  | "Dog#’s"
}

table Own | open: Str | close: Str {
  bare    | ""        | ""
  bold    | "<b>"     | "</b>"
  nested  | "<b><i>"  | "</i></b>"
  link    | "<a>"     | "</a>"
}

// What's between the two words and the word on each side. Some have tags around both words.
table Setting | lead: Str    | lead_text: Str | trail: Str    | trail_text: Str {
  spaces      | " "          | " "            | "\n  "        | " "
  shared      | " <u>"       | " "            | "</u> "       | " "
  wider       | "<u> <b>"    | " "            | "</b> </u>"   | " "
  quoted      | " <u>\""     | " \""          | "</u>\", "    | "\", "
  hyphens     | "-"          | "-"            | "<img>-"      | "-"
  line_start  | "<br><u>"    | "\n"           | "</u> "       | " "
  line_end    | " "          | " "            | ".</p><p>"    | ".\n"
  whole_line  | "</p><p><u>" | "\n"           | "</u></p><p>" | "\n"
}

data Placed { word: Word, own: Own, is_recased: Bool }
data Swap { first: Placed, second: Placed, setting: Setting, has_typo: Bool }

fn numbered(word: Str, number: Size) -> Text {
  (start, rest) = word.cut_last('#')
  "{start}{number}{rest else panic("each word has a #")}"
}

fn Placed.source(self, number: Size, is_edited: Bool) -> Text {
  @own.open
    + numbered(if is_edited and @is_recased { @word.capital } else { @word.source }, number)
    + @own.close
}

fn Placed.text(self, number: Size, is_edited: Bool) -> Text {
  text = numbered(@word.text, number)
  initial = text.first_chars(1)
  if is_edited and @is_recased { unicode.upper(initial) + text[initial.size..] } else { text }
}

fn job_for(swaps: [Swap]) -> Job {
  var job = Job {}
  for i, swap in swaps {
    (a, b, setting) = (swap.first, swap.second, swap.setting)
    job.keep("left{i}{setting.lead}", "left{i}{setting.lead_text}")

    keeps_order = a.own == b.own or a.own is :bare or b.own is :bare
    job.add(
      "{a.source(i, false)} {b.source(i, false)}",
      "{a.text(i, false)} {b.text(i, false)}",
      "{b.text(i, true)} {a.text(i, true)}",
      if keeps_order { "{b.source(i, true)} {a.source(i, true)}" } else { none },
    )

    job.keep(setting.trail, setting.trail_text)
    if swap.has_typo {
      job.keep("right{i} ", "right{i} ")
      job.add("teh", "teh", "the", "the")
      job.keep(" ", " ")
    }
  }

  job.keep("last words", "last words")
  job
}

test "each swap moves its words with their tags and escapes, unless the tags would cross" (
  swaps: List<Swap>,
  has_bad_space: Bool,
) {
  var job = job_for(swaps.filter(swap => swap.first.word != swap.second.word))
  if has_bad_space { job.add("", "", "  ", none) }

  document = Document(job.page, simple_html.format)
  (fixed, partly) = (document.apply_fixes(job.fixes), document.apply_partly(job.edited))
  faulty = job.faulty.map(one => one.span)
  expect fixed.text == job.expected and fixed.left_out.map(one => one.view) == faulty
  expect partly.text == job.expected and partly.left_out.map(one => one.view) == faulty
  if faulty.is_empty() {
    expect document.apply(job.edited).text == job.expected
  } else {
    expect document.apply(job.edited) fails Refusal(refusal) and refusal.view == faulty[0]
  }
}

type Color = red | green | blue

test "an edit that's all swaps is read so, however its words repeat" (
  rows: List<(Color, Color, Color)>,
) {
  var job = Job {}
  for i, (first, second, next) in rows {
    (a, b, link) = (first.name, second.name, "<a id={i}>{first.name}</a>")
    if first != second {
      job.add("{link} {b} ", "{a} {b} ", "{b} {a} ", "{b} {link} ")
    }

    job.keep("{next.name} ", "{next.name} ")
  }

  expect Document(job.page, simple_html.format).apply(job.edited).text == job.expected
}
