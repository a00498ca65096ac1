// A 1 MB page with 10,000 fixes, of which 1,000 change locked text and five fail otherwise, takes
// under 10 seconds by either call. So does one where a great many fixes are taken along.
import cleancopy { Document, Fix, Format, Outcome, Piece, Span }
import ../demo/simple_html
import ../tests/helpers/formats { split_with_placeholder }

const sections = 1_000
const time_limit = 10s

const filler =
  " <b>caf&eacute;</b> is open &amp; warm, and we sell <i>fish</i> to all who come by\n  here at "

const filler_text = " café is open & warm, and we sell fish to all who come by here at "

// A page, what's done to its view, and what should come of that.
data Job {
  page: Text = "",
  view: Text = "",
  edited: Text = "",
  fixes: List<Fix> = [],
  expected: Text = "",
}

fn Job.keep(edit self, source: Str, text: Str) {
  @page.add(source)
  @expected.add(source)
  @view.add(text)
  @edited.add(text)
}

fn Job.change(edit self, source: Str, text: Str, edited: Str, is_made: Bool) {
  @fixes.push(Fix { span: Span { start: @view.size, end: @view.size + text.size }, text: edited })
  @page.add(source)
  @expected.add(if is_made { edited.replace("\n", "<br>") } else { source })
  @view.add(text)
  @edited.add(edited)
}

// If the locked text isn't line breaks, the last fault is one. That's the slowest case, since a
// good line break is then left out too, and the other fixes are judged again.
fn job(locks_lines: Bool) -> Job {
  var job = Job {}
  for section in 0..sections {
    job.keep("<p>", "")
    for sentence in 0..9 {
      match (section, sentence) {
        (100 | 300 | 500, 4) => job.change("-", "-", " ", false)
        (700, 4) => job.change("< i>", "< i>", "<i>", false)
        (900, 4) => job.change("-", "-", if locks_lines { " " } else { "\n" }, false)
        (0, 4) => job.change(",", ",", "\n,", true)
        else => job.change("Teh", "Teh", "The", true)
      }

      job.keep("{filler}{section} past {sentence}. ", "{filler_text}{section} past {sentence}. ")
    }

    job.keep("Yours sincerely, from ", "Yours sincerely, from ")
    if locks_lines { job.keep("<hr>", "Ann") } else { job.change("<hr>", "Ann", "Bob", false) }
    job.keep(".", ".")
    if locks_lines { job.change("</p>", "\n", " ", false) } else { job.keep("</p>", "\n") }
  }

  job
}

fn is_met<Place>(name: Str, expected: Str, call: fn() -> Outcome<Place>) -> Bool {
  start = Clock.monotonic()
  outcome = call()
  taken = Clock.monotonic() - start
  locked = outcome.left_out.count(one => one.reason is :locked)
  others = outcome.left_out.count(one => one.reason is not (:locked | :may_be_move))
  is_right = outcome.text == expected
  Console.print("{name} took {taken}, for {locked} locked and {others} others. Right: {is_right}")
  taken < time_limit and locked == sections and others == 5 and is_right
}

// Each paragraph's typo is fixed, and a new word joins it to the next. So there's one
// long line, and every join takes all of the fixes with it.
fn takes_all_along() -> Bool {
  var job = Job {}
  for number in 0..30_000 {
    job.keep("<p>", "")
    job.change("Teh", "Teh", "The", false)
    job.keep(" shop has {number} in stock", " shop has {number} in stock")
    job.change("</p>", "\n", " and ", false)
  }

  document = Document(job.page, simple_html.format)
  start = Clock.monotonic()
  outcome = document.apply_partly(job.edited)
  taken = Clock.monotonic() - start
  along = outcome.left_out.count(one => one.reason is :taken_along)
  Console.print("apply_partly took {taken}, for {along} taken along")
  job.page.size >= 1_000_000 and taken < time_limit and along == 30_000 and outcome.text == job.page
}

fn main() -> u8 {
  var results = List<Bool>()
  for locks_lines in [true, false] {
    work = job(locks_lines)
    document = Document(work.page, Format { ..simple_html.format, split: split_with_placeholder })
    results.push(work.page.size >= 1_000_000 and work.fixes.size == 10_000)
    results.push(is_met("apply_fixes", work.expected, () => document.apply_fixes(work.fixes)))

    unbroken = work.expected.replace("<br>", "")
    results.push(is_met("apply_partly", unbroken, () => document.apply_partly(work.edited)))
  }

  results.push(takes_all_along())
  if results.has(false) { 1 } else { 0 }
}
