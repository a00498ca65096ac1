// A 1 MB page with 10,000 fixes, of which 1,000 change locked text and five fail otherwise, takes
// under 10 seconds by either call. So does one where a great many fixes are taken along.
import cleancopy { Document, Format, Outcome }
import ../demo/simple_html
import ../tests/helpers/formats { split_with_placeholder }
import ../tests/helpers/jobs { Job }
import ../tests/helpers/timing { is_met }

const sections = 1_000

const filler =
  " <b>caf&eacute;</b> is open &amp; warm, and we sell <i>fish</i> to all who come by\n  here at "

const filler_text = " café is open & warm, and we sell fish to all who come by here at "

// If the locked text isn't line breaks, the last fault is one. That's the slowest case, since a
// good line break is then left out too, and the other fixes are judged again.
fn job(locks_lines: Bool) -> Job {
  var job = Job {}
  for section in 0..sections {
    job.keep("<p>", "")
    for sentence in 0..9 {
      match (section, sentence) {
        (100 | 300 | 500, 4) => job.add("-", "-", " ", none)
        (700, 4) => job.add("< i>", "< i>", "<i>", none)
        (900, 4) => job.add("-", "-", if locks_lines { " " } else { "\n" }, none)
        (0, 4) => job.add(",", ",", "\n,", "<br>,")
        else => job.add("Teh", "Teh", "The", "The")
      }

      job.keep("{filler}{section} past {sentence}. ", "{filler_text}{section} past {sentence}. ")
    }

    job.keep("Yours sincerely, from ", "Yours sincerely, from ")
    if locks_lines { job.keep("<hr>", "Ann") } else { job.add("<hr>", "Ann", "Bob", none) }
    job.keep(".", ".")
    if locks_lines { job.add("</p>", "\n", " ", none) } else { job.keep("</p>", "\n") }
  }

  job
}

fn is_right<Place>(outcome: Outcome<Place>, expected: Str) -> Bool {
  locked = outcome.left_out.count(one => one.reason is :locked)
  others = outcome.left_out.count(one => one.reason is not (:locked | :may_be_move))
  outcome.text == expected and locked == sections and others == 5
}

// Each paragraph's typo is fixed, and a new word joins it to the next. So there's one
// long line, and every join takes all of the fixes with it.
fn takes_all_along() -> Bool {
  var job = Job {}
  for number in 0..30_000 {
    job.keep("<p>", "")
    job.add("Teh", "Teh", "The", none)
    job.keep(" shop has {number} in stock", " shop has {number} in stock")
    job.add("</p>", "\n", " and ", none)
  }

  document = Document(job.page, simple_html.format)
  Console.print("one long line")
  job.page.size >= 1_000_000 and is_met("apply_partly", () => {
    outcome = document.apply_partly(job.edited)
    outcome.text == job.page and outcome.left_out.count(one => one.reason is :taken_along) == 30_000
  })
}

fn main() -> u8 {
  var results = List<Bool>()
  for locks_lines in [true, false] {
    Console.print(if locks_lines { "locked line breaks" } else { "locked placeholders" })
    work = job(locks_lines)
    document = Document(work.page, Format { ..simple_html.format, split: split_with_placeholder })
    results.push(work.page.size >= 1_000_000 and work.fixes.size == 10_000)
    results.push(
      is_met("apply_fixes", () => is_right(document.apply_fixes(work.fixes), work.expected))
    )

    unbroken = work.expected.replace("<br>", "")
    results.push(
      is_met("apply_partly", () => is_right(document.apply_partly(work.edited), unbroken))
    )
  }

  results.push(takes_all_along())
  if results.has(false) { 1 } else { 0 }
}
