// A 1 MB page with 10,000 swaps takes under 10 seconds by each call, however its words repeat, and
// even if none of the swaps can be made.
import cleancopy { Document }
import random
import ../demo/simple_html
import ../tests/helpers/jobs { Job }
import ../tests/helpers/timing { is_met }

const count = 10_000

const filler = "today, and then tell all of those who come by here what you made of it."

// Two words, and their source before and after they trade places.
table Words | source: Str                        | swapped: Str {
  linked    | "<a href=r>report</a> annual"      | "annual <a href=r>report</a>"
  bold      | "<b>r&#101;port</b> <b>annual</b>" | "<b>annual</b> <b>r&#101;port</b>"
  crossing  | "<b>report</b> <i>annual</i>"      | "<b>report</b> <i>annual</i>"
}

// What follows each swap.
type Prose = numbered | same_paragraphs | one_line | few_words

fn job(words: Words, prose: Prose) -> Job {
  var job = Job {}, rng = random.new(1)
  for number in 0..count {
    job.keep("Read the ", "Read the ")
    job.add(words.source, "report annual", "annual report", words.swapped)

    rest = match prose {
      :numbered => " {number} {filler}"
      :few_words => List.filled_by(20, _ => " w{10 + rng.below(20)}").join("")
      else => " {filler}"
    }

    (end, end_text) = if prose is :one_line { (" ", " ") } else { ("</p><p>", "\n") }
    job.keep(rest + end, rest + end_text)
  }

  job
}

fn text_or_reason(document: Document, edited: Str) -> Text {
  update = document.apply(edited) catch refusal { return refusal.reason.name }
  update.text
}

fn main() -> u8 {
  var results = List<Bool>()
  for words in Words.all {
    for prose in Prose.all {
      Console.print("{words.name}, {prose.name}")
      work = job(words, prose)
      document = Document(work.page, simple_html.format)
      whole = if words is :crossing { "changes_markup" } else { work.expected[..] }
      results.extend([
        work.page.size >= 1_000_000,
        is_met("apply", () => text_or_reason(document, work.edited) == whole),
        is_met("apply_fixes", () => document.apply_fixes(work.fixes).text == work.expected),
        is_met("apply_partly", () => document.apply_partly(work.edited).text == work.expected),
      ])
    }
  }

  if results.has(false) { 1 } else { 0 }
}
