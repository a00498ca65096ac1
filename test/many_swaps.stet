// A 1 MB page with 10,000 swaps takes under 10 seconds by each call, however its words repeat, and
// even if none of the swaps can be made.
import cleancopy { Document, Fix, Span }
import random
import ../demo/simple_html

const count = 10_000
const time_limit = 10s

const filler = "today, and then tell all of those who come by here what you made of it."

// Two words, and their source before and after they trade places.
table Words | source: Str                        | swapped: Str {
  linked    | "<a href=r>report</a> annual"      | "annual <a href=r>report</a>"
  bold      | "<b>r&#101;port</b> <b>annual</b>" | "<b>annual</b> <b>r&#101;port</b>"
  crossing  | "<b>report</b> <i>annual</i>"      | "<b>report</b> <i>annual</i>"
}

// What follows each swap.
type Prose = numbered | same_paragraphs | one_line | few_words

data Job { page: Text = "", edited: Text = "", fixes: List<Fix> = [], expected: Text = "" }

fn Job.add(edit self, source: Str, edited: Str, expected: Str) {
  @page.add(source)
  @edited.add(edited)
  @expected.add(expected)
}

fn job(words: Words, prose: Prose) -> Job {
  var job = Job {}, rng = random.new(1)
  for number in 0..count {
    job.add("Read the ", "Read the ", "Read the ")

    start = job.edited.size
    job.add(words.source, "annual report", words.swapped)
    job.fixes.push(Fix { span: Span { start, end: job.edited.size }, text: "annual report" })

    rest = match prose {
      :numbered => " {number} {filler}"
      :few_words => List.filled_by(20, _ => " w{10 + rng.below(20)}").join("")
      else => " {filler}"
    }

    (end, end_text) = if prose is :one_line { (" ", " ") } else { ("</p><p>", "\n") }
    job.add(rest + end, rest + end_text, rest + end)
  }

  job
}

fn is_met(name: Str, expected: Str, call: fn() -> Text) -> Bool {
  start = Clock.monotonic()
  is_right = call() == expected
  taken = Clock.monotonic() - start
  Console.print("  {name} took {taken}. Right: {is_right}")
  taken < time_limit and is_right
}

fn main() -> u8 {
  var results = List<Bool>()
  for words in Words.all {
    for prose in Prose.all {
      Console.print("{words.name}, {prose.name}")
      work = job(words, prose)
      document = Document(work.page, simple_html.format)
      whole = if words is :crossing { "changes_markup" } else { work.expected[..] }
      results.extend([
        work.page.size >= 1_000_000,
        is_met("apply", whole, () => (document.apply(work.edited).text) catch refusal {
          "{refusal.reason.name}"
        }),
        is_met("apply_fixes", work.expected, () => document.apply_fixes(work.fixes).text),
        is_met("apply_partly", work.expected, () => document.apply_partly(work.edited).text),
      ])
    }
  }

  if results.has(false) { 1 } else { 0 }
}
