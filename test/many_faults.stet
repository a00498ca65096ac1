// A 1 MB page of 10,000 paragraphs takes under 10 seconds by either call, when an editor has made
// the same bad change in each of them.
import cleancopy { Document, Fix, Outcome, Span }
import ../demo/simple_html
import ../tests/helpers/timing { is_met }

const count = 10_000

const line =
  "Read the annual report today, and then tell all of those who come by here what you made of it.\n"

// An editor puts `added` before each `sign`.
table Habit  | sign: Str | added: Str {
  line_ends  | "\n"      | "\r"
  two_spaces | "and"     | " "
}

fn is_right<Place>(outcome: Outcome<Place>, expected: Str) -> Bool {
  outcome.text == expected and outcome.left_out.size == count
}

fn main() -> u8 {
  paragraph = "<p>{line.trim_end()}</p>"
  page = paragraph.repeat(count - 1) + paragraph.replace("the annual", "teh annual")
  expected = paragraph.repeat(count)
  document = Document(page, simple_html.format)

  var results: List<Bool> = [page.size >= 1_000_000]
  for habit in Habit.all {
    Console.print(habit.name)
    edited = line.replace(habit.sign, habit.added + habit.sign).repeat(count)
    results.push(is_met("apply_partly", () => is_right(document.apply_partly(edited), expected)))

    offset = line.find_bytes(habit.sign) else panic("the line has each sign")
    var fixes: List<Fix> = List.filled_by(count, number => {
      at = number * line.size + offset
      Fix { span: Span { start: at, end: at }, text: habit.added }
    })

    typo = (count - 1) * line.size + "Read ".size
    fixes.push(Fix { span: Span { start: typo, end: typo + 3 }, text: "the" })
    results.push(is_met("apply_fixes", () => is_right(document.apply_fixes(fixes), expected)))
  }

  if results.has(false) { 1 } else { 0 }
}
