// Fixes the spelling of a web page, with a fixer that only knows about plain text.
import cleancopy { Document, Fix, Outcome, Span }
import ./simple_html

const page = """
  <h1>Teh caf&eacute;</h1>
  <p>We <a href="/recieve">recieve</a> fish &amp; chips
     <b>alot</b>, and our <i>cat</i> love it.</p>
  """

fn fix_spelling(text: Str) -> Text {
  text
    .replace("Teh", "The")
    .replace("recieve", "receive")
    .replace("alot", "a lot")
    .replace("cat love", "cats love")
}

fn show<Place>(title: Str, outcome: Outcome<Place>) {
  Console.print("\n{title}:\n{outcome.text}")
  for fix in outcome.left_out {
    Console.print("Left out at byte {fix.view.start} of the view: {fix.reason.message}")
  }
}

fn main() {
  document = Document(page, simple_html.format)
  Console.print("The view:\n{document.view()}")

  update = document.apply(fix_spelling(document.view()))
  Console.print("The page, after {update.edits.size} edits:\n{update.text}\n")

  // Joining the heading to the paragraph would lose a tag.
  _ = document.apply(document.view().replace_first("\n", ": ")) catch refusal {
    source = page[refusal.original.start..refusal.original.end]
    Console.print("Refused at {source.trim()}: {refusal.reason.message}")
  }

  // The spelling can still be fixed, without that change.
  joined = fix_spelling(document.view()).replace_first("\n", ": ")
  show("With the changes that can be made", document.apply_partly(joined))

  // A checker that knows its own fixes can hand them over. These two are for the same word.
  fixes = [
    Fix { span: Span { start: 0, end: 3 }, text: "The" },
    Fix { span: Span { start: 0, end: 3 }, text: "Ten" },
  ]

  show("With a checker's fixes", document.apply_fixes(fixes))
}
