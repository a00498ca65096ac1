// Short ways to write fixes, and to call the package.
import cleancopy { Document, Fix, Format, Outcome, Reason, Refusal, Span }
import ../../demo/simple_html
import ./formats { plain_html }

pub fn span(start: Size, end: Size) -> Span { Span { start, end } }
pub fn fix(start: Size, end: Size, text: Str) -> Fix { Fix { span: span(start, end), text } }

// The view with some fixes made, which are in order and don't overlap.
pub fn with_fixes(view: Str, fixes: [Fix]) -> Text {
  var text: Text = view
  for one in reverse fixes {
    text = text[..one.span.start] + one.text + text[one.span.end..]
  }

  text
}

pub fn updated(original: Str, format: Format, edited: Str) -> Text {
  Document(original, format).apply(edited).text
}

pub fn in_html(page: Str, edited: Str) -> Text { updated(page, simple_html.format, edited) }

pub fn refusal_in_html(page: Str, edited: Str) -> Refusal {
  _ = Document(page, simple_html.format).apply(edited) catch Refusal(refusal) { return refusal }
  panic("the edit wasn't refused")
}

// The updated original, when every fix should be made.
pub fn all_made(original: Str, fixes: [Fix], format: Format = simple_html.format) -> Text {
  outcome = Document(original, format).apply_fixes(fixes)
  expect outcome.left_out.is_empty()
  outcome.text
}

// The updated original, which all three calls should agree on.
pub fn by_each_call(original: Str, edited: Str, format: Format = simple_html.format) -> Text {
  document = Document(original, format)
  (text, outcome) = (document.apply(edited).text, document.apply_partly(edited))
  expect outcome.text == text and outcome.left_out.is_empty()
  expect all_made(original, [fix(0, document.view().size, edited)], format) == text
  text
}

// Its format can't spell `é` or `“`.
pub fn partly(page: Str, edited: Str) -> Outcome<Span> {
  Document(page, plain_html).apply_partly(edited)
}

pub fn reasons(outcome: Outcome<Span>) -> List<Reason> { outcome.left_out.map(one => one.reason) }
