// Builds a page and an edit side by side, so that the whole answer is known.
import cleancopy { Fix, Span }

// A page, what's done to its view, and what should come of that.
pub data Job {
  page: Text = "",
  view: Text = "",
  edited: Text = "",
  expected: Text = "",
  fixes: List<Fix> = [],
  faulty: List<Fix> = [],
}

// `made` is the new source, or none if the change should be left out.
pub fn Job.add(edit self, source: Str, text: Str, edited: Str, made: Text?) {
  change = Fix { span: Span { start: @view.size, end: @view.size + text.size }, text: edited }
  if text != edited { @fixes.push(change) }
  if made is none { @faulty.push(change) }
  @page.add(source)
  @view.add(text)
  @edited.add(edited)
  @expected.add(made else source)
}

pub fn Job.keep(edit self, source: Str, text: Str) { @add(source, text, text, source) }
