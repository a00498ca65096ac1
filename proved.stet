// This file is only here for its proofs. The demo has one format, but here the format is a
// parameter, so the package's claims and guards are proved for any `split` and `escape`.
import ./cleancopy { Document, Edit, Fix, Format, Outcome, Span, Update }
import ./core/edits { is_edited }
import ./core/pieces { markup_of, source_of, view_of }

pub fn carry_back(original: Str, format: Format, edited: Str) -> Update {
  spec before = format.split(original)

  // The updated original is read whole, shows the edited view and has the same markup.
  claim if succeeds {
    after = format.split(result.text)
    source_of(after) == result.text.bytes
      and view_of(after) == edited.bytes
      and markup_of(after) == markup_of(before)
  }

  claim if succeeds { is_edited(original, result.edits, result.text) }

  // A view that comes back unchanged gives the original.
  claim if source_of(before) == original.bytes and view_of(before) == edited.bytes {
    succeeds and result.text == original
  }

  // No call runs forever, unless the format's own functions do.
  claim terminates

  Document(original, format).apply(edited)
}

pub fn make_fixes(original: Str, format: Format, fixes: [Fix]) -> Outcome<Size> {
  claim if succeeds {
    reads_back(original, format, result.text, result.edits, result.view)
  }

  claim terminates

  Document(original, format).apply_fixes(fixes)
}

pub fn carry_back_partly(original: Str, format: Format, edited: Str) -> Outcome<Span> {
  claim if succeeds {
    reads_back(original, format, result.text, result.edits, result.view)
  }

  claim terminates

  Document(original, format).apply_partly(edited)
}

// Whether the edits turn the original into `text`, which is read whole, shows `view` and has the
// same markup.
spec fn reads_back(original: Str, format: Format, text: Str, edits: [Edit], view: Str) -> Bool {
  after = format.split(text)
  is_edited(original, edits, text)
    and source_of(after) == text.bytes
    and view_of(after) == view.bytes
    and markup_of(after) == markup_of(format.split(original))
}
