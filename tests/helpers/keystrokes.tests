// Generated edits to a view.

// Removes a few characters somewhere, and types a few parts there. Each test has its own parts.
pub data Keystrokes<Part> { at: u8, removed: u8, typed: List<Part> }

pub trait Typable { typed(self) -> Text }

pub fn edited_by<Part: Typable>(view: Str, strokes: [Keystrokes<Part>]) -> Text {
  var text: Text = view
  for stroke in strokes {
    typed = stroke.typed.first_items(3).map(part => part.typed()).join("")
    text = retyped(text, stroke.at, stroke.removed, typed)
  }

  text
}

fn retyped(text: Str, at: u8, removed: u8, typed: Str) -> Text {
  start = text.first_chars(Int(at) % (text.char_count() + 1))
  rest = text[start.size..]
  start + typed + rest[rest.first_chars(Int(removed) % 5).size..]
}
