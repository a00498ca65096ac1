// A format for everyday HTML, to copy and adapt. It isn't a full parser: it knows nothing of
// `<pre>`, and takes any tag that isn't listed here to be inline.

must only panic explicitly

import html
import ../cleancopy { Format, Piece }

pub const format = Format { split, escape }

// A paragraph is a line of the view, even if it's empty. Other blocks only end a line that has
// text.
const paragraphs: List<Text> = ["title", "h1", "h2", "h3", "h4", "h5", "h6", "p", "li", "td", "th"]
const containers: List<Text> = ["html", "head", "body", "div", "ul", "ol", "table", "tr"]

const spaces = ascii_set(" \t\r\n")
const text_ends = ascii_set("<& \t\r\n")
const name_ends = ascii_set("/> \t\r\n")
const entity_bytes = ascii_set_where(c => c.is_letter() or c.is_digit() or c == '#')

pub fn escape(text: Str, _before: Str) -> Text? {
  text.replace("&", "&amp;").replace("<", "&lt;").replace("\n", "<br>")
}

pub fn split(page: Str) -> List<Piece> {
  var pieces = List<Piece>(), rest = page, line_has_text = false
  while not rest.is_empty() {
    piece = first_piece(rest, line_has_text) else break
    if piece.text().size > 0 { line_has_text = piece is not :locked(_, _) }
    rest = rest[piece.source().size..]
    pieces.push(piece)
  }

  pieces
}

// Returns none at a tag that never ends.
fn first_piece(rest: Str, line_has_text: Bool) -> Piece? {
  require not rest.is_empty()

  if rest.starts_with("<!--") { return :hidden(try through(rest, "-->"), :other) }
  if rest[0] == '<' and rest.get(1) is some('a'..='z' | 'A'..='Z' | '/' | '!') {
    return tag(rest, line_has_text)
  }

  if spaces.has(rest[0]) { return :decoded(rest[..rest.skip(0, spaces)], " ") }
  if rest[0] == '&' {
    name_end = rest.skip(1, entity_bytes)
    entity = rest[..if rest.get(name_end) == ';' { name_end + 1 } else { name_end }]
    return :decoded(entity, html.unescape(entity))
  }

  :shown(rest[..1 + rest.bytes[1..].find_in_or_end(text_ends)])
}

fn tag(rest: Str, line_has_text: Bool) -> Piece? {
  source = try through_tag(rest)
  is_end = source.starts_with("</")
  name = first_name(source.trim_prefix(if is_end { "</" } else { "<" }))

  is_block = paragraphs.has(name) or containers.has(name)

  // A browser ignores the spaces at the start of a line.
  with_spaces = rest[..rest.skip(source.size, spaces)]
  match name {
    "script" | "style" if not is_end =>
      :hidden(try through_end_tag(rest, source.size, name), :other)
    _ if name.starts_with("!") => :hidden(source, :other)
    "br" => :decoded(with_spaces, "\n")
    "" | "hr" | "img" | "input" | "link" | "meta" => :hidden(source, :other)
    _ if paragraphs.has(name) and is_end => :locked(with_spaces, "\n")
    _ if is_block and line_has_text => :locked(with_spaces, "\n")
    _ if is_block => :hidden(with_spaces, if is_end { :block_end } else { :block_start })
    else => :hidden(source, if is_end { :inline_end } else { :inline_start })
  }
}

fn first_name(text: Str) -> Text { text[..text.find_in_or_end(name_ends)].lower_ascii() }

// A `>` doesn't end the tag if it's in a quoted value.
fn through_tag(rest: Str) -> Str? {
  from rest
  claim if result is some(source) { source.size > 0 and rest.is_boundary(source.size) }

  var quote: u8? = none, is_after_equals = false
  for at, byte in rest.bytes {
    if quote is some(open) {
      if byte == open { quote = none }
    } else if byte == '>' {
      return rest[..at + 1]
    } else if not spaces.has(byte) {
      if is_after_equals and byte is '"' | '\'' { quote = byte }
      is_after_equals = byte == '='
    }
  }

  none
}

fn through_end_tag(rest: Str, start: Size, name: Str) -> Str? {
  from rest
  claim if result is some(source) { source.size > 0 and rest.is_boundary(source.size) }

  for at in start..rest.size {
    if rest.bytes[at..].starts_with("</")
        and first_name(rest[at + 2..].first_bytes(name.size + 1)) == name {
      return rest[..at + (try through_tag(rest[at..])).size]
    }
  }

  none
}

fn through(rest: Str, end: Str) -> Str? {
  from rest

  rest[..(try rest.find_bytes(end)) + end.size]
}
