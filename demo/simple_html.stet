// A format for everyday HTML, to copy and adapt. It isn't a full parser: it knows nothing of
// `<pre>`, or of a `>` inside an attribute.

must only panic explicitly

import html
import ../cleancopy { Format, Piece }

pub const format = Format { split, escape }

// A paragraph is a line of the view, even if it's empty. Other blocks only end a line that has
// text.
const paragraphs: List<Text> = ["title", "h1", "h2", "h3", "h4", "h5", "h6", "p", "li", "td", "th"]
const containers: List<Text> = ["html", "head", "body", "div", "ul", "ol", "table", "tr"]

const spaces = ascii_set(" \t\r\n")
const text_ends = ascii_set("<& \t\r\n")
const name_bytes = ascii_set_where(c => c.is_letter() or c.is_digit() or c == '#')

fn escape(text: Str, _before: Str) -> Text? {
  text.replace("&", "&amp;").replace("<", "&lt;").replace("\n", "<br>")
}

fn split(page: Str) -> List<Piece> {
  var pieces = List<Piece>(), rest = page, line_has_text = false
  while not rest.is_empty() {
    piece = first_piece(rest, line_has_text) else break
    if piece.text().size > 0 { line_has_text = piece is not :locked(_, _) }
    rest = rest[piece.source().size..]
    pieces.push(piece)
  }

  pieces
}

// Returns none at a tag that never ends.
fn first_piece(rest: Str, line_has_text: Bool) -> Piece? {
  require not rest.is_empty()

  if rest.starts_with("<!--") { return :hidden(try through(rest, "-->"), :other) }
  if rest[0] == '<' and rest.get(1) is some('a'..='z' | 'A'..='Z' | '/' | '!') {
    return tag(rest, line_has_text)
  }

  if spaces.has(rest[0]) { return :decoded(rest[..rest.skip(0, spaces)], " ") }
  if rest[0] == '&' {
    name_end = rest.skip(1, name_bytes)
    entity = rest[..if rest.get(name_end) == ';' { name_end + 1 } else { name_end }]
    return :decoded(entity, html.unescape(entity))
  }

  :shown(rest[..1 + rest.bytes[1..].find_in_or_end(text_ends)])
}

fn tag(rest: Str, line_has_text: Bool) -> Piece? {
  source = try through(rest, ">")
  is_end = source.starts_with("</")
  inside = source.trim_prefix(if is_end { "</" } else { "<" })
  name = inside[..inside.skip(0, name_bytes)].lower_ascii()

  is_block = paragraphs.has(name) or containers.has(name)

  // A browser ignores the spaces at the start of a line.
  with_spaces = rest[..rest.skip(source.size, spaces)]
  match name {
    "script" | "style" => :hidden(try through(rest, "</{name}>"), :other)
    "br" => :decoded(with_spaces, "\n")
    "" | "hr" | "img" | "input" | "link" | "meta" => :hidden(source, :other)
    _ if paragraphs.has(name) and is_end => :locked(with_spaces, "\n")
    _ if is_block and line_has_text => :locked(with_spaces, "\n")
    _ if is_block => :hidden(with_spaces, if is_end { :block_end } else { :block_start })
    else => :hidden(source, if is_end { :inline_end } else { :inline_start })
  }
}

fn through(rest: Str, end: Str) -> Str? {
  from rest

  rest[..(try rest.find_bytes(end)) + end.size]
}
