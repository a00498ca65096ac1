// Small formats and helpers that the tests share.
import cleancopy { Document, Fix, Format, Piece, Refusal, Span }
import ../demo/simple_html

pub fn span(start: Size, end: Size) -> Span { Span { start, end } }
pub fn fix(start: Size, end: Size, text: Str) -> Fix { Fix { span: span(start, end), text } }

pub fn updated(original: Str, format: Format, edited: Str) -> Text {
  Document(original, format).apply(edited).text
}

pub fn in_html(page: Str, edited: Str) -> Text { updated(page, simple_html.format, edited) }

pub fn refusal_in_html(page: Str, edited: Str) -> Refusal {
  _ = Document(page, simple_html.format).apply(edited) catch Refusal(refusal) { return refusal }
  panic("the edit wasn't refused")
}

// Removes a few characters somewhere in the text, and types some others there.
pub fn retyped(text: Str, at: u8, removed: u8, typed: Str) -> Text {
  start = text.first_chars(Int(at) % (text.char_count() + 1))
  rest = text[start.size..]
  start + typed + rest[rest.first_chars(Int(removed) % 5).size..]
}

pub fn unescaped(text: Str, _before: Str) -> Text? { text }

// Marks bold text with `**`, and italic text with `*`. A star that follows a space can only open.
pub const stars = Format { split: split_stars, escape: escape_stars }

fn split_stars(text: Str) -> List<Piece> {
  var pieces = List<Piece>(), at = 0
  while at < text.size {
    rest = text[at..]
    piece: Piece = if rest.starts_with("*") {
      opens = at == 0 or text[at - 1] == ' '
      :hidden(rest[..rest.skip(0, "*")], if opens { :inline_start } else { :inline_end })
    } else {
      :shown(rest[..rest.find_or_end('*')])
    }

    at += piece.source().size
    pieces.push(piece)
  }

  pieces
}

fn escape_stars(text: Str, _before: Str) -> Text? {
  if text.has('*') { none } else { text }
}

// A string in quotes. It has the escapes \" \\ \n and \e, which is an ellipsis, and can't hold a
// tab.
pub const quoted = Format { split: split_quoted, escape: escape_quoted }

fn split_quoted(literal: Str) -> List<Piece> {
  var pieces = List<Piece>(), rest = literal
  while rest.chars.first() is some(c) {
    piece: Piece = if c == '"' {
      :hidden(rest[..1], if pieces.is_empty() { :block_start } else { :block_end })
    } else if c == '\\' {
      match rest.get(1) {
        some('n') => :decoded(rest[..2], "\n")
        some('e') => :decoded(rest[..2], "...")
        some('"' | '\\') => :decoded(rest[..2], rest[1..2])
        else => break
      }
    } else {
      :shown(rest[..c.utf8_size()])
    }

    rest = rest[piece.source().size..]
    pieces.push(piece)
  }

  pieces
}

fn escape_quoted(text: Str, _before: Str) -> Text? {
  if text.has('\t') { return none }
  text.replace(`\`, `\\`).replace(`"`, `\"`).replace("\n", `\n`)
}
