// Small formats that the tests share.
import cleancopy { Format, Piece }
import ../../demo/simple_html

pub fn unescaped(text: Str, _before: Str) -> Text? { text }

// Marks bold text with `**`, and italic text with `*`. A star that follows a space can only open.
pub const stars = Format { split: split_stars, escape: escape_stars }

fn split_stars(text: Str) -> List<Piece> {
  var pieces = List<Piece>(), at = 0
  while at < text.size {
    rest = text[at..]
    piece: Piece = if rest.starts_with("*") {
      opens = at == 0 or text[at - 1] == ' '
      :hidden(rest[..rest.skip(0, "*")], if opens { :inline_start } else { :inline_end })
    } else {
      :shown(rest[..rest.find_or_end('*')])
    }

    at += piece.source().size
    pieces.push(piece)
  }

  pieces
}

fn escape_stars(text: Str, _before: Str) -> Text? {
  if text.has('*') { none } else { text }
}

// A string in quotes. It has the escapes \" \\ \n and \e, which is an ellipsis, and can't hold a
// tab.
pub const quoted = Format { split: split_quoted, escape: escape_quoted }

fn split_quoted(literal: Str) -> List<Piece> {
  var pieces = List<Piece>(), rest = literal
  while rest.chars.first() is some(c) {
    piece: Piece = if c == '"' {
      :hidden(rest[..1], if pieces.is_empty() { :block_start } else { :block_end })
    } else if c == '\\' {
      match rest.get(1) {
        some('n') => :decoded(rest[..2], "\n")
        some('e') => :decoded(rest[..2], "...")
        some('"' | '\\') => :decoded(rest[..2], rest[1..2])
        else => break
      }
    } else {
      :shown(rest[..c.utf8_size()])
    }

    rest = rest[piece.source().size..]
    pieces.push(piece)
  }

  pieces
}

fn escape_quoted(text: Str, _before: Str) -> Text? {
  if text.has('\t') { return none }
  text.replace(`\`, `\\`).replace(`"`, `\"`).replace("\n", `\n`)
}

// Shows the placeholder `$name` as `Ann`.
pub fn greeting(letter: Str) -> List<Piece> {
  (before, after) = letter.cut_text("$name")
  rest = after else return [:shown(letter)]
  [:shown(before), :locked("$name", "Ann"), :shown(rest)]
}

// The demo's format, except that it can't spell `é` or `“`.
pub const plain_html = Format { ..simple_html.format, escape: escape_plainly }

pub fn escape_plainly(text: Str, before: Str) -> Text? {
  if text.contains("é") or text.contains("“") { none } else { simple_html.escape(text, before) }
}

// Splits as the demo's format does, except that `<hr>` is a placeholder that shows as `Ann`.
pub fn split_with_placeholder(page: Str) -> List<Piece> {
  var pieces = simple_html.split(page)
  for edit piece in pieces {
    if piece is :hidden("<hr>", _) { piece = :locked("<hr>", "Ann") }
  }

  pieces
}
