// Generated pages of several blocks. Text has to stay in the block that it was in.
import cleancopy { Format, Piece }
import ../demo/simple_html
import ./formats { unescaped, updated }

// A block's end is locked in HTML. In this format it's hidden, and a plain line break follows it.
fn split_brackets(original: Str) -> List<Piece> {
  var pieces = List<Piece>()
  for at, byte in original.bytes {
    source = original[at..at + 1]
    pieces.push(match byte {
      '[' => :hidden(source, :block_start)
      ']' => :hidden(source, :block_end)
      else => :shown(source)
    })
  }

  pieces
}

table Syntax | open: Str | close: Str | line_break: Str {
  html       | "<p>"     | "</p>"     | "<br>"
  brackets   | "["       | "]\n"      | "\n"
}

fn Syntax.format(self) -> Format {
  match self {
    :html => simple_html.format
    :brackets => Format { split: split_brackets, escape: unescaped }
  }
}

fn Syntax.page(self, blocks: [Text]) -> Text {
  blocks.map(block => "{@open}{block.replace("\n", @line_break)}{@close}").join("")
}

fn Syntax.updated(self, blocks: [Text], edited: [Text]) -> Text {
  updated(@page(blocks), @format(), edited.map(block => "{block}\n").join(""))
}

// Short lines like these are the ones that can be taken for one another.
table Cell | text: Str {
  yes      | "yes"
  no       | "no"
  number   | "10"
  phrase   | "not yet"
  dash     | "-"
  empty    | ""
}

// A change to the lines inside one block. Each # stands for the block's number. A line that's added
// between two blocks could be meant for either, so the new one is in the middle.
table Fate      | was: Str        | now: Str {
  first_deleted | "old#\nkept#"   | "kept#"
  last_deleted  | "kept#\nold#"   | "kept#"
  added         | "top#\nend#"    | "top#\nnew#\nend#"
  joined        | "left#\nright#" | "left# right#"
  split         | "left# right#"  | "left#\nright#"
  respelled     | "teh#\nkept#"   | "the#\nkept#"
}

test "lines can come and go inside blocks, and the blocks between them are left alone" (
  syntax: Syntax,
  sections: List<(Fate, List<Cell>)>,
) {
  var blocks = List<Text>(), edited = List<Text>()
  for index, (fate, cells) in sections {
    // Two deletions with a block's end between them can be refused, unless there's a word there
    // too.
    var untouched: List<Text> = cells.map(cell => cell.text)
    untouched.push("total")
    blocks.append([fate.was.replace("#", "{index}")] + untouched)
    edited.append([fate.now.replace("#", "{index}")] + untouched)
  }

  expect syntax.updated(blocks, edited) == syntax.page(edited)
}
