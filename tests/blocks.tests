// Generated pages of several blocks. Text has to stay in the block that it was in.
import cleancopy { Document, Format, Piece, Refusal }
import ../demo/simple_html
import ./helpers/calls { updated }
import ./helpers/formats { unescaped }

// A block's end is locked in HTML. In this format it's hidden, and a plain line break follows it.
fn split_brackets(original: Str) -> List<Piece> {
  var pieces = List<Piece>()
  for at, byte in original.bytes {
    source = original[at..at + 1]
    pieces.push(match byte {
      '[' => :hidden(source, :block_start)
      ']' => :hidden(source, :block_end)
      else => :shown(source)
    })
  }

  pieces
}

table Syntax | open: Str | close: Str | line_break: Str {
  html       | "<p>"     | "</p>"     | "<br>"
  brackets   | "["       | "]\n"      | "\n"
}

fn Syntax.format(self) -> Format {
  match self {
    :html => simple_html.format
    :brackets => Format { split: split_brackets, escape: unescaped }
  }
}

fn Syntax.page(self, blocks: [Text]) -> Text {
  blocks.map(block => "{@open}{block.replace("\n", @line_break)}{@close}").join("")
}

fn Syntax.updated(self, blocks: [Text], edited: [Text]) -> Text {
  updated(@page(blocks), @format(), edited.map(block => "{block}\n").join(""))
}

// Short lines like these are the ones that can be taken for one another.
table Cell | text: Str {
  yes      | "yes"
  no       | "no"
  number   | "10"
  phrase   | "not yet"
  dash     | "-"
  empty    | ""
}

// A change to the lines inside one block. Each # stands for the block's number. A line that's added
// between two blocks could be meant for either, so the new one is in the middle.
table Fate      | was: Str        | now: Str {
  first_deleted | "old#\nkept#"   | "kept#"
  last_deleted  | "kept#\nold#"   | "kept#"
  added         | "top#\nend#"    | "top#\nnew#\nend#"
  joined        | "left#\nright#" | "left# right#"
  split         | "left# right#"  | "left#\nright#"
  respelled     | "teh#\nkept#"   | "the#\nkept#"
}

test "lines can come and go inside blocks, and the blocks between them are left alone" (
  syntax: Syntax,
  sections: List<(Fate, List<Cell>)>,
) {
  var blocks = List<Text>(), edited = List<Text>()
  for index, (fate, cells) in sections {
    // Two deletions with a block's end between them can be refused, unless there's a word there
    // too.
    var untouched: List<Text> = cells.map(cell => cell.text)
    untouched.push("total")
    blocks.append([fate.was.replace("#", "{index}")] + untouched)
    edited.append([fate.now.replace("#", "{index}")] + untouched)
  }

  expect syntax.updated(blocks, edited) == syntax.page(edited)
}

type Word = the | cat | saw | dog

// The words of two paragraphs, before and after, often match across the break between them. The
// new ones get a period, since two that only traded places would be refused.
data Rewrite { was: (List<Word>, List<Word>), now: (List<Word>, List<Word>) }

fn sentence(words: [Word]) -> Text { words.first_items(2).map(word => word.name).join(" ") }

test "paragraphs can be rewritten between two blocks whose lines come and go" (
  rewrites: List<Rewrite>,
) {
  (first, last) = (each(Fate.all), each(Fate.all))
  var blocks: List<Text> = [first.was.replace("#", "1")]
  var edited: List<Text> = [first.now.replace("#", "1")]
  for index, Rewrite { was, now } in rewrites.first_items(4) {
    // It takes an untouched line, with a line break on each side, to keep two edits apart.
    above = "a{index} b{index}\nc{index} d{index}"
    below = "e{index} f{index}\ng{index} h{index}"
    blocks.append([above, sentence(was.0), sentence(was.1), below])
    edited.append([above, sentence(now.0) + ".", sentence(now.1) + ".", below])
  }

  blocks.append(["total", last.was.replace("#", "2")])
  edited.append(["total", last.now.replace("#", "2")])
  expect Syntax.html.updated(blocks, edited) == Syntax.html.page(edited)
}

type Length = Int where 3 <= it <= 6

// A line that may start and end as the others do. The rest of its words are its own.
data Line { has_article: Bool, length: Length, has_period: Bool }

fn Line.text(self, number: Size) -> Text {
  words = List.filled_by(@length, i => "w".repeat(number + 1) + "z".repeat(i)).join(" ")
  (if @has_article { "The " } else { "" }) + words + (if @has_period { "." } else { "" })
}

test "a paragraph that's moved past others is refused" (lines: List<Line>, source: u8, target: u8) {
  if lines.is_empty() { return }

  blocks = List.filled_by(lines.size, i => lines[i].text(i))
  var edited = copy blocks
  moved = edited.remove(Int(source) % lines.size)
  edited.insert(Int(target) % lines.size, moved)
  if edited != blocks {
    expect Syntax.html.updated(blocks, edited) fails Refusal { reason: :locked, .. }
  }
}

// The line that's added makes up for the one that's lost, so every cell could move up by one.
test "a deleted block is refused, however short the lines after it" (
  count: u8,
  are_numbers: Bool,
  is_repeated: Bool,
) {
  cells = List.filled_by(Int(count) + 3, i => if are_numbers { "{i}" } else { "w".repeat(i + 1) })
  footer = if is_repeated { cells } else { [] }
  blocks = ["gone"] + cells + ["left right"] + footer
  expect Syntax.html.updated(blocks, cells + ["left\nright"] + footer) fails Refusal {
    reason: :locked,
    ..,
  }
}

test "a paragraph that's moved stays where it was, and the other fixes are made" (
  lines: List<Line>,
  source: u8,
  target: u8,
) {
  if lines.is_empty() { return }

  blocks = List.filled_by(lines.size, i => lines[i].text(i))
  var edited = copy blocks
  moved = edited.remove(Int(source) % lines.size)
  edited.insert(Int(target) % lines.size, moved)
  document = Document(Syntax.html.page(blocks + ["That is teh end"]), simple_html.format)
  outcome = document.apply_partly(edited.join("\n") + "\nThat is the end\n")
  expect outcome.text == Syntax.html.page(blocks + ["That is the end"])
}

test "any cells can be renumbered" (syntax: Syntax, count: u8, step: i8, has_label: Bool) {
  label = if has_label { "Step number " } else { "" }
  blocks = List.filled_by(count, i => "{label}{200 + i}")
  edited = List.filled_by(count, i => "{label}{200 + i + step % 4}")
  expect syntax.updated(blocks, edited) == syntax.page(edited)
}
