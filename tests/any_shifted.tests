// Generated pages on which a few lines shift by one place, each with a small edit.
import cleancopy { Document }
import ../demo/simple_html
import ./helpers/calls { fix }

type Length = Int where 4 <= it <= 9
type Slip = nothing | typo | replaced | swapped

// Any line may start as the others do. The rest of its words are its own.
data Line { has_article: Bool, length: Length, slip: Slip, slip_at: u8, link_at: u8 }

fn Line.words(self, name: Str) -> List<Text> {
  List.filled_by(@length, i => if i == 0 and @has_article {
    "The"
  } else {
    "{name}{"z".repeat(i)}"
  })
}

// Its words after the edit, where each may have tags.
fn Line.edited(self, take words: List<Text>) -> List<Text> {
  at = Int(@slip_at) % @length
  word = words[at].replace("<a>", "").replace("</a>", "")
  match @slip {
    :nothing => {}
    :typo => words[at] = words[at].replace(word, "{word}e")
    :replaced => words[at] = words[at].replace(word, "10")
    :swapped => words.swap(at, if at == 0 { 1 } else { at - 1 })
  }

  words
}

fn Line.linked(self, name: Str) -> List<Text> {
  var words = @words(name)
  at = Int(@link_at) % @length
  words[at] = "<a>{words[at]}</a>"
  words
}

table Syntax | open: Str | close: Str {
  paragraphs | "<p>"     | "</p>"
  breaks     | ""        | "<br>"
}

test "a line that moves to its neighbor's place keeps its link, or stays where it was" (
  first: Line,
  others: List<Line>,
  added: Line,
  deleted: Line,
  moves_down: Bool,
  syntax: Syntax,
) {
  var was = List<Text>(), now = List<Text>(), allowed = List<Text>()
  for index, line in [first] + others.first_items(2) {
    name = ["cat", "dog", "hen"][index]
    was.push(line.linked(name).join(" "))
    now.push(line.edited(line.words(name)).join(" "))
    allowed.extend([line.linked(name).join(" "), line.edited(line.linked(name)).join(" ")])
  }

  was.insert(if moves_down { was.size } else { 0 }, deleted.words("fox").join(" "))
  now.insert(if moves_down { 0 } else { now.size }, added.words("pig").join(" "))
  page = was.map(line => "{syntax.open}{line}.{syntax.close}").join("")
  edited = now.map(line => "{line}.\n").join("")

  document = Document(page, simple_html.format)
  whole = (document.apply(edited).text) catch refusal {
    expect refusal.reason == :locked and syntax is :paragraphs
    copy page
  }

  fixed = document.apply_fixes([fix(0, document.view().size, edited)])
  for text in [whole, fixed.text, document.apply_partly(edited).text] {
    lines = text.replace("<p>", "").replace("</p>", "<br>").split_text(".<br>").list()
    linked = lines.filter(line => line.contains("a>"))
    expect linked.size == was.size - 1 and linked.all(line => allowed.has(line))
  }
}
