// Generated pages whose typos are fixed while a paragraph is deleted, moved or joined to the next.
import cleancopy { Document }
import ../demo/simple_html

// Any paragraph may have any of these words, so one that's fixed can match another paragraph's.
const common: List<Text> = ["we", "in", "the", "old"]
const typos: List<Text> = ["ew", "ni", "teh", "odl"]

type Spelling = absent | right | wrong
type Paragraph = [Spelling; 4]

// Most of its words are its own, so it's more like its fixed self than like any other. README.md
// gives the limit for those that aren't.
fn text_of(paragraph: Paragraph, number: Size, is_fixed: Bool) -> Text {
  words = List.filled_by(4, i => match paragraph[i] {
    :absent => ""
    :wrong if not is_fixed => "{typos[i]} "
    else => "{common[i]} "
  })

  own = ["dogs", "must", "now", "all", "wait"].map(word => "{word}{number} ").join("")
  "{words[0]}{own}{words[1..].join("")}yard{number}."
}

fn without_typos(line: Str) -> Text {
  line.split(' ')
    .map(word => if typos.find(word) is some(i) { common[i][..] } else { word })
    .join(" ")
}

table Joint | text: Str {
  nothing   | ""
  space     | " "
  word      | " and "
}

type Action = delete | move(u8) | join(Joint)

test "if a paragraph's deletion, move or join is left out, each paragraph keeps its own words" (
  first: Paragraph,
  second: Paragraph,
  others: List<Paragraph>,
  action: Action,
  place: u8,
) {
  paragraphs = [first, second] + others.first_items(4)
  fixed: List<Text> = List.filled_by(paragraphs.size, i => text_of(paragraphs[i], i, true))
  page = List.filled_by(paragraphs.size, i => "<p>{text_of(paragraphs[i], i, false)}</p>").join("")

  var lines = copy fixed
  at = Int(place) % lines.size
  line = lines.remove(at)
  match action {
    :delete => {}
    :move(to) => lines.insert(Int(to) % paragraphs.size, line)
    :join(_) if at == lines.size => return
    :join(joint) => lines[at] = "{line}{joint.text}{lines[at]}"
  }

  // Some moves are taken for rewrites, and made whole.
  outcome = Document(page, simple_html.format).apply_partly("{lines.join("\n")}\n")
  if action is :move(_) and outcome.left_out.is_empty() { return }

  expect outcome.view.lines().map(without_typos) == fixed
}
