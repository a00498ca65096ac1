// Generated phrases that are reworded, some in ways that can't be made.
import cleancopy { Document, Format }
import ../demo/simple_html
import ./helpers/formats { escape_plainly, split_with_placeholder }

// What becomes of one word. Each copy gets its own number in place of `#`, so no changed word is
// the same as another.
table Word  | source: Str  | edited: Str  | is_faulty: Bool {
  replaced  | "ten#"       | "forty#"     | false
  respelled | "teh#"       | "the#"       | false
  recased   | "<b>w</b>e#" | "We#"        | false
  shortened | "it#'is#"    | "it#'s#"     | false
  parted    | "a#lot#"     | "a# lot#"    | false
  added     | ""           | "big#"       | false
  deleted   | "very#"      | ""           | false
  accented  | "cafe#"      | "café#"      | true
  spaced    | "in#fact#"   | "in#  fact#" | true
  locked    | "<hr>"       | "Bob#"       | true
}

// What comes after a word.
table Gap | was: Str | now: Str | is_faulty: Bool {
  space   | " "      | " "      | false
  hyphen  | "-"      | "-"      | false
  comma   | " "      | ", "     | false
  doubled | " "      | "  "     | true
  quoted  | " \""    | " “"     | true
}

type Phrase = List<(Word, Gap)> where it.size <= 5

fn spelled(word: Str, gap: Str, number: Str) -> Text {
  if word.is_empty() { "" } else { word.replace("#", number) + gap }
}

fn words(text: Str) -> List<Text> {
  text.split_in(ascii_set(" -,\"\n")).map(word => word.replace("“", "")).filter(word => word != "")
}

// An unchanged word follows each phrase.
fn phrase_in(view: Str, index: Size) -> Text {
  view.split_text("kept").list()[index].trim_prefix("{index - 1}_")
}

test "where neighboring words change, all of the new ones are there or all of the old" (
  phrases: List<Phrase>,
) {
  var page = "<p>", edited = "", ends = List<Size>()
  for index, phrase in phrases {
    for place, (word, gap) in phrase {
      page.add(spelled(word.source, gap.was, "{index}x{place}"))
      edited.add(spelled(word.edited, gap.now, "{index}x{place}"))
    }

    page.add("kept{index}_ ")
    edited.add("kept{index}_ ")
    ends.push(edited.size)
  }

  document =
    Document("{page}</p>", Format { split: split_with_placeholder, escape: escape_plainly })
  outcome = document.apply_partly("{edited}\n")
  for index, phrase in phrases {
    (now, got) = (phrase_in(edited, index), phrase_in(outcome.view, index))
    expect words(got) == words(now) or words(got) == words(phrase_in(document.view(), index))

    // The trouble in one phrase doesn't spread to the next, unless ten spaces have failed and it
    // has another.
    has_untried_space = outcome.left_out.any(one => {
      one.reason is :untried
        and one.view.is_empty()
        and edited[one.place.start..one.place.end] == " "
        and (ends.get(index - 1) else 0) <= one.place.start < ends[index]
    })

    if phrase.all(((word, gap)) => not word.is_faulty and not gap.is_faulty)
        and not has_untried_space {
      expect got == now
    }
  }
}
