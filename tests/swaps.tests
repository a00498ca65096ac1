// Two words that trade places.
import cleancopy { Document, Format, Piece, Refusal }
import ../demo/simple_html
import ./helpers/calls {
  all_made, by_each_call, fix, in_html, partly, reasons, refusal_in_html, span,
}
import ./helpers/formats { split_with_placeholder, stars }

// The demo's format, with a placeholder and an escape for two words.
const with_names = Format { ..simple_html.format, split: split_names }

fn split_names(page: Str) -> List<Piece> {
  var pieces = split_with_placeholder(page)
  for edit piece in pieces {
    if piece is :decoded("&ny;", _) { piece = :decoded("&ny;", "New York") }
  }

  pieces
}

test "a word keeps its own tags, whether it was first or second" {
  expect by_each_call(
    `<p>Read the <a href="r.pdf">report</a> annual today.</p>`,
    "Read the annual report today.\n",
  ) == `<p>Read the annual <a href="r.pdf">report</a> today.</p>`
  expect by_each_call(
    "<p>We sell <em>only</em> fish.</p><p>It is <b><i>now</i></b> here</p>",
    "We only sell fish.\nIt is here now\n",
  ) == "<p>We <em>only</em> sell fish.</p><p>It is here <b><i>now</i></b></p>"
  expect by_each_call("a *red* big ball", "a big red ball", stars) == "a big *red* ball"
}

test "it keeps them when its case changes" {
  expect by_each_call("<p><em>Only</em> we sell fish.</p>", "We only sell fish.\n")
    == "<p>We <em>only</em> sell fish.</p>"
  expect by_each_call("der <b>Fuß</b>", "FUSS DER") == "<b>FUSS</b> DER"
}

test "it keeps its escapes, apart from those of letters whose case changes" {
  expect by_each_call(
    "<p>Teh very <i>caf&eacute;</i> old is shut.</p>",
    "The very old café is shut.\n",
  ) == "<p>The very old <i>caf&eacute;</i> is shut.</p>"
  expect by_each_call("bel <i>&eacute;t&eacute;</i>", "Été bel") == "<i>Ét&eacute;</i> bel"
  expect by_each_call("<i>Strauß&rsquo;s</i> by", "BY STRAUSS’S") == "BY <i>STRAUSS&rsquo;S</i>"
}

test "tags that are around both words stay around both" {
  expect by_each_call("<p>A <b>red big</b> ball.</p>", "A big red ball.\n")
    == "<p>A <b>big red</b> ball.</p>"
  expect by_each_call("<b><i>red</i> big</b>", "big red") == "<b>big <i>red</i></b>"
  expect by_each_call("<b>red <i>big</i></b>", "big red") == "<b><i>big</i> red</b>"
  expect by_each_call("a <b><i>red</i> big ball</b>", "a big red ball")
    == "a <b>big <i>red</i> ball</b>"
  expect by_each_call("<b>a red <i>big</i></b> ball", "a big red ball")
    == "<b>a <i>big</i> red</b> ball"
}

test "hidden pieces beside the words stay beside them, and those in a word's tags stay in them" {
  expect by_each_call("<i></i><img><a><img>red</a> big", "big red")
    == "<i></i><img>big <a><img>red</a>"
  expect by_each_call("red <a>big<img></a><img><i>.</i>", "big red.")
    == "<a>big<img></a> red<img><i>.</i>"
}

test "a word stays in tags that are around a part of it, or a phrase that it's in" {
  expect by_each_call("<a>Ann</a>'s old", "old Ann's") == "old <a>Ann</a>'s"
  expect by_each_call("annual <a>report.</a>", "report annual.") == "<a>report annual.</a>"
}

test "unless the other word has tags too" {
  expect by_each_call("<b>a red</b> <i>big one</i>", "a big red one")
    == "<b>a big</b> <i>red one</i>"
  expect by_each_call("<a>Ann</a>'s <b>old</b>", "old Ann's") == "<a></a><b>old</b> Ann's"
}

test "a word can trade places with a placeholder, or with a part of an escape" {
  expect by_each_call("<hr> dear", "dear Ann", with_names) == "dear <hr>"
  expect by_each_call("dear <b><hr></b>", "Ann dear", with_names) == "<b><hr></b> dear"
  expect by_each_call("<b>old</b> &ny;", "New old York", with_names) == "New <b>old</b> York"
}

test "a swap is made when another change is left out" {
  outcome = partly("<p>We <em>only</em> sell fish. Come in.</p>", "We sell only fish.  Come in.\n")
  expect outcome.text == "<p>We sell <em>only</em> fish. Come in.</p>"
  expect outcome.left_out.map(one => one.place) == [span(19, 20)]
}

test "a swap is made when the lines beside it come and go" {
  expect by_each_call("<b><i>red</i> big</b>", "new\nbig red") == "new<br><b>big <i>red</i></b>"
  expect by_each_call("it goes<br><i>red</i> big one", "big red one") == "big <i>red</i> one"

  outcome = partly("<p>It goes</p><p><i>red</i> big one</p>", "big red one\n")
  expect outcome.text == "<p>It goes</p><p>big <i>red</i> one</p>" and reasons(outcome) == [:locked]
}

test "a swap that fails is left out whole" {
  failed = partly("teh x <b>bel</b> Été y", "the x été bel y")
  expect failed.text == "the x <b>bel</b> Été y" and reasons(failed) == [:cannot_escape]
  expect failed.left_out[0].view == span(6, 15)
}

test "words that have the same tags of their own trade places inside them" {
  expect by_each_call("<b><i>red</i></b> <b><i>large</i></b>", "large red")
    == "<b><i>large</i></b> <b><i>red</i></b>"
}

test "words that have the same tags each keep their escapes" {
  page = "<b>&eacute;t&eacute;</b> <b>&fjlig;ord</b>"
  expect by_each_call(page, "fjord été") == "<b>&fjlig;ord</b> <b>&eacute;t&eacute;</b>"
  expect by_each_call(page, "fjorD Été") == "<b>&fjlig;orD</b> <b>Ét&eacute;</b>"
  expect by_each_call(page, "Fjord été") == "<b>Fjord</b> <b>&eacute;t&eacute;</b>"
}

test "a word with no tags keeps its spelling too, and so does the space" {
  expect by_each_call("<b>old</b>\n  caf&eacute;", "café old") == "caf&eacute;\n  <b>old</b>"
  expect by_each_call("old\n  caf&eacute;", "Café old") == "Caf&eacute;\n  old"
  expect partly("café <b>old</b>", "old café").text == "<b>old</b> café"
}

test "a word that lands in other tags is escaped afresh" {
  expect by_each_call("<b>an old</b> caf&eacute;", "an café old") == "<b>an café old</b>"
}

test "a swap that would put tags in another order is refused, or left out" {
  words =
    each("<b>red</b> <i>big</i>", "<a id=1>red</a> <a id=2>big</a>", "<b>red</b> <b><i>big</i></b>")
  (page, edited) = ("teh very {words} one", "the very big red one")
  refusal = refusal_in_html(page, edited)
  expect refusal.reason == :changes_markup
    and refusal.view == span(9, 16)
    and refusal.edited == span(9, 16)

  outcome = partly(page, edited)
  expect outcome.text == "the very {words} one" and reasons(outcome) == [:changes_markup]

  fixed = Document(page, simple_html.format).apply_fixes([fix(0, 3, "the"), fix(9, 16, "big red")])
  expect fixed.text == outcome.text
  expect fixed.left_out.map(one => (one.place, one.reason)) == [(1, :changes_markup)]
}

test "a word can't take its own tags past a placeholder" {
  expect Document("<b>dear</b> <hr>", with_names).apply("Ann dear") fails Refusal {
    reason: :locked,
    ..,
  }
}

const shop = "<p>We <em>only</em> sell fish.</p>"

test "a swap inside one fix is made, and two fixes that each replace a word are made in place" {
  expect all_made(shop, [fix(3, 12, "sell only")]) == "<p>We sell <em>only</em> fish.</p>"
  expect all_made(shop, [fix(3, 7, "sell"), fix(8, 12, "only")])
    == "<p>We <em>sell</em> only fish.</p>"
}

test "a fix is a swap whatever the fixes beside it do" {
  expect all_made(shop, [fix(0, 2, "I"), fix(3, 12, "sell only")])
    == "<p>I sell <em>only</em> fish.</p>"

  fixes = [fix(0, 0, "a "), fix(0, 7, "big red"), fix(7, 7, " ball")]
  expect all_made("<b><i>red</i> big</b>", fixes) == "a <b>big <i>red</i></b> ball"
  expect all_made("<b>red <i>big</i></b>", fixes) == "a <b><i>big</i> red</b> ball"
}

test "a fix that trades parts of words is no swap" {
  start = each("un", "l'")
  expect all_made("{start}<b>do</b> it", [fix(2, 7, "it do")]) == "{start}<b></b>it do"
  expect all_made("<b>do</b> it's", [fix(0, 5, "it do")]) == "<b></b>it do's"
}

test "the tags stay behind if a word moves further, or the word beside the two changes" {
  expect in_html("<b>one</b> two six", "two six one") == "<b></b>two six one"
  expect in_html("teh <b>red</b> big one", "the big red one") == "the<b></b> big red one"
}

// README.md gives these limits.
test "a swap may be read as something else, if words repeat or its line has shifted" {
  expect in_html("it <b>very</b> so very very god", "it so very very very good")
    == "it <b></b>so very very very good"
  expect in_html("<p>red <b>big</b></p><p>one two</p>", "six ten\nbig red\n")
    == "<p>six <b>ten</b></p><p>big red</p>"
}
