// Answers that a user wouldn't want, which README.md gives as limits. If one changes, change that
// too. Some other limits are tested beside the rules that they qualify.
import cleancopy { Refusal }
import ./helpers/calls { by_each_call, in_html }
import ./helpers/signs { Sign, Signs }

test "an item that's added to the end of a list goes in the next block" {
  expect by_each_call("<ul><li>Tea</li></ul><h2>Hours</h2>", "Tea\nMilk\nHours\n")
    == "<ul><li>Tea</li></ul><h2>Milk<br>Hours</h2>"
}

test "a line that's added at the end of the body is refused" {
  expect in_html("<body><p>Tea</p></body>", "Tea\nMilk\n") fails Refusal {
    reason: :changes_markup,
    ..,
  }
}

test "one word that replaces several takes the tags of the first" {
  expect by_each_call("<p>Price: <del>$20</del> <ins>$15</ins></p>", "Price: $12\n")
    == "<p>Price: <del>$12</del><ins></ins></p>"
  expect by_each_call(`<p>Ask <a href="/ann">Ann</a> or <a href="/tom">Tpm</a>.</p>`, "Ask Tom.\n")
    == `<p>Ask <a href="/ann">Tom</a><a href="/tom"></a>.</p>`
}

test "a word's tags don't grow past a new apostrophe" {
  expect by_each_call("<p>We <b>do</b> like <a>Ann</a> plan.</p>", "We don't like Ann's plan.\n")
    == "<p>We <b>don</b>'t like <a>Ann</a>'s plan.</p>"
}

test "letters that are added to a placeholder go beside it" {
  name = Sign { meaning: :locked(:person), then: none }
  format = Signs { dollar: name, percent: name, section: name }.format()
  expect by_each_call("Dear $,", "Dear Anne,", format) == "Dear $e,"
}

test "a word that passes a hyphenated one leaves its tags behind" {
  expect by_each_call("<p>the <a>report</a> year-end today</p>", "the year-end report today\n")
    == "<p>the <a></a>year-end report today</p>"
}

test "a swap is missed if the next line is deleted, and ends with a word like one of the two" {
  expect by_each_call(
    `<p>Read the <a href="r.pdf">report</a> annual.<br>We print few reports.</p>`,
    "Read the annual report.\n",
  ) == `<p>Read the <a href="r.pdf"></a>annual report.</p>`
}

test "a swap is missed if a Turkish i changes its case" {
  expect by_each_call(`<p>Bu <a href="r.pdf">ırmak</a> uzun.</p>`, "Irmak bu uzun.\n")
    == `<p>Irmak <a href="r.pdf">bu</a> uzun.</p>`
}

test "a swap between the copies of a value gets cells that trade values refused" {
  start = "<td>out of stock</td><td>out of stock</td><p>Read the report annual today.</p>"
  page = "{start}<td>out of stock</td><td>on order</td>"
  edited = "out of stock\nout of stock\nRead the annual report today.\non order\nout of stock\n"
  expect in_html(page, edited) fails Refusal { reason: :locked, .. }
  expect in_html(page, edited.replace("annual report", "report annual"))
    == "{start}<td>on order</td><td>out of stock</td>"
}
