import ./changes { Change, Views }
import ./excerpts { Excerpt }
import ./layout { Layout }
import ./spans { Span }

test "a part of the view is compared with its own pieces" {
  layout = Layout("one a *a*", [
    :shown("one a "),
    :hidden("*", :inline_start),
    :shown("a"),
    :hidden("*", :inline_end),
  ])

  // Deleting the second "a" would leave its stars empty.
  found =
    find_changes(Excerpt { layout, start: 4 }, Views { before: "a a", after: "a" }, []).changes
  expect found == [Change { before: Span { start: 0, end: 2 }, after: Span { start: 0, end: 0 } }]
}
