// A lemma for putting the changes of several fixes together.

part of plans

// The changes still hold if more is added to the edited view.
proof fn differ_by_longer(view: Str, text: Str, longer: Str, changes: [Change], end: Point) {
  spec origin = Point { before: 0, after: 0 }

  require Views { before: view, after: text }.differ_by(changes, origin, end)
  require text.size <= longer.size,
    longer.bytes[..text.size] == text.bytes,
    longer.bytes.is_boundary(text.size)

  claim Views { before: view, after: longer }.differ_by(changes, origin, end)
}
