test "each innings' marks are counted and skipped as a plain loop does" (rows: List<List<Bool>>) {
  var draft = Draft.new()
  for flags in rows {
    for offset, is_marked in flags {
      if is_marked { draft.mark(offset) }
    }

    draft.end_innings()
  }

  marks = draft.finish()
  for innings, flags in rows {
    row = marks.row(innings)
    var marked = 0
    for offset, is_marked in flags {
      expect row.count_before(offset) == marked
      expect offset
        == if is_marked { row.offset(marked) } else { row.unmarked_after(offset - marked) }
      marked += Int(is_marked)
    }

    expect row.size == marked and row.count_before(flags.size) == marked
  }
}
