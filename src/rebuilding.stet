// Corrects a scorebook by adding all its innings to a new one.
//
// The innings are stored end to end and share their outcomes' symbols, and the marks, the maidens
// and the order of the bowlers all depend on who is who. A new book works all that out afresh, and
// checks the deliveries like any others. So it's just what recording them that way from the start
// would have made (rule 6).
part of scorebook

// Gives each innings the deliveries that `corrected` returns for it, from an archive of the book as
// it was. If adding refuses any of them, it fails with the first, and nothing changes.
inline fn Scorebook.rebuild(edit self, corrected: fn(Archive, Int) -> List<Delivery>)
    fails RefusedChange {
  before = @archive()
  var book = Scorebook.new()
  for number in 0..before.innings_count() {
    _ = book.add_innings(corrected(before, number)) catch refused {
      fail RefusedChange { innings: number, refused }
    }
  }

  self = book
}
