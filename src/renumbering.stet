// Corrects a player's number throughout a scorebook.
//
// The marks, the maidens and the order of the bowlers all depend on who is who. So the corrected
// deliveries are added to a new book, which works those out afresh, and checks them like any
// others.
part of scorebook

// The first innings that a change would spoil, and why adding would refuse it once it was changed.
pub data RefusedChange { innings: Int, refused: Refused }

RefusedChange is Shown {
  fn text(self) -> Text { "innings {@innings}, {@refused}" }
}

// Gives the right number to every delivery that has the wrong one, and returns how many changed. It
// takes time in proportion to the whole book.
//
// It's refused, and nothing changes, if that would put a batter at both ends, or back in once
// they're out. Such an innings could be saved, but never opened.
pub fn Scorebook.change_number(edit self, wrong: Player, right: Player) -> Int fails RefusedChange {
  before = @archive()
  var corrected = Scorebook.new(), changed = 0
  for number in 0..before.innings_count() {
    var deliveries = Innings.of(before, number).read_back()
    changed += renumber(edit deliveries, wrong, right)
    _ = corrected.add_innings(deliveries) catch refused {
      fail RefusedChange { innings: number, refused }
    }
  }

  self = corrected
  changed
}

// Returns how many of the deliveries changed.
fn renumber(edit deliveries: [Delivery], wrong: Player, right: Player) -> Size {
  var changed = 0
  for edit delivery in deliveries {
    was = delivery
    if delivery.striker == wrong { delivery.striker = right }
    if delivery.non_striker == wrong { delivery.non_striker = right }
    if delivery.bowler == wrong { delivery.bowler = right }
    changed += Int(delivery != was)
  }

  changed
}
