// Corrects a player's number throughout a scorebook.
part of scorebook

// The first innings that a change would spoil, and why adding would refuse it once it was changed.
pub data RefusedChange { innings: Int, refused: Refused }

RefusedChange is Shown {
  fn text(self) -> Text { "innings {@innings}, {@refused}" }
}

// What an innings' deliveries should be after a change.
pub spec fn renumbered(deliveries: [Delivery], wrong: Player, right: Player) -> [Delivery] {
  deliveries.map(delivery => Delivery {
    striker: if delivery.striker == wrong { right } else { delivery.striker },
    non_striker: if delivery.non_striker == wrong { right } else { delivery.non_striker },
    bowler: if delivery.bowler == wrong { right } else { delivery.bowler },
    outcome: delivery.outcome,
  })
}

// How many of them it should change.
spec fn changes(deliveries: [Delivery], wrong: Player, right: Player) -> Int {
  deliveries.count(delivery => {
    wrong != right and (is_at_crease(delivery, wrong) or delivery.bowler == wrong)
  })
}

// Gives the right number to every delivery that has the wrong one, and returns how many changed. It
// takes time in proportion to the whole book.
//
// It's refused, and nothing changes, if that would put a batter at both ends, or back in once
// they're out. Such an innings could be saved, but never opened.
pub fn Scorebook.change_number(edit self, wrong: Player, right: Player) -> Int fails RefusedChange {
  spec was = old @recorded
  claim terminates
  claim succeeds == every deliveries in was { is_accepted(renumbered(deliveries, wrong, right)) }
  claim if succeeds {
    @recorded.size == was.size
      and (every number, deliveries in was {
        @recorded[number] == renumbered(deliveries, wrong, right)
      })
      and result == was.sum(deliveries => changes(deliveries, wrong, right))
  }

  claim if fails refusal {
    identical(self, old self)
      and 0 <= refusal.innings < was.size
      and is_first_fault(renumbered(was[refusal.innings], wrong, right), refusal.refused)
      and every number in 0..refusal.innings { is_accepted(renumbered(was[number], wrong, right)) }
  }

  // Only two different numbers that batted in the same innings can stand in the way.
  claim if fails refusal {
    wrong != right
      and has_batted(was[refusal.innings], wrong)
      and has_batted(was[refusal.innings], right)
  }

  var changed = 0
  @rebuild((before, number) => {
    // The count is that of the earlier innings.
    invariant changed == was[..number].sum(deliveries => changes(deliveries, wrong, right))

    proof clashes_only_if_both_batted(was[number], wrong, right)
    var deliveries = before.read_back(number)
    changed += renumber(edit deliveries, wrong, right)
    deliveries
  })

  changed
}

// Returns how many of the deliveries changed.
fn renumber(edit deliveries: [Delivery], wrong: Player, right: Player) -> Size {
  claim deliveries == renumbered(old deliveries, wrong, right)
  claim result == changes(old deliveries, wrong, right)

  var changed = 0
  for offset, edit delivery in deliveries {
    invariant every k in 0..deliveries.size {
      deliveries[k]
        == if k < offset {
          renumbered(old deliveries, wrong, right)[k]
        } else {
          (old deliveries)[k]
        }
    }

    invariant changed == changes((old deliveries)[..offset], wrong, right)

    was = delivery
    if delivery.striker == wrong { delivery.striker = right }
    if delivery.non_striker == wrong { delivery.non_striker = right }
    if delivery.bowler == wrong { delivery.bowler = right }
    changed += Int(delivery != was)
  }

  changed
}

proof fn clashes_only_if_both_batted(deliveries: [Delivery], wrong: Player, right: Player) {
  require is_accepted(deliveries)
  claim is_accepted(renumbered(deliveries, wrong, right))
    or (wrong != right and has_batted(deliveries, wrong) and has_batted(deliveries, right))
}
