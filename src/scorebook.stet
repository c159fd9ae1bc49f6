// Takes in innings one at a time, checks them, and builds an archive of them.
import ./archive { Archive, Kind }
import ./huffman { Symbol }
import ./marks
import ./outcome { Delivery, Outcome, Player }
import ./rota { Place }
import ./tally { Worth }
import ./wavelet { Tree }

pub type Scorebook {
  symbol_of: Map<Outcome, Symbol> = Map(),
  symbols: List<Symbol> = [],
  starts: List<Size> = [0],
  illegal: marks.Draft = marks.Draft(),
  batters: rota.Draft = rota.Draft(),
}

// `delivery` is the first one that's at fault, counting from 1.
pub data Refused { delivery: Int, fault: Fault }

pub type Fault = impossible_wicket | batting_at_both_ends | already_out(Player)

Refused is Shown {
  fn text(self) -> Text {
    reason = match @fault {
      :impossible_wicket => "the Laws don't allow that wicket off that ball"
      :batting_at_both_ends => "the striker is also the non-striker"
      :already_out(player) => "player {player} is already out"
    }

    "delivery {@delivery}: {reason}"
  }
}

pub fn Scorebook.new() -> Scorebook { Scorebook {} }

// Adds an innings, whole or as far as it went, and returns its number. The first is number 0.
pub fn Scorebook.add_innings(edit self, deliveries: [Delivery]) -> Int fails Refused {
  claim if fails { identical(self, old self) }

  check(deliveries)
  for offset, delivery in deliveries {
    @symbols.push(@symbol_of.get_or_insert(delivery.outcome, u32(@symbol_of.size)))
    if not delivery.outcome.is_legal() { @illegal.mark(offset) }
    seat_batters(edit @batters, offset, delivery)
  }

  @illegal.end_innings()
  @batters.end_innings()
  @starts.push(@symbols.size)
  @starts.size - 2
}

fn check(deliveries: [Delivery]) {
  var dismissed = Set<Player>()
  for offset, delivery in deliveries {
    if fault_in(delivery, dismissed) is some(fault) { fail Refused { delivery: offset + 1, fault } }
    if delivery.outcome.wicket is some(wicket) {
      dismissed.add(
        if wicket.victim() is :striker { delivery.striker } else { delivery.non_striker }
      )
    }
  }
}

fn fault_in(delivery: Delivery, dismissed: Set<Player>) -> Fault? {
  if not delivery.outcome.is_possible() { return :impossible_wicket }
  if delivery.striker == delivery.non_striker { return :batting_at_both_ends }
  if dismissed.has(delivery.striker) { return :already_out(delivery.striker) }
  if dismissed.has(delivery.non_striker) { return :already_out(delivery.non_striker) }
  none
}

// A batter who's still in keeps their place. Of two new ones the striker gets place 0, and so comes
// first in the batting order.
fn seat_batters(edit batters: rota.Draft, offset: Size, delivery: Delivery) {
  holders = batters.holders
  place: Place = Int(holders[1] == delivery.striker or holders[0] == delivery.non_striker)
  batters.seat(offset, place, delivery.striker)
  batters.seat(offset, 1 - place, delivery.non_striker)
  batters.take_turn(place)
}

// Builds an archive of every innings so far. The tree's shape depends on all of them, so this takes
// time in proportion to all their deliveries. The scorebook can go on taking innings afterward.
pub fn Scorebook.archive(self) -> Archive {
  tree = Tree.of(@symbols, @symbol_of.size)
  Archive {
    kinds: @symbol_of.keys().map(outcome => Kind { outcome, worth: Worth.of(outcome) }),
    starts: @starts,
    illegal: @illegal.finish(),
    batters: @batters.finish(tree, @symbols),
    tree,
  }
}
