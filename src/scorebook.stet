// Takes in innings one at a time, checks them, and builds an archive of them.
import ./archive { Archive, Kind }
import ./huffman { Symbol }
import ./marks
import ./outcome { Delivery, Outcome, Player }
import ./rota { Place }
import ./tally { Worth, balls_per_over }
import ./wavelet { Tree }

pub type Scorebook {
  symbol_of: Map<Outcome, Symbol> = Map(),
  kinds: List<Kind> = [],
  symbols: List<Symbol> = [],
  starts: List<Size> = [0],
  illegal: marks.Draft = marks.Draft(),
  batters: rota.Draft = rota.Draft(),
  bowlers: rota.Draft = rota.Draft(),
  maidens: [marks.Draft; 2] = [marks.Draft(), marks.Draft()],
}

// `delivery` is the first one that's at fault, counting from 1.
pub data Refused { delivery: Int, fault: Fault }

pub type Fault = impossible_wicket | batting_at_both_ends | already_out(Player)

Refused is Shown {
  fn text(self) -> Text {
    reason = match @fault {
      :impossible_wicket => "the Laws don't allow that wicket off that ball"
      :batting_at_both_ends => "the striker is also the non-striker"
      :already_out(player) => "player {player} is already out"
    }

    "delivery {@delivery}: {reason}"
  }
}

pub fn Scorebook.new() -> Scorebook { Scorebook {} }

// Adds an innings, whole or as far as it went, and returns its number. The first is number 0.
pub fn Scorebook.add_innings(edit self, deliveries: [Delivery]) -> Int fails Refused {
  claim if fails { identical(self, old self) }

  check(deliveries)
  var over = Over { end: 0 }
  for offset, delivery in deliveries {
    symbol = @symbol_for(delivery.outcome)
    @symbols.push(symbol)
    if not delivery.outcome.is_legal() { @illegal.mark(offset) }
    seat_batters(edit @batters, offset, delivery)
    @bowlers.seat(offset, over.end, delivery.bowler)
    @bowlers.take_turn(over.end)

    over.add(delivery, @kinds[symbol].worth)
    if over.legal_balls == balls_per_over {
      if over.could_be_maiden { @maidens[over.end].mark(offset) }
      over = Over { end: 1 - over.end }
    }
  }

  @illegal.end_innings()
  @batters.end_innings()
  @bowlers.end_innings()
  for edit maidens in @maidens { maidens.end_innings() }
  @starts.push(@symbols.size)
  @starts.size - 2
}

fn Scorebook.symbol_for(edit self, outcome: Outcome) -> Symbol {
  if @symbol_of.get(outcome) is some(symbol) { return symbol }
  symbol = u32(@kinds.size)
  @symbol_of[outcome] = symbol
  @kinds.push(Kind { outcome, worth: Worth.of(outcome) })
  symbol
}

// The over that's being bowled.
type Over { end: Place, legal_balls: Int = 0, bowler: Player? = none, could_be_maiden: Bool = true }

// An over that two bowlers share is a maiden for neither.
fn Over.add(edit self, delivery: Delivery, worth: Worth) {
  // A dead ball between overs may name either bowler.
  if delivery.outcome.play is :dead_ball { return }
  is_shared = @bowler is some(bowler) and bowler != delivery.bowler
  @could_be_maiden = @could_be_maiden and not is_shared and worth.bowling.runs == 0
  @bowler = delivery.bowler
  @legal_balls += worth.score.legal_balls
}

fn check(deliveries: [Delivery]) {
  var dismissed = Set<Player>()
  for offset, delivery in deliveries {
    if fault_in(delivery, dismissed) is some(fault) { fail Refused { delivery: offset + 1, fault } }
    if delivery.outcome.wicket is some(wicket) {
      dismissed.add(
        if wicket.victim() is :striker { delivery.striker } else { delivery.non_striker }
      )
    }
  }
}

fn fault_in(delivery: Delivery, dismissed: Set<Player>) -> Fault? {
  if not delivery.outcome.is_possible() { return :impossible_wicket }
  if delivery.striker == delivery.non_striker { return :batting_at_both_ends }
  if dismissed.has(delivery.striker) { return :already_out(delivery.striker) }
  if dismissed.has(delivery.non_striker) { return :already_out(delivery.non_striker) }
  none
}

// A batter who's still in keeps their place. Of two new ones the striker gets place 0, and so comes
// first in the batting order.
fn seat_batters(edit batters: rota.Draft, offset: Size, delivery: Delivery) {
  holders = batters.holders
  place: Place = Int(holders[1] == delivery.striker or holders[0] == delivery.non_striker)
  batters.seat(offset, place, delivery.striker)
  batters.seat(offset, 1 - place, delivery.non_striker)
  batters.take_turn(place)
}

// Builds an archive of every innings so far. The tree's shape depends on all of them, so this takes
// time in proportion to all their deliveries. The scorebook can go on taking innings afterward.
pub fn Scorebook.archive(self) -> Archive {
  tree = Tree.of(@symbols, @kinds.size)
  Archive {
    kinds: @kinds,
    starts: @starts,
    illegal: @illegal.finish(),
    batters: @batters.finish(tree, @symbols),
    bowlers: @bowlers.finish(tree, @symbols),
    maidens: [@maidens[0].finish(), @maidens[1].finish()],
    tree,
  }
}
