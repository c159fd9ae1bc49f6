// Takes in innings one at a time, checks them, and builds an archive of them.
import ./archive { Archive }
import ./blocks { Page, block_size }
import ./counters { Place }
import ./huffman { Symbol }
import ./outcome { Delivery, Outcome, Player }
import ./rota { Arrival, Rota }
import ./tally { Worth, balls_per_over }

pub type Scorebook {
  symbol_of: Map<Outcome, Symbol> = Map(),
  blocks: blocks.Draft = blocks.Draft(),
  innings: Size = 0,
  deliveries: Size = 0,
  batters: rota.Draft = rota.Draft(),
  bowlers: rota.Draft = rota.Draft(),
}

// `delivery` is the first one that's at fault, counting from 1.
pub data Refused { delivery: Int, fault: Fault }

pub type Fault = impossible_wicket | batting_at_both_ends | already_out(Player)

Refused is Shown {
  fn text(self) -> Text {
    reason = match @fault {
      :impossible_wicket => "the Laws don't allow that wicket off that ball"
      :batting_at_both_ends => "the striker is also the non-striker"
      :already_out(player) => "player {player} is already out"
    }

    "delivery {@delivery}: {reason}"
  }
}

pub fn Scorebook.new() -> Scorebook { Scorebook {} }

// Adds an innings, whole or as far as it went, and returns its number. The first is number 0.
pub fn Scorebook.add_innings(edit self, deliveries: [Delivery]) -> Int fails Refused {
  claim if fails { identical(self, old self) }

  check(deliveries)
  var batters = Seats {}, bowlers = Seats {}
  var over = Over {}, bowler_place: Place = 1, page = Page {}
  for offset, delivery in deliveries {
    within = offset % block_size
    symbol = @symbol_for(delivery.outcome)
    page.symbols[within] = @blocks.byte_for(symbol)
    page.legal |= u32(delivery.outcome.is_legal()) << within
    page.striker_places |= u32(seat_batters(edit batters, offset, delivery)) << within
    if bowlers.holders[bowler_place] != delivery.bowler { bowler_place = 1 - bowler_place }
    page.bowler_places |= u32(bowler_place) << within
    bowlers.seat(offset, bowler_place, delivery.bowler)

    over.add(delivery, Worth.of(delivery.outcome))
    if over.legal_balls == balls_per_over {
      page.maidens |= u32(over.could_be_maiden) << within
      over = Over {}
    }

    if within == block_size - 1 { @blocks.add(replace(edit page, Page {})) }
  }

  @blocks.add(page)
  @blocks.end_innings(deliveries.size)
  @batters.add_innings(batters.arrivals)
  @bowlers.add_innings(bowlers.arrivals)
  @deliveries += deliveries.size
  @innings += 1
  @innings - 1
}

fn Scorebook.symbol_for(edit self, outcome: Outcome) -> Symbol {
  if @symbol_of.get(outcome) is some(symbol) { return symbol }
  symbol = @blocks.new_symbol(outcome)
  @symbol_of[outcome] = symbol
  symbol
}

// The two places, who has each of them, and which arrival that was.
type Seats {
  arrivals: List<Arrival> = [],
  holders: [Player?; 2] = [none, none],
  latest: [Size; 2] = [0, 0],
}

// Notes that a player has a place at this delivery, and marks it if they've just arrived.
fn Seats.seat(edit self, offset: Size, place: Place, player: Player) {
  if @holders[place] == player { return }
  @holders[place] = player
  @latest[place] = @arrivals.size
  @arrivals.push(Arrival(offset, player, place))
}

// The over that's being bowled.
type Over { legal_balls: Int = 0, bowler: Player? = none, could_be_maiden: Bool = true }

// An over that two bowlers share is a maiden for neither.
fn Over.add(edit self, delivery: Delivery, worth: Worth) {
  // A dead ball between overs may name either bowler.
  if delivery.outcome.play is :dead_ball { return }
  is_shared = @bowler is some(bowler) and bowler != delivery.bowler
  @could_be_maiden = @could_be_maiden and not is_shared and worth.bowling.runs == 0
  @bowler = delivery.bowler
  @legal_balls += worth.score.legal_balls
}

fn check(deliveries: [Delivery]) {
  var dismissed = Set<Player>()
  for offset, delivery in deliveries {
    if fault_in(delivery, dismissed) is some(fault) { fail Refused { delivery: offset + 1, fault } }
    if delivery.outcome.wicket is some(wicket) {
      dismissed.add(
        if wicket.victim() is :striker { delivery.striker } else { delivery.non_striker }
      )
    }
  }
}

fn fault_in(delivery: Delivery, dismissed: Set<Player>) -> Fault? {
  if not delivery.outcome.is_possible() { return :impossible_wicket }
  if delivery.striker == delivery.non_striker { return :batting_at_both_ends }
  if dismissed.has(delivery.striker) { return :already_out(delivery.striker) }
  if dismissed.has(delivery.non_striker) { return :already_out(delivery.non_striker) }
  none
}

// A batter who's still in keeps their place. Of two new ones the striker gets place 0, and so comes
// first in the batting order.
fn seat_batters(edit batters: Seats, offset: Size, delivery: Delivery) -> Place {
  holders = batters.holders
  place: Place = Int(holders[1] == delivery.striker or holders[0] == delivery.non_striker)
  batters.seat(offset, place, delivery.striker)
  batters.seat(offset, 1 - place, delivery.non_striker)
  if delivery.outcome.wicket is some(wicket) {
    victim = if wicket.victim() is :striker { place } else { 1 - place }
    batters.arrivals[batters.latest[victim]].dismiss(wicket)
  }

  place
}

// Builds an archive of every innings so far. The tree's shape depends on all of them, so this takes
// time in proportion to all their deliveries. The scorebook can go on taking innings afterward.
pub fn Scorebook.archive(self) -> Archive {
  built = @blocks.finish()
  Archive {
    deliveries: @deliveries,
    batters: Rota.of(@batters, built),
    bowlers: Rota.of(@bowlers, built),
    blocks: built,
  }
}
