// Takes in innings one at a time, checks them, and builds an archive of them.
part attack, crease

import masks

import ./archive { Archive }
import ./blocks { Page, block_size }
import ./counters { Place }
import ./huffman { Symbol }
import ./outcome { Delivery, Outcome, Play, Player, Runs }
import ./roster { Roster }
import ./rota { Arrival, Rota }
import ./tally { Worth, balls_per_over }

pub type Scorebook {
  kinds: Map<Outcome, Kind> = Map(),
  // Some of the same kinds, by `usual_key`, which is much quicker than hashing an outcome.
  usual_kinds: [Kind?; usual_keys] = [none; usual_keys],
  blocks: blocks.Draft = blocks.Draft(),
  innings: Size = 0,
  deliveries: Size = 0,
  batters: rota.Draft = rota.Draft(),
  bowlers: rota.Draft = rota.Draft(),
}

// An outcome's symbol, whether it's legal, and whether it costs the bowler runs.
type Kind { symbol: Symbol, flags: u8 }

const legal_flag = 1
const costly_flag = 2

// `delivery` is the first one that's at fault, counting from 1.
pub data Refused { delivery: Int, fault: Fault }

pub type Fault = impossible_wicket | batting_at_both_ends | already_out(Player)

Refused is Shown {
  fn text(self) -> Text {
    reason = match @fault {
      :impossible_wicket => "the Laws don't allow that wicket off that ball"
      :batting_at_both_ends => "the striker is also the non-striker"
      :already_out(player) => "player {player} is already out"
    }

    "delivery {@delivery}: {reason}"
  }
}

// Whether this delivery dismisses this player.
spec fn dismisses(delivery: Delivery, player: Player) -> Bool {
  match delivery.outcome.wicket {
    none => false
    some(:run_out(:non_striker) | :obstructing(:non_striker)) => player == delivery.non_striker
    some(:retired_out(:non_striker) | :timed_out(:non_striker)) => player == delivery.non_striker
    else => player == delivery.striker
  }
}

spec fn is_out(deliveries: [Delivery], bowled: Int, player: Player) -> Bool {
  require 0 <= bowled <= deliveries.size

  any offset in 0..bowled { dismisses(deliveries[offset], player) }
}

// What's wrong with one of an innings' deliveries, if anything is.
spec fn fault_at(deliveries: [Delivery], offset: Int) -> Fault? {
  require 0 <= offset < deliveries.size

  Delivery { striker, non_striker, outcome, .. } = deliveries[offset]
  if not outcome.is_possible() { return :impossible_wicket }
  if striker == non_striker { return :batting_at_both_ends }
  if is_out(deliveries, offset, striker) { return :already_out(striker) }
  if is_out(deliveries, offset, non_striker) { :already_out(non_striker) } else { none }
}

spec fn is_faultless(deliveries: [Delivery], bowled: Int) -> Bool {
  require 0 <= bowled <= deliveries.size

  every offset in 0..bowled { fault_at(deliveries, offset) is none }
}

spec fn is_first_fault(deliveries: [Delivery], refused: Refused) -> Bool {
  1 <= refused.delivery <= deliveries.size
    and is_faultless(deliveries, refused.delivery - 1)
    and fault_at(deliveries, refused.delivery - 1) == refused.fault
}

pub fn Scorebook.new() -> Scorebook { Scorebook {} }

// Adds an innings, whole or as far as it went, and returns its number. The first is number 0.
pub fn Scorebook.add_innings(edit self, deliveries: [Delivery]) -> Int fails Refused {
  claim succeeds == is_faultless(deliveries, deliveries.size)
  claim if fails refused {
    is_first_fault(deliveries, refused) and identical(self, old self)
  }

  crease = follow_batters(deliveries)
  for arrival in crease.arrivals { @batters.add(arrival) }
  @add_pages(deliveries, crease.striker_places)
  @blocks.end_innings(deliveries.size)
  @batters.end_innings()
  @bowlers.end_innings()
  @deliveries += deliveries.size
  @innings += 1
  @innings - 1
}

// Records the outcomes, the bowlers and the maidens.
simd fn Scorebook.add_pages(edit self, deliveries: [Delivery], striker_places: [u32]) {
  var attack = Attack {}, over = Over {}
  for number, strikers in striker_places {
    start = number * block_size
    on_page = deliveries[start..].first_items(block_size)
    var page = Page { striker_places: strikers }, flags = [u8(0); block_size]
    for within, delivery in on_page {
      kind = @kind_of(delivery.outcome)
      page.symbols[within] = @blocks.byte_for(kind.symbol)
      flags[within] = kind.flags
    }

    page.legal = masks.bitmask_x32(k => (flags[k] & legal_flag) != 0)
    page.bowler_places = attack.follow(on_page, start, edit @bowlers)
    var candidates = over.follow(page.legal, masks.bitmask_x32(k => (flags[k] & costly_flag) != 0))
    while candidates != 0 {
      within = candidates.trailing_zeros()
      page.maidens |= u32(ends_unshared_over(deliveries[..start + within + 1])) << within
      candidates &= candidates - 1
    }

    @blocks.add(page)
  }
}

inline fn Scorebook.kind_of(edit self, outcome: Outcome) -> Kind {
  key = usual_key(outcome)
  if key < usual_keys and @usual_kinds[key] is some(kind) { return kind }
  @look_up(outcome)
}

fn Scorebook.look_up(edit self, outcome: Outcome) -> Kind {
  if @kinds.get(outcome) is some(kind) { return kind }
  bowling = Worth.of(outcome).bowling
  flags = u8(bowling.legal_balls * legal_flag + Int(bowling.runs > 0) * costly_flag)
  kind = Kind { symbol: @blocks.new_symbol(outcome), flags }
  @kinds[outcome] = kind
  if usual_key(outcome) < usual_keys { @usual_kinds[usual_key(outcome)] = kind }
  kind
}

const usual_keys = 128

// An outcome with no wicket, no penalty and under eight runs has a key of its own, which is less
// than `usual_keys`. Any other's is more.
inline fn usual_key(outcome: Outcome) -> Size {
  play = match outcome.play {
    :fair(runs) => runs_key(runs)
    :no_ball(runs) => 5 + runs_key(runs)
    :wide(runs) => 10 + 16 * Int(runs)
    :dead_ball => 11
  }

  play + usual_keys * (Int(outcome.wicket is not none) + outcome.penalty)
}

// A `match` here would be a jump, which every boundary mispredicts.
inline fn runs_key(runs: Runs) -> Size {
  kind = Int(runs is :four)
    + 2 * Int(runs is :six)
    + 3 * Int(runs is :byes(_))
    + 4 * Int(runs is :leg_byes(_))
  off_bat = if runs is :off_bat(count) { Int(count) } else { 0 }
  extra = if kind >= 3 and runs is :byes(count) | :leg_byes(count) { Int(count) } else { 0 }
  kind + 16 * (off_bat + extra)
}

// Builds an archive of every innings so far. The tree's shape depends on all of them, so this takes
// time in proportion to all their deliveries. The scorebook can go on taking innings afterward.
pub fn Scorebook.archive(self) -> Archive {
  built = @blocks.finish()
  Archive {
    deliveries: @deliveries,
    batters: Rota.of(@batters, built),
    bowlers: Rota.of(@bowlers, built),
    blocks: built,
  }
}
