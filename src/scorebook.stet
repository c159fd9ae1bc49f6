// Takes in innings one at a time, checks them, and builds an archive of them.
part crease

import hint

import ./archive { Archive }
import ./blocks { Page, block_size }
import ./counters { Place }
import ./huffman { Symbol }
import ./outcome { Delivery, Outcome, Play, Player, Runs }
import ./roster { Roster }
import ./rota { Arrival, Rota }
import ./tally { Worth, balls_per_over }

pub type Scorebook {
  kinds: Map<Outcome, Kind> = Map(),
  // Some of the same kinds, by `usual_key`, which is much quicker than hashing an outcome.
  usual_kinds: [Kind?; usual_keys] = [none; usual_keys],
  blocks: blocks.Draft = blocks.Draft(),
  innings: Size = 0,
  deliveries: Size = 0,
  batters: rota.Draft = rota.Draft(),
  bowlers: rota.Draft = rota.Draft(),
}

// An outcome's symbol, and its step: 1 if it's legal, plus `spoiled` if it costs the bowler runs.
// The sum of an over's steps then says both whether it has ended and whether it cost anything.
type Kind { symbol: Symbol, step: u8 }

const spoiled = 8

// `delivery` is the first one that's at fault, counting from 1.
pub data Refused { delivery: Int, fault: Fault }

pub type Fault = impossible_wicket | batting_at_both_ends | already_out(Player)

Refused is Shown {
  fn text(self) -> Text {
    reason = match @fault {
      :impossible_wicket => "the Laws don't allow that wicket off that ball"
      :batting_at_both_ends => "the striker is also the non-striker"
      :already_out(player) => "player {player} is already out"
    }

    "delivery {@delivery}: {reason}"
  }
}

pub fn Scorebook.new() -> Scorebook { Scorebook {} }

// Adds an innings, whole or as far as it went, and returns its number. The first is number 0.
pub fn Scorebook.add_innings(edit self, deliveries: [Delivery]) -> Int fails Refused {
  claim if fails { identical(self, old self) }

  crease = follow_batters(deliveries)
  for arrival in crease.arrivals { @batters.add(arrival) }
  @add_pages(deliveries, crease.striker_places)
  @blocks.end_innings(deliveries.size)
  @batters.end_innings()
  @bowlers.end_innings()
  @deliveries += deliveries.size
  @innings += 1
  @innings - 1
}

// One more than any player's number.
const nobody = 1 << 32

// Records the outcomes, the bowlers and the maidens.
simd fn Scorebook.add_pages(edit self, deliveries: [Delivery], striker_places: [u32]) {
  // A new bowler takes the place of the one who's resting.
  var bowler = nobody, resting = nobody, place = u32(1), over = 0
  for number, strikers in striker_places {
    start = number * block_size
    var page = Page { striker_places: strikers }, legal = u32(0), bowler_places = u32(0)
    for within, delivery in deliveries[start..].first_items(block_size) {
      kind = @kind_of(delivery.outcome)
      page.symbols[within] = @blocks.byte_for(kind.symbol)
      legal |= u32(kind.step & 1) << within

      // The end of an over is hard to predict, so nothing here branches on it.
      next = Int(delivery.bowler)
      place ^= u32(next != bowler)
      if min(next ^ bowler, next ^ resting) != 0 {
        @bowlers.add(Arrival(start + within, delivery.bowler, place))
      }

      resting ^= (resting ^ bowler) & -Int(next != bowler)
      bowler = next
      bowler_places |= place <<% within

      over += kind.step
      if over == balls_per_over and ends_unshared_over(deliveries[..start + within + 1]) {
        page.maidens |= u32(1) << within
      }

      over &= -Int((over & (spoiled - 1)) != balls_per_over)
    }

    @blocks.add(Page { ..page, legal, bowler_places })
  }
}

// Whether the over that has just ended had one bowler. One that two share is a maiden for neither.
fn ends_unshared_over(deliveries: [Delivery]) -> Bool {
  bowler = deliveries[deliveries.size - 1].bowler
  var balls = 0
  for delivery in reverse deliveries {
    // In an over that cost nothing this is a dead ball, which may name any bowler.
    if not delivery.outcome.is_legal() { continue }
    if delivery.bowler != bowler { return false }
    balls += 1
    if balls == balls_per_over { break }
  }

  true
}

inline fn Scorebook.kind_of(edit self, outcome: Outcome) -> Kind {
  key = usual_key(outcome)
  if key < usual_keys and @usual_kinds[key] is some(kind) { return kind }
  @look_up(outcome)
}

fn Scorebook.look_up(edit self, outcome: Outcome) -> Kind {
  hint.no_inline()
  if @kinds.get(outcome) is some(kind) { return kind }
  bowling = Worth.of(outcome).bowling
  step = u8(bowling.legal_balls + if bowling.runs > 0 { spoiled } else { 0 })
  kind = Kind { symbol: @blocks.new_symbol(outcome), step }
  @kinds[outcome] = kind
  if usual_key(outcome) < usual_keys { @usual_kinds[usual_key(outcome)] = kind }
  kind
}

const usual_keys = 128

// An outcome with no wicket, no penalty and under eight runs has a key of its own, which is less
// than `usual_keys`. Any other's is more.
inline fn usual_key(outcome: Outcome) -> Size {
  play = match outcome.play {
    :fair(runs) => runs_key(runs)
    :no_ball(runs) => 5 + runs_key(runs)
    :wide(runs) => 10 + 16 * Int(runs)
    :dead_ball => 11
  }

  play + usual_keys * (Int(outcome.wicket is not none) + outcome.penalty)
}

inline fn runs_key(runs: Runs) -> Size {
  match runs {
    :off_bat(count) => 16 * Int(count)
    :four => 1
    :six => 2
    :byes(count) => 3 + 16 * Int(count)
    :leg_byes(count) => 4 + 16 * Int(count)
  }
}

// Builds an archive of every innings so far. The tree's shape depends on all of them, so this takes
// time in proportion to all their deliveries. The scorebook can go on taking innings afterward.
pub fn Scorebook.archive(self) -> Archive {
  built = @blocks.finish()
  Archive {
    deliveries: @deliveries,
    batters: Rota.of(@batters, built),
    bowlers: Rota.of(@bowlers, built),
    blocks: built,
  }
}
