// Gives each different outcome a symbol, the first time that it's seen.
import ./blocks
import ./huffman { Symbol }
import ./outcome { Outcome, Runs }
import ./replay { costs_runs }
import ./tally { Worth }

pub type Kinds {
  by_outcome: Map<Outcome, Kind> = Map(),
  // Some of the same kinds, by `usual_key`, which is much quicker than hashing an outcome.
  usual: [Kind?; usual_keys] = [none; usual_keys],
}

// An outcome's symbol, whether it's legal, and whether it costs the bowler runs.
pub data Kind { symbol: Symbol, flags: u8 }

pub const legal_flag = 1
pub const costly_flag = 2

pub spec fn Kind.stands_for(self, outcome: Outcome, outcomes: [Outcome]) -> Bool {
  outcomes.get(@symbol) == outcome
    and ((@flags & legal_flag) != 0) == (outcome.play is :fair(_))
    and ((@flags & costly_flag) != 0) == costs_runs(outcome)
}

// Whether each kind's symbol is its outcome's position in this list.
pub spec fn Kinds.are_for(self, outcomes: [Outcome]) -> Bool {
  opaque

  (every outcome, kind in @by_outcome { kind.stands_for(outcome, outcomes) })
    and every key in 0..usual_keys {
      if @usual[key] is some(kind) {
        outcomes.get(kind.symbol) is some(outcome)
          and usual_key(outcome) == key
          and kind.stands_for(outcome, outcomes)
      }
    }
}

pub fn Kinds.new() -> Kinds {
  claim every outcomes: List<Outcome> { result.are_for(outcomes) }

  Kinds {}
}

internal inline fn Kinds.find(edit self, outcome: Outcome, edit draft: blocks.BlocksDraft) -> Kind {
  proved require @are_for(draft.outcomes)
  claim @are_for(draft.outcomes) and result.stands_for(outcome, draft.outcomes)
  claim draft.only_adds_outcomes_to(old draft)

  key = usual_key(outcome)
  if key < usual_keys and @usual[key] is some(kind) { return kind }

  @look_up(outcome, edit draft)
}

fn Kinds.look_up(edit self, outcome: Outcome, edit draft: blocks.BlocksDraft) -> Kind {
  proved require @are_for(draft.outcomes)
  claim @are_for(draft.outcomes) and result.stands_for(outcome, draft.outcomes)
  claim draft.only_adds_outcomes_to(old draft)

  if @by_outcome.get(outcome) is some(kind) { return kind }
  bowling = Worth.of(outcome).bowling
  flags = u8(bowling.legal_balls * legal_flag + Int(bowling.runs > 0) * costly_flag)
  kind = Kind { symbol: draft.new_symbol(outcome), flags }
  @by_outcome[outcome] = kind
  key = usual_key(outcome)
  if key < usual_keys { @usual[key] = kind }
  kind
}

const usual_keys = 128

// An outcome with no wicket, no penalty and under eight runs has a key of its own, which is less
// than `usual_keys`. Any other's is more.
inline fn usual_key(outcome: Outcome) -> Size {
  play = match outcome.play {
    :fair(runs) => runs_key(runs)
    :no_ball(runs) => 5 + runs_key(runs)
    :wide(runs) => 10 + 16 * Int(runs)
    :dead_ball => 11
  }

  play + usual_keys * (Int(outcome.wicket is not none) + outcome.penalty)
}

// A `match` here would be a jump, which every boundary mispredicts.
inline fn runs_key(runs: Runs) -> Size {
  kind = Int(runs is :four)
    + 2 * Int(runs is :six)
    + 3 * Int(runs is :byes(_))
    + 4 * Int(runs is :leg_byes(_))
  off_bat = if runs is :off_bat(count) { Int(count) } else { 0 }
  extra = if kind >= 3 and runs is :byes(count) | :leg_byes(count) { Int(count) } else { 0 }
  kind + 16 * (off_bat + extra)
}
