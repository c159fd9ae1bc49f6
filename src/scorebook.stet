// Takes in innings one at a time, checks them, and builds an archive of them.
part attack, crease, rebuilding, renumbering, replacing
part proofs/attack, proofs/crease, proofs/renumbering

import masks

import ./archive { Archive }
import ./bits
import ./blocks { Page, balls_of, block_size, has_innings, has_legal }
import ./bowling_order { BowlingOrders }
import ./counters { Place }
import ./envelope { Unreadable }
import ./kinds { Kinds, costly_flag, legal_flag }
import ./maidens { Maidens, are_masks, has_changes }
import ./outcome { Delivery, Player, nobody }
import ./replay {
  costs_runs, dismisses, ends_maiden, has_batted, has_bowled, is_at_crease, player_figure_at,
  team_figure_at, wicket_of,
}
import ./roster { Roster }
import ./rota { Arrival, are_in_order, are_seated, goes_on, has_pair, holder, is_turn, latest }
import ./saving
import ./totals { Ball, are_blanks, has_deliveries }

pub type Scorebook {
  kinds: Kinds = Kinds(),
  internal readonly blocks: blocks.BlocksDraft = blocks.BlocksDraft(),
  innings: Size = 0,
  internal readonly deliveries: Size = 0,
  internal readonly batters: rota.RotaDraft = rota.RotaDraft(),
  internal readonly bowlers: rota.RotaDraft = rota.RotaDraft(),
  internal readonly bowling_orders: BowlingOrders = BowlingOrders(),
  // Every innings that has been added, for claims to compare answers with.
  pub readonly recorded: ProofOnly<List<List<Delivery>>> = proof_only([]),
}
  claim @kinds.are_for(@blocks.outcomes) and @blocks.is_between_innings()
  claim @batters.pending() == [] and @batters.seats(:batting, @blocks.balls, @blocks.limits)
  claim @bowlers.pending() == [] and @bowlers.seats(:bowling, @blocks.balls, @blocks.limits)
  claim are_faultless(@recorded)
  claim @innings == @recorded.size == @blocks.limits.size - 1
  claim @deliveries == @recorded.sum(deliveries => deliveries.size)
  claim every number, deliveries in @recorded {
    has_innings(@blocks.balls, @blocks.limits, number, deliveries)
  }

// `delivery` is the first one that's at fault, counting from 1.
pub data Refused { delivery: Int, fault: Fault }

pub type Fault = impossible_wicket | batting_at_both_ends | already_out(Player)

Refused is Shown {
  fn text(self) -> Text {
    reason = match @fault {
      :impossible_wicket => "the Laws don't allow that wicket off that ball"
      :batting_at_both_ends => "the striker is also the non-striker"
      :already_out(player) => "player {player} is already out"
    }

    "delivery {@delivery}: {reason}"
  }
}

spec fn is_out(deliveries: [Delivery], bowled: Int, player: Player) -> Bool {
  require 0 <= bowled <= deliveries.size

  any offset in 0..bowled { dismisses(deliveries[offset], player) }
}

// What's wrong with one of an innings' deliveries, if anything is.
spec fn fault_at(deliveries: [Delivery], offset: Int) -> Fault? {
  require 0 <= offset < deliveries.size

  Delivery { striker, non_striker, outcome, .. } = deliveries[offset]
  if not outcome.is_possible() { return :impossible_wicket }
  if striker == non_striker { return :batting_at_both_ends }
  if is_out(deliveries, offset, striker) { return :already_out(striker) }
  if is_out(deliveries, offset, non_striker) { :already_out(non_striker) } else { none }
}

spec fn is_faultless(deliveries: [Delivery], bowled: Int) -> Bool {
  require 0 <= bowled <= deliveries.size

  every offset in 0..bowled { fault_at(deliveries, offset) is none }
}

pub spec fn are_faultless(recorded: [List<Delivery>]) -> Bool {
  every deliveries in recorded { is_accepted(deliveries) }
}

pub spec fn is_accepted(deliveries: [Delivery]) -> Bool {
  opaque

  is_faultless(deliveries, deliveries.size)
}

spec fn is_first_fault(deliveries: [Delivery], refused: Refused) -> Bool {
  1 <= refused.delivery <= deliveries.size
    and is_faultless(deliveries, refused.delivery - 1)
    and fault_at(deliveries, refused.delivery - 1) == refused.fault
}

pub fn Scorebook.new() -> Scorebook {
  claim result.recorded == []

  Scorebook {}
}

// Opens the bytes from `Archive.save`. The innings keep their numbers, and more can be added.
pub fn Scorebook.open(bytes: [u8]) -> Scorebook fails Unreadable {
  claim terminates
  claim if succeeds { envelope.is_sealed(bytes) }
  claim every recorded: List<List<Delivery>> {
    if saving.is_saved(bytes, recorded) and are_faultless(recorded) {
      succeeds and result.recorded == recorded
    }
  }

  saving.open(bytes)
}

// Adds an innings, whole or as far as it went, and returns its number. The first is number 0.
pub fn Scorebook.add_innings(edit self, deliveries: [Delivery]) -> Int fails Refused {
  claim terminates
  claim succeeds == is_faultless(deliveries, deliveries.size)
  claim if fails refused {
    is_first_fault(deliveries, refused) and identical(self, old self)
  }

  claim if succeeds {
    result == old @recorded.size and @recorded == old @recorded + [deliveries]
  }

  crease = follow_batters(deliveries)
  @batters.add_all(crease.arrivals)
  add_pages(deliveries, crease.striker_places, edit @kinds, edit @blocks, edit @bowlers)
  proof seats_everyone(
    @blocks.balls,
    old @blocks.balls.size,
    deliveries,
    crease,
    @bowlers.pending(),
  )
  @blocks.end_innings(deliveries.size)
  prove every number in 0..@innings {
    balls_of(@blocks.balls, @blocks.limits, number)
      == balls_of(old @blocks.balls, old @blocks.limits, number)
  }

  @bowling_orders.note(@innings, deliveries, @bowlers.newest())
  @batters.end_innings()
  @bowlers.end_innings()
  @deliveries += deliveries.size
  @innings += 1
  @recorded = proof_only(@recorded + [deliveries])
  @innings - 1
}

// Whether the first few of an innings' balls show where its maidens end.
spec fn has_maidens(balls: [Ball], origin: Int, deliveries: [Delivery], bowled: Int) -> Bool {
  bowled <= deliveries.size and every offset in 0..bowled {
    balls.get(origin + offset)?.ends_maiden == ends_maiden(deliveries, offset)
  }
}

// Records the outcomes, the bowlers and the maidens.
simd fn add_pages(
  deliveries: [Delivery],
  striker_places: [u32],
  edit known: Kinds,
  edit draft: blocks.BlocksDraft,
  edit bowlers: rota.RotaDraft,
) {
  spec origin = old draft.balls.size
  proved require known.are_for(draft.outcomes) and draft.pending() == []
  proved require striker_places.size == deliveries.size / block_size + 1 and bowlers.pending() == []
  claim known.are_for(draft.outcomes) and draft.pending() == [] and draft.limits == old draft.limits
  claim (old draft.balls).is_prefix_of(draft.balls)
    and draft.balls.size == origin + block_size * striker_places.size
  claim has_deliveries(draft.balls, origin, deliveries)
  claim are_blanks(draft.balls, origin + deliveries.size, draft.balls.size)
  claim has_turns(draft.balls, origin, deliveries.size, striker_places, bowlers.pending())
  claim has_maidens(draft.balls, origin, deliveries, deliveries.size)
  claim are_in_order(bowlers.pending(), deliveries.size) and bowlers.ended == old bowlers.ended

  var attack = Attack {}, maidens = Maidens.new()
  for number, strikers in striker_places {
    invariant maidens.is_after(deliveries, min(number * block_size, deliveries.size))
    invariant has_maidens(
      draft.balls,
      origin,
      deliveries,
      min(number * block_size, deliveries.size),
    )

    start = number * block_size
    spec earlier = bowlers.pending()
    on_page = deliveries[start..].first_items(block_size)
    var page = Page { striker_places: strikers }
    costly = write_outcomes(on_page, edit page, edit known, edit draft)
    changes = changes_in(on_page, attack.bowler)
    page.bowler_places = attack.follow(on_page, changes, start, edit bowlers)
    prove are_masks(page.legal, costly, deliveries, start)
      and has_changes(changes, deliveries, start)
    page.maidens = maidens.follow(deliveries, start, page.legal, costly, changes)
    proof turns_page(
      draft.balls,
      origin,
      number,
      striker_places,
      earlier,
      bowlers.pending(),
      page,
      on_page,
    )
    draft.add(page, proof_only(on_page))
  }
}

// Fills in a page's symbols and its legal deliveries. Returns those that cost the bowler runs.
inline fn write_outcomes(
  deliveries: [Delivery],
  edit page: Page,
  edit known: Kinds,
  edit draft: blocks.BlocksDraft,
) -> u32 {
  require deliveries.size <= block_size
  proved require known.are_for(draft.outcomes) and draft.pending() == []
  proved require every byte in page.symbols { byte == 0 }
  claim known.are_for(draft.outcomes)
    and draft.balls == old draft.balls
    and draft.limits == old draft.limits
  claim draft.awaits(page.symbols, deliveries) and has_legal(page.legal, deliveries)
  claim page.striker_places == old page.striker_places
  claim every k in 0..block_size {
    has_bit32(result, k) == (k < deliveries.size and costs_runs(deliveries[k].outcome))
  }

  var flags = [u8(0); block_size]
  for within, delivery in deliveries {
    invariant every k in 0..block_size {
      ((flags[k] & legal_flag) != 0) == (k < within and deliveries[k].outcome.play is :fair(_))
        and ((flags[k] & costly_flag) != 0) == (k < within and costs_runs(deliveries[k].outcome))
    }

    kind = known.find(delivery.outcome, edit draft)
    page.symbols[within] = draft.byte_for(kind.symbol)
    flags[within] = kind.flags
  }

  page.legal = masks.bitmask_x32(k => (flags[k] & legal_flag) != 0)
  masks.bitmask_x32(k => (flags[k] & costly_flag) != 0)
}

// Builds an archive of every innings so far. The tree's shape depends on all of them, so this takes
// time in proportion to all their deliveries. The scorebook can go on taking innings afterward.
pub fn Scorebook.archive(self) -> Archive {
  claim terminates
  claim result.recorded == @recorded

  Archive.of(self)
}
