// The order of a card's bowlers, which is that of their first balls.
//
// A rota gives out a card's lines as the players arrive, and that's nearly always the same order.
// But a dead ball names a bowler too, who has to arrive for it to read back, though they may bowl
// much later or never. So:
//
// 1. When an innings is added, `note` keeps its true order, if a dead ball brought anyone on.
// 2. When the archive is built, the rota gives the first lines to the bowlers in `first_lines`.
//    Anyone who was only named comes after them.
// 3. A card made early in the innings may then have a line for a bowler who has only been named,
//    and gaps above it for those who bowl before they do. `lines_after`, in card.stet, fills the
//    gaps with `vacant` lines, and `bowler_lines` drops every line that has no ball.
import ./outcome { Delivery, nobody }
import ./roster { Roster }
import ./rota { Arrival }

pub type BowlingOrders { by_innings: Map<Size, Roster> = Map() }

pub fn BowlingOrders.new() -> BowlingOrders { BowlingOrders {} }

pub spec fn BowlingOrders.is_empty(self) -> Bool { @by_innings.is_empty() }

// Takes an innings' number, its deliveries and its bowlers' arrivals.
pub fn BowlingOrders.note(edit self, innings: Size, deliveries: [Delivery], arrivals: [Arrival]) {
  if arrivals.any(arrival => deliveries[arrival.from].outcome.play is :dead_ball) {
    @by_innings[innings] = by_first_balls(deliveries)
  }
}

// The bowlers who come first on an innings' card. It's empty if they arrived in the right order.
pub inline fn BowlingOrders.first_lines(self, innings: Size) -> Roster {
  @by_innings.get(innings) else Roster.new()
}

// Wides and no-balls count, and dead balls don't.
fn by_first_balls(deliveries: [Delivery]) -> Roster {
  var order = Roster.new(), bowler = nobody
  for delivery in deliveries {
    if delivery.bowler == bowler or delivery.outcome.play is :dead_ball { continue }
    bowler = delivery.bowler
    _ = order.add(delivery.bowler)
  }

  order
}
