// The plain replay that claims compare the archive with. None of it is ever run.
import ./counters { Place }
import ./outcome { Delivery }

// A delivery or a blank, with its players' places.
pub data Ball { delivery: Delivery, striker: Place, bowler: Place, ends_maiden: Bool }

pub spec fn has_deliveries(balls: [Ball], start: Int, deliveries: [Delivery]) -> Bool {
  0 <= start <= balls.size - deliveries.size
    and every offset, delivery in deliveries { balls[start + offset].delivery == delivery }
}
