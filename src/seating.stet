// What a list of arrivals says about who was playing, for claims.
part of rota

// The position of the arrival that had a place for the delivery at this offset, or -1 if none did.
pub spec fn latest(arrivals: [Arrival], place: Int, offset: Int) -> Int {
  opaque

  claim -1 <= result < arrivals.size
  claim result == -1 or arrivals[result].has_taken(place, offset)
  claim every later in result + 1..arrivals.size { not arrivals[later].has_taken(place, offset) }

  last = arrivals.last() else return -1
  if last.has_taken(place, offset) {
    arrivals.size - 1
  } else {
    latest(arrivals[..arrivals.size - 1], place, offset)
  }
}

pub spec fn Arrival.has_taken(self, place: Int, offset: Int) -> Bool {
  @place() == place and @from <= offset
}

pub spec fn holder(arrivals: [Arrival], place: Int, offset: Int) -> Player? {
  if arrivals.get(latest(arrivals, place, offset)) is some(arrival) { arrival.player } else { none }
}

// Whether they all came in the first `bowled` deliveries, in order, and no two took one place at
// once.
pub spec fn are_in_order(arrivals: [Arrival], bowled: Int) -> Bool {
  (every arrival in arrivals { arrival.from < bowled }) and every later in 0..arrivals.size {
    every earlier in 0..later {
      arrivals[earlier].from + Int(arrivals[earlier].place() == arrivals[later].place())
        <= arrivals[later].from
    }
  }
}

// Whether a player had this place for a delivery, and not the other one.
pub spec fn is_turn(arrivals: [Arrival], offset: Int, place: Int, player: Player) -> Bool {
  holder(arrivals, place, offset) == player and holder(arrivals, 1 - place, offset) != player
}

// Whether both of a delivery's batters had their places. A batter's wicket is noted on their
// arrival, and falls only on the last delivery that they have the place for.
pub spec fn has_pair(
  arrivals: [Arrival],
  offset: Int,
  striker: Int,
  delivery: Delivery,
  bowled: Int,
) -> Bool {
  opaque

  is_turn(arrivals, offset, striker, delivery.striker)
    and holder(arrivals, 1 - striker, offset) == delivery.non_striker
    and every place in 0..2 {
      own = latest(arrivals, place, offset)
      is_last = offset == bowled - 1 or latest(arrivals, place, offset + 1) != own
      arrivals.get(own) is some(arrival)
        and wicket_of(delivery, arrival.player) == if is_last { arrival.wicket() } else { none }
    }
}

// Whether these are the arrivals of the innings that has these balls.
pub spec fn are_seated(arrivals: [Arrival], role: Role, balls: [Ball]) -> Bool {
  opaque

  are_in_order(arrivals, balls.size) and every offset, ball in balls {
    is_turn(arrivals, offset, ball.place(role), ball.player(role))
      and (role is not :batting
        or has_pair(arrivals, offset, ball.striker, ball.delivery, balls.size))
  }
}

// Whether each innings' arrivals are right for its balls.
pub spec fn RotaDraft.seats(self, role: Role, balls: [Ball], limits: [Size]) -> Bool {
  @ended.size == limits.size - 1 and every innings, arrivals in @ended {
    are_seated(arrivals, role, balls_of(balls, limits, innings))
  }
}

// Whether an arrival has its place from when it comes until the moment `to`, and at no other time.
pub spec fn is_end(arrivals: [Arrival], at: Int, to: Int, deliveries: Int) -> Bool {
  arrivals.get(at) is some(arrival)
    and arrival.from < to <= deliveries
    and every offset in 0..deliveries {
      (latest(arrivals, arrival.place(), offset) == at) == (arrival.from <= offset < to)
    }
}

// Whether an arrival is the first to take its place, of those from the position `from` on.
spec fn is_next_in_place(arrivals: [Arrival], from: Int, at: Int) -> Bool {
  0 <= from <= at < arrivals.size
    and every passed in from..at { arrivals[passed].place() != arrivals[at].place() }
}

// Whether the next to take an arrival's place, if anyone does, comes at this moment.
spec fn is_relieved_at(arrivals: [Arrival], at: Int, moment: Int) -> Bool {
  0 <= at < arrivals.size and every next in at + 1..arrivals.size {
    if is_next_in_place(arrivals, at + 1, next) and arrivals[next].place() == arrivals[at].place() {
      arrivals[next].from == moment
    }
  }
}

// Whether they differ in nothing but a wicket.
pub spec fn Arrival.is_same_as(self, other: Arrival) -> Bool {
  @from == other.from and @player == other.player and @place() == other.place()
}

// Whether a list is an earlier one, with more players who came after the first `bowled` deliveries.
pub spec fn goes_on(earlier: [Arrival], arrivals: [Arrival], bowled: Int) -> Bool {
  earlier.size <= arrivals.size
    and (every at, arrival in earlier { arrivals[at].is_same_as(arrival) })
    and every at in earlier.size..arrivals.size { arrivals[at].from >= bowled }
}

pub proof fn keeps_holder(
  earlier: [Arrival],
  arrivals: [Arrival],
  bowled: Int,
  place: Int,
  offset: Int,
) {
  require goes_on(earlier, arrivals, bowled), offset < bowled
  claim latest(arrivals, place, offset) == latest(earlier, place, offset)
  claim holder(arrivals, place, offset) == holder(earlier, place, offset)
}

// With nobody else to come, whoever has a place keeps it.
pub proof fn stays_on(arrivals: [Arrival], bowled: Int, place: Int, offset: Int) {
  require are_in_order(arrivals, bowled), offset >= bowled - 1
  claim latest(arrivals, place, offset) == latest(arrivals, place, bowled - 1)
}
