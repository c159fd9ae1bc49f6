// Records players as they arrive, and makes their marks once there are blocks to count in.
part of rota

pub type Arrival {
  pub readonly from: Size,
  pub readonly player: Player,
  is_place_one: Bool,
  ending: Ending = 0,
}

pub spec fn Arrival.place(self) -> Place { Int(@is_place_one) }

pub spec fn Arrival.wicket(self) -> Wicket? { endings[@ending] }

pub fn Arrival.new(from: Size, player: Player, place: Place) -> Arrival {
  claim result.from == from
    and result.player == player
    and result.place() == place
    and result.wicket() is none

  Arrival { from, player, is_place_one: place == 1 }
}

// Notes the wicket that ended the player's stint.
pub fn Arrival.dismiss(edit self, wicket: Wicket) {
  claim @is_same_as(old self) and @wicket() == wicket

  @ending = u8(endings.find_where(ending => ending == wicket) else panic("every wicket is listed"))
}

pub type RotaDraft {
  firsts: List<Size> = [0],
  arrivals: List<Arrival> = [],
  // The same arrivals, with a list for each innings that has ended.
  pub readonly ended: ProofOnly<List<List<Arrival>>> = proof_only([]),
}
  claim @firsts.size == @ended.size + 1 and @firsts[0] == 0
  claim every first in @firsts { first <= @arrivals.size }
  claim every innings, own in @ended {
    @firsts[innings] <= @firsts[innings + 1]
      and @arrivals[@firsts[innings]..@firsts[innings + 1]] == own
  }

// The arrivals of the innings that's being added.
pub spec fn RotaDraft.pending(self) -> [Arrival] { @arrivals[@firsts[@ended.size]..] }

// The same, for code that runs.
pub fn RotaDraft.newest(self) -> [Arrival] { @arrivals[@firsts[@firsts.size - 1]..] }

pub fn RotaDraft.new() -> RotaDraft {
  claim result.ended == [] and result.pending() == []

  RotaDraft {}
}

// An innings' arrivals have to be added in order.
pub fn RotaDraft.add(edit self, arrival: Arrival) {
  claim @pending() == (old self).pending() + [arrival] and @ended == old @ended

  @arrivals.push(arrival)
}

pub fn RotaDraft.add_all(edit self, arrivals: [Arrival]) {
  claim @pending() == (old self).pending() + arrivals and @ended == old @ended

  @arrivals.extend(arrivals)
}

pub fn RotaDraft.end_innings(edit self) {
  claim @ended == old @ended + [(old self).pending()] and @pending() == []

  @ended = proof_only(@ended + [@pending()])
  @firsts.push(@arrivals.size)
}

// Players get their lines on a card as they arrive, unless `orders` puts some first.
internal simd fn Rota.of(
  draft: RotaDraft,
  blocks: Blocks,
  orders: BowlingOrders = BowlingOrders(),
) -> Rota<width> {
  proved require draft.seats(role_of(width), blocks.balls, blocks.limits)
  proved require blocks.has_totals(draft.ended.size) and width == role_of(width).width
  proved require role_of(width) is not :batting or orders.is_empty()
  claim result.seated == draft.ended and every innings in 0..draft.ended.size {
    result.has_marks(innings, balls_of(blocks.balls, blocks.limits, innings))
  }

  count = draft.arrivals.size
  var rota = Rota<width> {
    firsts: draft.firsts,
    players: List.filled(count + window, u32(0)),
    starts: List.filled(count + window, u16(0)),
    marks: List.filled(count, Mark {
      lead: [0; width],
      closing: [0; width],
      to: 0,
      line: 0,
      tag: 0,
    }),
    large_marks: [],
    seated: draft.ended,
  }

  var figures = List<Row>()
  for innings in 0..draft.firsts.size - 1 {
    invariant every done in 0..innings {
      rota.has_marks(done, balls_of(blocks.balls, blocks.limits, done))
    }

    var roster = orders.first_lines(innings)
    figures.clear()
    figures.grow_to(roster.size, zeros)
    rota.mark_innings(innings, draft.arrivals, blocks, edit roster, edit figures)
  }

  rota
}

// `roster` has each line's player so far, and `figures` has their figures.
inline fn Rota.mark_innings(
  edit self,
  innings: Size,
  arrivals: [Arrival],
  blocks: Blocks,
  edit roster: Roster,
  edit figures: List<Row>,
) {
  spec own = (old @seated)[innings]
  spec balls = balls_of(blocks.balls, blocks.limits, innings)
  proved require innings < @seated.size
    and innings + 1 < @firsts.size
    and @full.size == @firsts[innings]
  proved require @firsts[innings] <= @firsts[innings + 1] <= min(arrivals.size, @marks.size)
  proved require own == arrivals[@firsts[innings]..@firsts[innings + 1]]
    and are_seated(own, role_of(width), balls)
  proved require figures.size == roster.size and every row in figures { row == zeros }
  proved require role_of(width) is not :batting or roster.size == 0
  proved require blocks.has_totals(innings + 1) and width == role_of(width).width
  claim @goes_on_from(old self)
    and @full.size == @firsts[innings + 1]
    and @has_marks(innings, balls)

  (first, end) = @range(innings)
  (start, deliveries) = blocks.span(innings)
  var ledgers = [zeros; 2]
  spec role = role_of(width)
  prove deliveries == balls.size
    and are_in_order(own, deliveries)
    and blocks.spans(start, start + deliveries)
  proof ledgers_start_empty(own, role, balls)
  proof lines_start_empty(figures, roster.players, own, role, balls)
  for index in first..end {
    spec at = index - first

    invariant @goes_on_from(old self) and @full.size == index
    invariant follow_roster(@full[first..], own, roster.players, role)
    invariant every done in 0..at {
      @has_stint(first + done, own[done])
        and is_mark_of(@full[first + done], own, done, role, balls)
    }

    invariant has_ledgers(ledgers, own, at, role, balls)
      and has_lines(figures, roster.players, own, at, role, balls)

    arrival = arrivals[index]
    prove arrival == own[at]
    place: Place = Int(arrival.is_place_one)
    spec earlier_roster = roster
    stint = Stint {
      place,
      to: stint_end(arrivals[first..end], index - first, deliveries),
      line: roster.add(arrival.player),
      ending: arrival.ending,
    }

    spec (earlier_figures, earlier_ledgers) = (figures, ledgers)
    proof brings_figures(
      figures, earlier_roster.players, roster.players, own, at, stint.line, role, balls,
    )
    if stint.line == figures.size { figures.push(zeros) }

    lead = minus(figures[stint.line], ledgers[place])
    ledgers[place] = blocks.row_at(blocks.spot(start + stint.to), @ledger(place))
    closing = plus(lead, ledgers[place])
    figures[stint.line] = closing
    mark = LargeMark { lead, closing, from: arrival.from, stint }
    proof {
      totals.total_in_part(blocks.balls, start, start + deliveries, @ledger(place), stint.to)
      ledgers_move_on(earlier_ledgers, ledgers, own, at, stint.to, role, balls)
      during_stint(own, role, balls, at, stint.to, stint.to)
      prove is_mark_of(mark, own, at, role, balls)
      lines_move_on(earlier_figures, figures, earlier_roster, roster, own, at, mark, role, balls)
      takes_a_line(@full[first..], mark, own, earlier_roster, roster, role)
    }

    @set(index, arrival.player, mark)
  }
}

// The moment at which one of an innings' arrivals is relieved, or else the innings' end.
inline fn stint_end(arrivals: [Arrival], at: Size, deliveries: Size) -> Size {
  require at < arrivals.size
  proved require are_in_order(arrivals, deliveries)
  claim is_end(arrivals, at, result, deliveries) and is_relieved_at(arrivals, at, result)

  for next in at + 1..arrivals.size {
    if arrivals[next].is_place_one == arrivals[at].is_place_one { return arrivals[next].from }
  }

  deliveries
}

// Call this for each mark in order.
inline fn Rota.set(edit self, index: Size, player: Player, mark: LargeMark) {
  proved require index == @full.size
  claim @goes_on_from(old self) and @full == old @full + [mark] and @players[index] == player

  @marks[index] = shrink(mark, edit @large_marks)
  @players[index] = player
  @starts[index] = u16(min(mark.from, late))
  @full = proof_only(@full + [mark])
}

inline fn shrink<width>(mark: LargeMark, edit large_marks: List<LargeMark>) -> Mark<width> {
  claim result.is_shrunk_from(mark, large_marks) and (old large_marks).is_prefix_of(large_marks)

  stint = mark.stint
  if counters.fits(mark.closing) and stint.to < late and stint.line < 256 {
    return Mark {
      lead: low_bytes(pack(mark.lead)),
      closing: low_bytes(pack(mark.closing)),
      to: u16(stint.to),
      line: u8(stint.line),
      tag: 2 * stint.ending + u8(stint.place),
    }
  }

  position = u64(large_marks.size)
  large_marks.push(mark)
  Mark {
    lead: low_bytes(position & 0xffff_ffff),
    closing: low_bytes(position >> 32),
    to: 0,
    line: 0,
    tag: large,
  }
}

inline fn low_bytes<width>(word: u64) -> [u8; width] {
  claim every k in 0..width { result[k] == (word >> (8 * k)) & 255 }
  claim joined(result) == word % (1 << (8 * width))

  var bytes = [u8(0); width]
  for k in 0..width { bytes[k] = u8.wrap(word >> (8 * k)) }
  bytes
}
