// Records players as they arrive, and makes their marks once there are blocks to count in.
part of rota

pub type Arrival {
  pub readonly from: Size,
  pub readonly player: Player,
  is_place_one: Bool,
  ending: Ending = 0,
}

pub spec fn Arrival.place(self) -> Place { Int(@is_place_one) }

pub spec fn Arrival.wicket(self) -> Wicket? { endings[@ending] }

pub fn Arrival.new(from: Size, player: Player, place: Place) -> Arrival {
  claim result.from == from
    and result.player == player
    and result.place() == place
    and result.wicket() is none

  Arrival { from, player, is_place_one: place == 1 }
}

// Notes the wicket that ended the player's stint.
pub fn Arrival.dismiss(edit self, wicket: Wicket) {
  claim @is_same_as(old self) and @wicket() == wicket

  @ending = u8(endings.find_where(ending => ending == wicket) else panic("every wicket is listed"))
}

pub type Draft {
  firsts: List<Size> = [0],
  arrivals: List<Arrival> = [],
  // The same arrivals, with a list for each innings that has ended.
  pub readonly ended: ProofOnly<List<List<Arrival>>> = proof_only([]),
}
  claim @firsts.size == @ended.size + 1 and @firsts[0] == 0
  claim every first in @firsts { first <= @arrivals.size }
  claim every innings, own in @ended {
    @firsts[innings] <= @firsts[innings + 1]
      and @arrivals[@firsts[innings]..@firsts[innings + 1]] == own
  }

// The arrivals of the innings that's being added.
pub spec fn Draft.pending(self) -> [Arrival] { @arrivals[@firsts[@ended.size]..] }

pub fn Draft.new() -> Draft {
  claim result.ended == [] and result.pending() == []

  Draft {}
}

// An innings' arrivals have to be added in order.
pub fn Draft.add(edit self, arrival: Arrival) {
  claim @pending() == (old self).pending() + [arrival] and @ended == old @ended

  @arrivals.push(arrival)
}

pub fn Draft.add_all(edit self, arrivals: [Arrival]) {
  claim @pending() == (old self).pending() + arrivals and @ended == old @ended

  @arrivals.extend(arrivals)
}

pub fn Draft.end_innings(edit self) {
  claim @ended == old @ended + [(old self).pending()] and @pending() == []

  @ended = proof_only(@ended + [@pending()])
  @firsts.push(@arrivals.size)
}

pub simd fn Rota.of(draft: Draft, blocks: Blocks) -> Rota<width> {
  count = draft.arrivals.size
  var rota = Rota<width> {
    firsts: draft.firsts,
    players: List.filled(count + window, u32(0)),
    starts: List.filled(count + window, u16(0)),
    marks: List.filled(count, Mark {
      lead: [0; width],
      closing: [0; width],
      to: 0,
      line: 0,
      tag: 0,
    }),
    large_marks: [],
  }

  var figures = List<Row>()
  for innings in 0..draft.firsts.size - 1 {
    figures.clear()
    rota.mark_innings(innings, draft.arrivals, blocks, edit figures)
  }

  rota
}

// `figures` starts empty, and gets each line's figures so far.
inline fn Rota.mark_innings(
  edit self,
  innings: Size,
  arrivals: [Arrival],
  blocks: Blocks,
  edit figures: List<Row>,
) {
  (first, end) = @range(innings)
  (start, deliveries) = blocks.span(innings)
  var roster = Roster.new(), ledgers = [zeros; 2]
  for index in first..end {
    arrival = arrivals[index]
    place: Place = Int(arrival.is_place_one)
    relief = arrivals[index + 1..end].first_where(next => next.is_place_one == arrival.is_place_one)
    stint = Stint {
      place,
      to: relief?.from else deliveries,
      line: roster.add(arrival.player),
      ending: arrival.ending,
    }

    if stint.line == figures.size { figures.push(zeros) }

    lead = minus(figures[stint.line], ledgers[place])
    ledgers[place] = blocks.row_at(blocks.spot(start + stint.to), @ledger(place))
    closing = plus(lead, ledgers[place])
    figures[stint.line] = closing

    @players[index] = arrival.player
    @starts[index] = u16(min(arrival.from, late))
    @marks[index] = @shrink(LargeMark { lead, closing, from: arrival.from, stint })
  }
}

inline fn Rota.shrink(edit self, mark: LargeMark) -> Mark<width> {
  stint = mark.stint
  if counters.fits(mark.closing) and stint.to < late and stint.line < 256 {
    return Mark {
      lead: low_bytes(pack(mark.lead)),
      closing: low_bytes(pack(mark.closing)),
      to: u16(stint.to),
      line: u8(stint.line),
      tag: 2 * stint.ending + u8(stint.place),
    }
  }

  position = u64(@large_marks.size)
  @large_marks.push(mark)
  Mark {
    lead: low_bytes(position & 0xffff_ffff),
    closing: low_bytes(position >> 32),
    to: 0,
    line: 0,
    tag: large,
  }
}

inline fn low_bytes<width>(word: u64) -> [u8; width] {
  var bytes = [u8(0); width]
  for k in 0..width { bytes[k] = u8.wrap(word >> (8 * k)) }
  bytes
}
