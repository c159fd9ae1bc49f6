// Who was batting, or who was bowling, at each delivery.
//
// Both are done by two players at a time, who take turns. So a rota has two places, and a player
// keeps one until they're replaced. A mark records each replacement. The blocks say whose turn each
// delivery was, so changing the strike, or the end after an over, needs no mark. Nobody has both
// places at once.
//
// The blocks also keep a ledger for each place. While a player has that place, their figures differ
// from its ledger by a constant, which is in their mark, along with the figures that they left
// with.
part arrivals, proofs/figures, proofs/marks, seating

import ./bits
import ./blocks { Blocks, Spot, balls_of }
import ./bowling_order { BowlingOrders }
import ./counters {
  Counters, Figure, Ledger, Place, Role, Row, agrees, is_small, minus, number_of, pack, plus,
  row_by, unpack, zeros,
}
import ./outcome { Delivery, Player, Wicket }
import ./replay { wicket_of }
import ./roster { Roster }
import ./search
import ./totals { Ball, gained, played, total }

// An unbroken time in one place, which ends at the moment `to`: a batter's stay, or a bowler's
// spell. `line` is where the player comes on the card.
pub data Stint { place: Place, to: Size, line: Size, ending: Ending }

// A position in `endings`.
type Ending = u8 where it < 15

const endings: [Wicket?; 15] = [
  none,
  :bowled,
  :caught,
  :lbw,
  :stumped,
  :hit_wicket,
  :hit_ball_twice,
  :run_out(:striker),
  :run_out(:non_striker),
  :obstructing(:striker),
  :obstructing(:non_striker),
  :retired_out(:striker),
  :retired_out(:non_striker),
  :timed_out(:striker),
  :timed_out(:non_striker),
]

// The wicket that the player lost on the stint's last delivery.
pub inline fn Stint.wicket(self) -> Wicket? { endings[@ending] }

// `lead` is the player's counters less the ledger's, and `closing` is their figures at `to`. `tag`
// is twice the ending, plus the place.
//
// If any of that doesn't fit, the tag is `large`, and the first four bytes of `lead` and of
// `closing` are the low and the high half of a position in `Rota.large_marks`.
type Mark<width> { lead: [u8; width], closing: [u8; width], to: u16, line: u8, tag: u8 }

const large = 255

pub type LargeMark {
  pub readonly lead: Row,
  pub readonly closing: Row,
  pub readonly from: Size,
  pub readonly stint: Stint,
}
  // A stint is never empty. Every mark is a large one before it's shrunk, so that covers them all.
  claim @from < @stint.to

// This many marks are searched at once.
const window = 16

// `width` is the role's. The marks are in the order their stints began, and innings n has those
// from `firsts[n]` up to `firsts[n + 1]`.
//
// Each one's player and starting moment are kept apart, to be searched, with a window to spare at
// the end. A start of `late` or more is stored as `late`, and its mark is a large one.
pub type Rota<width> {
  pub readonly firsts: List<Size>,
  pub readonly players: List<Player>,
  starts: List<u16>,
  marks: List<Mark<width>>,
  large_marks: List<LargeMark>,
  // What the marks that have been made so far stand for, and each innings' arrivals.
  pub readonly full: ProofOnly<List<LargeMark>> = proof_only([]),
  pub readonly seated: ProofOnly<List<List<Arrival>>>,
} where players.size == marks.size + window and starts.size == marks.size + window
  claim @full.size <= @marks.size
  claim every index, mark in @full {
    @starts[index] == min(mark.from, late) and @marks[index].is_shrunk_from(mark, @large_marks)
  }

const late = 65_535

pub type Batters = Rota<4>
pub type Bowlers = Rota<6>

pub inline fn Rota.ledger(self, place: Place) -> Ledger { Ledger { role: role_of(width), place } }

pub inline fn role_of(width: Int) -> Role {
  if width == Role.batting.width { :batting } else { :bowling }
}

// The positions of an innings' marks.
pub inline fn Rota.range(self, innings: Size) -> (Size, Size) {
  (@firsts[innings], @firsts[innings + 1])
}

// Starts loading an innings' marks, so that they arrive while its players are being searched.
pub inline fn Rota.prefetch(self, innings: Size) {
  (first, end) = @range(innings)
  @starts.prefetch(first)
  @players.prefetch(first)
  @marks.prefetch(first)
  @marks.prefetch((first + end) / 2)
  @marks.prefetch(end - 1)
}

// The positions of the marks whose stints began in an innings' first `bowled` deliveries.
internal inline fn Rota.begun(self, innings: Size, bowled: Size) -> (Size, Size) {
  proved require @has_stints(innings)
  claim never panics
  claim result.0 == @firsts[innings] and result.0 <= result.1 <= @firsts[innings + 1]
  claim every index in result.0..@firsts[innings + 1] {
    (index < result.1) == (@full[index].from < bowled)
  }

  proof begin_in_order(self, innings)
  (first, end) = @range(innings)
  if end - first > window or bowled > late { return (first, @search_begun(first, end, bowled)) }
  starts = @starts[first..first + window]
  moment = u16(bowled)
  var waiting = u32(0)
  for k in 0..window {
    invariant every j in 0..32 { has_bit32(waiting, j) == (j < k and starts[j] >= moment) }

    waiting |= if starts[k] >= moment { u32(1) << k } else { 0 }
  }

  (first, min(first + waiting.trailing_zeros(), end))
}

fn Rota.search_begun(self, first: Size, end: Size, bowled: Size) -> Size {
  proved require first <= end <= @full.size
  claim never panics
  claim first <= result <= end
  claim result == first or @full[result - 1].from < bowled
  claim result == end or @full[result].from >= bowled

  search.first_reaching(first - 1, end, bowled, index => @from(index))
}

// The mark of a player's last stint to begin in an innings' first `bowled` deliveries.
internal inline fn Rota.latest(self, innings: Size, player: Player, bowled: Size) -> Size? {
  proved require @has_stints(innings)
  claim never panics
  claim if result is some(index) {
    @is_latest(innings, index, player, bowled)
  } else {
    stays_away(@seated[innings], 0, player, bowled)
  }

  (first, begun) = @begun(innings, bowled)

  var end = begun
  loop {
    invariant first <= end <= begun and every later in end..begun { @players[later] != player }

    start = max(end - window, first)
    matches = @matches(start, end, player)
    if matches != 0 {
      proof bits.finds_highest(matches)
      index = start + matches.bit_width() - 1
      prove every later in index + 1..end { @players[later] != player }

      return index
    }

    if start == first { return none }
    end = start
  }
}

// The mark of a player's first stint to close with one of their figures at a target or more.
internal inline fn Rota.first_reaching(
  self,
  innings: Size,
  player: Player,
  k: Figure,
  target: Int,
) -> Size? {
  proved require @has_stints(innings) and k < width
  claim never panics
  claim if result is some(index) {
    @firsts[innings] <= index < @firsts[innings + 1]
      and @players[index] == player
      and @full[index].closing[k] >= target
  }

  claim @fall_short(@firsts[innings], result else @firsts[innings + 1], player, k, target)

  (first, end) = @range(innings)
  for start in first..end by window {
    invariant @fall_short(first, min(start, end), player, k, target)

    stop = min(start + window, end)
    var matches = @matches(start, stop, player)
    while matches != 0 {
      invariant every bit in 0..32 {
        if has_bit32(matches, bit) { start + bit < stop and @players[start + bit] == player }
      }

      invariant every index in start..stop {
        has_bit32(matches, index - start) or @fall_short(index, index + 1, player, k, target)
      }

      proof bits.clears_lowest(matches)
      index = start + matches.trailing_zeros()
      if @closing(index)[k] >= target { return index }
      matches &= matches - 1
    }
  }

  none
}

// Whether the player's stints among some marks all closed with a figure short of a target.
pub spec fn Rota.fall_short(
  self,
  from: Int,
  to: Int,
  player: Player,
  k: Figure,
  target: Int,
) -> Bool {
  every index in max(from, 0)..min(to, @full.size) {
    @players[index] != player or @full[index].closing[k] < target
  }
}

// A bit for each of the marks at start..end that's this player's.
inline fn Rota.matches(self, start: Size, end: Size, player: Player) -> u32 {
  require start <= end <= start + window
  proved require start + window <= @players.size
  claim never panics
  claim every k in 0..32 {
    has_bit32(result, k) == (start + k < end and @players.get(start + k) == player)
  }

  players = @players[start..start + window]
  var matches = u32(0)
  for k in 0..window {
    matches |= if players[k] == player { u32(1) << k } else { 0 }
  }

  matches & ((u32(1) << (end - start)) - 1)
}

// The delivery on which an innings' nth wicket fell, counting them from 1.
internal fn Rota.fall_of_wicket(self, innings: Size, nth: Int) -> Size? {
  spec all_first = @firsts[innings]
  spec all_end = @firsts[innings + 1]
  proved require nth >= 1 and @has_stints(innings) and @are_two_at_a_time(all_first, all_end)
  claim never panics
  claim if result is some(moment) {
    @fallen_by(all_first, all_end, moment - 1) < nth <= @fallen_by(all_first, all_end, moment)
  } else {
    every moment: Size { @fallen_by(all_first, all_end, moment) < nth }
  }

  (first, end) = @range(innings)
  if first == end { return none }

  // Of the two who are in, the one who leaves first makes way for the next mark.
  var staying = @stint(first), fallen = 0
  spec var own = first, reached = 0
  for index in first + 1..end {
    invariant first <= own < index and staying == @full[own].stint and 0 <= fallen < nth
    invariant reached <= staying.to and every later in index..end { reached <= @full[later].from }
    invariant every moment in -1..=1 << 56 {
      counted = fallen + Int(staying.ending != 0 and staying.to <= moment)
      @fallen_by(first, index, moment) <= counted
        and (moment < reached or @fallen_by(first, index, moment) == counted)
    }

    var leaving = @stint(index)
    spec reached = min(leaving.to, staying.to)
    proof fall_later(self, first, index + 1, end, reached)
    proof fall_later(self, first, index + 1, end, reached - 1)
    if leaving.to > staying.to {
      swap(edit leaving, edit staying)
      spec own = index
    }

    fallen += Int(leaving.ending != 0)
    if fallen == nth { return leaving.to }
  }

  if staying.ending != 0 and fallen + 1 == nth { staying.to } else { none }
}

// Who had a place for the delivery with this number. Somebody has to have had it.
internal inline fn Rota.holder(self, innings: Size, place: Place, number: Size) -> Player {
  proved require @has_stints(innings) and holder(@seated[innings], place, number - 1) is not none
  claim never panics
  claim holder(@seated[innings], place, number - 1) == result

  (first, end) = @begun(innings, number)
  spec own = first + latest(@seated[innings], place, number - 1)
  prove @full[own].from < number and @full[own].stint.place == place
  var index = end - 1
  while @stint(index).place != place {
    invariant own <= index < end

    index -= 1
  }

  @players[index]
}

// Who had each place, for each of an innings' deliveries. A place that nobody has had yet shows 0.
internal fn Rota.holders(
  self,
  innings: Size,
  deliveries: Size,
  balls: ProofOnly<List<Ball>>,
) -> List<[Player; 2]> {
  spec arrivals = @seated[innings]
  proved require @has_marks(innings, balls) and deliveries == balls.size
  claim never panics
  claim result.size == deliveries and are_holders(result, arrivals, arrivals.size)

  (first, end) = @range(innings)
  var holders = List.filled(deliveries, [Player(0); 2])
  for index in first..end {
    invariant holders.size == deliveries and are_holders(holders, arrivals, index - first)

    proof gives_figures(self, innings, balls, index, deliveries)
    (from, stint) = (@from(index), @stint(index))
    for offset in from..stint.to { holders[offset][stint.place] = @players[index] }
  }

  holders
}

// Whether a list of each place's players is right wherever one of the first few arrivals had it.
pub spec fn are_holders(holders: [[Player; 2]], arrivals: [Arrival], count: Int) -> Bool {
  every offset in 0..holders.size {
    every place in 0..2 {
      if 0 <= latest(arrivals, place, offset) < count {
        holder(arrivals, place, offset) == holders[offset][place]
      }
    }
  }
}

pub inline fn Rota.player(self, index: Size) -> Player { @players[index] }

// The moment at which a stint began.
internal inline fn Rota.from(self, index: Size) -> Size {
  proved require index < @full.size
  claim never panics
  claim result == @full[index].from

  if @starts[index] == late { @large_mark(index).from } else { @starts[index] }
}

internal inline fn Rota.stint(self, index: Size) -> Stint {
  proved require index < @full.size
  claim never panics
  claim result == @full[index].stint

  mark = @marks[index]
  if mark.tag == large { return @large_mark(index).stint }
  Stint { place: mark.tag % 2, to: mark.to, line: mark.line, ending: mark.tag / 2 }
}

// The player's figures at the end of a stint, with those of their earlier ones.
internal inline fn Rota.closing(self, index: Size) -> Row {
  proved require index < @full.size
  claim never panics
  claim every k in 0..min(width, 8) { result[k] == @full[index].closing[k] }

  mark = @marks[index]
  if mark.tag != large {
    return row_by(k => if k < width { Int(mark.closing[k]) } else { 0 })
  }

  closing = @large_mark(index).closing
  row_by(k => closing[k])
}

// The player's figures at a moment during a stint.
internal inline fn Rota.figures_at(self, index: Size, blocks: Blocks, spot: Spot) -> Row {
  spec own = @full[index]
  spec origin = blocks.origin(spot.moment()) else 0
  spec row = gained(blocks.balls, @ledger(own.stint.place), origin, spot.moment())
  proved require blocks.is_spot(spot) and index < @full.size and width == role_of(width).width
  proved require blocks.origin(spot.moment()) is not none and is_within_stint(own, row, width)
  claim never panics
  claim every k in 0..8 { result[k] == own.lead[k] + row[k] }

  mark = @marks[index]
  ledger = @ledger(@stint(index).place)
  if mark.tag != large {
    packed = blocks.counters_at(spot, ledger)
    proof totals.gain_is_packed(blocks.balls, ledger, origin, spot.moment())
    proof unpacks_with_lead(own, row, ledger.role, packed, joined(mark.lead))

    return unpack(packed +% joined(mark.lead), ledger.role)
  }

  plus(@large_mark(index).lead, blocks.row_at(spot, ledger))
}

fn Rota.large_mark(self, index: Size) -> read LargeMark {
  proved require index < @full.size and @marks[index].tag == large
  claim never panics
  claim @large_marks.get(@marks[index].position()) == result

  @large_marks[Int(@marks[index].position())]
}

// Where a large mark is.
inline fn Mark.position(self) -> u64 { joined(@lead) | (joined(@closing) <<% 32) }

inline fn joined<width>(bytes: [u8; width]) -> u64 {
  var word = u64(0)
  for k in 0..width { word |= u64(bytes[k]) << (8 * k) }
  word
}

pub fn Rota.byte_size(self) -> Int {
  @firsts.size * 8 + @players.size * 6 + @marks.size * (2 * width + 4) + @large_marks.size * 168
}
