// Who was batting, or who was bowling, at each delivery.
//
// Both are done by two players at a time, who take turns. So a rota has two places, and a player
// keeps one until they're replaced. A mark records each replacement, and one bit for each delivery
// says whose turn it was. Changing the strike, or the end after an over, needs no mark.
import ./counters { Place }
import ./marks { Marks }
import ./outcome { Player }
import ./packed { Packed }

// An unbroken time in one place, over the offsets from..to: a batter's stay, or a bowler's spell.
pub data Stint { player: Player, place: Place, from: Size, to: Size } where from < to

// `players` has the player who arrived at each mark.
type Arrivals { marks: Marks, players: Packed }

pub type Rota { arrivals: [Arrivals; 2] }

pub type Draft {
  marks: [marks.Draft; 2] = [marks.Draft(), marks.Draft()],
  players: [List<Size>; 2] = [[], []],
  pub readonly holders: [Player?; 2] = [none, none],
}

pub fn Draft.new() -> Draft { Draft {} }

// Notes that a player has a place at this delivery, and marks it if they've just arrived.
pub fn Draft.seat(edit self, offset: Size, place: Place, player: Player) {
  if @holders[place] == player { return }
  @holders[place] = player
  @marks[place].mark(offset)
  @players[place].push(player)
}

pub fn Draft.end_innings(edit self) {
  for edit draft in @marks { draft.end_innings() }
  @holders = [none, none]
}

pub fn Draft.finish(self) -> Rota { Rota { arrivals: [@arrivals(0), @arrivals(1)] } }

fn Draft.arrivals(self, place: Place) -> Arrivals {
  Arrivals { marks: @marks[place].finish(), players: Packed.of(@players[place]) }
}

// Who had a place at one of an innings' deliveries. Somebody has to have had it.
pub fn Rota.holder(self, innings: Size, place: Place, offset: Size) -> Player {
  row = @arrivals[place].marks.row(innings)
  u32(@arrivals[place].players.get(row.first + row.count_before(offset + 1) - 1))
}

// Visits the stints that began in an innings' first `bowled` deliveries, in the order they began.
// One that went on is cut off there.
pub fn Rota.each_stint(self, innings: Size, bowled: Size, visit: fn(Stint)) {
  rows = [@arrivals[0].marks.row(innings), @arrivals[1].marks.row(innings)]
  var visited = [0, 0], next = [start_of(rows[0], 0, bowled), start_of(rows[1], 0, bowled)]
  while min(next[0], next[1]) < bowled {
    place: Place = Int(next[1] < next[0])
    player = u32(@arrivals[place].players.get(rows[place].first + visited[place]))
    from = next[place]
    visited[place] += 1
    next[place] = start_of(rows[place], visited[place], bowled)
    visit(Stint { player, place, from, to: next[place] })
  }
}

// Visits each range of offsets in which neither place changed hands, with the two stints that cover
// it, the earlier one first.
pub fn Rota.each_pair(self, innings: Size, bowled: Size, visit: fn([Stint; 2], Size, Size)) {
  var latest: [Stint?; 2] = [none, none]
  @each_stint(innings, bowled, stint => {
    latest[stint.place] = stint
    if latest[1 - stint.place] is some(other) and other.to > stint.from {
      visit([other, stint], stint.from, min(other.to, stint.to))
    }
  })
}

// Where a stint starts, or `bowled` if it hadn't started by then.
fn start_of(row: marks.Row, index: Size, bowled: Size) -> Size {
  if index < row.size { min(row.offset(index), bowled) } else { bowled }
}

pub fn Rota.byte_size(self) -> Int {
  @arrivals.sum(each => each.marks.byte_size() + each.players.byte_size())
}
