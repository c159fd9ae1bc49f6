// Figures as rows of numbers, and rows packed into one word, so that one addition adds them all.
import ./replay { runs_in }
import ./tally { Batting, Bowling, Extras, Score, Worth }

// Two batters are in at a time, and two bowlers are on, and each of them has a place.
pub type Place = Int where 0 <= it <= 1

// Whose figures a row holds, and how many it has. `column` is where they start when every ledger's
// are laid end to end.
pub table Role | width: Size | column: Size {
  bowling      | 6           | 0
  batting      | 4           | 12
  team         | 8           | 20
}

pub const columns = 28

// Running totals from the start of an innings: the team's, or those of everyone who has had a
// place.
pub data Ledger { role: Role, place: Place = 0 } where role is not :team or place == 0

pub const team = Ledger { role: :team }

pub inline fn Ledger.column(self) -> Size { @role.column + @place * @role.width }

// Visits the ledgers in the order of their columns.
pub inline fn each_ledger(visit: fn(Ledger)) {
  visit(Ledger { role: :bowling, place: 0 })
  visit(Ledger { role: :bowling, place: 1 })
  visit(Ledger { role: :batting, place: 0 })
  visit(Ledger { role: :batting, place: 1 })
  visit(team)
}

// Figures past the role's width are 0.
pub type Row = [Int; 8]

// A position in a row.
pub type Figure = Int where 0 <= it < 8

pub const zeros: Row = [0; 8]

// A bowler's row has their maidens too, which don't come from any one outcome.
pub const maidens_index = 5

// Where some other figures are, in the team's row, a batter's and a bowler's.
pub const team_wickets_index = 6
pub const batter_runs_index = 0
pub const bowler_wickets_index = 2

// What a milestone goes by.
pub type Measure = team_runs | figure(Figure)

pub inline fn Measure.of(self, row: Row) -> Int {
  claim result == @amount(row)

  if self is :figure(k) { row[k] } else { score_of(row).runs() }
}

pub spec fn Measure.amount(self, row: [Int]) -> Int {
  require row.size == 8

  if self is :figure(k) { row[k] } else { runs_in(row) }
}

pub fn row_of(worth: Worth, role: Role) -> Row {
  Worth { score, batting, bowling } = worth
  Extras { wides, no_balls, byes, leg_byes, penalties } = score.extras
  match role {
    :team => [
      score.off_bat,
      wides,
      no_balls,
      byes,
      leg_byes,
      penalties,
      score.wickets,
      score.legal_balls,
    ]
    :batting => [batting.runs, batting.balls, batting.fours, batting.sixes, 0, 0, 0, 0]
    :bowling => [
      bowling.legal_balls,
      bowling.runs,
      bowling.wickets,
      bowling.wides,
      bowling.no_balls,
      0,
      0,
      0,
    ]
  }
}

pub inline fn score_of(row: Row) -> Score {
  [off_bat, wides, no_balls, byes, leg_byes, penalties, wickets, legal_balls] = row
  Score {
    off_bat,
    extras: Extras { wides, no_balls, byes, leg_byes, penalties },
    wickets,
    legal_balls,
  }
}

pub inline fn batting_of(row: Row) -> Batting {
  Batting { runs: row[0], balls: row[1], fours: row[2], sixes: row[3] }
}

pub inline fn bowling_of(row: Row) -> Bowling {
  Bowling { legal_balls: row[0], runs: row[1], wickets: row[2], wides: row[3], no_balls: row[4] }
}

pub inline fn row_by(figure: fn(Figure) -> Int) -> Row {
  [figure(0), figure(1), figure(2), figure(3), figure(4), figure(5), figure(6), figure(7)]
}

pub inline fn plus(a: Row, b: Row) -> Row {
  claim every k in 0..8 { result[k] == a[k] + b[k] }

  row_by(k => a[k] + b[k])
}

pub inline fn minus(a: Row, b: Row) -> Row {
  claim every k in 0..8 { result[k] == a[k] - b[k] }

  row_by(k => a[k] - b[k])
}

// A row as the digits of a number in base 256, modulo 2^64. Adding or subtracting counters, with
// wrapping, does the same to their rows. A figure may carry into the next or go negative on the
// way, and the result still unpacks exactly if its own figures are all from 0 to 255.
pub type Counters = u64

// The number that has these digits, however large or negative they are.
pub spec fn number_of(row: [Int]) -> Int {
  require row.size == 8

  low = row[0] + (row[1] << 8) + (row[2] << 16) + (row[3] << 24)
  low + (row[4] << 32) + (row[5] << 40) + (row[6] << 48) + (row[7] << 56)
}

// Whether counters and a number have the same bytes, as far as the role's width.
pub spec fn agrees(counters: Counters, number: Int, role: Role) -> Bool {
  match role {
    :batting => (counters - number) % (1 << 32) == 0
    :bowling => (counters - number) % (1 << 48) == 0
    :team => (counters - number) % (1 << 64) == 0
  }
}

// Whether each of a role's figures fits in a byte, and the row has no others.
pub spec fn is_small(row: [Int], role: Role) -> Bool {
  row.size == 8 and every k in 0..8 {
    if k < role.width { 0 <= row[k] <= 255 } else { row[k] == 0 }
  }
}

// However counters were added up, they unpack to the row that they stand for, if that's small.
pub proof fn unpacks_exactly(counters: Counters, row: [Int], role: Role) {
  require is_small(row, role), agrees(counters, number_of(row), role)
  claim unpack(counters, role) == row
}

pub inline fn pack(row: Row) -> Counters {
  claim agrees(result, number_of(row), :team)

  var counters = u64(0)
  for k in 0..8 { counters +%= u64.wrap(row[k]) <<% (8 * k) }
  counters
}

// Nothing carries downward, so whatever is in the bytes past the role's width does no harm.
pub inline fn unpack(counters: Counters, role: Role) -> Row {
  claim is_small(result, role) and agrees(counters, number_of(result), role)

  row_by(k => if k < role.width { Int((counters >> (8 * k)) & 255) } else { 0 })
}

pub inline fn fits(row: Row) -> Bool {
  claim result == is_small(row, :team)

  0 <= (row[0] | row[1] | row[2] | row[3] | row[4] | row[5] | row[6] | row[7]) <= 255
}

// Whether the sum of two rows that fit still does.
pub inline fn sum_fits(a: Counters, b: Counters) -> Bool {
  claim result == every k in 0..8 { ((a >> (8 * k)) & 255) + ((b >> (8 * k)) & 255) <= 255 }

  (((a & b) | ((a | b) & ~(a +% b))) & 0x8080_8080_8080_8080) == 0
}
