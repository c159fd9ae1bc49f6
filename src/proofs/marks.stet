// What a rota's marks stand for.
part of rota

spec fn Mark.is_shrunk_from(self, mark: LargeMark, large_marks: [LargeMark]) -> Bool {
  stint = mark.stint
  if @tag == large { return large_marks.get(@position()) == mark }
  @tag == 2 * stint.ending + stint.place
    and @to == stint.to < late
    and @line == stint.line
    and is_small(mark.closing, :team)
    and (every k in 0..min(width, 8) { @closing[k] == mark.closing[k] })
    and agrees(joined(@lead), number_of(mark.lead), role_of(width))
}

// Whether this is an earlier rota, with more of its marks made.
spec fn Rota.goes_on_from(self, earlier: Rota<width>) -> Bool {
  @firsts == earlier.firsts
    and @seated == earlier.seated
    and @marks.size == earlier.marks.size
    and earlier.full.is_prefix_of(@full)
    and every index in 0..earlier.full.size { @players[index] == earlier.players[index] }
}

pub spec fn Rota.has_stint(self, index: Int, arrival: Arrival) -> Bool {
  @full.get(index) is some(mark)
    and @players[index] == arrival.player
    and mark.from == arrival.from
    and mark.stint.place == arrival.place()
    and mark.stint.ending == arrival.ending
}

// Whether an innings has a mark for each of its arrivals.
pub spec fn Rota.has_stints(self, innings: Int) -> Bool {
  @seated.get(innings) is some(arrivals)
    and innings + 1 < @firsts.size
    and @firsts[innings] + arrivals.size == @firsts[innings + 1] <= @full.size
    and are_in_order(arrivals, Int.max_value())
    and every at, arrival in arrivals { @has_stint(@firsts[innings] + at, arrival) }
}

pub proof fn begin_in_order<width>(rota: Rota<width>, innings: Int) {
  require rota.has_stints(innings)

  first = rota.firsts[innings]
  claim every later in first..rota.firsts[innings + 1] {
    every index in first..later { rota.full[index].from <= rota.full[later].from }
  }
}

// Whether a ledger's row, with a mark's lead, gives figures that are no more than its closing ones.
pub spec fn is_within_stint(mark: LargeMark, row: [Int], width: Int) -> Bool {
  row.size == 8 and every k in 0..8 {
    0 <= mark.lead[k] + row[k] <= mark.closing[k] and (k < width or mark.closing[k] == 0)
  }
}

proof fn unpacks_with_lead(
  mark: LargeMark,
  row: [Int],
  role: Role,
  packed: Counters,
  lead: Counters,
) {
  require row.size == 8, is_small(mark.closing, :team)
  require agrees(packed, number_of(row), role), agrees(lead, number_of(mark.lead), role)
  claim if is_within_stint(mark, row, role.width) {
    every k in 0..8 { unpack(packed +% lead, role)[k] == mark.lead[k] + row[k] }
  }

  if is_within_stint(mark, row, role.width) {
    figures = range_list(0, 8).map(k => mark.lead[k] + row[k])
    counters.unpacks_exactly(packed +% lead, figures, role)
  }
}

// How many of some marks' stints had ended in a wicket by a moment.
pub spec fn Rota.fallen_by(self, first: Int, end: Int, moment: Int) -> Int {
  decreases end - first

  if end <= first { return 0 }
  has_fallen =
    @full.get(end - 1) is some(mark) and mark.stint.ending != 0 and mark.stint.to <= moment
  @fallen_by(first, end - 1, moment) + Int(has_fallen)
}

// Whether a stint only begins once one of any two earlier ones has ended.
pub spec fn Rota.are_two_at_a_time(self, first: Int, end: Int) -> Bool {
  0 <= first and end <= @full.size and every later in first..end {
    every second in first..later {
      every index in first..second {
        min(@full[index].stint.to, @full[second].stint.to) <= @full[later].from
      }
    }
  }
}

pub proof fn fall_later<width>(rota: Rota<width>, first: Int, from: Int, end: Int, moment: Int) {
  require 0 <= first <= from <= end <= rota.full.size
  require every later in from..end { moment <= rota.full[later].from }
  decreases end
  claim rota.fallen_by(first, end, moment) == rota.fallen_by(first, from, moment)

  if from < end { fall_later(rota, first, from, end - 1, moment) }
}
