// What a rota's marks stand for.
part of rota

spec fn Mark.is_shrunk_from(self, mark: LargeMark, large_marks: [LargeMark]) -> Bool {
  stint = mark.stint
  if @tag == large { return large_marks.get(@position()) == mark }
  @tag == 2 * stint.ending + stint.place
    and @to == stint.to < late
    and @line == stint.line
    and is_small(mark.closing, :team)
    and (every k in 0..min(width, 8) { @closing[k] == mark.closing[k] })
    and agrees(joined(@lead), number_of(mark.lead), role_of(width))
}

// Whether this is an earlier rota, with more of its marks made.
spec fn Rota.goes_on_from(self, earlier: Rota<width>) -> Bool {
  @firsts == earlier.firsts
    and @seated == earlier.seated
    and @marks.size == earlier.marks.size
    and earlier.full.is_prefix_of(@full)
    and every index in 0..earlier.full.size { @players[index] == earlier.players[index] }
}

pub spec fn Rota.has_stint(self, index: Int, arrival: Arrival) -> Bool {
  @full.get(index) is some(mark)
    and @players[index] == arrival.player
    and mark.from == arrival.from
    and mark.stint.place == arrival.place()
    and mark.stint.ending == arrival.ending
}

// Whether an innings has a mark for each of its arrivals.
pub spec fn Rota.has_stints(self, innings: Int) -> Bool {
  @seated.get(innings) is some(arrivals)
    and innings + 1 < @firsts.size
    and @firsts[innings] + arrivals.size == @firsts[innings + 1] <= @full.size
    and are_in_order(arrivals, Int.max_value())
    and every at, arrival in arrivals { @has_stint(@firsts[innings] + at, arrival) }
}

proof fn begin_in_order<width>(rota: Rota<width>, innings: Int) {
  require rota.has_stints(innings)

  first = rota.firsts[innings]
  claim every later in first..rota.firsts[innings + 1] {
    every index in first..later { rota.full[index].from <= rota.full[later].from }
  } by {
    prove rota.has_stint(index, rota.seated[innings][index - first])
    prove rota.has_stint(later, rota.seated[innings][later - first])
  }
}
