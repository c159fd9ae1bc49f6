// A span of innings, and one player's figures for it.
part of careers

// It has the whole of the innings first..end. If it ends at a moment, it also has the next one, as
// it stood once `bowled` deliveries had been. It borrows its careers.
pub type Span { careers: read Careers, pub readonly first: Size, end: Size, bowled: Size? = none }
  claim @first <= @end <= @careers.recorded().size
  claim if @bowled is some(bowled) {
    @end < @careers.recorded().size and bowled <= @careers.recorded()[@end].size
  }

// The deliveries that count, for each of its innings.
pub spec fn Span.cards(self) -> [List<Delivery>] {
  recorded = @careers.recorded()
  bowled = @bowled else return recorded[@first..@end]
  recorded[@first..@end] + [recorded[@end][..bowled]]
}

// The span from the start of innings `first` until this many deliveries of innings `last` have been
// bowled. It's none if that runs backward, or if an innings or the moment isn't there.
pub fn Careers.span(self, first: Int, last: Int, bowled: Int) -> Span? {
  spec recorded = @recorded()
  claim never panics
  claim (result is not none)
    == (0 <= first <= last < recorded.size and 0 <= bowled <= recorded[last].size)
  claim if result is some(span) {
    span.first == first and span.cards() == recorded[first..last] + [recorded[last][..bowled]]
  }

  innings = try @archive.innings(last)
  if not (0 <= first <= last and 0 <= bowled <= innings.deliveries) { return none }
  Span { careers: self, first, end: last, bowled }
}

// The same, to the end of innings `last`.
pub fn Careers.whole_innings(self, first: Int, last: Int) -> Span? {
  claim never panics
  claim (result is not none) == (0 <= first <= last < @recorded().size)
  claim if result is some(span) {
    span.first == first and span.cards() == @recorded()[first..last + 1]
  }

  if not 0 <= first <= last < @archive.innings_count() { return none }
  Span { careers: self, first, end: last + 1 }
}

pub fn Careers.whole_archive(self) -> Span {
  claim result.first == 0 and result.cards() == @recorded()

  Span { careers: self, first: 0, end: @archive.innings_count() }
}

// A batter's figures, or none if they're on none of the span's cards.
pub fn Span.batter(self, player: Player) -> BatterFigures? {
  claim are_figures(result, player, @cards(), @first)

  // Retiring and returning gives nobody an extra innings, and nothing from outside the span counts.
  claim if result is some(own) {
    1 <= own.innings <= @cards().size and @first <= own.highest.innings < @first + @cards().size
  }

  @figures(@careers.batters, player)
}

// A bowler's figures, or none if they bowled no ball in the span.
pub fn Span.bowler(self, player: Player) -> BowlerFigures? {
  claim are_figures(result, player, @cards(), @first)

  @figures(@careers.bowlers, player)
}

fn Span.figures<F: Figures>(self, careers: Map<Player, Career<F>>, player: Player) -> F? {
  proved require has_career(careers, player, @careers.recorded(), @careers.recorded().size)
  claim are_figures(result, player, @cards(), @first)

  whole = if careers.get(player) is some(career) { career.figures(@first, @end) } else { none }
  bowled = @bowled else return whole
  spec (before, card) = (@careers.recorded()[@first..@end], @careers.recorded()[@end][..bowled])
  found = F.line_after(Innings.of(@careers.archive, @end), player, bowled)
  proof if found is none { figures.passes_over(whole, player, before, card, @first) }
  line = found else return whole
  extended(whole, @end, line, proof_only(before), proof_only(card))
}

// A player's figures for the cards `before`, with their line on one more.
fn extended<F: Figures>(
  so_far: F?,
  number: Size,
  line: F.Line,
  before: ProofOnly<List<List<Delivery>>>,
  card: ProofOnly<List<Delivery>>,
) -> F {
  spec player = F.player_of(line)
  spec first = number - before.size
  proved require are_figures(so_far, player, before, first) and is_line_of<F>(line, player, card)
  claim result.are_for(player, before + [card], first)

  latest = F.of(number, line)
  proof figures.starts(latest, line, player, card, number)
  proof if so_far is none { figures.pads(latest, player, before, [card], [], first) }
  earlier = so_far else return latest
  total = earlier.plus(latest)
  proof figures.joins(earlier, latest, total, player, before, [card], first)
  total
}
