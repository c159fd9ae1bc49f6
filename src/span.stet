// A span of innings, and one player's figures for it.
part of careers

// It has the whole of the innings first..end. If it ends at a moment, it also has the next one, as
// it stood once `bowled` deliveries had been. It borrows its careers.
pub type Span { careers: read Careers, first: Size, end: Size, bowled: Size? = none }

// The span from the start of innings `first` until this many deliveries of innings `last` have been
// bowled. It's none if that runs backward, or if an innings or the moment isn't there.
pub fn Careers.span(self, first: Int, last: Int, bowled: Int) -> Span? {
  innings = try @archive.innings(last)
  if not (0 <= first <= last and 0 <= bowled <= innings.deliveries) { return none }
  Span { careers: self, first, end: last, bowled }
}

// The same, to the end of innings `last`.
pub fn Careers.whole_innings(self, first: Int, last: Int) -> Span? {
  if not 0 <= first <= last < @archive.innings_count() { return none }
  Span { careers: self, first, end: last + 1 }
}

pub fn Careers.whole_archive(self) -> Span {
  Span { careers: self, first: 0, end: @archive.innings_count() }
}

// A batter's figures, or none if they're on none of the span's cards.
pub fn Span.batter(self, player: Player) -> BatterFigures? { @figures(@careers.batters, player) }

// A bowler's figures, or none if they bowled no ball in the span.
pub fn Span.bowler(self, player: Player) -> BowlerFigures? { @figures(@careers.bowlers, player) }

fn Span.figures<F: Figures>(self, careers: Map<Player, Career<F>>, player: Player) -> F? {
  whole = (try careers.get(player)).figures(@first, @end)
  bowled = @bowled else return whole
  line = F.line_after(Innings.of(@careers.archive, @end), player, bowled) else return whole
  extended(whole, @end, line)
}

// A player's figures with one more line, which may be their first.
fn extended<F: Figures>(so_far: F?, number: Size, line: F.Line) -> F {
  latest = F.of(number, line)
  if so_far is some(earlier) { earlier.plus(latest) } else { latest }
}
