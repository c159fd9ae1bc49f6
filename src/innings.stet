// The questions that can be asked of one innings.
//
// Callers number its deliveries from 1, legal or not, and name a moment by how many have been
// bowled. Inside the package a delivery's `offset` counts from 0, so the moment `bowled` covers the
// offsets 0..bowled.
import ./archive { Archive }
import ./tally { Score }

// A view of one innings, which borrows its archive.
pub type Innings { internal archive: read Archive, internal start: Size, pub deliveries: Size }

// The score once this many deliveries have been bowled, or none if the innings had fewer.
pub fn Innings.score_after(self, bowled: Int) -> Score? {
  claim (result is not none) == (0 <= bowled <= @deliveries)

  if not 0 <= bowled <= @deliveries { return none }
  @score_in(0, bowled)
}

internal fn Innings.score_in(self, from: Size, to: Size) -> Score {
  var score = Score {}
  @archive.tree.each_symbol(@start + from, @start + to, (symbol, first, end) => {
    score.add(@archive.kinds[symbol].worth.score, end - first)
  })

  score
}
