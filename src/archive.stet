// What an archive stores. Every innings is in one tree, end to end, so that they share its shape.
import ./innings { Innings }
import ./marks { Marks }
import ./outcome { Outcome }
import ./rota { Rota }
import ./tally { Worth }
import ./wavelet { Tree }

// One of the different outcomes in an archive. The tree's symbols are positions in a list of these.
internal data Kind { outcome: Outcome, worth: Worth }

const kind_bytes = 144

pub type Archive {
  internal kinds: List<Kind>,
  internal tree: Tree,
  // Where each innings starts in the tree, and then where the last one ends.
  internal starts: List<Size>,
  // The deliveries that didn't advance the over.
  internal illegal: Marks,
  // A delivery is the turn of the batter on strike.
  internal batters: Rota,
  // The places are the two ends that are bowled from, with the first over's as place 0.
  internal bowlers: Rota,
  // The last ball of each maiden over, for each end.
  internal maidens: [Marks; 2],
}

pub fn Archive.innings_count(self) -> Int { @starts.size - 1 }

pub fn Archive.delivery_count(self) -> Int { @tree.size }

// Returns the innings that `Scorebook.add_innings` gave this number, or none if there isn't one.
pub fn Archive.innings(self, number: Int) -> Innings? {
  if 0 <= number < @innings_count() { Innings.of(self, number) } else { none }
}

// About how much memory the archive takes, leaving out what doesn't grow with it.
pub fn Archive.byte_size(self) -> Int {
  marks = @illegal.byte_size() + @maidens.sum(end => end.byte_size())
  players = @batters.byte_size() + @bowlers.byte_size()
  @tree.byte_size() + marks + players + @starts.size * 8 + @kinds.size * kind_bytes
}
