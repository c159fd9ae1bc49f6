// What an archive stores. Every innings is in one tree, end to end, so that they share its shape.
import ./blocks { Blocks }
import ./innings { Innings }
import ./rota { Batters, Bowlers }

pub type Archive {
  internal blocks: Blocks,
  internal deliveries: Size,
  internal batters: Batters,
  internal bowlers: Bowlers,
}

pub fn Archive.innings_count(self) -> Int { @blocks.innings_count() }

pub fn Archive.delivery_count(self) -> Int { @deliveries }

// Returns the innings that `Scorebook.add_innings` gave this number, or none if there isn't one.
pub fn Archive.innings(self, number: Int) -> Innings? {
  if 0 <= number < @innings_count() { Innings.of(self, number) } else { none }
}

// About how much memory the archive takes, leaving out what doesn't grow with it.
pub fn Archive.byte_size(self) -> Int {
  @blocks.byte_size() + @batters.byte_size() + @bowlers.byte_size()
}
