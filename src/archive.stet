// What an archive stores. Every innings is in one tree, end to end, so that they share its shape.
import ./blocks { Blocks, balls_of, has_innings }
import ./careers { Careers }
import ./innings { Innings }
import ./outcome { Delivery }
import ./rota { Batters, Bowlers, Rota }
import ./saving
import ./scorebook { Scorebook }

pub type Archive {
  internal readonly blocks: Blocks,
  deliveries: Size,
  internal readonly batters: Batters,
  internal readonly bowlers: Bowlers,
  // Its scorebook's innings, for claims to compare answers with.
  pub readonly recorded: ProofOnly<List<List<Delivery>>>,
}
  claim @recorded.size == @blocks.limits.size - 1 and @blocks.has_totals(@recorded.size)
  claim scorebook.are_faultless(@recorded)
  claim @deliveries == @recorded.sum(deliveries => deliveries.size)
  claim every number, deliveries in @recorded {
    has_innings(@blocks.balls, @blocks.limits, number, deliveries)
  }
  claim every number in 0..@recorded.size {
    balls = balls_of(@blocks.balls, @blocks.limits, number)
    @batters.has_marks(number, balls) and @bowlers.has_marks(number, balls)
  }

internal fn Archive.of(book: Scorebook) -> Archive {
  claim result.recorded == book.recorded

  built = book.blocks.finish()
  Archive {
    deliveries: book.deliveries,
    batters: Rota.of(book.batters, built),
    bowlers: Rota.of(book.bowlers, built, book.bowling_orders),
    blocks: built,
    recorded: book.recorded,
  }
}

pub fn Archive.innings_count(self) -> Int {
  claim result == @recorded.size

  @blocks.innings_count()
}

pub fn Archive.delivery_count(self) -> Int {
  claim result == @recorded.sum(deliveries => deliveries.size)

  @deliveries
}

// Returns the innings that `Scorebook.add_innings` gave this number, or none if there isn't one.
pub fn Archive.innings(self, number: Int) -> Innings? {
  claim never panics
  claim (result is not none) == (0 <= number < @recorded.size)
  claim if result is some(found) { found.recorded() == @recorded[number] }

  if 0 <= number < @innings_count() { Innings.of(self, number) } else { none }
}

// An innings' deliveries, as they were recorded. Callers read one innings at a time, since all of
// them would take five times the archive's memory.
internal fn Archive.read_back(self, number: Size) -> List<Delivery> {
  proved require number < @recorded.size
  claim result == @recorded[number]

  Innings.of(self, number).read_back()
}

// Prepares every player's career. That reads each innings' last card, so keep what it returns.
pub fn Archive.careers(self) -> Careers {
  claim terminates
  claim result.recorded() == @recorded

  Careers.of(self)
}

// The whole archive as bytes, for `Scorebook.open`. They're much smaller than it is in memory.
pub fn Archive.save(self) -> List<u8> {
  claim terminates
  claim saving.is_saved(result, @recorded)

  saving.save(self)
}

// About how much memory the archive takes, leaving out what doesn't grow with it.
pub fn Archive.byte_size(self) -> Int {
  @blocks.byte_size() + @batters.byte_size() + @bowlers.byte_size()
}
