// How a saved archive says who played each delivery. The batters come first, and then the bowler:
//
//   0             the same as last time
//   1 0           the batters have changed ends, or the bowler is the one before
//   1 1, numbers  the striker and the non-striker, or the bowler
//
// It doesn't guess the strike from the runs or the over. So an outcome costs only its own code, and
// nothing here can make a commoner one cost more.
import ./bit_stream { Reader, Writer, number_bits }
import ./envelope { Unreadable }
import ./outcome { Delivery, Outcome, Player }

// Who played the last delivery, and who bowled before that bowler. Each innings starts with zeros.
pub data Playing {
  striker: Player = 0,
  non_striker: Player = 0,
  bowler: Player = 0,
  resting: Player = 0,
}

pub inline fn Playing.after(self, delivery: Delivery) -> Playing {
  Delivery { striker, non_striker, bowler, .. } = delivery
  Playing {
    striker,
    non_striker,
    bowler,
    resting: if bowler == @bowler { @resting } else { @bowler },
  }
}

pub spec fn Playing.bits(self, next: Delivery) -> [Bool] {
  @batter_bits(next.striker, next.non_striker) + @bowler_bits(next.bowler)
}

pub fn Playing.write(self, edit writer: Writer, next: Delivery) {
  claim writer.bits == old writer.bits + @bits(next)

  @write_batters(edit writer, next.striker, next.non_striker)
  @write_bowler(edit writer, next.bowler)
}

// Reads the players of a delivery that had this outcome.
pub fn Playing.read(self, edit reader: Reader, outcome: Outcome) -> Delivery fails Unreadable {
  claim never panics
  claim reader.bytes == old reader.bytes and if succeeds { reader.position > old reader.position }
  claim every next: Delivery {
    if next.outcome == outcome and (old reader).is_at(@bits(next)) {
      succeeds and result == next and reader.position == old reader.position + @bits(next).size
    }
  }

  (striker, non_striker) = @read_batters(edit reader)
  Delivery { striker, non_striker, bowler: @read_bowler(edit reader), outcome }
}

spec fn Playing.batter_bits(self, striker: Player, non_striker: Player) -> [Bool] {
  if striker == @striker and non_striker == @non_striker { return [false] }
  if striker == @non_striker and non_striker == @striker { return [true, false] }
  [true, true] + number_bits(striker) + number_bits(non_striker)
}

inline fn Playing.write_batters(self, edit writer: Writer, striker: Player, non_striker: Player) {
  claim writer.bits == old writer.bits + @batter_bits(striker, non_striker)

  have_changed = striker != @striker or non_striker != @non_striker
  writer.put(have_changed)
  if not have_changed { return }

  are_named = striker != @non_striker or non_striker != @striker
  writer.put(are_named)
  if are_named {
    writer.put_number(striker)
    writer.put_number(non_striker)
  }
}

inline fn Playing.read_batters(self, edit reader: Reader) -> (Player, Player) fails Unreadable {
  claim reader.bytes == old reader.bytes and if succeeds { reader.position > old reader.position }
  claim every striker: Player {
    every non_striker: Player {
      bits = @batter_bits(striker, non_striker)
      if (old reader).is_at(bits) {
        succeeds
          and result == (striker, non_striker)
          and reader.position == old reader.position + bits.size
      }
    }
  }

  if not reader.bit() { return (@striker, @non_striker) }
  if not reader.bit() { return (@non_striker, @striker) }
  (reader.number(), reader.number())
}

spec fn Playing.bowler_bits(self, bowler: Player) -> [Bool] {
  if bowler == @bowler { return [false] }
  if bowler == @resting { [true, false] } else { [true, true] + number_bits(bowler) }
}

inline fn Playing.write_bowler(self, edit writer: Writer, bowler: Player) {
  claim writer.bits == old writer.bits + @bowler_bits(bowler)

  writer.put(bowler != @bowler)
  if bowler == @bowler { return }
  writer.put(bowler != @resting)
  if bowler != @resting { writer.put_number(bowler) }
}

inline fn Playing.read_bowler(self, edit reader: Reader) -> Player fails Unreadable {
  claim reader.bytes == old reader.bytes and if succeeds { reader.position > old reader.position }
  claim every bowler: Player {
    if (old reader).is_at(@bowler_bits(bowler)) {
      succeeds
        and result == bowler
        and reader.position == old reader.position + @bowler_bits(bowler).size
    }
  }

  if not reader.bit() { return @bowler }
  if not reader.bit() { @resting } else { reader.number() }
}
