// Numbers an innings' players in the order that they're added.
import ./outcome { Player }

const few = 16

// A side has about eleven players, and searching that many is quicker than hashing one.
pub type Roster {
  first: [Player; few] = [0; few],
  others: Map<Player, Size> = Map(),
  size: Size = 0,
}

pub fn Roster.new() -> Roster { Roster {} }

pub inline fn Roster.find(self, player: Player) -> Size? {
  var matches = u32(0)
  for k in 0..few {
    matches |= if @first[k] == player { u32(1) << k } else { 0 }
  }

  if matches.trailing_zeros() < min(@size, few) { return matches.trailing_zeros() }
  if @size > few { @others.get(player) } else { none }
}

// Returns a player's number, which is the next one if they're new.
pub inline fn Roster.add(edit self, player: Player) -> Size {
  if @find(player) is some(number) { return number }
  if @size < few { @first[@size] = player } else { @others[player] = @size }
  @size += 1
  @size - 1
}

test "players are numbered as a plain list numbers them" (drawn: List<u8>) {
  var roster = Roster.new(), plain = List<Player>()
  for player in drawn + drawn {
    expect roster.find(player) == plain.find(player)
    plain.push_unique(player)
    expect roster.add(player) == plain.find(player)
  }
}
