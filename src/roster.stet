// Numbers an innings' players in the order that they're added.
import ./outcome { Player }

const few = 16

// A side has about eleven players, and searching that many is quicker than hashing one.
pub type Roster {
  first: [Player; few] = [0; few],
  others: Map<Player, Size> = Map(),
  pub readonly size: Size = 0,
  pub readonly players: ProofOnly<List<Player>> = proof_only([]),
}
  claim @players.size == @size and @players.all_distinct(player => player)
  claim every k in 0..min(@size, few) { @first[k] == @players[k] }
  claim every k in few..@size { @others.get(@players[k]) == k }
  claim every player, k in @others { few <= k < @size and @players[k] == player }

pub fn Roster.new() -> Roster {
  claim result.players == []

  Roster {}
}

pub inline fn Roster.find(self, player: Player) -> Size? {
  claim (result is not none) == @players.has(player)
  claim if result is some(number) { number < @players.size and @players[number] == player }

  var matches = u32(0)
  for k in 0..few {
    invariant every j in 0..32 { has_bit32(matches, j) == (j < k and @first[j] == player) }

    matches |= if @first[k] == player { u32(1) << k } else { 0 }
  }

  if matches.trailing_zeros() < min(@size, few) { return matches.trailing_zeros() }
  if @size > few { @others.get(player) } else { none }
}

// Returns a player's number, which is the next one if they're new.
pub inline fn Roster.add(edit self, player: Player) -> Size {
  claim @players == if (old @players).has(player) { old @players } else { old @players + [player] }
  claim result < @players.size and @players[result] == player

  if @find(player) is some(number) { return number }
  if @size < few { @first[@size] = player } else { @others[player] = @size }
  @size += 1
  @players = proof_only(@players + [player])
  @size - 1
}

test "players are numbered as a plain list numbers them" (drawn: List<u8>) {
  var roster = Roster.new(), plain = List<Player>()
  for player in drawn + drawn {
    expect roster.find(player) == plain.find(player)
    plain.push_unique(player)
    expect roster.add(player) == plain.find(player)
  }
}
