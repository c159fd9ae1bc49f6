// Writes a delivery's players, expects to read them back, and returns how many bits they took.
fn bits_for(playing: Playing, next: Delivery) -> Int {
  var writer = Writer.new()
  playing.write(edit writer, next)
  bytes = writer.finish()
  var reader = Reader(bytes)
  expect playing.read(edit reader, next.outcome) == next
  reader.position
}

test "any players read back after any others" (playing: Playing, next: Delivery) {
  striker = each(next.striker, playing.striker, playing.non_striker)
  non_striker = each(next.non_striker, playing.striker, playing.non_striker)
  bowler = each(next.bowler, playing.bowler, playing.resting)
  expect bits_for(playing, Delivery { ..next, striker, non_striker, bowler }) >= 2
}

test "the same players take two bits, and a new over takes four" {
  first = Delivery { striker: 1, non_striker: 2, bowler: 11 }
  second = Delivery { striker: 2, non_striker: 1, bowler: 12 }
  playing = Playing {}.after(first).after(second).after(second)
  expect bits_for(playing, second) == 2 and bits_for(playing, first) == 4
}
