import ./outcome { Outcome }

fn widened(bytes: [u8; 8]) -> Row { row_by(k => bytes[k]) }

test "a row that fits unpacks, however large the rows that it was made from" (
  bytes: [u8; 8],
  drawn: [i32; 8],
) {
  detour = row_by(k => drawn[k])
  expect unpack(pack(plus(widened(bytes), detour)) -% pack(detour), :team) == widened(bytes)
}

test "a sum fits just when none of its figures passes 255" (a: [u8; 8], b: [u8; 8], only: u8) {
  for other in [widened(b), row_by(k => if k == only % 8 { Int(b[k]) } else { 255 - Int(a[k]) })] {
    sum = plus(widened(a), other)
    expect fits(sum) == sum.all(figure => figure <= 255)
    expect sum_fits(pack(widened(a)), pack(other)) == fits(sum)
  }
}

test "an outcome's rows read back as its worth" (outcome: Outcome) {
  worth = Worth.of(outcome)
  expect score_of(row_of(worth, :team)) == worth.score
  expect batting_of(row_of(worth, :batting)) == worth.batting
  expect bowling_of(row_of(worth, :bowling)) == worth.bowling
}
