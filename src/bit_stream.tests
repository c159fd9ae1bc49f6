test "bits, fields and numbers read back, and then the bytes run out" (
  drawn: List<(Bool, u32, Width)>,
) {
  var writer = Writer.new()
  for (bit, number, width) in drawn {
    writer.put(bit)
    writer.put_field(number, width)
    writer.put_number(number)
  }

  bytes = writer.finish()
  var reader = Reader(bytes)
  for (bit, number, width) in drawn {
    expect reader.bit() == bit
    expect reader.field(width) == Int(number) % (1 << width)
    expect reader.number() == number
  }

  expect reader.bits_left() < 8
  expect reader.field(8) fails :damaged
}
