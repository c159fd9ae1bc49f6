test "numbers of every width read back" (drawn: List<Size>) {
  for width in 0..=57 {
    numbers = drawn.map(number => Size(number % (1 << width)))
    packed = Packed.of(numbers)
    expect List.filled_by(packed.size, index => packed.get(index)) == numbers
  }
}

test "the largest numbers read back from every place in a byte" {
  largest = each(1, 255, (1 << 55) - 1, 1 << 56)
  packed = Packed.of(List.filled(17, Size(largest)))
  for index in 0..17 { expect packed.get(index) == largest }
}

expect Packed.of(List.filled(800, Size(5))).byte_size() == 300 + 8
