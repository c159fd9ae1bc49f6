// A list of numbers, each stored in as many bits as the largest of them needs.

// `bytes` has eight to spare, so that any number can be read by one load.
pub type Packed { bytes: List<u8>, width: Width, pub readonly size: Size }

// A Size has at most 57 bits, which fit in one load wherever in a byte they start.
type Width = Int where 0 <= it <= 57

pub fn Packed.of(numbers: [Size]) -> Packed {
  width = u64(numbers.max() else 0).bit_width()
  var bytes = List.filled(numbers.size * width / 8 + 8, u8(0))
  for index, number in numbers {
    bit = index * width
    bytes.store_le64(bit >> 3, bytes.load_le64(bit >> 3) | (u64(number) << (bit & 7)))
  }

  Packed { bytes, width, size: numbers.size }
}

pub inline fn Packed.get(self, index: Size) -> Size {
  require index < @size

  bit = index * @width
  Int((@bytes.load_le64(bit >> 3) >> (bit & 7)) & ((u64(1) << @width) - 1))
}

pub fn Packed.byte_size(self) -> Int { @bytes.size }
