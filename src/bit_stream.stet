// Writes bits into bytes and reads them back, starting from each byte's lowest. The claims on both
// sides are in terms of one list of bits, so that a format's round trip can be proved from them.
import ./envelope { Unreadable }

pub spec fn bits_of(bytes: [u8]) -> [Bool] {
  opaque

  claim result.size == 8 * bytes.size
  claim every at in 0..result.size { result[at] == has_bit(bytes[at / 8], at % 8) }

  range_list(0, 8 * bytes.size).map(at => has_bit(bytes[at / 8], at % 8))
}

pub type Width = Int where 0 <= it <= 32

// A number's low bits, lowest first.
pub spec fn field_bits(number: u32, width: Width) -> [Bool] {
  range_list(0, width).map(place => has_bit32(number, place))
}

// A number of any size is five bits for its width less one, and then its own.
pub spec fn number_bits(number: u32) -> [Bool] {
  field_bits(u32(width_of(number) - 1), 5) + field_bits(number, width_of(number))
}

fn width_of(number: u32) -> Width { max(number.bit_width(), 1) }

pub type Writer {
  bytes: List<u8> = [],
  size: Size = 0,
  pub readonly bits: ProofOnly<List<Bool>> = proof_only([]),
}
  claim @size == @bits.size and @bytes.size == (@size + 7) / 8
  claim every at in 0..8 * @bytes.size {
    has_bit(@bytes[at / 8], at % 8) == (at < @size and @bits[at])
  }

pub fn Writer.new() -> Writer {
  claim result.bits == []

  Writer {}
}

pub inline fn Writer.put(edit self, bit: Bool) {
  claim @bits == old @bits + [bit]

  if @size % 8 == 0 { @bytes.push(0) }
  @bytes[@size / 8] |= u8(bit) << (@size % 8)
  @size += 1
  @bits = proof_only(@bits + [bit])
}

pub fn Writer.put_field(edit self, number: u32, width: Width) {
  claim @bits == old @bits + field_bits(number, width)

  for place in 0..width { @put((number >> place) % 2 == 1) }
}

pub fn Writer.put_number(edit self, number: u32) {
  claim @bits == old @bits + number_bits(number)

  @put_field(u32(width_of(number) - 1), 5)
  @put_field(number, width_of(number))
}

// The last byte is filled out with zeros.
pub fn Writer.finish(take self) -> List<u8> {
  claim has_bits(result, 0, @bits) and result.size == (@bits.size + 7) / 8

  @bytes
}

pub type Reader { pub readonly bytes: [u8], pub readonly position: Size = 0 }
  where position <= 8 * bytes.size

pub fn Reader.new(bytes: [u8]) -> Reader {
  claim result.bytes == bytes and result.position == 0

  Reader { bytes }
}

// Whether these bits come next.
pub spec fn Reader.is_at(self, bits: [Bool]) -> Bool { has_bits(@bytes, @position, bits) }

pub spec fn has_bits(bytes: [u8], position: Int, bits: [Bool]) -> Bool {
  0 <= position <= 8 * bytes.size - bits.size
    and bits_of(bytes)[position..position + bits.size] == bits
}

pub fn Reader.bits_left(self) -> Int { 8 * @bytes.size - @position }

pub inline fn Reader.bit(edit self) -> Bool fails Unreadable {
  claim never panics
  claim @bytes == old @bytes and succeeds == ((old self).bits_left() > 0)
  claim if succeeds {
    @position == old @position + 1 and result == bits_of(@bytes)[old @position]
  }

  if @bits_left() == 0 { fail :damaged }
  bit = (@bytes[@position / 8] >> (@position % 8)) % 2 == 1
  @position += 1
  bit
}

pub fn Reader.field(edit self, width: Width) -> u32 fails Unreadable {
  claim never panics
  claim @bytes == old @bytes and succeeds == ((old self).bits_left() >= width)
  claim if succeeds { @position == old @position + width and result < 1 << width }
  claim every saved: u32 {
    if saved < 1 << width and (old self).is_at(field_bits(saved, width)) {
      succeeds and result == saved
    }
  }

  var number = u32(0)
  for place in 0..width {
    invariant @bytes == old @bytes and @position == old @position + place and number < 1 << place
    invariant every k in 0..32 {
      has_bit32(number, k) == (k < place and bits_of(@bytes)[old @position + k])
    }

    number |= u32(@bit()) << place
  }

  prove every saved: u32 {
    if saved < 1 << width and (old self).is_at(field_bits(saved, width)) { number == saved }
  } by {
    same_field(number, saved, width)
  }

  number
}

pub fn Reader.number(edit self) -> u32 fails Unreadable {
  claim never panics
  claim @bytes == old @bytes and if succeeds { @position > old @position }
  claim every number: u32 {
    if (old self).is_at(number_bits(number)) {
      succeeds and result == number and @position == old @position + number_bits(number).size
    }
  }

  @field(Int(@field(5)) + 1)
}

proof fn same_field(a: u32, b: u32, width: Width) {
  require a < 1 << width, b < 1 << width
  claim a == b or any k in 0..width { has_bit32(a, k) != has_bit32(b, k) }

  if a != b {
    k = (a ^ b).trailing_zeros()
    prove k < width and has_bit32(a, k) != has_bit32(b, k) by bits
  }
}
