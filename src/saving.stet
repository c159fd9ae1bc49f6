// Saves an archive as bytes, and opens them as a scorebook.
//
// Only the deliveries are saved. Opening adds them to a new scorebook, so they're checked like any
// others, and the format doesn't depend on how an archive is laid out in memory. The envelope holds
// these bits:
//
//   the code for the outcomes
//   for each innings, a 1, each delivery's outcome and players, and the code's end of an innings
//   a 0, and zeros to fill the byte
//
// No count is saved. Every innings and every delivery takes some bits, so the time and the memory
// that opening takes are in proportion to the bytes.
import ./archive { Archive }
import ./bit_stream { Reader, Writer, has_bits }
import ./envelope { Unreadable, contents_of, is_sealed }
import ./outcome { Delivery, Outcome }
import ./outcome_code { Code, Paths, path_to, write_leaf }
import ./player_code { Playing }
import ./scorebook { Scorebook, are_faultless }

// Whether these bytes are a saved archive of these innings, in any code. The limit on their size
// lets a claim about every list that a machine could hold apply to them.
pub spec fn is_saved(bytes: [u8], recorded: [List<Delivery>]) -> Bool {
  is_sealed(bytes)
    and (every deliveries in recorded { deliveries.size <= Size.max_items() })
    and any code: Code {
      any paths: Paths { is_saved_in(contents_of(bytes), code, paths, recorded) }
    }
}

spec fn is_saved_in(contents: [u8], code: Code, paths: Paths, recorded: [List<Delivery>]) -> Bool {
  bits = code.bits() + book_bits(paths, recorded)
  has_bits(contents, 0, bits)
    and 8 * contents.size - bits.size < 8
    and every deliveries in recorded { can_write(code, paths, deliveries) }
}

// Whether the paths lead to all the leaves that an innings needs.
spec fn can_write(code: Code, paths: Paths, deliveries: [Delivery]) -> Bool {
  code.follow(path_to(paths, none)) == :leaf(none) and every delivery in deliveries {
    code.follow(path_to(paths, delivery.outcome)) == :leaf(delivery.outcome)
  }
}

spec fn book_bits(paths: Paths, recorded: [List<Delivery>]) -> [Bool] {
  deliveries = recorded.first() else return [false]
  [true] + innings_bits(paths, Playing {}, deliveries) + book_bits(paths, recorded[1..])
}

spec fn innings_bits(paths: Paths, playing: Playing, deliveries: [Delivery]) -> [Bool] {
  next = deliveries.first() else return path_to(paths, none)
  path_to(paths, next.outcome)
    + playing.bits(next)
    + innings_bits(paths, playing.after(next), deliveries[1..])
}

pub fn save(stored: Archive) -> List<u8> {
  claim is_saved(result, stored.recorded)

  code = Code.of(leaf_counts(stored))
  paths = code.paths()
  var writer = Writer.new()
  code.write(edit writer)
  for number in 0..stored.innings_count() {
    invariant writer.bits + book_bits(paths, stored.recorded[number..])
      == code.bits() + book_bits(paths, stored.recorded)
    invariant every done in 0..number {
      can_write(code, paths, stored.recorded[done])
        and stored.recorded[done].size <= Size.max_items()
    }

    writer.put(true)
    write_innings(edit writer, paths, stored.read_back(number))
  }

  writer.put(false)
  contents = writer.finish()
  envelope.seal(contents)
}

// How often each outcome happened, and how many innings ended.
fn leaf_counts(stored: Archive) -> Map<Outcome?, Size> {
  var counts = Map<Outcome?, Size>()
  counts[none] = stored.innings_count()
  for number in 0..stored.innings_count() {
    for delivery in stored.read_back(number) { counts.get_or_insert(delivery.outcome, 0) += 1 }
  }

  counts
}

fn write_innings(edit writer: Writer, paths: Paths, deliveries: [Delivery]) {
  claim writer.bits == old writer.bits + innings_bits(paths, Playing {}, deliveries)
  claim paths.has(:leaf(none))
    and every delivery in deliveries { paths.has(:leaf(delivery.outcome)) }

  var playing = Playing {}
  for offset, delivery in deliveries {
    invariant writer.bits + innings_bits(paths, playing, deliveries[offset..])
      == old writer.bits + innings_bits(paths, Playing {}, deliveries)
    invariant every done in deliveries[..offset] { paths.has(:leaf(done.outcome)) }

    write_leaf(edit writer, paths, delivery.outcome)
    playing.write(edit writer, delivery)
    playing = playing.after(delivery)
  }

  write_leaf(edit writer, paths, none)
}

pub fn open(bytes: [u8]) -> Scorebook fails Unreadable {
  claim if succeeds { is_sealed(bytes) }
  claim every recorded: List<List<Delivery>> {
    if is_saved(bytes, recorded) and are_faultless(recorded) {
      succeeds and result.recorded == recorded
    }
  }

  var reader = Reader(envelope.unseal(bytes))
  code = Code.read(edit reader)
  read_book(edit reader, code)
}

fn read_book(edit reader: Reader, code: Code) -> Scorebook fails Unreadable {
  claim every paths: Paths {
    every recorded: List<List<Delivery>> {
      if ends_with_book(old reader, code, paths, recorded) {
        succeeds and result.recorded == recorded
      }
    }
  }

  var book = Scorebook.new(), number = 0
  loop {
    decreases reader.bits_left()
    invariant every paths: Paths {
      every recorded: List<List<Delivery>> {
        if ends_with_book(old reader, code, paths, recorded) {
          book.recorded.is_prefix_of(recorded)
            and ends_with_book(reader, code, paths, recorded[book.recorded.size..])
        }
      }
    }

    if not reader.bit() { break }
    deliveries = read_innings(edit reader, code)
    prove every paths: Paths {
      every recorded: List<List<Delivery>> {
        if ends_with_book(old reader, code, paths, recorded) {
          recorded.get(book.recorded.size) == deliveries and scorebook.is_accepted(deliveries)
        }
      }
    }

    _ = book.add_innings(deliveries) catch refused { fail :refused_innings(number, refused) }
    number += 1
  }

  if reader.bits_left() >= 8 { fail :damaged }
  book
}

spec fn ends_with_book(
  reader: Reader,
  code: Code,
  paths: Paths,
  recorded: [List<Delivery>],
) -> Bool {
  reader.is_at(book_bits(paths, recorded))
    and reader.bits_left() - book_bits(paths, recorded).size < 8
    and are_faultless(recorded)
    and every deliveries in recorded { can_write(code, paths, deliveries) }
}

fn read_innings(edit reader: Reader, code: Code) -> List<Delivery> fails Unreadable {
  claim never panics
  claim reader.bytes == old reader.bytes and if succeeds { reader.position >= old reader.position }
  claim every paths: Paths {
    every saved: List<Delivery> {
      bits = innings_bits(paths, Playing {}, saved)
      if can_write(code, paths, saved) and (old reader).is_at(bits) {
        succeeds and result == saved and reader.position == old reader.position + bits.size
      }
    }
  }

  var deliveries = List<Delivery>(), playing = Playing {}
  while code.read_leaf(edit reader) is some(outcome) {
    decreases reader.bits_left()
    invariant every paths: Paths {
      every saved: List<Delivery> {
        bits = innings_bits(paths, Playing {}, saved)
        if can_write(code, paths, saved) and (old reader).is_at(bits) {
          deliveries.is_prefix_of(saved)
            and reader.is_at(innings_bits(paths, playing, saved[deliveries.size..]))
            and reader.position + innings_bits(paths, playing, saved[deliveries.size..]).size
              == old reader.position + bits.size
        }
      }
    }

    delivery = playing.read(edit reader, outcome)
    deliveries.push(delivery)
    playing = playing.after(delivery)
  }

  deliveries
}
