// What goes around a saved archive, so that bytes which aren't as they were saved are refused.
//
//   9 bytes   "scorecard"
//   2 bytes   the format's version
//   8 bytes   the size of the contents
//   the contents
//   4 bytes   the CRC-32 of everything before it
//
// The numbers are big-endian. A later version may change anything after the version.
import crc

import ./scorebook { Refused }

const signature = "scorecard"
const version = 1
const version_at = 9
const size_at = 11
const header_size = 19
const checksum_size = 4

// Why some bytes can't be opened. Damage to the header is reported as whatever it now looks like.
pub type Unreadable =
  | not_an_archive
  | unknown_version(Int)
  | cut_short
  | added_to
  | damaged
  | refused_innings(Int, Refused)

Unreadable is Shown {
  fn text(self) -> Text {
    match self {
      :not_an_archive => "this isn't a saved archive"
      :unknown_version(found) =>
        "the archive is in version {found} of the format, which isn't known"
      :cut_short => "the archive is cut short"
      :added_to => "the archive has bytes after its end"
      :damaged => "the archive is damaged"
      :refused_innings(number, refused) => "innings {number}, {refused}"
    }
  }
}

// Whether these bytes have the right header, size and checksum.
pub spec fn is_sealed(bytes: [u8]) -> Bool {
  end = bytes.size - checksum_size
  end >= header_size
    and bytes.starts_with(signature.bytes)
    and bytes.be16(version_at) == version
    and bytes.be64(size_at) is some(size)
    and size == end - header_size
    and bytes.be32(end) == crc.crc32_of(0, bytes[..end])
}

pub spec fn contents_of(bytes: [u8]) -> [u8] {
  require is_sealed(bytes)

  bytes[header_size..bytes.size - checksum_size]
}

// Whether some bytes are others cut short, added to, or changed in one byte.
pub spec fn is_spoiled(bytes: [u8], saved: [u8]) -> Bool {
  bytes != saved
    and (saved.starts_with(bytes)
      or bytes.starts_with(saved)
      or bytes.size == saved.size
        and any at in 0..saved.size { bytes == saved.with_item_at(at, bytes[at]) })
}

pub proof fn shows_spoiling(bytes: [u8], saved: [u8]) {
  require is_sealed(saved), is_spoiled(bytes, saved)
  claim not is_sealed(bytes)

  end = saved.size - checksum_size
  prove every at in 0..end {
    if bytes.size == saved.size and bytes == saved.with_item_at(at, bytes[at]) {
      not is_sealed(bytes)
    }
  } by {
    crc.crc32_shows_change(0, saved[..end], at, bytes[at])
  }
}

pub fn seal(contents: [u8]) -> List<u8> {
  claim is_sealed(result) and contents_of(result) == contents

  var bytes = copy signature.bytes
  bytes.put_be16(version)
  bytes.put_be64(u64(contents.size))
  bytes.extend(contents)
  bytes.put_be32(crc.crc32(0, bytes))
  bytes
}

// Returns the contents.
pub fn unseal(bytes: [u8]) -> [u8] fails Unreadable {
  claim never panics
  claim succeeds == is_sealed(bytes)
  claim if succeeds { result == contents_of(bytes) }

  if not signature.bytes.starts_with(bytes.first_items(version_at)) { fail :not_an_archive }
  found = bytes.be16(version_at) else fail :cut_short
  if found != version { fail :unknown_version(found) }

  size = bytes.be64(size_at) else fail :cut_short
  end = bytes.size - checksum_size
  if end - header_size < size { fail :cut_short }
  if end - header_size > size { fail :added_to }
  if bytes.be32(end) != crc.crc32(0, bytes[..end]) { fail :damaged }
  bytes[header_size..end]
}
