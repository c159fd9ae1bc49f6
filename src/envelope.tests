test "what's sealed comes back" (contents: List<u8>) { expect unseal(seal(contents)) == contents }

test "an envelope that's cut or added to is refused as such" (contents: List<u8>, extra: u8) {
  sealed = seal(contents)
  for size in 0..sealed.size { expect unseal(sealed[..size]) fails :cut_short }
  expect unseal(sealed + [extra]) fails :added_to
  expect unseal(sealed + sealed) fails :added_to
}

test "a change to the contents or the checksum is refused as damage" (
  contents: List<u8>,
  flip: u8,
) {
  sealed = seal(contents)
  for at in header_size..sealed.size {
    var changed = copy sealed
    changed[at] ^= max(flip, 1)
    expect unseal(changed) fails :damaged
  }
}

test "another version is refused as unknown, whatever follows it" (rest: List<u8>) {
  other: u16 = each(0, 2, 256, 65_535)
  expect unseal(concat(["scorecard", other.be_bytes(), rest])) fails :unknown_version(other)
}

expect unseal("not an archive") fails :not_an_archive

fn reason(problem: Unreadable) -> Text { "{problem}" }

test reason {
  :not_an_archive     => "this isn't a saved archive"
  :unknown_version(2) => "the archive is in version 2 of the format, which isn't known"
  :cut_short          => "the archive is cut short"
  :added_to           => "the archive has bytes after its end"
  :damaged            => "the archive is damaged"
}

expect reason(:refused_innings(3, Refused { delivery: 7, fault: :already_out(2) }))
  == "innings 3, delivery 7: player 2 is already out"
