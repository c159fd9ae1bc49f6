// Saves archives and opens them again.
import random
import scorecard { Archive, Delivery, Outcome, Scorebook }

import /sample/seasons { Style }

pub fn archive_of(recorded: [List<Delivery>]) -> Archive {
  var book = Scorebook.new()
  for deliveries in recorded { _ = book.add_innings(deliveries) }
  book.archive()
}

pub fn read_back(archive: Archive) -> List<List<Delivery>> {
  List.filled_by(archive.innings_count(), number => {
    innings = archive.innings(number) else panic("innings {number} is missing")
    List.filled_by(
      innings.deliveries,
      offset => innings.delivery(offset + 1) else panic("it has that many"),
    )
  })
}

// A short innings, an empty one, and one with the largest numbers.
pub fn three_innings() -> List<List<Delivery>> {
  dot = Delivery { striker: 1, non_striker: 2, bowler: 11 }
  outcomes = [
    Outcome {},
    Outcome { play: :wide(0) },
    Outcome { play: :fair(:six) },
    Outcome { wicket: :caught },
  ]
  largest = Delivery {
    striker: 4_294_967_295,
    non_striker: 0,
    bowler: 4_294_967_295,
    outcome: Outcome { play: :no_ball(:off_bat(255)), penalty: 255 },
  }

  [outcomes.map(outcome => Delivery { ..dot, outcome }), [], [largest]]
}

test "a saved archive opens with its innings under their numbers, and takes another" {
  var book = Scorebook.open(archive_of(three_innings()).save())
  fourth: List<Delivery> = [Delivery { striker: 5, non_striker: 6, bowler: 7 }]
  expect book.add_innings(fourth) == 3

  archive = book.archive()
  for number, score in ["7/1 (0.3)", "0/0 (0.0)", "511/0 (0.0)"] {
    innings = try archive.innings(number)
    expect "{try innings.score_after(innings.deliveries)}" == score
  }

  expect read_back(archive) == three_innings() + [fourth]
}

test "an archive with no innings, or only empty ones, opens as it was" {
  recorded = List.filled(each(0, 1, 9), List<Delivery>())
  expect read_back(Scorebook.open(archive_of(recorded).save()).archive()) == recorded
}

test "any seasons open with every delivery as it was recorded, and save the same again" (
  seed: u32,
) {
  var rng = random.new(seed)
  recorded = List.filled_by(rng.below(6), _ => seasons.innings(edit rng, Style {
    overs: [0, 1, 12, 60][rng.below(4)],
    wickets: 1 + rng.below(40),
    oddity: [0.0, 0.05, 1.0][rng.below(3)],
  }))

  bytes = archive_of(recorded).save()
  opened = Scorebook.open(bytes).archive()
  expect read_back(opened) == recorded and opened.save() == bytes
}

test "any deliveries that are accepted open as they were recorded" (drawn: List<Delivery>) {
  var deliveries = List<Delivery>()
  for delivery in drawn {
    deliveries.push(delivery)
    _ = Scorebook.new().add_innings(deliveries) catch _ { _ = deliveries.pop() }
  }

  expect read_back(Scorebook.open(archive_of([deliveries]).save()).archive()) == [deliveries]
}

test "saved bytes are refused when they're cut, added to or changed in any one byte" {
  saved = archive_of(three_innings()).save()
  for size in 0..saved.size { expect Scorebook.open(saved[..size]) fails :cut_short }
  expect Scorebook.open(saved + [0]) fails :added_to
  for at in 0..saved.size {
    var changed = copy saved
    for flip in 1..256 {
      changed[at] = saved[at] ^ u8(flip)
      expect Scorebook.open(changed) fails _
    }
  }
}

expect Scorebook.open("not an archive") fails :not_an_archive

test "a later version of the format is refused as such" {
  var bytes = archive_of(three_innings()).save()
  bytes[10] = 2
  expect Scorebook.open(bytes) fails :unknown_version(2)
}
