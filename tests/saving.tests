// Saves archives and opens them again.
import codec
import random
import scorecard { Batter, Delivery, Outcome, Runs, Scorebook, Wicket }

import ./helpers { archive_of, read_back }
import /sample/seasons { Style }

// A short innings, an empty one, and one with the largest numbers.
fn three_innings() -> List<List<Delivery>> {
  dot = Delivery { striker: 1, non_striker: 2, bowler: 11 }
  outcomes = [
    Outcome {},
    Outcome { play: :wide(0) },
    Outcome { play: :fair(:six) },
    Outcome { wicket: :caught },
  ]
  largest = Delivery {
    striker: 4_294_967_295,
    non_striker: 0,
    bowler: 4_294_967_295,
    outcome: Outcome { play: :no_ball(:off_bat(255)), penalty: 255 },
  }

  [outcomes.map(outcome => Delivery { ..dot, outcome }), [], [largest]]
}

test "a saved archive opens with its innings under their numbers, and takes another" {
  var book = Scorebook.open(archive_of(three_innings()).save())
  fourth: List<Delivery> = [Delivery { striker: 5, non_striker: 6, bowler: 7 }]
  expect book.add_innings(fourth) == 3

  archive = book.archive()
  for number, score in ["7/1 (0.3)", "0/0 (0.0)", "511/0 (0.0)"] {
    innings = try archive.innings(number)
    expect "{try innings.score_after(innings.deliveries)}" == score
  }

  expect read_back(archive) == three_innings() + [fourth]
}

test "an archive with no innings, or only empty ones, opens as it was" {
  recorded = List.filled(each(0, 1, 9), List<Delivery>())
  expect read_back(Scorebook.open(archive_of(recorded).save()).archive()) == recorded
}

test "any seasons open with every delivery as it was recorded, and save the same again" (
  seed: u32,
) {
  var rng = random.new(seed)
  recorded = List.filled_by(rng.below(6), _ => seasons.innings(edit rng, Style {
    overs: [0, 1, 12, 60][rng.below(4)],
    wickets: 1 + rng.below(40),
    oddity: [0.0, 0.05, 1.0][rng.below(3)],
  }))

  bytes = archive_of(recorded).save()
  opened = Scorebook.open(bytes).archive()
  expect read_back(opened) == recorded and opened.save() == bytes
}

test "any deliveries that are accepted open as they were recorded" (drawn: List<Delivery>) {
  var deliveries = List<Delivery>()
  for delivery in drawn {
    deliveries.push(delivery)
    _ = Scorebook.new().add_innings(deliveries) catch _ { _ = deliveries.pop() }
  }

  expect read_back(Scorebook.open(archive_of([deliveries]).save()).archive()) == [deliveries]
}

test "saved bytes are refused when they're cut, added to or changed in any one byte" {
  saved = archive_of(three_innings()).save()
  for size in 0..saved.size { expect Scorebook.open(saved[..size]) fails :cut_short }
  expect Scorebook.open(saved + [0]) fails :added_to
  for at in 0..saved.size {
    var changed = copy saved
    for flip in 1..256 {
      changed[at] = saved[at] ^ u8(flip)
      expect Scorebook.open(changed) fails _
    }
  }
}

expect Scorebook.open("not an archive") fails :not_an_archive

test "a later version of the format is refused as such" {
  var bytes = archive_of(three_innings()).save()
  bytes[10] = 2
  expect Scorebook.open(bytes) fails :unknown_version(2)
}

// Files like these are kept for decades, so they must always open. Never replace them.
const version_1: List<Text> = [
  "73636f726563617264000100000000000000d5c92e000080100000ad0000300700a00010002e8003740118c0055080",
  "02c000080004d005400017a001ba000b6000004001a000040003e80224800b7000350000500100a0f50fff1e000074",
  "040040158082a2000048030030105cf0e00a00001c5a001080e20b0f2e7aec038fccf0c393f8f8644ee4d11398d089",
  "4dee042775a293ec190c3eb6130094a6ffffffff3ff0ffffffffa77b007cece5c5d212e41ebc50d1fc386082494e4c",
  "34d9e484930e4d3cf9f0052ca17a11cba85cc852662e6639cd0b5a52e3a29615bfb0a5c52e6e79f90b5ce208970d07",
  "c7",
]

// Every kind of play, and every wicket.
fn every_kind() -> List<List<Delivery>> {
  var outcomes: List<Outcome> = [Outcome { play: :wide(2), penalty: 5 }]
  for runs in [Runs.off_bat(1), :four, :six, :byes(2), :leg_byes(3)] {
    outcomes.extend([Outcome { play: :fair(runs) }, Outcome { play: :no_ball(runs) }])
  }

  for wicket in [Wicket.bowled, :caught, :lbw, :stumped, :hit_wicket, :hit_ball_twice] {
    outcomes.push(Outcome { wicket })
  }

  for batter in Batter.all {
    for wicket in [
      Wicket.run_out(batter),
      :obstructing(batter),
      :retired_out(batter),
      :timed_out(batter),
    ] {
      outcomes.push(Outcome { play: :dead_ball, wicket })
    }
  }

  // The first pair change ends until the wickets start, and then each ball has a new pair.
  deliveries = List.filled_by(outcomes.size, at => {
    (striker, non_striker) = if at <= 11 {
      (at / 2 % 2, 1 - at / 2 % 2)
    } else {
      (2 * at, 2 * at + 1)
    }

    Delivery {
      striker: u32(striker),
      non_striker: u32(non_striker),
      bowler: u32(11 + at / 6 % 2),
      outcome: outcomes[at],
    }
  })

  three_innings() + [deliveries]
}

test "bytes that version 1 saved still open" {
  bytes = try codec.from_hex(version_1.join(""))
  expect read_back(Scorebook.open(bytes).archive()) == every_kind()
}
