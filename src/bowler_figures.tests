import ./tally { Bowling }

fn took(number: Size, wickets: Int, runs: Int, legal_balls: Int = 6) -> BowlerFigures {
  BowlerFigures.of(number, BowlerLine {
    player: 11,
    figures: Bowling { legal_balls, runs, wickets },
  })
}

test "overs add by balls" {
  expect "{took(0, 0, 0, 22).plus(took(1, 0, 0, 15)).overs()}" == "6.1"
}

test "five wickets count only if they're in one innings" {
  expect took(0, 4, 0).plus(took(1, 4, 0)).five_fors == 0
  expect took(0, 5, 0).plus(took(1, 10, 0)).five_fors == 2
}

test "the best figures are the most wickets, then the fewest runs, and then the earlier" {
  expect took(0, 1, 0).plus(took(1, 2, 90)).best.innings == 1
  expect took(0, 0, 9).plus(took(1, 0, 8)).best.innings == 1
  expect took(0, 2, 8).plus(took(1, 2, 8)).best.innings == 0
}

test "a stumping off a wide gives an average, and no economy" {
  figures = took(0, 1, 1, legal_balls: 0)
  expect figures.average() == Average.of(1, 1) and figures.economy() is none
  expect took(0, 0, 7).average() is none and took(0, 0, 7).economy() == Average.of(7, 1)
}
