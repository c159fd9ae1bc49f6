import ./innings { Dismissal, Standing }
import ./tally { Batting }

const retired_out = Standing.out(Dismissal { wicket: :retired_out(:striker), delivery: 1 })

fn scored(number: Size, runs: Int, standing: Standing) -> BatterFigures {
  BatterFigures.of(number, BatterLine { player: 1, figures: Batting { runs }, standing })
}

// The not outs, ducks, fifties and hundreds that one innings adds.
fn counts(runs: Int, standing: Standing) -> (Int, Int, Int, Int) {
  one = scored(0, runs, standing)
  (one.not_outs, one.ducks, one.fifties, one.hundreds)
}

test counts {
  0, retired_out   => (0, 1, 0, 0)
  0, :retired      => (1, 0, 0, 0)
  0, :not_out      => (1, 0, 0, 0)
  1, retired_out   => (0, 0, 0, 0)
  49, :not_out     => (1, 0, 0, 0)
  50, retired_out  => (0, 0, 1, 0)
  99, :not_out     => (1, 0, 1, 0)
  100, retired_out => (0, 0, 0, 1)
  200, :not_out    => (1, 0, 0, 1)
}

test "the highest score is the most runs, then a not out, and then the earlier" {
  expect scored(0, 9, :not_out).plus(scored(1, 10, retired_out)).highest.innings == 1
  expect scored(0, 10, retired_out).plus(scored(1, 10, :retired)).highest.innings == 1
  expect scored(0, 10, :not_out).plus(scored(1, 10, retired_out)).highest.innings == 0

  standing = each(Standing.not_out, retired_out)
  expect scored(0, 10, standing).plus(scored(1, 10, standing)).highest.innings == 0
}
