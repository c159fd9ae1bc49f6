fn is_possible(play: Play, wicket: Wicket) -> Bool { Outcome { play, wicket }.is_possible() }

test is_possible {
  :fair(:off_bat(0)), :caught                => true
  :fair(:off_bat(1)), :caught                => false
  :fair(:leg_byes(1)), :lbw                  => false
  :fair(:off_bat(2)), :run_out(:non_striker) => true
  :wide(0), :stumped                         => true
  :wide(0), :hit_wicket                      => true
  :wide(0), :bowled                          => false
  :wide(1), :stumped                         => false
  :wide(0), :hit_ball_twice                  => false
  :no_ball(:off_bat(0)), :bowled             => false
  :no_ball(:off_bat(0)), :stumped            => false
  :no_ball(:off_bat(0)), :hit_ball_twice     => true
  :no_ball(:off_bat(1)), :run_out(:striker)  => true
  :dead_ball, :run_out(:non_striker)         => true
  :dead_ball, :caught                        => false
}

// The proof about refusals calls `is_possible`, so it wouldn't notice a slip in it.
test "each wicket is allowed off just the plays that the Laws allow" (drawn: Play, penalty: u8) {
  boundaries = [Play.fair(:four), :fair(:six), :no_ball(:four), :no_ball(:six)]
  play =
    each(drawn, :fair(:off_bat(0)), :no_ball(:off_bat(0)), :wide(0), :dead_ball, each(boundaries))
  var allowed = List<Wicket>()
  if play == :fair(:off_bat(0)) {
    allowed = [:bowled, :caught, :lbw, :stumped, :hit_wicket, :hit_ball_twice]
  }

  if play == :wide(0) { allowed = [:stumped, :hit_wicket] }
  if play == :no_ball(:off_bat(0)) { allowed = [:hit_ball_twice] }
  for wicket in [Wicket.bowled, :caught, :lbw, :stumped, :hit_wicket, :hit_ball_twice] {
    expect Outcome { play, wicket, penalty }.is_possible() == allowed.has(wicket)
  }

  for batter in Batter.all {
    for (wicket, is_allowed) in [
      (Wicket.run_out(batter), not boundaries.has(play)),
      (Wicket.obstructing(batter), not boundaries.has(play)),
      (Wicket.retired_out(batter), true),
      (Wicket.timed_out(batter), play == :dead_ball),
    ] {
      expect Outcome { play, wicket, penalty }.is_possible() == is_allowed
    }
  }
}
