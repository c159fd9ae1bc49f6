fn is_possible(play: Play, wicket: Wicket) -> Bool { Outcome { play, wicket }.is_possible() }

test is_possible {
  :fair(:off_bat(0)), :caught                => true
  :fair(:off_bat(1)), :caught                => false
  :fair(:leg_byes(1)), :lbw                  => false
  :fair(:off_bat(2)), :run_out(:non_striker) => true
  :wide(0), :stumped                         => true
  :wide(0), :hit_wicket                      => true
  :wide(0), :bowled                          => false
  :wide(1), :stumped                         => false
  :wide(0), :hit_ball_twice                  => false
  :no_ball(:off_bat(0)), :bowled             => false
  :no_ball(:off_bat(0)), :stumped            => false
  :no_ball(:off_bat(0)), :hit_ball_twice     => true
  :no_ball(:off_bat(1)), :run_out(:striker)  => true
  :dead_ball, :run_out(:non_striker)         => true
  :dead_ball, :caught                        => false
}
