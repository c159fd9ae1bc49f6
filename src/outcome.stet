// What can happen off one delivery. Who bowled it and who faced it are stored apart, so that the
// millions of deliveries in an archive have only a few dozen different outcomes.

// The caller's own number for a player, such as a position in a list of names.
pub type Player = u32

// One more than any player's number. A loop over deliveries is quicker with it than with a
// `Player?`.
internal const nobody = 1 << 32

pub data Delivery {
  striker: Player,
  non_striker: Player,
  bowler: Player,
  outcome: Outcome = Outcome {},
}

// The default is a dot ball. `penalty` is the runs that the umpires award to the batting side.
pub data Outcome { play: Play = :fair(:off_bat(0)), wicket: Wicket? = none, penalty: u8 = 0 }

// The numbers in a wide or a no-ball leave out the one run that it always costs. A dead ball
// records what happens with no ball bowled, such as a non-striker who's run out backing up.
pub type Play = fair(Runs) | no_ball(Runs) | wide(u8) | dead_ball

// `four` and `six` are boundaries. Four runs that were all run are `off_bat(4)`.
pub type Runs = off_bat(u8) | four | six | byes(u8) | leg_byes(u8)

pub type Wicket =
  | bowled
  | caught
  | lbw
  | stumped
  | hit_wicket
  | hit_ball_twice
  | run_out(Batter)
  | obstructing(Batter)
  | retired_out(Batter)
  | timed_out(Batter)

// One of the two batters, by where they stood as the bowler ran in.
pub type Batter = striker | non_striker

// Only a legal ball advances the over.
pub fn Outcome.is_legal(self) -> Bool { @play is :fair(_) }

// Whether the Laws of Cricket allow this wicket off this play. An outcome that they don't allow
// would give a bowler a wicket, or a batter runs, that they can't have had.
pub fn Outcome.is_possible(self) -> Bool {
  // A bowler gets no wicket from a no-ball or a dead ball, or from a ball that was scored off.
  claim if result and @wicket is some(fallen) and fallen.is_bowlers() {
    @play is :fair(:off_bat(0)) | :wide(0)
  }

  // The ball is dead once it reaches the boundary, so a batter can then only retire.
  claim if result and @play is :fair(:four | :six) | :no_ball(:four | :six) {
    @wicket is none | some(:retired_out(_))
  }

  // A batter is timed out while no ball is being bowled.
  claim if @wicket is some(:timed_out(_)) { result == (@play is :dead_ball) }

  // Any play may take no wicket or have a retirement. Any but a boundary may have a run out or an
  // obstruction, and any wicket but a timed out may fall off a dot ball.
  claim if @wicket is none | some(:retired_out(_)) { result }
  claim if @wicket is some(:run_out(_) | :obstructing(_)) {
    result or @play is :fair(:four | :six) | :no_ball(:four | :six)
  }

  claim if @play is :fair(:off_bat(0)) { result or @wicket is some(:timed_out(_)) }

  wicket = @wicket else return true
  match wicket {
    :bowled | :caught | :lbw => @play is :fair(:off_bat(0))
    :stumped | :hit_wicket => @play is :fair(:off_bat(0)) | :wide(0)
    :hit_ball_twice => @play is :fair(:off_bat(0)) | :no_ball(:off_bat(0))
    :run_out(_) | :obstructing(_) => @play is not :fair(:four | :six) | :no_ball(:four | :six)
    :timed_out(_) => @play is :dead_ball
    :retired_out(_) => true
  }
}

pub fn Wicket.victim(self) -> Batter {
  match self {
    :bowled | :caught | :lbw | :stumped | :hit_wicket | :hit_ball_twice => :striker
    :run_out(batter) | :obstructing(batter) | :retired_out(batter) | :timed_out(batter) => batter
  }
}

pub fn Wicket.is_bowlers(self) -> Bool {
  match self {
    :bowled | :caught | :lbw | :stumped | :hit_wicket => true
    :hit_ball_twice | :run_out(_) | :obstructing(_) | :retired_out(_) | :timed_out(_) => false
  }
}
