// A ball-by-ball cricket archive that gives the score and the players' figures at any moment,
// without replaying the innings.
//
// Add each innings to a Scorebook, call `archive()`, and ask the Archive for an Innings, or for
// its Careers.

pub module

import ./src/archive
import ./src/average
import ./src/batter_figures
import ./src/bowler_figures
import ./src/careers
import ./src/envelope
import ./src/innings
import ./src/outcome
import ./src/scorebook
import ./src/tally

// Recording
pub type Scorebook = scorebook.Scorebook
pub type Refused = scorebook.Refused
pub type RefusedChange = scorebook.RefusedChange
pub type RefusedReplacement = scorebook.RefusedReplacement
pub type Fault = scorebook.Fault
pub type Delivery = outcome.Delivery
pub type Player = outcome.Player
pub type Outcome = outcome.Outcome
pub type Play = outcome.Play
pub type Runs = outcome.Runs
pub type Wicket = outcome.Wicket
pub type Batter = outcome.Batter

// Saving
pub type Unreadable = envelope.Unreadable

// Asking
pub type Archive = archive.Archive
pub type Innings = innings.Innings
pub type Score = tally.Score
pub type Extras = tally.Extras
pub type Overs = tally.Overs
pub type BatterLine = innings.BatterLine
pub type Batting = tally.Batting
pub type Standing = innings.Standing
pub type Dismissal = innings.Dismissal
pub type BowlerLine = innings.BowlerLine
pub type Bowling = tally.Bowling
pub type Card = innings.Card
pub type Partnership = innings.Partnership
pub type Share = innings.Share
pub type Milestone = innings.Milestone
pub type Target = innings.Target

// Careers
pub type Careers = careers.Careers
pub type Span = careers.Span
pub type CareerMilestone = careers.CareerMilestone
pub type Reached = careers.Reached
pub type Average = average.Average
pub type BatterFigures = batter_figures.BatterFigures
pub type HighestScore = batter_figures.HighestScore
pub type BowlerFigures = bowler_figures.BowlerFigures
pub type BestBowling = bowler_figures.BestBowling
