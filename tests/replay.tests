// The plain version: it answers each question by replaying the deliveries with a pencil. It shares
// the package's types, and calls none of its functions.
import scorecard { Delivery, Score }

fn off_bat(delivery: Delivery) -> Int {
  match delivery.outcome.play {
    :fair(:off_bat(runs)) | :no_ball(:off_bat(runs)) => runs
    :fair(:four) | :no_ball(:four) => 4
    :fair(:six) | :no_ball(:six) => 6
    else => 0
  }
}

pub fn score(deliveries: [Delivery]) -> Score {
  var total = Score {}
  for delivery in deliveries {
    play = delivery.outcome.play
    total.off_bat += off_bat(delivery)
    total.extras.penalties += delivery.outcome.penalty
    if play is :fair(_) { total.legal_balls += 1 }
    if play is :no_ball(_) { total.extras.no_balls += 1 }
    if play is :wide(runs) { total.extras.wides += 1 + Int(runs) }
    if play is :fair(:byes(runs)) | :no_ball(:byes(runs)) { total.extras.byes += runs }
    if play is :fair(:leg_byes(runs)) | :no_ball(:leg_byes(runs)) { total.extras.leg_byes += runs }
    if delivery.outcome.wicket is not none { total.wickets += 1 }
  }

  total
}
