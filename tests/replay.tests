// The plain version: it answers each question by replaying the deliveries with a pencil. It shares
// the package's types, and calls none of its functions.
import scorecard {
  BatterLine, BowlerLine, Delivery, Dismissal, Outcome, Partnership, Player, Refused, Score, Share,
  Wicket,
}

fn off_bat(delivery: Delivery) -> Int {
  match delivery.outcome.play {
    :fair(:off_bat(runs)) | :no_ball(:off_bat(runs)) => runs
    :fair(:four) | :no_ball(:four) => 4
    :fair(:six) | :no_ball(:six) => 6
    else => 0
  }
}

pub fn score(deliveries: [Delivery]) -> Score {
  var total = Score {}
  for delivery in deliveries {
    play = delivery.outcome.play
    total.off_bat += off_bat(delivery)
    total.extras.penalties += delivery.outcome.penalty
    if play is :fair(_) { total.legal_balls += 1 }
    if play is :no_ball(_) { total.extras.no_balls += 1 }
    if play is :wide(runs) { total.extras.wides += 1 + Int(runs) }
    if play is :fair(:byes(runs)) | :no_ball(:byes(runs)) { total.extras.byes += runs }
    if play is :fair(:leg_byes(runs)) | :no_ball(:leg_byes(runs)) { total.extras.leg_byes += runs }
    if delivery.outcome.wicket is not none { total.wickets += 1 }
  }

  total
}

fn who_is_out(delivery: Delivery, wicket: Wicket) -> Player {
  match wicket {
    :run_out(:non_striker) | :obstructing(:non_striker) => delivery.non_striker
    :retired_out(:non_striker) | :timed_out(:non_striker) => delivery.non_striker
    else => delivery.striker
  }
}

// In batting order.
pub fn batters(deliveries: [Delivery]) -> List<BatterLine> {
  var lines = Map<Player, BatterLine>()
  for offset, delivery in deliveries {
    for player in [delivery.striker, delivery.non_striker] {
      lines.get_or_insert(player, BatterLine { player }).standing = :not_out
    }

    play = delivery.outcome.play
    edit figures = lines.get_or_insert(delivery.striker, BatterLine { player: 0 }).figures
    figures.runs += off_bat(delivery)
    if play is :fair(_) | :no_ball(_) { figures.balls += 1 }
    if play is :fair(:four) | :no_ball(:four) { figures.fours += 1 }
    if play is :fair(:six) | :no_ball(:six) { figures.sixes += 1 }

    if delivery.outcome.wicket is some(wicket) {
      edit line = lines.get(who_is_out(delivery, wicket)) else panic("they were added above")
      line.standing = :out(Dismissal { wicket, delivery: offset + 1 })
    }
  }

  last = deliveries.last() else return []
  lines.values().map(line => {
    is_in = line.player == last.striker or line.player == last.non_striker
    if line.standing is :not_out and not is_in {
      BatterLine { ..line, standing: :retired }
    } else {
      line
    }
  })
}

fn conceded(delivery: Delivery) -> Int {
  match delivery.outcome.play {
    :wide(runs) => 1 + Int(runs)
    :no_ball(_) => 1 + off_bat(delivery)
    else => off_bat(delivery)
  }
}

// Those who have bowled a ball, in the order of their first balls.
pub fn bowlers(deliveries: [Delivery]) -> List<BowlerLine> {
  var lines = Map<Player, BowlerLine>()
  for delivery in deliveries {
    play = delivery.outcome.play
    if play is :dead_ball { continue }
    edit line = lines.get_or_insert(delivery.bowler, BowlerLine { player: delivery.bowler })
    line.figures.runs += conceded(delivery)
    if play is :fair(_) { line.figures.legal_balls += 1 }
    if play is :wide(_) { line.figures.wides += 1 }
    if play is :no_ball(_) { line.figures.no_balls += 1 }
    if delivery.outcome.wicket is some(:bowled | :caught | :lbw | :stumped | :hit_wicket) {
      line.figures.wickets += 1
    }
  }

  lines.values().map(line => {
    BowlerLine { ..line, maidens: maidens(line.player, with_one_other(line.player, deliveries)) }
  })
}

// An over ends after its sixth legal ball, and also when a legal ball is followed by another
// bowler's ball, leaving dead balls aside.
pub fn maidens(bowler: Player, deliveries: [Delivery]) -> Int {
  var count = 0, over = List<Delivery>()
  for delivery in deliveries {
    if delivery.outcome.play is :dead_ball { continue }
    if over.last() is some(last)
        and last.outcome.play is :fair(_)
        and last.bowler != delivery.bowler {
      over.clear()
    }

    over.push(delivery)
    if over.count(each => each.outcome.play is :fair(_)) == 6 {
      if over.all(each => each.bowler == bowler and conceded(each) == 0) { count += 1 }
      over.clear()
    }
  }

  count
}

// For a bowler's maidens, everyone else counts as one bowler (rule 10).
fn with_one_other(bowler: Player, deliveries: [Delivery]) -> List<Delivery> {
  deliveries.map(each => if each.bowler == bowler {
    each
  } else {
    Delivery { ..each, bowler: ~bowler }
  })
}

pub fn partnerships(deliveries: [Delivery]) -> List<Partnership> {
  var found = List<Partnership>(), start = 0, at_crease = List<Player>(), involved = List<Player>()
  for offset, delivery in deliveries {
    at_crease.retain(player => player == delivery.striker or player == delivery.non_striker)
    at_crease.push_unique(delivery.striker)
    at_crease.push_unique(delivery.non_striker)
    for player in at_crease { involved.push_unique(player) }
    if delivery.outcome.wicket is none and offset < deliveries.size - 1 { continue }

    lines = batters(deliveries[start..offset + 1])
    found.push(Partnership {
      for_wicket: found.size + 1,
      first_delivery: start + 1,
      last_delivery: offset + 1,
      score: score(deliveries[start..offset + 1]),
      shares: involved.map(player => {
        line = lines.first_where(each => each.player == player) else panic("they batted")
        Share { player, figures: line.figures }
      }),
    })

    start = offset + 1
    involved.clear()
  }

  found
}

// Goes by the play, where the package goes by the wicket.
fn is_lawful(outcome: Outcome) -> Bool {
  wicket = outcome.wicket else return true
  if wicket is :retired_out(_) { return true }
  is_in_the_field = wicket is :run_out(_) | :obstructing(_)
  match outcome.play {
    :fair(:four | :six) | :no_ball(:four | :six) => false
    :fair(:off_bat(0)) => wicket is not :timed_out(_)
    :no_ball(:off_bat(0)) => is_in_the_field or wicket is :hit_ball_twice
    :wide(0) => is_in_the_field or wicket is :stumped | :hit_wicket
    :dead_ball => is_in_the_field or wicket is :timed_out(_)
    else => is_in_the_field
  }
}

pub fn refusal(deliveries: [Delivery]) -> Refused? {
  var dismissed = List<Player>()
  for offset, each in deliveries {
    delivery = offset + 1
    if not is_lawful(each.outcome) { return Refused { delivery, fault: :impossible_wicket } }
    if each.striker == each.non_striker {
      return Refused { delivery, fault: :batting_at_both_ends }
    }

    for player in [each.striker, each.non_striker] {
      if dismissed.has(player) { return Refused { delivery, fault: :already_out(player) } }
    }

    if each.outcome.wicket is some(wicket) { dismissed.push(who_is_out(each, wicket)) }
  }

  none
}
