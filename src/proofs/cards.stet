// Why a card lists everyone, and adds up.
part of innings

// Each line that's taken is that of its player's latest mark, and whoever has played has one.
proof fn lists_everyone<width>(
  innings: Innings,
  players: Rota<width>,
  bowled: Size,
  listed: [Player],
) {
  (number, balls) = (innings.number, innings.balls())

  require players.has_marks(number, balls), bowled <= innings.deliveries
  require every mark in 0..players.full.size {
    if players.is_latest(number, mark, players.players[mark], bowled) {
      listed.get(players.full[mark].stint.line) == players.players[mark]
    }
  }

  claim every at, player in listed {
    if players.is_taken(number, at, bowled) { players.has_line(number, player, at, bowled) }
  }

  claim every offset in 0..bowled {
    every player: Player {
      if has_a_place(players.seated[number], player, offset) {
        any at in 0..listed.size {
          listed[at] == player and players.is_taken(number, at, bowled)
        }
      }
    }
  }

  prove every mark in 0..players.full.size {
    if players.has_begun(number, mark, bowled) {
      (player, at) = (players.players[mark], players.full[mark].stint.line)
      listed.get(at) == player and players.has_line(number, player, at, bowled)
    }
  } by {
    rota.has_latest_mark(players, number, balls, bowled, mark)
  }

  prove every offset in 0..bowled {
    every place in 0..2 {
      if rota.holder(players.seated[number], place, offset) is some(player) {
        mark = players.firsts[number] + rota.latest(players.seated[number], place, offset)
        players.has_begun(number, mark, bowled) and players.players[mark] == player
      }
    }
  }
}

proof fn lists_every_batter(innings: Innings, bowled: Size, lines: [BatterLine]) {
  (batters, number) = (innings.archive.batters, innings.number)

  require bowled <= innings.deliveries

  so_far = innings.recorded()[..bowled]

  require every at in 0..lines.size { batters.is_taken(number, at, bowled) }
  require every mark in 0..batters.full.size {
    (player, at) = (batters.players[mark], batters.full[mark].stint.line)
    if batters.is_latest(number, mark, player, bowled) {
      at < lines.size and lines[at].player == player and lines[at].is_after(so_far)
    }
  }

  claim are_batters_of(lines, so_far)

  lists_everyone(innings, batters, bowled, lines.map(line => line.player))
  prove every offset in 0..bowled {
    (any line in lines { line.player == so_far[offset].striker })
      and any line in lines { line.player == so_far[offset].non_striker }
  } by {
    has_place_at_crease(innings, so_far[offset].striker, offset)
    has_place_at_crease(innings, so_far[offset].non_striker, offset)
  }
}

proof fn lists_every_bowler(innings: Innings, bowled: Size, lines: [BowlerLine]) {
  (bowlers, number) = (innings.archive.bowlers, innings.number)

  require bowled <= innings.deliveries

  so_far = innings.recorded()[..bowled]

  require every at, line in lines {
    bowlers.is_taken(number, at, bowled) or not line.has_a_ball()
  }

  require every mark in 0..bowlers.full.size {
    (player, at) = (bowlers.players[mark], bowlers.full[mark].stint.line)
    if bowlers.is_latest(number, mark, player, bowled) {
      at < lines.size
        and lines[at].player == player
        and is_bowling_of(lines[at].figures, so_far, player)
    }
  }

  claim are_bowlers_of(lines.filter(line => line.has_a_ball()), so_far)

  lists_everyone(innings, bowlers, bowled, lines.map(line => line.player))
  prove every at, line in lines {
    if bowlers.is_taken(number, at, bowled) {
      bowlers.has_line(number, line.player, at, bowled)
        and is_bowling_of(line.figures, so_far, line.player)
        and line.has_a_ball() == has_bowled(so_far, line.player)
    }
  } by {
    replay.figures_show_who_bowled(so_far, line.player)
  }

  prove every offset in 0..bowled {
    any at in 0..lines.size {
      lines[at].player == so_far[offset].bowler and bowlers.is_taken(number, at, bowled)
    }
  } by {
    prove has_a_place(bowlers.seated[number], so_far[offset].bowler, offset)
  }
}

// The runs that the first few lines' batters made off these deliveries.
spec fn credited(lines: [BatterLine], count: Int, deliveries: [Delivery]) -> Int {
  require 0 <= count <= lines.size

  if count == 0 { return 0 }
  credited(lines, count - 1, deliveries)
    + batting_figure(deliveries, lines[count - 1].player, :runs)
}

proof fn credits_the_striker(
  lines: [BatterLine],
  count: Int,
  deliveries: [Delivery],
  next: Delivery,
) {
  require 0 <= count <= lines.size, lines.all_distinct(line => line.player)
  decreases count

  is_listed = any at in 0..count { lines[at].player == next.striker }
  claim credited(lines, count, deliveries + [next])
    == credited(lines, count, deliveries)
      + if is_listed { worth(next.outcome, :batting)[Int(BattingFigure.runs)] } else { 0 }

  if count > 0 { credits_the_striker(lines, count - 1, deliveries, next) }
}

proof fn every_run_is_credited(lines: [BatterLine], deliveries: [Delivery], bowled: Int) {
  require 0 <= bowled <= deliveries.size, lines.all_distinct(line => line.player)
  require every delivery in deliveries {
    any line in lines { line.player == delivery.striker }
  }

  decreases bowled
  claim credited(lines, lines.size, deliveries[..bowled])
    == team_figure(deliveries[..bowled], :off_bat)

  if bowled > 0 {
    last = deliveries[bowled - 1]
    every_run_is_credited(lines, deliveries, bowled - 1)
    credits_the_striker(lines, lines.size, deliveries[..bowled - 1], last)
  }
}
