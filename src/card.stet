// The whole scorecard at a moment.
part of innings

// The batters are in batting order, and the bowlers in the order of their first balls.
//
// The score and the batters' figures come from separate totals. `card_after` is proved to meet the
// `where`, which is also checked whenever a card is made.
pub data Card { score: Score, batters: List<BatterLine>, bowlers: List<BowlerLine> }
  where batters.sum(line => line.figures.runs) + score.extras.total() == score.runs()

// Whether each batter has one line, and it's right for these deliveries.
pub spec fn are_batters_of(lines: [BatterLine], deliveries: [Delivery]) -> Bool {
  lines.all_distinct(line => line.player)
    and (every line in lines { line.is_after(deliveries) })
    and every delivery in deliveries {
      (any line in lines { line.player == delivery.striker })
        and any line in lines { line.player == delivery.non_striker }
    }
}

// The same for the bowlers, apart from their maidens. Nobody else has a line.
pub spec fn are_bowlers_of(lines: [BowlerLine], deliveries: [Delivery]) -> Bool {
  lines.all_distinct(line => line.player)
    and (every line in lines { is_bowling_of(line.figures, deliveries, line.player) })
    and every player: Player {
      (any line in lines { line.player == player }) == has_bowled(deliveries, player)
    }
}

// The scorecard once this many deliveries have been bowled, or none if the innings had fewer.
pub simd fn Innings.card_after(self, bowled: Int) -> Card? {
  claim never panics
  claim (result is not none) == (0 <= bowled <= @deliveries)
  claim if result is some(card) {
    so_far = @recorded()[..bowled]
    is_score_of(card.score, so_far)
      and are_batters_of(card.batters, so_far)
      and are_bowlers_of(card.bowlers, so_far)
  }

  if not 0 <= bowled <= @deliveries { return none }
  @prefetch(bowled)
  spot = @spot(bowled)
  batters = @batter_lines(bowled, spot)
  bowlers = @bowler_lines(bowled, spot)
  proof totals.replays_team(@archive.blocks.balls, @start, @recorded(), bowled)
  proof blocks.row_is_bounded(@archive.blocks, team, @start + bowled)
  score = score_of(@archive.blocks.row_at(spot, team))

  // Rule 1, before the card's own check could vouch for it.
  proof batters_and_extras_make_the_total(@recorded()[..bowled], score, batters)
  proof replay.runs_add_up(@recorded()[..bowled])
  Card { score, batters, bowlers }
}

pub proof fn batters_and_extras_make_the_total(
  deliveries: [Delivery],
  score: Score,
  batters: [BatterLine],
) {
  require is_score_of(score, deliveries), are_batters_of(batters, deliveries)

  extras = score.extras
  claim batters.sum(line => line.figures.runs)
      + extras.wides
      + extras.no_balls
      + extras.byes
      + extras.leg_byes
      + extras.penalties
    == replay.runs(deliveries)

  every_run_is_credited(batters, deliveries, deliveries.size)
  replay.runs_add_up(deliveries)
}

inline fn Innings.batter_lines(self, bowled: Size, spot: Spot) -> List<BatterLine> {
  proved require @is_spot_after(spot, bowled)
  claim never panics
  claim are_batters_of(result, @recorded()[..bowled])

  batters = @archive.batters
  lines = @lines_after(
    batters,
    bowled,
    spot,
    BatterLine { player: 0 },
    (player, row, stay) => batter_line(player, row, stay, bowled),
  )
  prove every mark in 0..batters.full.size {
    (player, stay) = (batters.players[mark], batters.full[mark].stint)
    if batters.is_latest(@number, mark, player, bowled) {
      lines[stay.line].player == player and lines[stay.line].is_after(@recorded()[..bowled])
    }
  } by {
    (player, stay) = (batters.players[mark], batters.full[mark].stint)
    prove every row: Row {
      if @has_figures(row, :batting, player, bowled) {
        batter_line(player, row, stay, bowled).is_after(@recorded()[..bowled])
      }
    } by {
      gives_batter_line(self, mark, player, row, bowled)
    }
  }

  proof lists_every_batter(self, bowled, lines)
  lines
}

inline fn Innings.bowler_lines(self, bowled: Size, spot: Spot) -> List<BowlerLine> {
  proved require @is_spot_after(spot, bowled)
  claim never panics
  claim are_bowlers_of(result, @recorded()[..bowled])

  bowlers = @archive.bowlers
  var lines = @lines_after(
    bowlers,
    bowled,
    spot,
    BowlerLine { player: 0 },
    (player, row, _) => bowler_line(player, row),
  )
  prove every mark in 0..bowlers.full.size {
    (player, spell) = (bowlers.players[mark], bowlers.full[mark].stint)
    if bowlers.is_latest(@number, mark, player, bowled) {
      lines[spell.line].player == player
        and is_bowling_of(lines[spell.line].figures, @recorded()[..bowled], player)
    }
  } by {
    totals.replays_player(@balls(), @recorded(), :bowling, bowlers.players[mark], bowled)
  }

  proof lists_every_bowler(self, bowled, lines)
  lines.retain(line => line.has_a_ball())
  lines
}

// A line for each player so far. A stint's figures include the player's earlier ones, so its line
// replaces theirs. A bowler's line is `vacant` until they come, if one below it has been taken
// first. bowling_order.stet explains how that happens.
inline fn Innings.lines_after<width, Line: Plain>(
  self,
  players: Rota<width>,
  bowled: Size,
  spot: Spot,
  vacant: Line,
  line_of: pure fn(Player, Row, Stint) -> Line,
) -> List<Line> {
  proved require players.has_marks(@number, @balls()) and @is_spot_after(spot, bowled)
  claim every at, line in result {
    players.is_taken(@number, at, bowled)
      or (role_of(width) is :bowling and identical(line, vacant))
  }

  claim every mark in 0..players.full.size {
    (player, stint) = (players.players[mark], players.full[mark].stint)
    if players.is_latest(@number, mark, player, bowled) {
      stint.line < result.size and any row: Row {
        @has_figures(row, role_of(width), player, bowled)
          and identical(result[stint.line], line_of(player, row, stint))
      }
    }
  }

  (first, end) = players.begun(@number, bowled)
  var lines = List<Line>()
  lines.reserve_exact(end - first)
  spec var rows = List<Row>()
  for mark in first..end {
    invariant rows.size == mark - first

    // Only the bowlers can have a vacant line, and it's dropped with those that have no ball.
    invariant every at, line in lines {
      players.is_taken(@number, at, bowled)
        or (role_of(width) is :bowling and identical(line, vacant))
    }

    invariant every done in first..mark {
      (player, stint) = (players.players[done], players.full[done].stint)
      stint.line < lines.size
        and if players.is_latest(@number, done, player, bowled) {
          @has_figures(rows[done - first], role_of(width), player, bowled)
            and identical(lines[stint.line], line_of(player, rows[done - first], stint))
        }
    }

    proof rota.gives_figures(players, @number, @balls(), mark, bowled)
    proof rota.takes_its_line(players, @number, @balls(), mark)
    stint = players.stint(mark)
    row = if stint.to <= bowled {
      players.closing(mark)
    } else {
      @figures_during(players, mark, proof_only(bowled), spot)
    }

    line = line_of(players.player(mark), row, stint)
    if lines.size < stint.line { lines.grow_to(stint.line, vacant) }
    if stint.line < lines.size { lines[stint.line] = line } else { lines.push(line) }
    spec rows = rows + [row]
  }

  lines
}
