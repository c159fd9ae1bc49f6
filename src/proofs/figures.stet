// Why a player's figures are their place's ledger plus a constant, for as long as they have it.
part of rota

// Whether two of an innings' marks share a line just when they share a player. The batters' lines
// are also taken in order, so none is ever vacant.
pub spec fn are_lined_up(marks: [LargeMark], arrivals: [Arrival], role: Role) -> Bool {
  opaque

  marks.size <= arrivals.size and every at, mark in marks {
    (every other in 0..marks.size {
      (marks[other].stint.line == mark.stint.line)
        == (arrivals[other].player == arrivals[at].player)
    }) and (role is not :batting or is_next_line(marks[..at], mark.stint.line))
  }
}

// Whether a line leaves no gap after those of some marks.
pub spec fn is_next_line(marks: [LargeMark], line: Int) -> Bool {
  line == 0 or any mark in marks { line <= mark.stint.line + 1 }
}

// Whether these marks have the lines that a roster of these players gives them.
spec fn follow_roster(
  marks: [LargeMark],
  arrivals: [Arrival],
  players: [Player],
  role: Role,
) -> Bool {
  opaque

  are_lined_up(marks, arrivals, role)
    and marks.size <= arrivals.size
    and (every at, mark in marks { players.get(mark.stint.line) == arrivals[at].player })
    and (role is not :batting or is_next_line(marks, players.size))
}

proof fn takes_a_line(
  marks: [LargeMark],
  mark: LargeMark,
  arrivals: [Arrival],
  before: Roster,
  after: Roster,
  role: Role,
) {
  require follow_roster(marks, arrivals, before.players, role), marks.size < arrivals.size
  require is_added(before.players, after.players, arrivals[marks.size].player, mark.stint.line)
  claim follow_roster(marks + [mark], arrivals, after.players, role)
}

// Whether a player has this line, which is the next one if they're new.
spec fn is_added(before: [Player], after: [Player], player: Player, line: Int) -> Bool {
  after == (if before.has(player) { before } else { before + [player] })
    and after.get(line) == player
}

pub spec fn is_mark_of(
  mark: LargeMark,
  arrivals: [Arrival],
  at: Int,
  role: Role,
  balls: [Ball],
) -> Bool {
  opaque

  arrivals.get(at) is some(arrival)
    and role is not :team
    and is_end(arrivals, at, mark.stint.to, balls.size)
    and every k in 0..8 {
      mark.closing[k] == played(balls, role, arrival.player, k, mark.stint.to)
        and mark.lead[k] + total(balls, Ledger { role, place: arrival.place() }, k, arrival.from)
          == played(balls, role, arrival.player, k, arrival.from)
    }
}

// Whether an innings' marks are right for its balls.
pub spec fn Rota.has_marks(self, innings: Int, balls: [Ball]) -> Bool {
  @has_stints(innings)
    and width == role_of(width).width
    and are_seated(@seated[innings], role_of(width), balls)
    and are_lined_up(
      @full[@firsts[innings]..@firsts[innings + 1]],
      @seated[innings],
      role_of(width),
    )
    and every at in 0..@seated[innings].size {
      is_mark_of(@full[@firsts[innings] + at], @seated[innings], at, role_of(width), balls)
    }
}

pub spec fn has_a_place(arrivals: [Arrival], player: Player, offset: Int) -> Bool {
  holder(arrivals, 0, offset) == player or holder(arrivals, 1, offset) == player
}

// Whether none of the arrivals from the position `from` on is this player's, before a moment.
pub spec fn stays_away(arrivals: [Arrival], from: Int, player: Player, bowled: Int) -> Bool {
  every at in max(from, 0)..arrivals.size {
    arrivals[at].player != player or arrivals[at].from >= bowled
  }
}

pub proof fn takes_turn(arrivals: [Arrival], role: Role, balls: [Ball], offset: Int) {
  require are_seated(arrivals, role, balls), 0 <= offset < balls.size

  ball = balls[offset]
  claim are_in_order(arrivals, balls.size)
    and is_turn(arrivals, offset, ball.place(role), ball.player(role))
  claim role is not :batting or has_pair(arrivals, offset, ball.striker, ball.delivery, balls.size)
}

proof fn during_stint(
  arrivals: [Arrival],
  role: Role,
  balls: [Ball],
  at: Int,
  to: Int,
  bowled: Int,
) {
  require are_seated(arrivals, role, balls), role is not :team, is_end(arrivals, at, to, balls.size)

  arrival = arrivals[at]

  require arrival.from <= bowled <= to
  decreases bowled

  ledger = Ledger { role, place: arrival.place() }
  claim every k in 0..8 {
    played(balls, role, arrival.player, k, bowled)
        - played(balls, role, arrival.player, k, arrival.from)
      == total(balls, ledger, k, bowled) - total(balls, ledger, k, arrival.from)
  }

  if bowled > arrival.from { during_stint(arrivals, role, balls, at, to, bowled - 1) }
}

// A player's next stint starts no sooner than their last one ends.
proof fn comes_back_later(
  arrivals: [Arrival],
  role: Role,
  balls: [Ball],
  at: Int,
  to: Int,
  next: Int,
) {
  require are_seated(arrivals, role, balls), is_end(arrivals, at, to, balls.size)
  require at < next < arrivals.size, arrivals[next].player == arrivals[at].player
  claim to <= arrivals[next].from

  offset = arrivals[next].from
  takes_turn(arrivals, role, balls, offset)
}

pub proof fn has_left(
  arrivals: [Arrival],
  role: Role,
  balls: [Ball],
  at: Int,
  to: Int,
  offset: Int,
) {
  require are_seated(arrivals, role, balls),
    is_end(arrivals, at, to, balls.size),
    to <= offset < balls.size

  arrival = arrivals[at]

  require stays_away(arrivals, at + 1, arrival.player, offset + 1)

  claim not has_a_place(arrivals, arrival.player, offset)

  takes_turn(arrivals, role, balls, arrival.from)
}

proof fn after_stint(
  arrivals: [Arrival],
  role: Role,
  balls: [Ball],
  at: Int,
  to: Int,
  bowled: Int,
) {
  require are_seated(arrivals, role, balls),
    is_end(arrivals, at, to, balls.size),
    to <= bowled <= balls.size

  player = arrivals[at].player

  require stays_away(arrivals, at + 1, player, bowled)
  decreases bowled

  claim every k in 0..8 {
    played(balls, role, player, k, bowled) == played(balls, role, player, k, to)
  }

  if bowled > to {
    after_stint(arrivals, role, balls, at, to, bowled - 1)
    has_left(arrivals, role, balls, at, to, bowled - 1)
  }
}

pub proof fn before_arriving(
  arrivals: [Arrival],
  role: Role,
  balls: [Ball],
  player: Player,
  bowled: Int,
) {
  require are_seated(arrivals, role, balls),
    0 <= bowled <= balls.size,
    stays_away(arrivals, 0, player, bowled)
  decreases bowled
  claim every k in 0..8 { played(balls, role, player, k, bowled) == 0 }
  claim every offset in 0..bowled {
    not has_a_place(arrivals, player, offset) and balls[offset].player(role) != player
  }

  if bowled > 0 { before_arriving(arrivals, role, balls, player, bowled - 1) }
}

// Whether each place's row is its ledger as the next arrival to take it will find it.
spec fn has_ledgers(
  ledgers: [Row; 2],
  arrivals: [Arrival],
  done: Int,
  role: Role,
  balls: [Ball],
) -> Bool {
  opaque

  role is not :team and every next in 0..arrivals.size {
    if is_next_in_place(arrivals, done, next) {
      place = arrivals[next].place()
      every k in 0..8 {
        ledgers[place][k] == total(balls, Ledger { role, place }, k, arrivals[next].from)
      }
    }
  }
}

spec fn is_next_of_player(arrivals: [Arrival], from: Int, at: Int) -> Bool {
  0 <= from <= at < arrivals.size
    and every passed in from..at { arrivals[passed].player != arrivals[at].player }
}

// Whether each line's row is what its player will come back with.
spec fn has_lines(
  figures: [Row],
  players: [Player],
  arrivals: [Arrival],
  done: Int,
  role: Role,
  balls: [Ball],
) -> Bool {
  opaque

  0 <= done <= arrivals.size
    and figures.size == players.size
    and (every at in 0..done { players.has(arrivals[at].player) })
    and every line, player in players {
      every next in 0..arrivals.size {
        if is_next_of_player(arrivals, done, next) and arrivals[next].player == player {
          every k in 0..8 {
            figures[line][k] == played(balls, role, player, k, arrivals[next].from)
          }
        }
      }
    }
}

proof fn ledgers_start_empty(arrivals: [Arrival], role: Role, balls: [Ball]) {
  require are_seated(arrivals, role, balls), role is not :team
  claim has_ledgers([zeros; 2], arrivals, 0, role, balls)
}

proof fn lines_start_empty(
  figures: [Row],
  players: [Player],
  arrivals: [Arrival],
  role: Role,
  balls: [Ball],
) {
  require are_seated(arrivals, role, balls), figures.size == players.size
  require every row in figures { row == zeros }
  require role is not :batting or players == []
  claim has_lines(figures, players, arrivals, 0, role, balls)
  claim follow_roster([], arrivals, players, role)
}

proof fn ledgers_move_on(
  ledgers: [Row; 2],
  after: [Row; 2],
  arrivals: [Arrival],
  at: Int,
  to: Int,
  role: Role,
  balls: [Ball],
) {
  require has_ledgers(ledgers, arrivals, at, role, balls),
    0 <= at < arrivals.size,
    role is not :team

  place = arrivals[at].place()

  require is_relieved_at(arrivals, at, to), after[1 - place] == ledgers[1 - place]
  require every k in 0..8 {
    after[place][k] == total(balls, Ledger { role, place }, k, to)
  }

  claim has_ledgers(after, arrivals, at + 1, role, balls)
  claim every k in 0..8 {
    ledgers[place][k] == total(balls, Ledger { role, place }, k, arrivals[at].from)
  }
}

// An arrival brings their line's row, or nothing if they're new.
proof fn brings_figures(
  figures: [Row],
  before: [Player],
  after: [Player],
  arrivals: [Arrival],
  at: Int,
  line: Int,
  role: Role,
  balls: [Ball],
) {
  require are_seated(arrivals, role, balls),
    has_lines(figures, before, arrivals, at, role, balls),
    0 <= at < arrivals.size

  arrival = arrivals[at]

  require is_added(before, after, arrival.player, line)

  claim line <= figures.size == before.size
  claim (line < figures.size) == before.has(arrival.player)
  claim every k in 0..8 {
    (figures.get(line) else zeros)[k] == played(balls, role, arrival.player, k, arrival.from)
  }
}

proof fn lines_move_on(
  figures: [Row],
  after: [Row],
  earlier: Roster,
  roster: Roster,
  arrivals: [Arrival],
  at: Int,
  mark: LargeMark,
  role: Role,
  balls: [Ball],
) {
  require are_seated(arrivals, role, balls),
    has_lines(figures, earlier.players, arrivals, at, role, balls)
  require 0 <= at < arrivals.size, is_mark_of(mark, arrivals, at, role, balls)

  line = mark.stint.line

  require is_added(earlier.players, roster.players, arrivals[at].player, line)
  require after.size == max(figures.size, line + 1), after[line] == mark.closing
  require every other in 0..figures.size { other == line or after[other] == figures[other] }

  claim has_lines(after, roster.players, arrivals, at + 1, role, balls)

  player = arrivals[at].player
  prove every next in 0..arrivals.size {
    if is_next_of_player(arrivals, at + 1, next) and arrivals[next].player == player {
      every k in 0..8 {
        mark.closing[k] == played(balls, role, player, k, arrivals[next].from)
      }
    }
  } by {
    comes_back_later(arrivals, role, balls, at, mark.stint.to, next)
    after_stint(arrivals, role, balls, at, mark.stint.to, arrivals[next].from)
  }
}

// Whether this is the mark of a player's last stint to begin in an innings' first few deliveries.
pub spec fn Rota.is_latest(self, innings: Int, index: Int, player: Player, bowled: Int) -> Bool {
  @has_stints(innings)
    and @firsts[innings] <= index < @firsts[innings + 1]
    and @players[index] == player
    and @full[index].from < bowled
    and stays_away(@seated[innings], index - @firsts[innings] + 1, player, bowled)
}

pub proof fn gives_figures<width>(
  rota: Rota<width>,
  innings: Int,
  balls: [Ball],
  index: Int,
  bowled: Int,
) {
  require rota.has_marks(innings, balls), rota.firsts[innings] <= index < rota.firsts[innings + 1]

  (mark, player, role) = (rota.full[index], rota.players[index], role_of(width))
  (arrivals, at) = (rota.seated[innings], index - rota.firsts[innings])

  require mark.from <= bowled <= balls.size

  claim is_end(arrivals, at, mark.stint.to, balls.size) and rota.has_stint(index, arrivals[at])
  claim every k in 0..8 {
    mark.closing[k] == played(balls, role, player, k, mark.stint.to)
  }

  claim if bowled <= mark.stint.to {
    every k in 0..8 {
      mark.lead[k] + total(balls, rota.ledger(mark.stint.place), k, bowled)
        == played(balls, role, player, k, bowled)
        <= mark.closing[k]
    }
  }

  claim if bowled >= mark.stint.to and stays_away(arrivals, at + 1, player, bowled) {
    every k in 0..8 { mark.closing[k] == played(balls, role, player, k, bowled) }
  }

  if bowled <= mark.stint.to {
    during_stint(arrivals, role, balls, at, mark.stint.to, bowled)
  }

  if bowled >= mark.stint.to and stays_away(arrivals, at + 1, player, bowled) {
    after_stint(arrivals, role, balls, at, mark.stint.to, bowled)
  }
}

pub spec fn Rota.last_mark(self, innings: Int, player: Player, bowled: Int) -> Int {
  require @has_stints(innings)

  at = @seated[innings].find_last_where(
    arrival => arrival.player == player and arrival.from < bowled
  )
  @firsts[innings] + (at else 0)
}

// Whether this is one of an innings' marks, whose stint began in its first few deliveries.
pub spec fn Rota.has_begun(self, innings: Int, index: Int, bowled: Int) -> Bool {
  @has_stints(innings)
    and @firsts[innings] <= index < @firsts[innings + 1]
    and @full[index].from < bowled
}

// Whether a line's player had come on in an innings' first few deliveries.
pub spec fn Rota.is_taken(self, innings: Int, line: Int, bowled: Int) -> Bool {
  any index in 0..@full.size {
    @has_begun(innings, index, bowled) and @full[index].stint.line == line
  }
}

// Whether a player's latest mark has this line.
pub spec fn Rota.has_line(self, innings: Int, player: Player, line: Int, bowled: Int) -> Bool {
  @has_stints(innings)
    and @is_latest(innings, @last_mark(innings, player, bowled), player, bowled)
    and @full[@last_mark(innings, player, bowled)].stint.line == line
}

// A mark's line is its player's alone, and a batter's leaves no gap.
pub proof fn takes_its_line<width>(rota: Rota<width>, innings: Int, balls: [Ball], index: Int) {
  require rota.has_marks(innings, balls), rota.firsts[innings] <= index < rota.firsts[innings + 1]

  (first, line) = (rota.firsts[innings], rota.full[index].stint.line)
  claim every other in first..rota.firsts[innings + 1] {
    (rota.full[other].stint.line == line) == (rota.players[other] == rota.players[index])
  }

  claim role_of(width) is not :batting
    or line == 0
    or any earlier in first..index { line <= rota.full[earlier].stint.line + 1 }
}

pub proof fn has_latest_mark<width>(
  rota: Rota<width>,
  innings: Int,
  balls: [Ball],
  bowled: Int,
  index: Int,
) {
  require rota.has_marks(innings, balls), rota.has_begun(innings, index, bowled)

  player = rota.players[index]
  claim rota.has_line(innings, player, rota.full[index].stint.line, bowled)
}
