// Every player's career, which is worked out from an archive's cards when it's asked for.
//
// A number is one person throughout the archive, and innings were played in the order of their
// numbers.
part career_milestones, span, tables
part proofs/career_milestones

import ./archive { Archive }
import ./batter_figures { BatterFigures }
import ./bowler_figures { BowlerFigures }
import ./career { Career }
import ./figures { Figures, are_figures, are_lines_of, progress_between, is_line_of, misses }
import ./innings { Innings, Target }
import ./outcome { Delivery, Player }
import ./replay { batting_figure, bowling_figure }
import ./scorebook { are_faultless }

// It borrows its archive.
pub type Careers {
  archive: read Archive,
  batters: Map<Player, Career<BatterFigures>>,
  bowlers: Map<Player, Career<BowlerFigures>>,
}
  claim are_careers(@batters, @archive.recorded) and are_careers(@bowlers, @archive.recorded)

// The deliveries that were given to `add_innings`, for every innings.
pub spec fn Careers.recorded(self) -> [List<Delivery>] { @archive.recorded }

spec fn are_careers<F: Figures>(careers: Map<Player, Career<F>>, cards: [List<Delivery>]) -> Bool {
  every player: Player { has_career(careers, player, cards, cards.size) }
}

// Whether a player's career has their lines from before an innings, if there were any.
spec fn has_career<F: Figures>(
  careers: Map<Player, Career<F>>,
  player: Player,
  cards: [List<Delivery>],
  innings: Int,
) -> Bool {
  career = careers.get(player) else return misses<F>(player, cards, 0, innings)
  career.player == player and career.cards == cards and career.is_up_to(innings)
}

internal fn Careers.of(archive: Archive) -> Careers {
  claim result.recorded() == archive.recorded

  Careers {
    archive,
    batters: gather<BatterFigures>(archive),
    bowlers: gather<BowlerFigures>(archive),
  }
}

fn gather<F: Figures>(archive: Archive) -> Map<Player, Career<F>> {
  spec cards = archive.recorded
  claim are_careers(result, cards)

  var careers = Map<Player, Career<F>>()
  for number in 0..archive.innings_count() {
    invariant every player: Player { has_career(careers, player, cards, number) }

    innings = Innings.of(archive, number)
    lines = lines_after<F>(innings, innings.deliveries)
    prove are_lines_of<F>(lines, cards[number])
    for at, line in lines {
      invariant every player: Player {
        is_done = any k in 0..at { F.player_of(lines[k]) == player }
        has_career(careers, player, cards, number + Int(is_done))
      }

      player = F.player_of(line)
      first_time = Career<F>.new(proof_only(player), archive.recorded)
      careers.get_or_insert(player, first_time).add(number, line)
    }
  }

  for _, edit career in careers { career.shrink() }
  careers
}

fn lines_after<F: Figures>(innings: Innings, bowled: Size) -> List<F.Line> {
  require bowled <= innings.deliveries
  claim are_lines_of<F>(result, innings.recorded()[..bowled])

  F.lines_on(innings.card_after(bowled) else panic("that moment is in the innings"))
}
