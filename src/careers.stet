// Every player's career, which is worked out from an archive's cards when it's asked for.
//
// A number is one person throughout the archive, and innings were played in the order of their
// numbers.
part career_milestones, span, tables

import ./archive { Archive }
import ./batter_figures { BatterFigures }
import ./bowler_figures { BowlerFigures }
import ./career { Career }
import ./figures { Figures }
import ./innings { Innings, Milestone, Target }
import ./outcome { Player }

// It borrows its archive.
pub type Careers {
  archive: read Archive,
  batters: Map<Player, Career<BatterFigures>>,
  bowlers: Map<Player, Career<BowlerFigures>>,
}

internal fn Careers.of(archive: Archive) -> Careers {
  Careers {
    archive,
    batters: gather<BatterFigures>(archive),
    bowlers: gather<BowlerFigures>(archive),
  }
}

fn gather<F: Figures>(archive: Archive) -> Map<Player, Career<F>> {
  var careers = Map<Player, Career<F>>()
  for number in 0..archive.innings_count() {
    innings = Innings.of(archive, number)
    for line in lines_after<F>(innings, innings.deliveries) {
      careers.get_or_insert(F.player_of(line), Career<F>.new()).add(number, line)
    }
  }

  for _, edit career in careers { career.shrink() }
  careers
}

fn lines_after<F: Figures>(innings: Innings, bowled: Size) -> List<F.Line> {
  F.lines_on(innings.card_after(bowled) else panic("that moment is in the innings"))
}
