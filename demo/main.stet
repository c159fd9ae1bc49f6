// Records a two-over innings, and prints its scorecard at two moments.
import scorecard { Delivery, Innings, Outcome, Play, Player, Scorebook, Standing, Wicket }

// A player is a number of your choosing. Here it's a position in this list.
const names: List<Text> = ["Ann", "Bo", "Cy", "Kit", "Lee"]
const ann: Player = 0
const bo: Player = 1
const cy: Player = 2
const kit: Player = 3
const lee: Player = 4

const dot: Play = :fair(:off_bat(0))

fn ball(
  striker: Player,
  non_striker: Player,
  bowler: Player,
  play: Play,
  wicket: Wicket? = none,
) -> Delivery {
  Delivery { striker, non_striker, bowler, outcome: Outcome { play, wicket } }
}

fn main() {
  var book = Scorebook.new()
  number = book.add_innings([
    ball(ann, bo, kit, dot),
    ball(ann, bo, kit, :fair(:four)),
    ball(ann, bo, kit, :wide(0)),
    ball(ann, bo, kit, :fair(:off_bat(1))),
    ball(bo, ann, kit, dot),
    ball(bo, ann, kit, dot, :bowled),
    ball(cy, ann, kit, dot),
    ball(ann, cy, lee, :no_ball(:six)),
    ball(ann, cy, lee, dot),
    ball(ann, cy, lee, :fair(:leg_byes(1))),
    ball(cy, ann, lee, :fair(:off_bat(2))),
    ball(cy, ann, lee, dot),
    ball(cy, ann, lee, :fair(:off_bat(1))),
    ball(ann, cy, lee, :fair(:four)),
  ])

  archive = book.archive()
  innings = archive.innings(number) else panic("it was just added")
  if innings.delivery_at(scorecard.Overs { completed: 1 }) is some(bowled) {
    print_card(innings, bowled)
  }

  print_card(innings, innings.deliveries)

  if innings.delivery_reaching(:batter_runs(ann, 10)) is some(delivery) {
    Console.print("Ann passed 10 off delivery {delivery}.")
  }
}

fn print_card(innings: Innings, bowled: Int) {
  card = innings.card_after(bowled) else return
  Console.print("{card.score}, with extras of {card.score.extras.total()}")
  for line in card.batters {
    runs = "{line.figures.runs} ({line.figures.balls})"
    Console.print(
      "  {names[line.player].pad_end(4)} {runs.pad_start(7)}  {describe(innings, line.standing)}"
    )
  }

  for line in card.bowlers {
    figures = line.figures
    analysis = "{figures.overs()}-{line.maidens}-{figures.runs}-{figures.wickets}"
    Console.print("  {names[line.player].pad_end(4)} {analysis}")
  }

  for partnership in innings.partnerships_after(bowled) else [] {
    batters = partnership.shares.map(share => names[share.player]).join(" and ")
    Console.print("  Wicket {partnership.for_wicket}: {partnership.score.runs()} by {batters}")
  }
}

fn describe(innings: Innings, standing: Standing) -> Text {
  match standing {
    :not_out => "not out"
    :retired => "retired"
    :out(dismissal) => {
      delivery = innings.delivery(dismissal.delivery) else panic("a wicket falls at a delivery")
      bowler = names[delivery.bowler]
      if dismissal.wicket.is_bowlers() { "{dismissal.wicket} ({bowler})" } else { "out" }
    }
  }
}
