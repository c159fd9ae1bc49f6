// What README.md says about trimming one's own copy of a card.
import scorecard { Card }
import sim
import tasks

import ./helpers { archive_of, ball }

// Player 1 is out for 4, and 2 and 3 are in.
fn card_after_a_wicket() -> Card {
  archive = archive_of([[ball(:fair(:four)), ball(wicket: :bowled), ball(striker: 3)]])
  archive.innings(0)?.card_after(3) else panic("it has three deliveries")
}

test "filtering a card's batters gives those who are in, and leaves the card whole" {
  card = card_after_a_wicket()
  still_in = card.batters.filter(line => line.standing is :not_out)
  expect still_in.map(line => line.player) == [2, 3] and card.batters.size == 3
}

test "removing a batter who scored from the card itself panics, since it has to add up" {
  sim.allow_panics(1)
  whole = card_after_a_wicket()
  expect tasks.isolated(() => {
    var card = copy whole
    card.batters.retain(line => line.standing is :not_out)
    card
  }) fails tasks.StopReport { .. }
}
