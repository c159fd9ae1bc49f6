// Why changing a number leaves the scores, and everyone else's figures, as they were.
part of scorebook

internal proof fn keeps_score(deliveries: [Delivery], wrong: Player, right: Player, bowled: Int) {
  require 0 <= bowled <= deliveries.size
  decreases bowled

  (was, now) = (deliveries[..bowled], renumbered(deliveries, wrong, right)[..bowled])
  claim every k in 0..8 { team_figure_at(now, k) == team_figure_at(was, k) }
  claim replay.wickets(now) == replay.wickets(was)
  claim replay.legal_balls(now) == replay.legal_balls(was)

  if bowled > 0 { keeps_score(deliveries, wrong, right, bowled - 1) }
}

internal proof fn keeps_figures(
  deliveries: [Delivery],
  wrong: Player,
  right: Player,
  other: Player,
  bowled: Int,
) {
  require 0 <= bowled <= deliveries.size, other != wrong, other != right
  decreases bowled

  (was, now) = (deliveries[..bowled], renumbered(deliveries, wrong, right)[..bowled])
  claim every k in 0..8 {
    player_figure_at(now, :batting, other, k) == player_figure_at(was, :batting, other, k)
      and player_figure_at(now, :bowling, other, k) == player_figure_at(was, :bowling, other, k)
  }

  claim has_batted(now, other) == has_batted(was, other)
  claim has_bowled(now, other) == has_bowled(was, other)
  claim now.find_last_where(delivery => is_at_crease(delivery, other))
    == was.find_last_where(delivery => is_at_crease(delivery, other))
  claim every offset in 0..bowled {
    wicket_of(now[offset], other) == wicket_of(was[offset], other)
  }

  if bowled > 0 { keeps_figures(deliveries, wrong, right, other, bowled - 1) }
}

// Whether a player has the same line on two cards, or is on neither.
internal spec fn are_alike(was: [Delivery], now: [Delivery], player: Player) -> Bool {
  has_batted(now, player) == has_batted(was, player)
    and has_bowled(now, player) == has_bowled(was, player)
    and replay.was_dismissed(now, player) == replay.was_dismissed(was, player)
    and every k in 0..8 {
      player_figure_at(now, :batting, player, k) == player_figure_at(was, :batting, player, k)
        and player_figure_at(now, :bowling, player, k) == player_figure_at(was, :bowling, player, k)
    }
}

internal proof fn keeps_cards(
  was: [List<Delivery>],
  now: [List<Delivery>],
  wrong: Player,
  right: Player,
  other: Player,
) {
  require now.size == was.size, other != wrong, other != right
  require every at, card in was { now[at] == renumbered(card, wrong, right) }
  claim every at, card in was { are_alike(card, now[at], other) }

  prove every at, card in was { are_alike(card, now[at], other) } by {
    keeps_figures(card, wrong, right, other, card.size)
  }
}
