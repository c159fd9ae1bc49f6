// Why changing a number leaves the scores, and everyone else's figures, as they were.
part of scorebook

internal proof fn keeps_score(deliveries: [Delivery], wrong: Player, right: Player, bowled: Int) {
  require 0 <= bowled <= deliveries.size
  decreases bowled

  (was, now) = (deliveries[..bowled], renumbered(deliveries, wrong, right)[..bowled])
  claim every k in 0..8 { team_figure(now, k) == team_figure(was, k) }
  claim replay.wickets(now) == replay.wickets(was)
  claim replay.legal_balls(now) == replay.legal_balls(was)

  if bowled > 0 { keeps_score(deliveries, wrong, right, bowled - 1) }
}

internal proof fn keeps_figures(
  deliveries: [Delivery],
  wrong: Player,
  right: Player,
  other: Player,
  bowled: Int,
) {
  require 0 <= bowled <= deliveries.size, other != wrong, other != right
  decreases bowled

  (was, now) = (deliveries[..bowled], renumbered(deliveries, wrong, right)[..bowled])
  claim every k in 0..8 {
    player_figure(now, :batting, other, k) == player_figure(was, :batting, other, k)
      and player_figure(now, :bowling, other, k) == player_figure(was, :bowling, other, k)
  }

  claim has_batted(now, other) == has_batted(was, other)
  claim has_bowled(now, other) == has_bowled(was, other)
  claim now.find_last_where(delivery => is_at_crease(delivery, other))
    == was.find_last_where(delivery => is_at_crease(delivery, other))
  claim every offset in 0..bowled {
    wicket_of(now[offset], other) == wicket_of(was[offset], other)
  }

  if bowled > 0 { keeps_figures(deliveries, wrong, right, other, bowled - 1) }
}
