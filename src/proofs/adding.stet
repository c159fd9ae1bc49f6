// Why figures can be added up in any grouping.
part of figures

internal proof fn starts<F: Figures>(
  figures: F,
  line: F.Line,
  player: Player,
  card: List<Delivery>,
  number: Size,
) {
  require is_line_of<F>(line, player, card), identical(figures, F.of(number, line))
  claim figures.are_for(player, [card], number)
}

internal proof fn joins<F: Figures>(
  earlier: F,
  later: F,
  total: F,
  player: Player,
  before: [List<Delivery>],
  after: [List<Delivery>],
  first: Int,
) {
  require earlier.are_for(player, before, first), later.are_for(player, after, first + before.size)
  require identical(total, earlier.plus(later))
  claim total.are_for(player, before + after, first)
}

// Cards that a player isn't on change nothing.
internal proof fn pads<F: Figures>(
  figures: F,
  player: Player,
  before: [List<Delivery>],
  cards: [List<Delivery>],
  after: [List<Delivery>],
  first: Int,
) {
  require figures.are_for(player, cards, first + before.size)
  require every card in before { not F.is_on(card, player) }
  require every card in after { not F.is_on(card, player) }
  claim figures.are_for(player, before + cards + after, first)
}

internal proof fn widens<F: Figures>(
  figures: F,
  player: Player,
  cards: [List<Delivery>],
  start: Int,
  from: Int,
  to: Int,
  end: Int,
) {
  require covers(figures, player, cards, from, to), 0 <= start <= from, to <= end <= cards.size
  require misses<F>(player, cards, start, from), misses<F>(player, cards, to, end)
  claim covers(figures, player, cards, start, end)

  pads(figures, player, cards[start..from], cards[from..to], cards[to..end], start)
}

internal proof fn passes_over<F: Figures>(
  figures: F?,
  player: Player,
  before: [List<Delivery>],
  card: List<Delivery>,
  first: Int,
) {
  require are_figures(figures, player, before, first), not F.is_on(card, player)
  claim are_figures(figures, player, before + [card], first)
}

// Nobody loses runs or wickets, or gains any on a card that they aren't on. A dead ball names a
// bowler, but an innings that gives them a wicket off one isn't accepted.
internal proof fn gains_on_own_cards<F: Figures>(player: Player, card: [Delivery]) {
  require is_accepted(card)
  claim F.progress_on(card, player) >= 0
  claim F.is_on(card, player) or F.progress_on(card, player) == 0
}

internal proof fn progress_adds_up<F: Figures>(
  player: Player,
  cards: [List<Delivery>],
  from: Int,
  to: Int,
) {
  require are_faultless(cards), 0 <= from <= to <= cards.size
  decreases to - from
  claim progress_between<F>(player, cards, from, to) >= 0
  claim progress_between<F>(player, cards, 0, to)
    == progress_between<F>(player, cards, 0, from) + progress_between<F>(player, cards, from, to)
  claim if misses<F>(player, cards, from, to) { progress_between<F>(player, cards, from, to) == 0 }

  if from < to { progress_adds_up<F>(player, cards, from, to - 1) }
}

proof fn gains_only_when_on<F: Figures>(player: Player, cards: [List<Delivery>]) {
  require are_faultless(cards)
  decreases cards.size
  claim cards.filter(card => F.is_on(card, player)).sum(card => F.progress_on(card, player))
    == cards.sum(card => F.progress_on(card, player))

  if cards.size > 0 {
    gains_only_when_on<F>(player, cards[..cards.size - 1])
    gains_on_own_cards<F>(player, cards[cards.size - 1])
  }
}

internal proof fn shows_progress<F: Figures>(
  figures: F,
  player: Player,
  cards: [List<Delivery>],
  from: Int,
  to: Int,
) {
  require are_faultless(cards), covers(figures, player, cards, from, to)
  claim figures.progress() == progress_between<F>(player, cards, from, to)

  gains_only_when_on<F>(player, cards[from..to])
}
