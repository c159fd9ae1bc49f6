// Why figures can be added up in any grouping.
part of figures

internal proof fn starts<F: Figures>(
  figures: F,
  line: F.Line,
  player: Player,
  card: List<Delivery>,
  number: Size,
) {
  require is_line_of<F>(line, player, card), identical(figures, F.of(number, line))
  claim figures.are_for(player, [card], number)
}

internal proof fn joins<F: Figures>(
  earlier: F,
  later: F,
  total: F,
  player: Player,
  before: [List<Delivery>],
  after: [List<Delivery>],
  first: Int,
) {
  require earlier.are_for(player, before, first), later.are_for(player, after, first + before.size)
  require identical(total, earlier.plus(later))
  claim total.are_for(player, before + after, first)
}

// Cards that a player isn't on change nothing.
internal proof fn pads<F: Figures>(
  figures: F,
  player: Player,
  before: [List<Delivery>],
  cards: [List<Delivery>],
  after: [List<Delivery>],
  first: Int,
) {
  require figures.are_for(player, cards, first + before.size)
  require every card in before { not F.is_on(card, player) }
  require every card in after { not F.is_on(card, player) }
  claim figures.are_for(player, before + cards + after, first)
}

internal proof fn widens<F: Figures>(
  figures: F,
  player: Player,
  cards: [List<Delivery>],
  start: Int,
  from: Int,
  to: Int,
  end: Int,
) {
  require covers(figures, player, cards, from, to), 0 <= start <= from, to <= end <= cards.size
  require misses<F>(player, cards, start, from), misses<F>(player, cards, to, end)
  claim covers(figures, player, cards, start, end)

  pads(figures, player, cards[start..from], cards[from..to], cards[to..end], start)
  prove cards[start..from] + cards[from..to] + cards[to..end] == cards[start..end]
}

internal proof fn passes_over<F: Figures>(
  figures: F?,
  player: Player,
  before: [List<Delivery>],
  card: List<Delivery>,
  first: Int,
) {
  require are_figures(figures, player, before, first), not F.is_on(card, player)
  claim are_figures(figures, player, before + [card], first)

  if figures is some(own) { pads(own, player, [], before, [card], first) }
}
