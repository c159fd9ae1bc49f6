// Why a career's lines and stretches add up to the figures for their innings.
part of career

// The player misses every innings between two of their lines, and after the last.
proof fn has_no_line<F: Figures>(career: Career<F>, from: Int, count: Int, to: Int) {
  require career.is_up_to(career.cards.size), 0 <= count <= career.numbers.size
  require career.after(count) <= from, count == career.numbers.size or to <= career.numbers[count]
  claim misses<F>(career.player, career.cards, from, to)
}

proof fn joins_parts<F: Figures>(
  career: Career<F>,
  earlier: F,
  later: F,
  total: F,
  from: Int,
  middle: Int,
  to: Int,
) {
  require career.is_sum(earlier, from, middle), career.is_sum(later, middle, to)
  require identical(total, earlier.plus(later))
  claim career.is_sum(total, from, to)

  (player, cards) = (career.player, career.cards)
  (first, next, end) = (career.numbers[from], career.numbers[middle], career.after(to))
  figures.widens(earlier, player, cards, first, first, career.after(middle), next)
  figures.joins(earlier, later, total, player, cards[first..next], cards[next..end], first)
}

// The line that's about to be added completes a stretch.
proof fn ends_stretch<F: Figures>(
  career: Career<F>,
  earlier: F,
  latest: F,
  total: F,
  from: Int,
  number: Size,
  line: F.Line,
) {
  (player, cards, count) = (career.player, career.cards, career.numbers.size)

  require career.is_sum(earlier, from, count), career.is_up_to(number), number < cards.size
  require is_line_of<F>(line, player, cards[number]), identical(latest, F.of(number, line))
  require identical(total, earlier.plus(latest))

  claim covers(total, player, cards, career.numbers[from], number + 1)

  first = career.numbers[from]
  figures.starts(latest, line, player, cards[number], number)
  figures.widens(earlier, player, cards, first, first, career.after(count), number)
  figures.joins(earlier, latest, total, player, cards[first..number], [cards[number]], first)
}

// Whether an innings is after the first few lines, and no later than the next.
spec fn Career.follows(self, innings: Int, count: Int) -> Bool {
  0 <= count <= @numbers.size and @after(count) <= innings <= (@numbers.get(count) else @cards.size)
}

// The progress between two innings is the difference between the lines that come before each.
proof fn progress_follows_lines<F: Figures>(
  career: Career<F>,
  first: Int,
  from: Int,
  end: Int,
  to: Int,
) {
  (player, cards) = (career.player, career.cards)

  require career.is_up_to(cards.size), are_faultless(cards), first <= end
  require career.follows(first, from), career.follows(end, to)

  claim progress_between<F>(player, cards, first, end)
    == progress_between<F>(player, cards, 0, career.after(to))
      - progress_between<F>(player, cards, 0, career.after(from))

  figures.progress_adds_up<F>(player, cards, career.after(from), first)
  figures.progress_adds_up<F>(player, cards, career.after(to), end)
}
