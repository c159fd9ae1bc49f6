// What a batter's and a bowler's figures over many innings have in common, so that one career, and
// one way of adding it up, can serve for both.
//
// In claims, a card is the deliveries that it was made from, and `first` is the number of the first
// card's innings.
part proofs/adding

import ./innings { Card, Innings, Milestone, Target }
import ./outcome { Delivery, Player }
import ./scorebook { are_faultless, is_accepted }

internal trait Figures: Plain {
  // A player's line on one card.
  type Line: Plain

  player_of(line: Self.Line) -> Player
  lines_on(take card: Card) -> List<Self.Line>
  line_after(innings: Innings, player: Player, bowled: Size) -> Self.Line?

  // The figures for just the innings with this number.
  of(number: Size, line: Self.Line) -> Self

  // Adds the same player's figures for some later innings.
  plus(self, later: Self) -> Self

  // What a milestone goes by, which is a batter's runs or a bowler's wickets.
  progress(self) -> Int
  milestone(player: Player, target: Target) -> Milestone

  spec whose(self) -> Player

  // Whether a player has a line on a card, and whether a line is right for it.
  spec is_on(card: [Delivery], player: Player) -> Bool
  spec is_right(line: Self.Line, card: [Delivery]) -> Bool

  // The runs that a batter made on a card, or the wickets that a bowler took.
  spec progress_on(card: [Delivery], player: Player) -> Int

  // Whether a player has lines on these cards, and these figures are what they add up to.
  spec are_for(self, player: Player, cards: [List<Delivery>], first: Int) -> Bool
}

// Rule 9. A player has no figures only if they're on none of the cards.
internal spec fn are_figures<F: Figures>(
  figures: F?,
  player: Player,
  cards: [List<Delivery>],
  first: Int,
) -> Bool {
  if figures is some(own) {
    own.are_for(player, cards, first)
  } else {
    every card in cards { not F.is_on(card, player) }
  }
}

internal spec fn is_line_of<F: Figures>(line: F.Line, player: Player, card: [Delivery]) -> Bool {
  F.player_of(line) == player and F.is_on(card, player) and F.is_right(line, card)
}

// Whether each player who's on a card has one line, and it's right. Nobody else has one.
internal spec fn are_lines_of<F: Figures>(lines: [F.Line], card: [Delivery]) -> Bool {
  lines.all_distinct(line => F.player_of(line))
    and (every line in lines { is_line_of<F>(line, F.player_of(line), card) })
    and every player: Player {
      if F.is_on(card, player) {
        any line in lines { F.player_of(line) == player }
      }
    }
}

// A player's runs or wickets on the cards from..to.
internal spec fn progress_between<F: Figures>(
  player: Player,
  cards: [List<Delivery>],
  from: Int,
  to: Int,
) -> Int {
  require 0 <= from <= to <= cards.size

  cards[from..to].sum(card => F.progress_on(card, player))
}

// Whether a player misses the cards from..to.
internal spec fn misses<F: Figures>(
  player: Player,
  cards: [List<Delivery>],
  from: Int,
  to: Int,
) -> Bool {
  every number in max(from, 0)..min(to, cards.size) { not F.is_on(cards[number], player) }
}

// Whether these are a player's figures for the cards from..to.
internal spec fn covers<F: Figures>(
  figures: F,
  player: Player,
  cards: [List<Delivery>],
  from: Int,
  to: Int,
) -> Bool {
  0 <= from <= to <= cards.size and figures.are_for(player, cards[from..to], from)
}
