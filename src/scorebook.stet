// Takes in innings one at a time, checks them, and builds an archive of them.
import ./archive { Archive, Kind }
import ./huffman { Symbol }
import ./marks
import ./outcome { Delivery, Outcome }
import ./tally { Worth }
import ./wavelet { Tree }

pub type Scorebook {
  symbol_of: Map<Outcome, Symbol> = Map(),
  symbols: List<Symbol> = [],
  starts: List<Size> = [0],
  illegal: marks.Draft = marks.Draft(),
}

// `delivery` is the first one that's at fault, counting from 1.
pub data Refused { delivery: Int, fault: Fault }

pub type Fault = impossible_wicket

Refused is Shown {
  fn text(self) -> Text {
    reason = match @fault {
      :impossible_wicket => "the Laws don't allow that wicket off that ball"
    }

    "delivery {@delivery}: {reason}"
  }
}

pub fn Scorebook.new() -> Scorebook { Scorebook {} }

// Adds an innings, whole or as far as it went, and returns its number. The first is number 0.
pub fn Scorebook.add_innings(edit self, deliveries: [Delivery]) -> Int fails Refused {
  claim if fails { identical(self, old self) }

  check(deliveries)
  for offset, delivery in deliveries {
    @symbols.push(@symbol_of.get_or_insert(delivery.outcome, u32(@symbol_of.size)))
    if not delivery.outcome.is_legal() { @illegal.mark(offset) }
  }

  @illegal.end_innings()
  @starts.push(@symbols.size)
  @starts.size - 2
}

fn check(deliveries: [Delivery]) {
  for offset, delivery in deliveries {
    if not delivery.outcome.is_possible() {
      fail Refused { delivery: offset + 1, fault: :impossible_wicket }
    }
  }
}

// Builds an archive of every innings so far. The tree's shape depends on all of them, so this takes
// time in proportion to all their deliveries. The scorebook can go on taking innings afterward.
pub fn Scorebook.archive(self) -> Archive {
  Archive {
    kinds: @symbol_of.keys().map(outcome => Kind { outcome, worth: Worth.of(outcome) }),
    tree: Tree.of(@symbols, @symbol_of.size),
    starts: @starts,
    illegal: @illegal.finish(),
  }
}
