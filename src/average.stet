// An average or an economy rate. It's kept as a fraction, so that two can be compared exactly.

pub type Average { runs: Size, divisor: Size } where divisor >= 1

// Whether an average is this fraction, or is none because there's nothing to divide by.
pub spec fn is_ratio(average: Average?, runs: Int, divisor: Int) -> Bool {
  if average is some(known) {
    known.runs == runs and known.divisor == divisor
  } else {
    divisor == 0
  }
}

// With nothing to divide by, there is no average.
internal fn Average.of(runs: Size, divisor: Size) -> Average? {
  if divisor == 0 { none } else { Average { runs, divisor } }
}

pub fn Average.is_below(self, other: Average) -> Bool {
  i128(@runs) * other.divisor < i128(other.runs) * @divisor
}

pub Average is Equal {
  fn equals(self, other: Average) -> Bool { not @is_below(other) and not other.is_below(self) }
}

// The average in hundredths, cut and not rounded.
pub fn Average.hundredths(self) -> Int {
  claim result * @divisor <= 100 * @runs < (result + 1) * @divisor

  @runs * 100 / @divisor
}

Average is Shown {
  fn text(self) -> Text { "{@hundredths() / 100}.{(@hundredths() % 100).zero_pad(2)}" }
}
