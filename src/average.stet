// An average or an economy rate. It's kept as a fraction, so that two can be compared exactly.

pub type Average { runs: Size, divisor: Size } where divisor >= 1

// With nothing to divide by, there is no average.
internal fn Average.of(runs: Size, divisor: Size) -> Average? {
  if divisor == 0 { none } else { Average { runs, divisor } }
}

pub fn Average.is_below(self, other: Average) -> Bool {
  i128(@runs) * other.divisor < i128(other.runs) * @divisor
}

pub Average is Equal {
  fn equals(self, other: Average) -> Bool { not @is_below(other) and not other.is_below(self) }
}

// The average in hundredths, cut and not rounded.
pub fn Average.hundredths(self) -> Int { @runs * 100 / @divisor }

Average is Shown {
  fn text(self) -> Text { "{@hundredths() / 100}.{(@hundredths() % 100).zero_pad(2)}" }
}
