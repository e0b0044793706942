// How far a part may be from its marked value.
import ./numeral { Numeral }
import ./units { Quantity }

// A tolerance as it's given. An amount is in henries or farads.
pub type Deviation = percent(Numeral) | amount(Numeral)

pub fn Deviation.is_zero(self) -> Bool {
  match self {
    :percent(number) | :amount(number) => number.is_zero()
  }
}

// The tolerance for entries that have none of their own.
pub data Percentage { percent: Numeral }

pub Percentage is Shown {
  fn text(self) -> Text { "{@percent}%" }
}

pub Percentage is FromText {
  misfit = "must be a percentage from 0 to below 100, such as 5%"

  fn read(text: Str) -> Percentage? {
    (digits, "%") = units.split_unit(text) else return none
    percent = try Numeral.read(digits)
    if percent.is_below(Numeral.of(100.0)) { Percentage { percent } } else { none }
  }
}

// One part's tolerance. The label is what's printed, such as ±5% or ±0.1 pF.
pub data Tolerance { low: Quantity, high: Quantity, label: Text }

// Returns none if a limit is out of range. The limits are only rounded at the end, so that one on
// the range's edge is allowed, and ±10% of 10 nH ties with ±1 nH.
pub fn Tolerance.around(value: Quantity, unit: Str, deviation: Deviation) -> Tolerance? {
  marked = Numeral.of(value)
  (prefix, power) = units.prefix_of(value)
  (reach, label) = match deviation {
    :percent(percent) => (marked.times(percent.scaled(-2)), "±{percent}%")
    :amount(amount) => (copy amount, "±{amount.scaled(-power)} {prefix}{unit}")
  }

  Tolerance {
    low: try marked.minus(reach)?.quantity(),
    high: try marked.plus(reach).quantity(),
    label,
  }
}
