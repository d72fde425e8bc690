// A range of temperatures, and how it's put into words.
import ./setup { absolute_zero }

// The low estimate of a pixel that has no known lower bound.
pub const unknown_low = F32(absolute_zero)

pub inline fn is_known_low(low: F32) -> Bool { low != unknown_low }

// In °C. `high` is infinite if there's no known upper bound, so it's never below a limit.
pub data Estimate { low: F32, high: F32 }

pub type Bound = low | high

pub fn Estimate.has_upper_bound(self) -> Bool { @high < F32.infinity() }

// Whole degrees, rounded outward. Adding zero turns -0 into 0. An unknown low estimate would
// round to a temperature that can't exist, so it's left out.
pub Estimate is Shown {
  fn text(self) -> Text {
    (low, high) = (@low.floor().to_fixed(0), (@high.ceil() + 0.0).to_fixed(0))
    match (is_known_low(@low), @has_upper_bound()) {
      (true, true) => "{low} to {high} °C"
      (true, false) => "{low} °C or more, with no known upper bound"
      (false, true) => "{high} °C or less, with no known lower bound"
      (false, false) => "an unknown temperature, with no known upper bound"
    }
  }
}
