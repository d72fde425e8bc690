// A range of temperatures, and how it's put into words.
import ./planck { coldest }

// In °C. `high` is infinite if there's no known upper bound, so it's never below a limit.
pub data Estimate { low: F32, high: F32 }

pub type Bound = low | high

pub fn Estimate.has_upper_bound(self) -> Bool { @high < F32.infinity() }

// Whole degrees, rounded outward. Adding zero turns -0 into 0. A low estimate of absolute zero says
// nothing, and would round to a temperature that can't exist, so it's left out.
pub Estimate is Shown {
  fn text(self) -> Text {
    (low, high) = (@low.floor().to_fixed(0), (@high.ceil() + 0.0).to_fixed(0))
    match (@low != coldest, @has_upper_bound()) {
      (true, true) => "{low} to {high} °C"
      (true, false) => "{low} °C or more, with no known upper bound"
      (false, true) => "{high} °C or less, with no known lower bound"
      (false, false) => "an unknown temperature, with no known upper bound"
    }
  }
}
