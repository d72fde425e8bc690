// A range of temperatures, and how it's put into words.

// In °C. `high` is infinite if there's no known upper bound, so it's never below a limit.
pub data Estimate { low: F32, high: F32 }

pub type Bound = low | high

pub fn Estimate.has_upper_bound(self) -> Bool { @high < F32.infinity() }

// Whole degrees, rounded outward. Adding zero turns -0 into 0.
pub Estimate is Shown {
  fn text(self) -> Text {
    low = @low.floor().to_fixed(0)
    if not @has_upper_bound() { return "{low} °C or more, with no known upper bound" }
    "{low} to {(@high.ceil() + 0.0).to_fixed(0)} °C"
  }
}
