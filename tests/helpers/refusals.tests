// Returns the text of a call's failure, or "accepted" if it has none.
pub fn refusal<E: Shown>(call: fn() fails E) -> Text {
  call() catch e { return "{e}" }
  "accepted"
}
