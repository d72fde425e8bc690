// When a frame gets a second core.
import parallel

// A smaller frame is done in about the time that it takes to wake another core.
pub fn is_worth_two_cores(pixels: Int) -> Bool { pixels >= 50_000 }

// Runs a job on the caller's core, and gives the second core an empty one. That core sleeps once it
// has been idle for some 50 µs, which is less than a frame's overlays take, and waking it can cost
// the next frame as much again.
pub inline fn keeping_awake(pixels: Int, job: nonblocking fn()) {
  if is_worth_two_cores(pixels) { _ = parallel.both_complete(() => job(), () => 0) } else { job() }
}
