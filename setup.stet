// What a caller says about the camera, the air and each surface, and the checks on those numbers.
//
// The limits here are far outside anything at an airfield. They keep every step of the conversion
// within what an F32 can hold.

pub const absolute_zero = -273.15

const max_celsius = 10_000.0
const min_fraction = 0.001
const min_gain = 1.0
const max_gain = 1e12
const min_microns = 0.5
const max_microns = 100.0

// A number that's only known to be somewhere from `low` to `high`.
pub data Range { low: F64, high: F64 }

pub fn Range.new(low: F64, high: F64) -> Range { Range { low, high } }

pub fn Range.exactly(value: F64) -> Range { Range { low: value, high: value } }

// This is false if the ends are swapped, or if either is NaN.
fn Range.is_within(self, least: F64, most: F64) -> Bool { least <= @low <= @high <= most }

// A camera's calibration. A perfect radiator at T kelvin, with no air in between, reads
// `dark_count + gain / (exp(14387.77 / (wavelength_microns * T)) - 1)`.
pub data Camera {
  width: u16,
  height: u16,
  wavelength_microns: F64,
  gain: F64,
  dark_count: u16,

  // The most that a count can be off by, apart from being rounded to a whole number.
  noise_counts: u16,

  // A pixel is saturated if its count is this or more.
  saturation_count: u16,
}

// The air between the camera and the scene. `transmission` is the fraction of radiation that gets
// through it, which smoke and spray reduce.
pub data Air { transmission: Range, celsius: Range }

// `emissivity` is how well a surface radiates, from about 0.05 for polished aluminum to 0.95 for
// rubber. It reflects the rest, from surroundings that look as hot as `reflected_celsius`.
pub data Surface { emissivity: Range, reflected_celsius: Range }

// What's wrong with a setting.
pub table Flaw          | rule: Str {
  frame_size            | "the width and height must be at least 1"
  wavelength            | "the wavelength must be from 0.5 to 100 microns"
  gain                  | "the gain must be from 1 to 1e12"
  saturation_count      | "the saturation count must be above the dark count"
  transmission          | "the transmission must be a range within 0.001 to 1"
  air_temperature       | "the temperature must be a range within -273.15 to 10000 °C"
  emissivity            | "the emissivity must be a range within 0.001 to 1"
  reflected_temperature | "the reflected temperature must be a range within -273.15 to 10000 °C"
  limit                 | "the limit must be a finite number"
  limit_too_low         | "the limit must be at least -273.15 °C, which is absolute zero"
  outside_frame         | "the shape must be inside the frame"
  mask_size             | "the mask must have one item for each pixel of the frame"
  no_pixels             | "the shape must cover at least one pixel"
}

// The settings that are accepted, as NOTES.md gives them. These share no constant with the checks.
internal spec fn Camera.is_valid(self) -> Bool {
  @width > 0
    and @height > 0
    and 0.5 <= @wavelength_microns <= 100.0
    and 1.0 <= @gain <= 1e12
    and @dark_count < @saturation_count
}

internal spec fn Air.is_valid(self) -> Bool { is_fraction(@transmission) and is_celsius(@celsius) }

internal spec fn Surface.is_valid(self) -> Bool {
  is_fraction(@emissivity) and is_celsius(@reflected_celsius)
}

spec fn is_fraction(range: Range) -> Bool { 0.001 <= range.low <= range.high <= 1.0 }

spec fn is_celsius(range: Range) -> Bool { -273.15 <= range.low <= range.high <= 10_000.0 }

internal fn Camera.flaw(self) -> Flaw? {
  claim (result is none) == @is_valid()

  if @width == 0 or @height == 0 { return :frame_size }
  if not (min_microns <= @wavelength_microns <= max_microns) { return :wavelength }
  if not (min_gain <= @gain <= max_gain) { return :gain }
  if @saturation_count <= @dark_count { return :saturation_count }
  none
}

internal fn Air.flaw(self) -> Flaw? {
  claim (result is none) == @is_valid()

  if not @transmission.is_within(min_fraction, 1.0) { return :transmission }
  if not @celsius.is_within(absolute_zero, max_celsius) { return :air_temperature }
  none
}

internal fn Surface.flaw(self) -> Flaw? {
  claim (result is none) == @is_valid()

  if not @emissivity.is_within(min_fraction, 1.0) { return :emissivity }
  if not @reflected_celsius.is_within(absolute_zero, max_celsius) { return :reflected_temperature }
  none
}
