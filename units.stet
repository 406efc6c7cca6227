// Says what a number is counted in, and writes it to suit. A unit is text, since callers get it as
// that in a Bounds, an Outside or a Stray.

must only panic explicitly

import ./clock_form

// A duration is counted in seconds. No other type says what it's counted in.
pub const duration_unit = "s"
pub const no_unit = ""

// Writes a number as a refusal, a warning or a tip shows it.
pub fn written(number: F64, unit: Str) -> Text {
  if unit == duration_unit { clock_form.format(number) } else { "{number}{unit}" }
}
