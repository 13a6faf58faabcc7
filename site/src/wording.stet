// Numbers as the page writes them. A deep zoom makes some of them hundreds of digits long.
import ./coast { count_segments, side_count }
import ./course { ticks_a_second }
import ./drawing { SegmentCount }

const superscripts = ["⁰", "¹", "²", "³", "⁴", "⁵", "⁶", "⁷", "⁸", "⁹"]

table Unit   | symbol: Str   | meters: F64 {
  light_year | "light-years" | 9.4607e15
  kilometer  | "km"          | 1e3
  meter      | "m"           | 1.0
  millimeter | "mm"          | 1e-3
  micrometer | "µm"          | 1e-6
  nanometer  | "nm"          | 1e-9
}

// The count is always exact. One that's too long to write out is given as a power.
pub fn count_text(in_drawing: SegmentCount, level: Size) -> Text {
  if count_segments(in_drawing, level) is some(count) { return count.with_commas() }
  "{side_count}×{in_drawing}{superscript(level)}"
}

pub fn rate_text(octave: F64) -> Text {
  hertz = octave.exp2()
  if hertz < 1.0 { return "{three_digits(1.0 / hertz)} s" }
  if hertz < 999.5 { "{three_digits(hertz)} Hz" } else { "{three_digits(hertz / 1000.0)} kHz" }
}

// A time in ticks, to the nearest tenth of a second.
pub fn time_text(ticks: Int) -> Text {
  tenths = (10 * ticks + ticks_a_second / 2) / ticks_a_second
  "{tenths / 600}:{(tenths / 10 % 60).zero_pad(2)}.{tenths % 10}"
}

pub fn length_text(meters: F64) -> Text {
  unit = Unit.all.first_where(it => meters >= it.meters * 0.9995) else Unit.meter
  "{three_digits(meters / unit.meters)} {unit.symbol}"
}

// A positive number, to three significant digits.
fn three_digits(number: F64) -> Text {
  // This is the power that the number has once it's rounded, so 9.996 counts as 10.
  power = (number / 0.9995).log10().floor().to_int_clamped()
  digits = (number / 10.0.powi(power - 2)).round().to_int_clamped()
  match power {
    0 | 1 => number.to_fixed(2 - power)
    2..=6 => (digits * 10.pow(power - 2)).with_commas()
    else => "{(F64(digits) / 100.0).to_fixed(2)}×10{superscript(power)}"
  }
}

fn superscript(number: Int) -> Text {
  if number < 0 { return "⁻{superscript(-number)}" }
  if number < 10 {
    superscripts[number]
  } else {
    superscript(number / 10) + superscripts[number % 10]
  }
}
