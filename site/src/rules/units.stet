// The numbers that a timing machine shows, and how they're typed and written.

// Tenths of a second a day. Whole numbers keep a rate on the very edge of the band exact.
pub type Tenths = Int

// A rate is positive when the watch gains. Timing machines stop at 999.9 seconds a day.
pub type Rate = Int where -9999 <= it <= 9999

// How far the balance swings, in degrees.
pub type Amplitude = Int where 1 <= it <= 360

// Reads a rate in seconds a day, such as "+4", "-0.5" or "−12,5".
pub fn read_rate(typed: Str) -> Rate? {
  text = typed.trim().replace("−", "-").replace(",", ".")
  is_losing = text.starts_with("-")
  (whole, fraction) = (text.strip_prefix(if is_losing { "-" } else { "+" }) else text).cut('.')
  tenth = fraction else "0"
  if tenth.size != 1 or (whole.is_empty() and fraction is none) { return none }

  tenths = try "{whole}{tenth}".parse_digits(10)
  Rate.of(if is_losing { -tenths } else { tenths })
}

pub fn read_amplitude(typed: Str) -> Amplitude? {
  text = typed.trim()
  Amplitude.of(try (text.strip_suffix("°") else text).to_int())
}

// Writes a distance between rates, which has no sign, as in "4.5".
pub fn unsigned(tenths: Tenths) -> Text { "{tenths.abs() / 10}.{tenths.abs() % 10}" }

// Writes a rate as a timing machine does, as in "+4.5".
pub fn signed(tenths: Tenths) -> Text {
  sign = if tenths > 0 { "+" } else if tenths < 0 { "−" } else { "" }
  "{sign}{unsigned(tenths)}"
}

// Changes the sign of a rate that may be only half typed.
pub fn flip_sign(typed: Str) -> Text {
  text = typed.trim().replace("−", "-")
  if text.strip_prefix("-") is some(digits) { return "+{digits}" }
  "−{text.strip_prefix("+") else text}"
}

// It rounds up, so that it never shows 0:00 while there's time left.
pub fn countdown(left: Duration) -> Text {
  seconds = left.micros().ceil_div(1_000_000)
  "{seconds / 60}:{(seconds % 60).zero_pad(2)}"
}
