// Reads the single words that requests are made of.
import ./rejection { Rejection }

pub const max_line_size = 64 << 10
const max_name_size = 64

pub type Name = Text where 1 <= it.size <= max_name_size and it.bytes.all(b => is_name_byte(b))

fn is_name_byte(byte: u8) -> Bool {
  byte.is_letter() or byte.is_digit() or byte is '_' | '-' | '.' | ':' | '/'
}

pub fn name(word: Str) -> Name {
  Name.of(word)
    else fail Rejection(:bad, "a name is 1 to {max_name_size} letters, digits or any of _-.:/")
}

expect name("Main-St/2") == "Main-St/2"
expect name(each("", "a@b", "é", "a".repeat(65))) fails Rejection { code: :bad, .. }

pub fn number(word: Str, what: Str, low: Int, high: Int) -> Int {
  claim if succeeds { low <= result <= high }

  if word.to_int() is some(n) and low <= n <= high { return n }
  fail Rejection(:bad, "{what} must be a whole number from {low} to {high}")
}

expect number("7", "n", 7, 7) == 7
expect number(each("0", "10", "", "1.5", "9".repeat(30)), "n", 1, 9) fails Rejection { .. }

// ## Times

// As in printed timetables, a trip that runs past midnight goes on to 24:00, 25:00 and so on.
pub const last_time = 48 * 3600 - 1

pub type Time = Int where 0 <= it <= last_time  // seconds since the service day began

// Reads HH:MM or HH:MM:SS.
pub fn time(word: Str) -> Time {
  parse_time(word) else fail Rejection(:bad, "a time is HH:MM or HH:MM:SS, before 48:00")
}

fn parse_time(word: Str) -> Time? {
  (hours, minutes, seconds) = match word.split(':').list() {
    [h, m] => (try two_digits(h), try two_digits(m), 0)
    [h, m, s] => (try two_digits(h), try two_digits(m), try two_digits(s))
    else => return none
  }

  if minutes >= 60 or seconds >= 60 { return none }
  Time.of(hours * 3600 + minutes * 60 + seconds)
}

fn two_digits(digits: Str) -> Int? {
  if digits.size != 2 { return none }
  10 * Int(try digits[0].to_digit(10)) + Int(try digits[1].to_digit(10))
}

// Seconds are left out when they're 0.
pub fn time_text(at: Time) -> Text {
  claim result.bytes == clock(at)

  text = "{(at / 3600).zero_pad(2)}:{(at / 60 % 60).zero_pad(2)}"
  if at % 60 == 0 { text } else { "{text}:{(at % 60).zero_pad(2)}" }
}

pub spec fn clock(at: Int) -> [u8] {
  to_the_minute = zero_padded(at / 3600, 2) + [':'] + zero_padded(at / 60 % 60, 2)
  if at % 60 == 0 { to_the_minute } else { to_the_minute + [':'] + zero_padded(at % 60, 2) }
}

expect time("25:01:02") == 90_062 and time_text(time("08:05:00")) == "08:05"
expect time(each("48:00", "8:00", "08:60", "08:00:60", "08", "+8:00", "08:00:00:00")) fails _

test "a time reads back as it was written" (at: Time) { expect time(time_text(at)) == at }
