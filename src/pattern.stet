// Duty patterns, and the two ways of writing one.
import scan

// The longest pattern or cycle. It keeps a slip such as "5000000000 on 2 off" from filling memory.
pub const max_days = 100_000

// An officer goes through `days` over and over, and is on duty on those that are true.
pub data Pattern { days: List<Bool> } where 1 <= days.size <= max_days and days.has(true)

pub table PatternError | message: Str {
  unreadable           | "write it as 5on2off, or as XXXXX.. with an X for each day on"
  blank_days           | "a space isn't a day, so write a dot for each day off, as in XXXXX.."
  never_on_duty        | "it has no day on duty"
  too_long             | "it's longer than 100,000 days"
}

const digits = ascii_set("0123456789")

// Reads a picture such as "XXXXX..", or runs such as "5on2off" or "2 on 2 off 3 on 2 off".
pub fn Pattern.parse(written: Str) -> Pattern {
  text = written.lower_ascii()
  days = if text.contains("on") { parse_runs(text) } else { parse_picture(text) }
  if days.size > max_days { fail PatternError.too_long }
  if not days.has(true) { fail PatternError.never_on_duty }
  Pattern { days }
}

fn parse_picture(text: Str) -> List<Bool> {
  var days = List<Bool>()
  for mark in text.bytes {
    match mark {
      'x' => days.push(true)
      '.' => days.push(false)
      ' ' => {}
      else => fail PatternError.unreadable
    }
  }

  // Spaces only group the days, but with no dots they may have been meant as the days off.
  if text.has(' ') and not text.has('.') { fail PatternError.blank_days }
  days
}

// The days off can't be left out, since a bare "5on" would repeat as work on every day.
fn parse_runs(text: Str) -> List<Bool> {
  var input = scan.new(text), days = List<Bool>()
  while input.skip_to_token() is not none {
    for word in ["on", "off"] {
      number = input.eat_word(digits)
      if number.is_empty() or not input.eat_token(word) { fail PatternError.unreadable }
      length = number.to_int() else fail PatternError.too_long
      if length > max_days - days.size { fail PatternError.too_long }
      days.grow_by(length, word == "on")
    }
  }

  days
}

pub fn picture(days: [Bool]) -> Text {
  claim result.bytes == days.map(is_on => if is_on { u8('X') } else { u8('.') })

  days.map(is_on => if is_on { "X" } else { "." }).join("")
}
