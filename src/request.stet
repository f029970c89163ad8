// What the planner entered, in the planner's own terms.
import unicode
import ./pattern { Pattern }
import ./problem { Need, Problem, max_need }
import ./roster { Roster, is_laid_out_for }

// `in_use` is none unless there's a roster to mend.
pub data Request { days: List<Day>, patterns: List<Pattern>, in_use: InUse? }
  where days.size > 0 and patterns.size > 0

// `hire` is how many recruits join the roster, if the planner has said.
pub data InUse { roster: Roster, hire: Size? }

pub data Day { name: Text?, need: Need }
pub data Mistake { message: Text }

const max_count = 1_000_000_000

pub fn Request.parse(
  needs: [Text],
  patterns: [Text],
  now: [Text] = [],
  hire: Text? = none,
) -> Request {
  claim if succeeds { is_in_order(result.days) }
  claim if succeeds and result.in_use is some(in_use) {
    is_laid_out_for(result.patterns, in_use.roster)
  }

  // These come before the needs, or the rest of an unquoted "-p 5on2off, 4on3off" or
  // "--now 4, 3, 4" would be blamed as a need.
  check_commas(patterns)
  counts = parse_now(now, patterns.size)
  recruits = parse_hire(hire, now)

  check_given(needs, patterns)
  days = needs.map(text => parse_day(text))
  check_order(days)
  permitted = patterns.map(text => parse_pattern(text))
  if now.is_empty() { return Request { days, patterns: permitted, in_use: none } }

  roster = List.filled_by(now.size, at => for_each_day(counts[at], permitted[at], now[at]))
  Request { days, patterns: permitted, in_use: InUse { roster, hire: recruits } }
}

fn check_commas(patterns: [Text]) {
  written = patterns.first_where(text => text.has(',')) else return
  fail Mistake {
    message: "pattern \"{written}\": a comma could join runs or separate patterns, "
      + "so leave it out, or give each pattern its own -p",
  }
}

fn check_given(needs: [Text], patterns: [Text]) {
  if needs.is_empty() {
    fail Mistake { message: "give the officers needed on each day, as in 4 4 6" }
  }

  if patterns.is_empty() {
    fail Mistake { message: "give a duty pattern, as in --pattern 5on2off" }
  }
}

// There's a --now for every pattern, or for none.
fn parse_now(now: [Text], pattern_count: Size) -> List<List<Int>> {
  counts = now.map(text => parse_counts(text))
  if not now.is_empty() and now.size != pattern_count {
    fail Mistake { message: "give one --now for each -p, with 0 for a pattern that nobody works" }
  }

  counts
}

fn parse_hire(hire: Text?, now: [Text]) -> Size? {
  text = try hire
  recruits = parse_count(text) else fail Mistake {
    message: "--hire \"{text}\": write a whole number from 0 to {max_count}, as in 2",
  }

  if now.is_empty() {
    fail Mistake {
      message: "--hire adds to the roster in use, so give --now too, or --now 0 for a new station",
    }
  }

  recruits
}

fn parse_counts(text: Str) -> List<Int> {
  claim if succeeds {
    every count in result { count >= 0 }
  }

  var counts = List<Int>()
  for word in text.split(' ') {
    if word.is_empty() { continue }
    if parse_count(word) is some(count) {
      counts.push(count)
    } else {
      fail Mistake {
        message: "--now \"{text}\": write whole numbers from 0 to {max_count}, "
          + "with spaces between them, as in \"4 3 4 3 4 3 3\"",
      }
    }
  }

  counts
}

fn parse_count(word: Str) -> Size? {
  count = try word.parse_digits(10)
  if count <= max_count { Size(count) } else { none }
}

// A lone 0 stands for every day.
fn for_each_day(counts: [Int], pattern: Pattern, written: Str) -> List<Int> {
  length = pattern.days.size
  if counts == [0] { return List.filled(length, 0) }
  if counts.size == length { return counts }
  fail Mistake {
    message: "--now \"{written}\": its pattern has {length.with_noun("day")}, "
      + "so give a count for each, all in one pair of quotes, or a lone 0",
  }
}

// Reads "17" or "Mon=17". A comma is refused, since "1,200" could be one day or two.
fn parse_day(text: Str) -> Day {
  (before, after) = text.cut('=')
  number = (after else before).parse_digits(10)
  if number is some(whole) and Need.of(whole) is some(need) {
    if could_list_days(text) {
      fail Mistake {
        message: "need \"{text}\" could be several days: give each its own argument, "
          + "or write the name as in Jan 8 or 8-Jan",
      }
    }

    return Day { name: if after is none or before.is_blank() { none } else { before }, need }
  }

  fail Mistake {
    message: "need \"{text}\": write a whole number from 0 to {max_need}, as in 17 or Mon=17",
  }
}

const list_marks = ascii_set(",;|")

// Reading "17 Tue=13" or "17,Tue=13" as one day with a name would lose the day that needs 17.
fn could_list_days(text: Str) -> Bool {
  if text.find_in(list_marks) is not none { return true }
  unicode.words(text) is [first, _, ..] and first.bytes.all(byte => byte.is_digit())
}

const weekdays: List<Text> = [
  "monday", "tuesday", "wednesday", "thursday", "friday", "saturday", "sunday",
]

// Monday is 0. Any other name than a weekday, in full or in three letters, is just a label.
fn weekday_of(name: Str) -> Size? {
  lower = name.lower_ascii()
  weekdays.find_where(weekday => lower == weekday or lower == weekday.first_bytes(3))
}

// Where two days side by side are both weekdays, the second is the day after the first.
pub spec fn is_in_order(days: [Day]) -> Bool {
  every at in 1..days.size { may_follow(days[at - 1], days[at]) }
}

spec fn may_follow(first: Day, second: Day) -> Bool {
  if first.name is some(earlier)
      and second.name is some(later)
      and weekday_of(earlier) is some(before)
      and weekday_of(later) is some(after) {
    after == before + 1 or (before == 6 and after == 0)
  }
}

// The needs are taken as one day after another, so a planner who went by jumbled names would start
// officers on the wrong days.
fn check_order(days: [Day]) {
  claim succeeds == is_in_order(days)

  for at in 1..days.size {
    if days[at - 1].name is some(first)
        and days[at].name is some(second)
        and weekday_of(first) is some(before)
        and weekday_of(second) is some(after)
        and after != (before + 1) % 7 {
      fail Mistake {
        message: "\"{first}\" is followed by \"{second}\", which isn't the next day: "
          + "list the weekdays in order, and give 0 for a day that needs nobody",
      }
    }
  }
}

fn parse_pattern(text: Str) -> Pattern {
  Pattern.parse(text) catch e { fail Mistake { message: "pattern \"{text}\": {e.message}" } }
}

pub spec fn Request.needs(self) -> [Need] { @days.map(day => day.need) }

pub fn Request.problem(self) -> Problem {
  claim if succeeds { result.poses(@needs(), @patterns) }

  Problem(@days.map(day => day.need), @patterns) catch e { fail Mistake { message: e.message } }
}

// Names a day of the cycle, as in "9 Tue". People count the days from 1.
pub fn Request.label(self, day: Size) -> Text {
  if @days[day % @days.size].name is some(name) { "{day + 1} {name}" } else { "{day + 1}" }
}
