fn drawn(text: Str) -> Text { picture(Pattern.parse(text).days) }

test "runs and pictures are read" {
  expect drawn(each("5on2off", " 5 ON 2 Off ", "XXXXX..", "xxxxx ..")) == "XXXXX.."
  expect drawn("2 on 2 off 3 on 2 off 2 on 3 off") == "XX..XXX..XX..."
  expect drawn("0on5off2on0off") == ".....XX"
}

test "a pattern that's unclear is refused" {
  expect drawn(
    each("5on", "5on2", "on2off", "-5on2off", "5/2", "1111100", "2off5on", "X.é")
  ) fails :unreadable
}

test "days off that are left blank aren't dropped" {
  expect drawn(each("XXXXX  ", "XX  XXX  XX   ")) fails :blank_days
}

test "a pattern has to have a day on duty" {
  expect drawn(each("", "...", "0on7off", "0on0off")) fails :never_on_duty
}

test "a pattern's length is checked before it's laid out" {
  expect drawn("99999on1off").size == 100_000
  expect drawn(
    each("99999on2off", "5000000000on2off", "1on99999999999999999999off")
  ) fails :too_long
  expect drawn("X".repeat(100_001)) fails :too_long
}

test "a pattern's picture reads back as that pattern" (pattern: Pattern) {
  expect Pattern.parse(picture(pattern.days)) == pattern
}

test "whatever mark is drawn for a day off, the picture is read as drawn or refused" (
  pattern: Pattern,
) {
  for code in 0..128 {
    mark = Char(u8(code))
    if mark is 'X' | 'x' { continue }
    written = pattern.days.map(is_on => if is_on { "X" } else { "{mark}" }).join("")
    parsed = Pattern.parse(written) catch _ { continue }
    expect parsed == pattern
  }
}

fn expect_runs(runs: [(u8, u8)], is_spaced: Bool) {
  var written = "1on0off", expected = "X"
  for (on, off) in runs {
    written.add(if is_spaced { " {on} on {off} off" } else { "{on}on{off}off" })
    expected.add("X".repeat(Int(on)) + ".".repeat(Int(off)))
  }

  if expected.size > 100_000 {
    expect drawn(written) fails :too_long
  } else {
    expect drawn(written) == expected
  }
}

test "runs are laid out in order" (runs: List<(u8, u8)>, is_spaced: Bool) {
  expect_runs(runs, is_spaced)
}

test "many short runs can add up to too long a pattern" {
  expect_runs([(u8(133), u8(222))] + List.filled(219, (u8(233), u8(222))), false)
}
