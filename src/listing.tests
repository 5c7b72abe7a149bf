fn read_line(line: [u8]) -> Showing? { parse_line(line, calendars.utc) }

test "a line has a time, and may name an ad" {
  expect read_line(" 0001-01-01T00:01\tcafé#2 # a comment")
    == Showing { time: 60, ad: Ad { name: "café#2" } }
  expect read_line(each("0001-01-01T00:01", "0001-01-01T00:01 # 1", "0001-01-01T00:01 #"))
    == Showing { time: 60, ad: Ad { name: "ad" } }
}

test "a name is kept byte for byte" {
  name =
    each("Banner", "BANNER", "caf\u{e9}", "cafe\u{301}", "\u{ff42}anner", "007", "a-b_c.", "'a'")
  expect read_line("0001-01-01T00:00 {name}")?.ad == Ad { name }
}

test "a pasted no-break space doesn't make another ad" {
  rest = each(" a\u{a0}", " a\u{a0} # note", " a\u{a0}# note", " \u{a0}a", "\u{a0}a", "\u{3000}a")
  expect read_line("0001-01-01T00:00{rest}")?.ad == Ad { name: "a" }
}

test "a name is one word, whichever spaces are in it" {
  expect read_line("0001-01-01T00:00 any\u{a0}other\u{a0}ad") fails :extra_words
}

test "blank lines and comments are skipped" {
  expect read_line(each("", " \t", "# two words", " #1 #2")) is none
}

test "after the time, a longer word that begins with # is refused unless it's in a comment" {
  rest = each("#1", "##", "Ad #1", "a #note", "#1 # note", "big banner #1", "#\u{200b} note")
  expect read_line("0001-01-01T00:00 {rest}") fails :leading_hash
  expect read_line("0001-01-01T00:00 a #{each(" ", "\t", "\u{a0}")}{rest}")?.ad == Ad { name: "a" }
}

test "a name can't hold the shape of a time, even of one that doesn't exist" {
  shape = each("0000-00-00T00:00", "9999-99-99T99:99", "1234-56-78T90:12")
  name = "{each("", "a", "7", "\u{e9}", "-", "2027-01-06T")}{shape}{each("", ":00Z", "x")}"
  expect read_line("0001-01-01T00:00 {name}") fails :second_time
}

test "a name may differ from the shape of a time in any one place" {
  time = "2027-01-06T09:10"
  at = each(0..time.size)
  name = "a{time[..at]}{each("", "t", "\u{660}")}{time[at + 1..]}"
  expect read_line("0001-01-01T00:00 {name}")?.ad == Ad { name }
}

test "a spare line break at either end of a line hides nothing, so it's ignored" {
  expect read_line(each("0001-01-01T00:00 a\r", "\u{c}0001-01-01T00:00 a"))?.ad == Ad { name: "a" }
  expect read_line(each("\u{c}", "# note\r")) is none
}

test "each mistake has its own message" {
  expect read_line([0xff]) fails :not_utf8
  expect read_line(each("banner", "2027-01-06 09:00")) fails :bad_time
  expect read_line(each("2027-01-06T09:00 +02:00", "2027-01-06T09:00 -05:00 a")) fails :loose_offset
  expect read_line("2027-01-06T09:00 big banner") fails :extra_words
}

test "of a line's faults, the first in NOTES.md's order is reported" {
  // Each line also has all the faults that come later in that order.
  expect read_line(concat(["09:00 -05:00\r2027-01-06T09:10 #1", [0xff]])) fails :not_utf8
  expect read_line("09:00 -05:00\r2027-01-06T09:10 #1") fails :stray_break
  expect read_line("09:00 -05:00 2027-01-06T09:10 #1") fails :bad_time
  expect read_line("2027-01-06T09:00 -05:00 2027-01-06T09:10 #1") fails :leading_hash
  expect read_line("2027-01-06T09:00 -05:00 2027-01-06T09:10") fails :second_time
  expect read_line("2027-01-06T09:00 -05:00 a") fails :loose_offset
  expect read_line("2027-01-06T09:00 a -05:00") fails :extra_words
}

test "a damaged line doesn't crash the program" (at: u8, put: u8) {
  var line = copy "2027-01-06T09:30:00+02:00 banner # note".bytes
  line[Int(at) % line.size] = put
  _ = read_line(line) catch _ { return }
}
