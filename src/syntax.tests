test "the spec's example" {
  expect parse("2/1h,5/day@campaign") == [
    Cap { count: 2, window: :sliding(3600), scope: :ad },
    Cap { count: 5, window: :calendar(:day), scope: :campaign },
  ]
}

test "a cap has one standard spelling" {
  expect format(parse(" 02 / 3600s @ ad , 1/120m@campaign")) == "2/1h,1/2h@campaign"
  expect format(parse("1/61s,1/90m,1/1d,1/36h,1/168h,1/week,1/month"))
    == "1/61s,1/90m,1/24h,1/36h,1/7d,1/week,1/month"
}

test "the largest cap" {
  expect format(parse("9223372036854775807/1000000000d")) == "9223372036854775807/1000000000d"
}

test "what's written reads back the same" (first: Cap, rest: List<Cap>) {
  var written = copy rest
  written.push(first)
  expect parse(format(written)) == written
}

fn problem_with(text: Str) -> Problem? {
  _ = parse(text) catch e { return e.problem }
  none
}

test "each mistake has its own message" {
  expect problem_with(each("", " ", "2", "1/1h,", ",1/1h")) == :not_a_cap
  expect problem_with(each("/1h", "0/1h", "-1/1h", "+1/1h", "1.5/1h", "é/1h")) == :bad_count
  expect problem_with("9223372036854775808/1h") == :huge_count
  expect problem_with(each("1/0s", "1/00d")) == :empty_window
  expect problem_with(each("1/1h@", "1/1h@site", "1/1h@ad@ad")) == :bad_scope
}

test "a window that could be misread is refused" {
  window = each("", "h", "5", "hour", "1day", "1M", "1h30m", "1.5h", "-1h", "1 h", "1é", "1h 2/day")
  expect problem_with("1/{window}") == :bad_window
}

test "letters are lower case" {
  expect problem_with("1/{each("1S", "1H", "1D", "Day", "WEEK", "Month")}") == :bad_window
  expect problem_with("1/1h@{each("Ad", "Campaign")}") == :bad_scope
}

test "a window that's too long is refused" {
  window = each("1000000001d", "9223372036854775807d", "9223372036854775808s")
  expect problem_with("1/{window}") == :huge_window
}

test "a mistake says which cap it's in" {
  expect parse("2/1h, 5/dya ,x") fails InvalidCap { position: 2, written: "5/dya", .. }
}

test "a damaged string is refused, or reads as caps that can be written" (at: u8, put: Char) {
  var chars = "2/1h, 15/day@campaign,9/30d@ad".char_list()
  chars[Int(at) % chars.size] = put
  parsed = parse(chars.map(char => "{char}").join("")) catch _ { return }
  expect parse(format(parsed)) == parsed
}

// Every character that has Unicode's property White_Space.
const spaces = "\t\n\u{b}\u{c}\r \u{85}\u{a0}\u{1680}\u{2000}\u{2001}\u{2002}\u{2003}\u{2004}"
  + "\u{2005}\u{2006}\u{2007}\u{2008}\u{2009}\u{200a}\u{2028}\u{2029}\u{202f}\u{205f}\u{3000}"

test "any Unicode space is ignored beside punctuation or at an end, and refused elsewhere" {
  text = "12/30m@ad,5/day@campaign,7/week"
  at = each(0..=text.size)
  is_between = at == 0 or at == text.size or "/@,".has(text[at - 1]) or "/@,".has(text[at])
  for space in spaces.chars {
    spaced = "{text[..at]}{space}{text[at..]}"
    if is_between {
      expect parse(spaced) == parse(text)
    } else {
      expect parse(spaced) fails InvalidCap { .. }
    }
  }
}

test "a mistake is quoted without the spaces around it" {
  expect parse("2/1h,\u{a0} 5/dya\u{3000}") fails InvalidCap {
    position: 2,
    written: "5/dya",
    problem: :bad_window,
  }
}
