import ./calendars
import ./caps { Showing }

fn report_on(names: [Text]) -> Text {
  showings = names.map(name => Showing { time: 0, ad: Ad { name } })
  report(ledger.replay(calendars.utc, syntax.parse("1/1h"), showings), none)
}

test "the next showings are as of the chosen time" {
  replayed =
    ledger.replay(calendars.utc, syntax.parse("1/1h"), [Showing { time: 0, ad: Ad { name: "a" } }])
  expected = """
    Earliest next showing, as of 0001-01-01T00:10:00Z:
    a             0001-01-01T01:00:00Z  set by 1/1h
    any other ad  0001-01-01T00:10:00Z  at once, as no cap is full
    """
  expect report(replayed, 600).ends_with("\n1 allowed, 0 refused\n\n{expected}\n")
}

test "a visible name is printed as it is, in any script" {
  name = each("caf\u{e9}", "cafe\u{301}", "広告", "🙂", "a-b_c.#2")
  expect report_on([name]).starts_with("0001-01-01T00:00:00Z  {name}  allowed\n")
}

table Invisible      | char: Char {
  escape             | '\u{1b}'
  delete             | '\u{7f}'
  soft_hyphen        | '\u{ad}'
  zero_width_space   | '\u{200b}'
  joiner             | '\u{200d}'
  direction_mark     | '\u{200e}'
  direction_override | '\u{202e}'
  braille_blank      | '\u{2800}'
  hangul_filler      | '\u{3164}'
  variation_selector | '\u{fe0f}'
  byte_order_mark    | '\u{feff}'
  tag                | '\u{e0041}'
}

test "a braille blank is spelled out wherever it's in a name, but other braille isn't" {
  expect report_on(["\u{2800}a\u{2800}\u{2801}\u{2800}"])
    .starts_with("0001-01-01T00:00:00Z  \\u\{2800}a\\u\{2800}\u{2801}\\u\{2800}  allowed\n")
}

type Piece = invisible(Invisible) | like_an_escape | other(Char)
type Pieces = List<Piece> where 1 <= it.size <= 6

fn unescaped(printed: Str) -> Text? {
  (before, some(escape)) = printed.cut('\\') else return printed
  if escape.strip_prefix(`\`) is some(after) { return "{before}\\{try unescaped(after)}" }
  (digits, rest) = (try escape.strip_prefix(`u{`)).cut('}')
  code = try u32.of(try digits.parse_digits(16))
  "{before}{try Char.of(code)}{try unescaped(try rest)}"
}

test "an ad's exact name can be read from what's visible in each of its rows" (pieces: Pieces) {
  var name = "a"
  for piece in pieces {
    match piece {
      :invisible(mark) => name.push_char(mark.char)
      :like_an_escape => name.add(`\u{200e}`)
      :other(char) => if not char.is_space() { name.push_char(char) }  // A name is one word.
    }
  }

  printed = report_on([name])
  lines = printed.lines()
  expect unescaped(unicode.words(lines[0])[1]) == name
  expect unescaped(unicode.words(lines[5])[0]) == name
  expect not Invisible.all.any(mark => printed.contains("{mark.char}"))
}

test "names are lined up by their width on screen, up to 80 columns" {
  fits = "広".repeat(40)
  lines = report_on(["a", fits, fits + "x"]).lines()
  expect lines[0] == "0001-01-01T00:00:00Z  {"a".pad_end(80)}  allowed"
  expect lines[1] == "0001-01-01T00:00:00Z  {fits}  allowed"
  expect lines[2] == "0001-01-01T00:00:00Z  {fits}x  allowed"
}

type NameSize = Int where 1 <= it <= 5000
type NameSizes = List<NameSize> where 1 <= it.size <= 20

test "a report grows no faster than its list" (sizes: NameSizes) {
  // A showing adds at most two rows, each with its own name, and there's a summary.
  budget = sizes.sum(size => 2 * (size + 150)) + 250
  expect report_on(sizes.map(size => "x".repeat(size))).size <= budget
}
