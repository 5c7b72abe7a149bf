// Reads a list of showings, which has a line such as "2027-01-06T09:30 banner" for each.
import unicode
import ./calendars { Calendar }
import ./caps { Ad, Showing }
import ./clock

// What can be wrong with a line by itself, apart from its time.
pub table Problem | message: Str {
  not_utf8        | "it isn't UTF-8"
  stray_break     | "lines must be separated by LF or CR LF"
  leading_hash    | "an ad's name can't begin with #, and a comment needs a space after it"
  second_time     | "each showing needs its own line, and an ad's name can't hold a time"
  loose_offset    | "an offset must be joined to its time, and an ad's name can't begin with + or -"
  extra_words     | "an ad's name must be one word"
}

// Whether the line ends, or its comment begins, at this word. No word after the time is ever left
// out, unless a lone # has come before it.
spec fn has_ended(words: [Str], at: Int) -> Bool {
  word = words.get(at) else return true
  if at == 0 { word.starts_with("#") } else { word == "#" }
}

spec fn lists(words: [Str], showing: Showing, calendar: Calendar) -> Bool {
  not has_ended(words, 0)
    and clock.read(words[0], calendar) == :at(showing.time)
    and if has_ended(words, 1) {
      showing.ad.name == "ad"
    } else {
      showing.ad.name == words[1] and has_ended(words, 2)
    }
}

// The line is blank, or has a time and at most a name, as README.md and NOTES.md describe them.
spec fn is_well_formed(text: Str, calendar: Calendar) -> Bool {
  words = unicode.words(text)
  if unicode.trim(text).chars.any(char => is_line_break(char)) { return false }
  if has_ended(words, 0) { return true }
  if clock.read(words[0], calendar) is not :at(_) { return false }
  if has_ended(words, 1) { return true }
  has_ended(words, 2)
    and not words[1].starts_with("+")
    and not words[1].starts_with("-")
    and not words[1].starts_with("#")
    and not holds_time(words[1])
}

// Any Unicode space ends a word, or a pasted no-break space would make an ad that looks like
// another.
fn words_before_comment(text: Str) -> List<Str> {
  var words = unicode.words(text)
  if words.first() is some(first) and first.starts_with("#") { return [] }
  if words.find_where(word => word == "#") is some(at) { words.truncate(at) }
  words
}

// LF, VT, FF, CR, NEL, and the line and paragraph separators.
fn is_line_break(char: Char) -> Bool { char is '\n'..='\r' | '\u{85}' | '\u{2028}' | '\u{2029}' }

// Every listed time begins with this shape, so the word may hide a showing whose line break was
// lost.
fn holds_time(word: Str) -> Bool {
  word.bytes.map(byte => if byte.is_digit() { '0' } else { byte }).contains("0000-00-00T00:00")
}

// Reads the words between a line's time and its comment.
fn parse_ad(words: [Str]) -> Ad {
  name = words.first() else return Ad { name: "ad" }

  // The first check that fails decides the message, in the order that NOTES.md gives. A # or a time
  // in any word comes first, since a mistyped comment or a lost line break also explains why there
  // are other words. Likewise, a loose offset explains the name after it.
  if words.any(word => word.starts_with("#")) { fail Problem.leading_hash }
  if words.any(word => holds_time(word)) { fail Problem.second_time }
  if name.starts_with("+") or name.starts_with("-") { fail Problem.loose_offset }
  if words.size > 1 { fail Problem.extra_words }
  Ad { name }
}

// Returns none for a line that's blank or only a comment. A fault in the line as a whole is
// reported before one in its time, and that before one in its name.
fn parse_line(line: [u8], calendar: Calendar) -> Showing? {
  // The first word is the time and the second is the name, with not a byte of it changed.
  claim if succeeds and result is some(showing) {
    line.utf8() is some(text) and lists(unicode.words(text), showing, calendar)
  }

  // No showing is skipped.
  claim if succeeds and result is none {
    line.utf8() is some(text) and has_ended(unicode.words(text), 0)
  }

  // A good line is never refused, and a bad one always is.
  claim succeeds == (line.utf8() is some(text) and is_well_formed(text, calendar))

  text = line.utf8() else fail Problem.not_utf8

  // What looks like the next line would be taken for this one's name or comment.
  if unicode.trim(text).chars.any(char => is_line_break(char)) { fail Problem.stray_break }

  words = words_before_comment(text)
  match clock.read(try words.first(), calendar) {
    :at(time) => Showing { time, ad: parse_ad(words[1..]) }
    :refused(problem) => fail problem
  }
}

// `number` counts from 1.
pub data BadLine { number: Int, reason: Text }

// `first_line` is where the name first appeared, in its other spelling.
data Respelled { first_line: Int }

type FirstUse { ad: Ad, line_number: Int }

// The lines that have been read so far. It holds each ad to one spelling. Names are compared by
// their bytes everywhere else, so two that are the same in Unicode's normal form NFC would get two
// allowances.
pub type Listing {
  pub readonly showings: List<Showing>,
  first_uses: Map<Text, FirstUse>,  // keyed by each name in NFC
  line_number: Int,                 // of the latest line
}
  claim every showing in @showings {
    @first_uses.get(unicode.nfc(showing.ad.name)) is some(first) and first.ad == showing.ad
  }

  claim every key, first in @first_uses {
    key == unicode.nfc_spec(first.ad.name) and any showing in @showings { showing.ad == first.ad }
  }

pub fn Listing.new() -> Listing { Listing { showings: [], first_uses: Map(), line_number: 0 } }

fn Listing.add(edit self, take showing: Showing) {
  // A showing is refused just when it respells an earlier name, and is otherwise kept as it is.
  claim fails == any earlier in old @showings {
    earlier.ad != showing.ad
      and unicode.nfc_spec(earlier.ad.name) == unicode.nfc_spec(showing.ad.name)
  }

  claim if succeeds { @showings == old @showings + [showing] }

  line_number = @line_number
  first = @first_uses.get_or_insert_by(unicode.nfc(showing.ad.name), () => FirstUse {
    ad: showing.ad,
    line_number,
  })

  if first.ad != showing.ad { fail Respelled { first_line: first.line_number } }
  @showings.push(showing)
}

// Takes the list's next line, which has no line ending.
pub fn Listing.read_line(edit self, line: [u8], calendar: Calendar) {
  @line_number += 1
  {
    if parse_line(line, calendar) is some(showing) { @add(showing) }
  } catch e {
    reason: Text = match e {
      Problem(problem) => problem.message
      clock.Problem(problem) => problem.message
      Respelled(name) =>
        "the ad's name is another spelling of the one that first appeared on line {name.first_line}"
    }

    fail BadLine { number: @line_number, reason }
  }
}
