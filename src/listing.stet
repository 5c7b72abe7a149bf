// Reads a list of showings, which has a line such as "2027-01-06T09:30 banner" for each.
import unicode
import ./caps { Ad, Showing }
import ./clock

pub table Problem | message: Str {
  not_utf8        | "it isn't UTF-8"
  bad_time        | "expected a time in the years 1 to 9999, such as 2027-01-06T09:30:00"
  loose_offset    | "an offset must be joined to its time, and an ad's name can't begin with + or -"
  extra_words     | "an ad's name must be one word"
}

// Any Unicode space ends a word, or a pasted no-break space would make an ad that looks like
// another.
fn words_before_comment(text: Str) -> List<Str> {
  var words = unicode.words(text)
  if words.find_where(word => word.starts_with("#")) is some(at) { words.truncate(at) }
  words
}

// Returns none for a line that's blank or only a comment.
pub fn parse_line(line: [u8], campaign: clock.Offset) -> Showing? {
  text = line.utf8() else fail Problem.not_utf8
  words = words_before_comment(text)
  first = try words.first()
  time = clock.parse(first, campaign) else fail Problem.bad_time
  name = words.get(1) else "ad"
  if name.starts_with("+") or name.starts_with("-") { fail Problem.loose_offset }
  if words.size > 2 { fail Problem.extra_words }
  Showing { time, ad: Ad { name } }
}
