# Notes

## Open questions about the spec
None.

## Rules that must always hold
1. A viewer never sees an ad more often than any cap allows, on the campaign's calendar.
2. A showing is refused only if a cap is full.
3. Refused showings never count toward a limit.
4. The next permitted time is exact: a showing would be allowed at that second and at none before
   it, from the report's "as of" time on, and the cap that's named is full until then. That holds
   across clock changes too.
5. A cap is removed only when the remaining caps guarantee it, in months of every length and, with a
   zone, on every date there from 2000 on. So a string and its standard form for a zone allow exactly
   the same showings in that zone.
6. The standard form reads back as the same caps, and doesn't depend on how they were ordered or
   spelled.
7. Any printed time up to the year 9999, listed again with the same zone, means the same second.
8. `--as-of` never changes a showing's verdict or the totals, and no next showing is before its time.
9. No option's value is silently dropped.
10. No report counts two spellings of a name that are the same in NFC as different ads.

## Other rules
- Any Unicode space around a cap's count, window or scope is ignored, and one inside them is refused.
  A zero-width space, U+200B, isn't a space to Unicode, so it's refused too.
- In a cap, letters are lower case, so that `1M` isn't taken for a month, and a sliding window has one
  unit: `90m`, not `1h30m`.
- An empty string, or an empty cap between commas, is refused.
- A count can be from 1 to 2^63 - 1, so 0 is refused. A sliding window can be up to a billion days.
- A campaign may have any number of ads, so caps on each ad never guarantee a cap on the campaign.
- The standard form has caps on each ad before the campaign's, then shorter windows first, then
  sliding before resetting, with `month` taken as 31 days. It leaves out `@ad`, and uses the largest
  unit that divides a window, except that one day is `24h`, so that it isn't mistaken for `day`.
- A zone's name is case-sensitive, and may be an old one such as `US/Eastern`. An unknown name, or a
  zone together with `--utc-offset`, exits with 2 before the caps are read.
- In a zone, a day begins when the clock first shows that date, and lasts until a later day begins.
  So if the clock goes back over midnight, the repeated time belongs to the new day, and a date that's
  skipped has no allowance. Weeks and months begin with their first day.
- A listed time is in the years 1 to 9999 on the campaign's clock, or 2000 to 9999 in a zone. Its
  seconds may be left out, and a fraction is refused.
- A listed time that the zone's clock skips or shows twice is refused unless it has an offset. The
  offset needn't be one that the zone uses.
- After the year 9999, a zone keeps its last offset, even if that's summer time.
- An ad's name is one word that doesn't begin with `+`, `-` or `#`, or hold a time. Names that differ in
  NFC are different ads, so `Banner` isn't `banner`, and an invisible mark makes another ad. A line with
  no name is a showing of the ad called `ad`.
- In a report, each control or invisible character of a name is spelled out, as in `banner\u{200e}`,
  and a backslash is doubled. That includes the joiners in some emoji and in Persian, and the braille
  blank U+2800.
- A name that's wider than 80 columns is printed in full, but the other rows aren't lined up with it.
- Blank lines are skipped. Any Unicode space, such as a no-break space, separates a line's words.
- Lines end with LF or CR LF. Any other line break between two words, such as a lone CR or U+2028, is
  refused, even in a comment.
- If a name has several words, it's refused for a `#` that begins any of them, or else for a time in
  any of them, before it's refused for being more than one word.
- One bad line stops the replay before anything is printed.
- The list needn't be sorted. Showings in the same second are tried in the order listed, and any
  number of them may be allowed.
- Without `--as-of`, the next showing is worked out from the latest listed time, even if that showing
  was refused. If no cap is full then, the answer is that same second, and no cap is named.
- An `--as-of` before the last allowed showing exits with 2, even in a gap that's wide enough for one
  more, since an answer could break rule 1 or rule 4. It may be before showings that were refused, or
  in the same second as the last allowed one, which then counts.
- An `--as-of` that can't be read exits with 2 before the caps are read, even if the list is empty.
- When `explain` says that one cap guarantees another, it names the first in the standard form that's
  enough by itself. In a zone or with `month`, it may miss one for a window longer than 31 days.
- `replay` uses the caps as written, redundant or not. If several set the same time, it names the
  first.
