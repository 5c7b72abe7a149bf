# Notes

## Open questions about the spec
None.

## Rules that must always hold
1. A viewer never sees an ad more often than any cap allows, on the campaign's calendar.
2. A showing is refused only if a cap is full, and refused showings never count toward a limit.
3. The next permitted time is exact. It's the first second, from the report's "as of" time on, at
   which a showing would be allowed, and the cap that's named is full until then. That holds across
   clock changes too.
4. A cap is removed only when the remaining caps guarantee it, in months of every length and, with a
   zone, on every date there from 2000 on. So a string and its standard form for a zone allow exactly
   the same showings in that zone.
5. The standard form reads back as the same caps, and doesn't depend on how they were ordered or
   spelled.
6. Any printed time up to the year 9999, listed again with the same zone, means the same second.
7. `--as-of` never changes a showing's verdict or the totals.
8. No option's value is silently dropped.
9. No report counts two spellings of a name that are the same in NFC as different ads.

## Other rules
These are the ones that neither SPEC.md nor README.md gives.

### Caps
- A cap string is refused if it's empty, or has an empty cap between commas.
- A count, a window or a scope has no space inside it, no capital letter, so that `1M` isn't taken
  for a month, and no invisible mark such as U+200B.
- A count can be from 1 to 2^63 - 1. A sliding window can be from a second to a billion days, and has
  one unit: `90m`, not `1h30m`.
- A campaign may have any number of ads, so caps on each ad never guarantee a cap on the campaign.
- The standard form has caps on each ad before the campaign's, then shorter windows first, then
  sliding before resetting, with `month` taken as 31 days. It leaves out `@ad`, and uses the largest
  unit that divides a window, except that one day is `24h`, so that it isn't mistaken for `day`.
- When `explain` says that one cap guarantees another, it names the first in the standard form that's
  enough by itself. In a zone or with `month`, it may miss one for a window longer than 31 days.

### Zones
- A zone's name is case-sensitive, and may be an old one such as `US/Eastern`.
- If the clock goes back over midnight, the repeated time belongs to the new day, week or month. A
  date that's skipped has no allowance.
- A listed time's offset needn't be one that the zone uses.
- After the year 9999, a zone keeps its last offset, even if that's summer time.

### Lists and reports
- Lines end with LF or CR LF. Any other line break between two words, such as a lone CR or U+2028, is
  refused, even in a comment. Any other Unicode space, such as a no-break space, separates words.
- Any number of showings in the same second may be allowed.
- In a report, each control or invisible character of a name is spelled out, as in `banner\u{200e}`,
  and a backslash is doubled. That includes the joiners in some emoji and in Persian, and the braille
  blank U+2800.
- A name that's wider than 80 columns is printed in full, but the other rows aren't lined up with it.

### Which mistake is reported
- The command line is checked first, with its zone and the time that `--as-of` gives. Then come the
  caps, and then the list, up to its first bad line.
- On a line, bytes that aren't UTF-8 come first, then a stray line break, and then a bad time. Among
  the words after the time, one that begins with `#` comes first, then one that holds a time, then a
  `+` or `-` that begins the name, and last that there's more than one word.
