# Notes

## Open questions about the spec
- **Whose midnight, and is there daylight saving?** The spec doesn't say. Here the clock is
  UTC or a fixed offset from it, so every day has 24 hours. That matters when caps are removed:
  `5/24h` guarantees `5/day` here, but wouldn't on a day of 25 hours.
- **Does a count of 0 mean "never" or "no limit"?** Ad systems differ, so it's refused.
- **How many ads can a campaign have?** Any number, so caps on each ad never guarantee a cap on the
  campaign.
- **Are names that look alike one ad?** Here they're compared byte for byte, so each gets its own
  allowance. The report shows an invisible mark, but the two Unicode spellings of `café` still look
  the same. The alternative is to merge such names, or to refuse a list that has both.
- **Should a name that could be part of the time be refused?** `2027-01-06T09:00 PM` is a showing at
  09:00 of the ad called `PM`, and likewise with `Z` or `UTC`. Refusing those would catch the
  mistake, but no ad could then be called `Z`.
- **Do counts above 1,000 matter?** Such a cap is removed only if one other cap guarantees it. So
  `10/1h,200/23h,1470/week` keeps its last cap, though the first two allow no more than that. A
  higher limit would cost time and memory in proportion.

## Rules that must always hold
1. A viewer never sees an ad more often than any cap allows.
2. A showing is refused only if a cap is full.
3. Refused showings never count toward a limit.
4. The next permitted time is exact: a showing would be allowed at that second and at none before
   it, and the cap that's named is full until then.
5. A cap is removed only when the remaining caps guarantee it.
6. The standard form reads back as the same caps, and doesn't depend on how they were ordered or
   spelled.

## Other rules
- Spaces around a cap's count, window and scope are ignored. Letters are lower case, so that `1M`
  isn't taken for a month, and a sliding window has one unit: `90m`, not `1h30m`.
- An empty string, or an empty cap between commas, is refused.
- A count can be up to 2^63 - 1, and a sliding window up to a billion days.
- The standard form has caps on each ad before the campaign's, then shorter windows first, then
  sliding before resetting. It leaves out `@ad`, and uses the largest unit that divides a window,
  except that one day is `24h`, so that it isn't mistaken for `day`.
- A listed time is in the years 1 to 9999 on the campaign's clock. Its seconds may be left out, and
  a fraction is refused.
- An ad's name is one word that doesn't begin with `+`, `-` or `#`, and is compared byte for byte. So
  `Banner` isn't `banner`, and names that differ by an invisible mark are different ads. A line with no
  name is a showing of the ad called `ad`.
- In a report, each control or invisible character of a name is spelled out, as in `banner\u{200e}`,
  and a backslash is doubled. That includes the joiners in some emoji and in Persian.
- A name that's wider than 80 columns is printed in full, but the other rows aren't lined up with it.
- Blank lines are skipped, and a word that begins with `#` starts a comment. Any Unicode space,
  such as a no-break space, separates a line's words.
- Lines end with LF or CR LF. Any other line break between two words, such as a lone CR or U+2028, is
  refused, even in a comment.
- One bad line stops the replay before anything is printed.
- The list needn't be sorted. Showings in the same second are tried in the order listed, and any
  number of them may be allowed.
- The next showing is worked out from the latest listed time, even if that showing was refused. If
  no cap is full then, the answer is that same second, and no cap is named.
- When `explain` says that one cap guarantees another, it names the first in the standard form that's
  enough by itself.
- `replay` uses the caps as written, redundant or not. If several set the same time, it names the
  first.
