# Reviews
The owner has since settled the ten questions below. README.md and NOTES.md have the rules as they stand.

## 2027-01-06, after `--as-of` was added
**No bug was found.**

### What was tried
All of it ran on the built program, which also gives the right answer to the 16 given cases.
- 10,000 random replays, compared with a model written for this review: unsorted lists with ties, on
  fixed offsets and around real changes of clock. 6,113 were answered with `--as-of`, and in 1,974 it
  was refused as NOTES.md says. None differed.
- 6,000 random cap strings, some in zones and some with huge counts and windows. No standard form
  changed when it was simplified again, and the slowest took under 0.1 s. For the 3,000 with small
  counts and no zone, a separate search found no cap wrongly removed, and none kept that README.md
  says goes.
- The offsets of 598 zones, in six years from 2027 to 9999, against IANA's older release 2025b. They
  differ only for Morocco, Western Sahara, Cuba, Moldova and parts of Canada. That looks like changes
  of law since then, but there was no second copy of 2026f to confirm it.
- Odd values of `--as-of`: `24:00`, a leap second, fractions, bad offsets, skipped and repeated times,
  the years 1 and 9999, control characters and bytes that aren't UTF-8.
- Odd lists: a byte-order mark, CR LF, a lone CR, a repeated line, a last line cut short, a link, a
  folder, a report piped back in, and a full disk for the output.
- A million showings of a million ads, in a zone and with `--as-of`, took 2.7 s. Explaining 1,002 caps
  took 1.1 s.

### For the owner to decide
README.md or NOTES.md gives each of these as a rule, but each could hurt a user. Times are on
2027-01-06, in UTC, unless they say otherwise.

1. **`--as-of` is refused before any allowed showing, even one that can't affect the answer.** Under
   `1/1h`, with `09:00 a` and `18:00 b` listed, 09:30 exits with 2. Yet `a` could run at 10:00 and `b`
   at once, whichever way the later showing is counted. The ticket names no such limit. This is the
   open question in NOTES.md.
2. **A slip after a time becomes an ad's name, with no warning.** `09:00 PM` is nine in the morning.
   With `--zone Asia/Tokyo`, `09:00 Z` is nine in Tokyo. A pasted `−05:00` with a Unicode minus, and a
   second time on the line, are names too. Each is then counted as an ad of its own. Should they be
   refused, as a loose `-05:00` is?
3. **Ads called `#1` and `#2` become one ad.** Their names are taken for comments, so under `1/1h`,
   `09:10 #2` is refused after `09:00 #1`. Both rows say `ad`. Should a comment need a space after `#`?
4. **Two ads can print alike and be counted apart.** Under `1/1h`, `café` with a combining accent is
   allowed ten minutes after `café` with a plain `é`, and the report doesn't show why. So is a name
   that ends with the blank U+2800, which isn't spelled out. Should such names be merged or marked?
5. **A standard form doesn't say which clock it's for.** `simplify 1/24h,1/day` prints `1/24h`. Replayed
   in America/New_York, that allows both 00:10 and 23:30 on 2027-11-07, where the original string
   refuses the second.
6. **A refusal's "until" is no promise.** In README.md's first replay, `banner` is "refused by 2/1h until"
   23:00. But `video` then fills the campaign's cap, so a `banner` added at 23:00 is refused too. The
   rows under "Earliest next showing" are right.

## 2027-01-06, a second review of the same code
**No bug was found.** This looked where the review above didn't, and its six questions still stand.

### What was tried
- 6,000 cap strings through `explain`, in 32 zones and in none, against a model written for this review.
  Counts and windows were at the edge of being redundant, with months, skipped dates and half-hour
  changes of clock. No cap was wrongly removed, no reason was wrong, and none stayed that one other cap,
  or sliding caps together, had to remove.
- 400 mixes of sliding and resetting caps against a count of up to 1,000. Each was tried at the longest
  window that they guarantee, and at one second more. All 800 answers were right, each within 0.03 s.
- The command line: repeated, misplaced and empty options, unquoted spaces in caps and times, `1,000/day`,
  and zone names that are abbreviations, offsets or paths.
- Reading and writing: a list that arrives a byte at a time, non-blocking and closed streams, a file
  replaced or emptied while it's read, two lists joined, CSV, UTF-16, and NULs or terminal codes in a name.
- Size: a name of 50 MB, names with millions of accents or joined emoji, explaining 8,000 caps in a zone,
  1,000 monthly caps on 100,000 showings, and a million showings over 8,000 years. None took 2 s.

### For the owner to decide
7. **A second `--zone` silently replaces the first.** `simplify 5/24h,5/day --zone America/New_York
   --zone Asia/Tokyo` prints `5/24h` and exits with 0. Someone who wanted one string for both cities has
   lost a cap that New York needs, and the output names no zone. The last `--as-of` or `--utc-offset` wins
   too. Neither README.md nor NOTES.md says so. Should a repeated option be refused?
8. **`--zone EST` and `--zone MST` have no summer time,** though `CET` has. That's IANA's meaning, but may
   not be a campaign manager's. Under `1/day`, `EST` allows both `2027-07-07T00:30-04:00` and
   `2027-07-07T01:30-04:00`, where `America/New_York` refuses the second. Should README.md warn of it?
9. **Joining two lists can lose a showing, if the first has no final line break.** The line
   `2027-01-06T09:00 a2027-01-06T09:10` is one showing of an ad with an odd name. If the first list ends in
   a comment, the next one's first showing leaves no trace. Should `replay` take several files, so that
   nobody needs `cat`?
10. **A pasted no-break space in a cap string gets a puzzling message.** After the comma in `1/1h, 2/day`,
    it gives `cap 2, " 2/day": the count must be a whole number, 1 or more`. In a list, the same character
    is a space. Should it be one here too?
