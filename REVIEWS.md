# Reviews

## 2027-01-06, after `--as-of` was added
**No bug was found.**

### What was tried
All of it ran on the built program, which also gives the right answer to the 16 given cases.
- 10,000 random replays, compared with a model written for this review: unsorted lists with ties, on
  fixed offsets and around real changes of clock. 6,113 were answered with `--as-of`, and in 1,974 it
  was refused as NOTES.md says. None differed.
- 6,000 random cap strings, some in zones and some with huge counts and windows. No standard form
  changed when it was simplified again, and the slowest took under 0.1 s. For the 3,000 with small
  counts and no zone, a separate search found no cap wrongly removed, and none kept that README.md
  says goes.
- The offsets of 598 zones, in six years from 2027 to 9999, against IANA's older release 2025b. They
  differ only for Morocco, Western Sahara, Cuba, Moldova and parts of Canada. That looks like changes
  of law since then, but there was no second copy of 2026f to confirm it.
- Odd values of `--as-of`: `24:00`, a leap second, fractions, bad offsets, skipped and repeated times,
  the years 1 and 9999, control characters and bytes that aren't UTF-8.
- Odd lists: a byte-order mark, CR LF, a lone CR, a repeated line, a last line cut short, a link, a
  folder, a report piped back in, and a full disk for the output.
- A million showings of a million ads, in a zone and with `--as-of`, took 2.7 s. Explaining 1,002 caps
  took 1.1 s.

### For the owner to decide
README.md or NOTES.md gives each of these as a rule, but each could hurt a user. Times are on
2027-01-06, in UTC, unless they say otherwise.

1. **`--as-of` is refused before any allowed showing, even one that can't affect the answer.** Under
   `1/1h`, with `09:00 a` and `18:00 b` listed, 09:30 exits with 2. Yet `a` could run at 10:00 and `b`
   at once, whichever way the later showing is counted. The ticket names no such limit. This is the
   open question in NOTES.md.
2. **A slip after a time becomes an ad's name, with no warning.** `09:00 PM` is nine in the morning.
   With `--zone Asia/Tokyo`, `09:00 Z` is nine in Tokyo. A pasted `−05:00` with a Unicode minus, and a
   second time on the line, are names too. Each is then counted as an ad of its own. Should they be
   refused, as a loose `-05:00` is?
3. **Ads called `#1` and `#2` become one ad.** Their names are taken for comments, so under `1/1h`,
   `09:10 #2` is refused after `09:00 #1`. Both rows say `ad`. Should a comment need a space after `#`?
4. **Two ads can print alike and be counted apart.** Under `1/1h`, `café` with a combining accent is
   allowed ten minutes after `café` with a plain `é`, and the report doesn't show why. So is a name
   that ends with the blank U+2800, which isn't spelled out. Should such names be merged or marked?
5. **A standard form doesn't say which clock it's for.** `simplify 1/24h,1/day` prints `1/24h`. Replayed
   in America/New_York, that allows both 00:10 and 23:30 on 2027-11-07, where the original string
   refuses the second.
6. **A refusal's "until" is no promise.** In README.md's first replay, `banner` is "refused by 2/1h until"
   23:00. But `video` then fills the campaign's cap, so a `banner` added at 23:00 is refused too. The
   rows under "Earliest next showing" are right.
