# freqcap

Works with limits on how often one viewer may see an ad, such as `2/1h,5/day@campaign`. It explains
them, removes those that the others guarantee, and says which of a list of showings they'd allow.

Build it with `stet release -o out/freqcap`, and put `out` on your PATH.

## Cap strings
Caps are separated by commas. Each is `COUNT/WINDOW` or `COUNT/WINDOW@SCOPE`. Spaces around those
parts are ignored, including no-break spaces and Unicode's others.

| Part | Meaning |
|-|-|
| `30s`, `90m`, `1h`, `7d` | A window that slides with the clock. Under `1/1h`, a showing at 09:00:00 allows the next at 10:00:00. |
| `day`, `week`, `month` | A window that resets at midnight. A week begins on Monday, and a month on the 1st. |
| `@ad`, or no scope | Each ad is counted separately. |
| `@campaign` | All of the campaign's ads are counted together. |

## Commands
`explain` puts each cap into words:

    $ freqcap explain 2/60m,5/day@campaign,6/day
    2/1h            at most 2 showings of each ad in any 1 hour
    5/day@campaign  at most 5 showings across the campaign per day, resetting at midnight
    6/day           at most 6 showings of each ad per day, resetting at midnight
                    redundant: 5/day@campaign guarantees it

    Standard form: 2/1h,5/day@campaign

`simplify` prints just the standard form. Here it takes both of the other caps to guarantee `4/70m`:

    $ freqcap simplify '3/1h, 4/70m, 1/600s'
    1/10m,3/1h

`replay` reads one viewer's showings from a file or standard input. Each line has a time and,
optionally, an ad's name. The caps are used as written, even if some are redundant.

    $ printf '2027-01-06T%s\n' '22:00 banner' '22:20:30 banner' '22:45 banner' '22:50 video' |
        freqcap replay 2/1h,3/day@campaign
    2027-01-06T22:00:00Z  banner  allowed
    2027-01-06T22:20:30Z  banner  allowed
    2027-01-06T22:45:00Z  banner  refused by 2/1h until 2027-01-06T23:00:00Z
    2027-01-06T22:50:00Z  video   allowed

    3 allowed, 1 refused

    Earliest next showing, as of 2027-01-06T22:50:00Z:
    banner        2027-01-07T00:00:00Z  set by 3/day@campaign
    video         2027-01-07T00:00:00Z  set by 3/day@campaign
    any other ad  2027-01-07T00:00:00Z  set by 3/day@campaign

The next showings are worked out from the latest listed time, even if that showing was refused,
unless you choose another with `--as-of TIME`. TIME is written like a listed time, but isn't a
showing, and changes no verdict.

    $ printf '2027-01-06T%s\n' '09:45 banner' '09:50 video' |
        freqcap replay 1/30m --as-of 2027-01-06T10:15
    2027-01-06T09:45:00Z  banner  allowed
    2027-01-06T09:50:00Z  video   allowed

    2 allowed, 0 refused

    Earliest next showing, as of 2027-01-06T10:15:00Z:
    banner        2027-01-06T10:15:00Z  at once, as no cap is full
    video         2027-01-06T10:20:00Z  set by 1/30m
    any other ad  2027-01-06T10:15:00Z  at once, as no cap is full

TIME can't be before the last allowed showing, even in a gap that looks wide enough for one more,
since a showing there could put a later one over a cap. It may be before showings that were refused,
or in the same second as the last allowed one, which then counts. To ask about an earlier time, leave
the later lines out.

The list needn't be sorted, and blank lines are skipped. A time may leave out its seconds, but can't
have a fraction of one. It has to be in the years 1 to 9999 on the campaign's clock.

A name is one word that doesn't begin with `+`, `-` or `#`. A line with no name is a showing of the ad
called `ad`. Capitals and invisible marks matter, so `Banner` and `banner` are different ads.

**A line's second word is a name,** even if it's `PM`, `Z` or `UTC`. So `2027-01-06T09:00 PM` is a
showing at nine in the morning, of an ad called `PM`. Use the 24-hour clock, and join `Z` or an offset
to its time.

**Comments.** A line whose first word begins with `#` is skipped. After a time, only a `#` that's a word
by itself starts a comment. A longer word that begins with `#` is refused there, so `#1` can't name an
ad, though `ad#1` can.

**Each showing needs its own line.** A name can't contain the shape `0000-00-00T00:00`, with any digits,
as it would if you joined two lists and the first had no final line break. But a comment may hold a
time, so **a showing that's joined onto a comment goes unnoticed.**

**Keep to one spelling of a name.** `café` can be written with U+00E9, or with `e` and U+0301. Either
will do, but a line is refused if its name differs from an earlier line's and is the same in Unicode's
normal form NFC. Other look-alikes, such as Latin and Cyrillic `a`, are still different ads.

An option can be given only once, even with the same value.

The exit code is 0 even if showings were refused. It's 1 for a bad cap or line, 2 for a wrong
command line, an unknown zone, an `--as-of` that can't be used or an unreadable file, and 3 if the
output couldn't be written.

## Clocks and zones
The campaign's clock is UTC, unless you choose another. All three commands take `--zone NAME`, with an
IANA name such as `America/New_York`. `replay` can instead take a fixed offset, such as
`--utc-offset -05:00`, but not both. A listed time that ends with `Z` or an offset is converted to that clock.

In a zone:
- A day begins when the clock first shows that date, so at 01:00 if midnight is skipped. Sliding
  windows measure elapsed time, so `24h` and `1d` are always 86,400 seconds.
- A listed time that the clock skips or shows twice needs an offset, as in `2027-11-07T01:30-04:00`.
  Listed times are in the years 2000 to 9999.
- Each time is printed with the offset in force at that second.

**`EST` and `MST` have no summer time.** That's IANA's meaning: they stay at -05:00 and -07:00 all year.
Use a city's name, such as `America/New_York` or `America/Denver`.

**The zone rules are IANA's release 2026f, from 2026.** They're built into the program, so a later
change of law isn't known until it's rebuilt with a Stet that has newer ones.

**A standard form holds for the clock that it was made for.** One made without `--zone` holds for UTC
and any fixed offset. So simplify the original string again for another zone, or for newer rules.

    $ freqcap simplify 5/24h,5/day --zone Asia/Tokyo
    5/24h
    $ freqcap simplify 5/24h,5/day --zone America/New_York
    5/24h,5/day

## Which caps are removed
A cap goes only if the rest guarantee it in months of every length and, in a zone, on every date from
2000 on. These go:
- A cap that one other guarantees alone, where each window is `month` or at most 31 days.
- A cap that sliding caps guarantee together.
- If the offset hasn't changed since 2000, or there's no zone, any cap that the rest guarantee, where
  none of those involved is by the `month`.

Other needless caps may stay, and so may any whose count is above 1,000.

## What's proved
These hold for all caps and showings, and for any list of clock changes that are two days or more
apart. src/meaning.stet and src/spec/calendars.stet define the terms.

Two jobs around them are only tested:
- Setting the clock: that `--zone` gives IANA's changes for that zone, and that an offset such as
  `-05:00` has its usual meaning.
- Putting a report together: that it has every row, each in its place, and the right "as of" time.

**The calendar**
- A day begins when the clock first shows that date or a later one. Weeks begin on Monday, and months
  up to the year 9999 on the 1st. If the offset is fixed, every day has 24 hours.

**Replaying**
- The allowed showings never exceed any cap, in any window, across clock changes too.
- Each showing that was read is judged once, in order of time, and in the order listed within a
  second. It's refused only if a cap is full. Only the allowed showings before it count.
- A showing's row has its time and that verdict. A refusal's "until" is the first second at which the
  ad would be allowed if nothing else were shown. A later showing of another ad can put that off.
- An ad's next showing is the first second, from the "as of" time on, at which it would be allowed.
  One more showing at that second breaks no cap. That's for one ad: showing it may put off the others.
- The cap that's named for a wait is full until the wait ends. If several set the same time, it's the
  first as they were written.
- `--as-of` is read just like a listed time, and changes no verdict. If it can be read, it's refused
  when a showing of any ad was allowed after it, and only then.
- A row has the ad's exact name, unless that has a backslash or a control or invisible character.
  Spelling those out is only tested.

**Simplifying and explaining**
- The standard form has only caps that were written, and allows exactly the same showings on the
  calendar that it was made for.
- It's sorted, has no repeats, and is the same however the caps were ordered or repeated.
- Its text reads back as the same caps.
- The reason that `explain` picks for removing a cap is true. A cap that it names is in the standard
  form, and is enough by itself. Putting that reason into words is only tested.

**Reading and printing**
- Each piece between commas is read as one cap, and none is skipped. A cap in its standard spelling is
  read with its count and scope. `day`, `week`, `month`, and up to a billion of `s`, `m`, `h` or `d`
  are read as the windows that they name.
- Apart from any `#` comment, a line's first word is its time. Its second is the ad's name, byte for
  byte, or the name is `ad` if there's none. A line is skipped only if it has no such words. Finding
  the words and line breaks, and collecting the lines, are only tested.
- Taken by itself, a line is refused when it isn't UTF-8, or has a line break inside it, a time that
  can't be read, a name that begins with `+`, `-` or `#` or holds a time, or a third word before its
  comment, and only then. Finding a time in a name is only tested.
- No two ads in a list that's accepted have names that are the same in NFC. A name is refused as
  another spelling only if an earlier showing's name has other bytes and the same NFC. The line numbers
  in that message are only tested.
- A time that's written with its seconds is read as that second on the campaign's clock. In a zone, a
  time before 2000 is refused, and one without an offset is accepted just when the clock shows it once.
- A time up to the year 9999 is printed with the right date and time of day. Listed again with the
  same zone, it means the same second.
- A command that succeeds prints just its report, for the caps as written and the clock that was
  asked for. After a bad zone, cap, line or `--as-of`, nothing goes to standard output.

No index or sum goes out of range, apart from the count of input lines, which is checked as it runs.
A zone's rules are checked as they're loaded, for whole minutes and for changes two days or more apart.

## What's only tested
Besides what's named above:
- That redundant caps are found. The tests compare small cases with a brute-force search, and pairs
  of caps with large counts too. A cap whose count is above 1,000 is only compared with the others
  one at a time, so it may stay needlessly. In every zone, the lengths of days, weeks and months that
  decide this are compared with a search of the years 2000 to 2129.
- That every zone loads, with the offsets and days that Stet's zone library gives from 2000 to 2099 and
  in 9999.
- That simplifying a standard form changes nothing.
- Other spellings of a cap, such as with spaces or leading zeros, and that bad caps and times are
  refused.
- Times without seconds, at every minute of a day, and waits that end after the year 9999.
- That a repeated option is refused, and that joining lists loses no showing outside a comment.
- That a replay's report grows no faster than its list.
- The wording and layout of the reports, their totals, the command line and the exit codes. The whole
  output of `replay` is compared with a separate model's, src/replay_model.tests, on generated caps,
  showings and offsets, with and without `--as-of`, and around ten real changes of clock.
