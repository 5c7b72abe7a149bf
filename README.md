# freqcap

Works with limits on how often one viewer may see an ad, such as `2/1h,5/day@campaign`. It explains
them, removes those that the others guarantee, and says which of a list of showings they'd allow.

Build it with `stet release -o out/freqcap`, and put `out` on your PATH.

## Cap strings
Caps are separated by commas. Each is `COUNT/WINDOW` or `COUNT/WINDOW@SCOPE`.

| Part | Meaning |
|-|-|
| `30s`, `90m`, `1h`, `7d` | A window that slides with the clock. Under `1/1h`, a showing at 09:00:00 allows the next at 10:00:00. |
| `day`, `week` | A window that resets at midnight. A week begins on Monday. |
| `@ad`, or no scope | Each ad is counted separately. |
| `@campaign` | All of the campaign's ads are counted together. |

## Commands
`explain` puts each cap into words:

    $ freqcap explain 2/60m,5/day@campaign,6/day
    2/1h            at most 2 showings of each ad in any 1 hour
    5/day@campaign  at most 5 showings across the campaign per day, resetting at midnight
    6/day           at most 6 showings of each ad per day, resetting at midnight
                    redundant: 5/day@campaign guarantees it

    Standard form: 2/1h,5/day@campaign

`simplify` prints just the standard form. Here it takes both of the other caps to guarantee `4/70m`:

    $ freqcap simplify '3/1h, 4/70m, 1/600s'
    1/10m,3/1h

`replay` reads one viewer's showings from a file or standard input. Each line has a time and,
optionally, an ad's name.

    $ printf '2027-01-06T%s\n' '22:00 banner' '22:20:30 banner' '22:45 banner' '22:50 video' |
        freqcap replay 2/1h,3/day@campaign
    2027-01-06T22:00:00Z  banner  allowed
    2027-01-06T22:20:30Z  banner  allowed
    2027-01-06T22:45:00Z  banner  refused by 2/1h until 2027-01-06T23:00:00Z
    2027-01-06T22:50:00Z  video   allowed

    3 allowed, 1 refused

    Earliest next showing, as of 2027-01-06T22:50:00Z:
    banner        2027-01-07T00:00:00Z  set by 3/day@campaign
    video         2027-01-07T00:00:00Z  set by 3/day@campaign
    any other ad  2027-01-07T00:00:00Z  set by 3/day@campaign

The campaign's clock is UTC, unless you pass an option such as `--utc-offset -05:00`. It has no
daylight saving. A time that ends with `Z` or an offset is converted to that clock.

The exit code is 0 even if showings were refused. It's 1 for a bad cap or line, 2 for a wrong
command line or an unreadable file, and 3 if the output couldn't be written.

## What's proved
These hold for all caps and showings, once they've been read. src/meaning.stet defines the terms.
- The allowed showings never exceed any cap, in any window.
- Each showing is judged once, in order of time, and is refused only if a cap is full. Only the
  allowed showings before it count.
- Each wait is exact. Every cap has room at that second, and the cap that's named is full at each
  second until then.
- The standard form has only caps that were written, and allows exactly the same showings.
- The standard form's text reads back as the same caps.
- No index or sum goes out of range, apart from the count of input lines, which is checked as it runs.

## What's only tested
- That redundant caps are found. The tests compare small cases with a brute-force search. A cap whose
  count is above 1,000 is only compared with the others one at a time, so it may stay needlessly.
- That the standard form doesn't depend on order or repeats.
- That cap strings and lines mean what this page says, and that bad ones are refused.
- Dates, offsets, and the order of showings in the same second.
- The wording and layout of what's printed, including why a cap is redundant.
