# freqcap

`freqcap` is a command for people who run ad campaigns and limit how often one viewer may see an ad.
Such a limit is called a cap. For example, `2/1h,3/day@campaign` allows two showings of each ad in any
hour, and three a day across the whole campaign.

Its main job is to replay a list of showings against your caps. It says which showings were allowed,
and when each ad could next be shown. It can also explain caps, and remove those that aren't needed.

## Getting started
Build it from the project's folder, and put it on your PATH:

    stet release -o out/freqcap
    export PATH="$PWD/out:$PATH"

Then write down one viewer's showings, and replay them:

    $ printf '2027-01-06T%s\n' '22:00 banner' '22:20:30 banner' '22:45 banner' '22:50 video' > times
    $ freqcap replay 2/1h,3/day@campaign times
    2027-01-06T22:00:00Z  banner  allowed
    2027-01-06T22:20:30Z  banner  allowed
    2027-01-06T22:45:00Z  banner  refused by 2/1h until 2027-01-06T23:00:00Z
    2027-01-06T22:50:00Z  video   allowed

    3 allowed, 1 refused

    Earliest next showing, as of 2027-01-06T22:50:00Z:
    banner        2027-01-07T00:00:00Z  set by 3/day@campaign
    video         2027-01-07T00:00:00Z  set by 3/day@campaign
    any other ad  2027-01-07T00:00:00Z  set by 3/day@campaign

The third banner is refused because it would be the third in an hour, and so it doesn't count. The
video then fills the campaign's cap, and every ad has to wait until midnight.

The main promises behind these answers are [proved](#whats-proved), and the rest is
[only tested](#whats-only-tested).

## Writing caps
Caps are separated by commas. Each is `COUNT/WINDOW` or `COUNT/WINDOW@SCOPE`. Spaces around those
parts are ignored, including no-break spaces and Unicode's others.

| Part | Meaning |
|-|-|
| `30s`, `90m`, `1h`, `7d` | The window slides with the clock. Under `1/1h`, a showing at 09:00:00 allows the next at 10:00:00. |
| `day`, `week`, `month` | The window resets at midnight. A week begins on Monday, and a month on the 1st. |
| `@ad`, or no scope | Each ad is counted separately. |
| `@campaign` | All of the campaign's ads are counted together. |

## Replaying a list
`freqcap replay CAPS [FILE]` reads one viewer's showings from the file, or else from standard input.
It uses the caps as written, even if some are redundant.

A refusal's "until" and an ad's next showing both suppose that nothing else is shown first. In the
example above, the video puts off the banner from 23:00 to midnight.

### Writing the list
Each line has a time and, optionally, an ad's name. Blank lines are skipped. The list needn't be
sorted, and showings in the same second are tried in the order listed.

A time looks like `2027-01-06T09:30:00`. It may leave out its seconds, but can't have a fraction of
one. It has to be in the years 1 to 9999 on the campaign's clock.

A name is one word that doesn't begin with `+`, `-` or `#`. A line with no name is a showing of the ad
called `ad`. Capitals and invisible marks matter, so `Banner` and `banner` are different ads.

**A line's second word is a name,** even if it's `PM`, `Z` or `UTC`. So `2027-01-06T09:00 PM` is a
showing at nine in the morning, of an ad called `PM`. Use the 24-hour clock, and join `Z` or an offset
to its time.

**Comments begin with `#`.** A line whose first word begins with `#` is skipped. After a time, only a
`#` that's a word by itself starts a comment. A longer word that begins with `#` is refused there, so
`#1` can't name an ad, though `ad#1` can.

**Each showing needs its own line.** A name can't contain the shape `0000-00-00T00:00`, with any digits,
as it would if you joined two lists and the first had no final line break. But a comment may hold a
time, so **a showing that's joined onto a comment goes unnoticed.**

**Keep to one spelling of a name.** `café` can be written with U+00E9, or with `e` and U+0301. Either
will do, but a line is refused if its name differs from an earlier line's and is the same in Unicode's
normal form NFC. Other look-alikes, such as Latin and Cyrillic `a`, are still different ads.

### Asking about another time
The next showings are worked out from the latest listed time, even if that showing was refused,
unless you choose another with `--as-of TIME`. TIME is written like a listed time, but isn't a
showing, and changes no verdict.

    $ printf '2027-01-06T%s\n' '09:45 banner' '09:50 video' |
        freqcap replay 1/30m --as-of 2027-01-06T10:15
    2027-01-06T09:45:00Z  banner  allowed
    2027-01-06T09:50:00Z  video   allowed

    2 allowed, 0 refused

    Earliest next showing, as of 2027-01-06T10:15:00Z:
    banner        2027-01-06T10:15:00Z  at once, as no cap is full
    video         2027-01-06T10:20:00Z  set by 1/30m
    any other ad  2027-01-06T10:15:00Z  at once, as no cap is full

TIME can't be before the last allowed showing, even in a gap that looks wide enough for one more,
since a showing there could put a later one over a cap. It may be before showings that were refused,
or in the same second as the last allowed one, which then counts. To ask about an earlier time, leave
the later lines out.

## Explaining and simplifying caps
`explain` puts each cap into words, and says which are redundant. It ends with the standard form,
which has the remaining caps in a fixed order and spelling.

    $ freqcap explain 2/60m,5/day@campaign,6/day
    2/1h            at most 2 showings of each ad in any 1 hour
    5/day@campaign  at most 5 showings across the campaign per day, resetting at midnight
    6/day           at most 6 showings of each ad per day, resetting at midnight
                    redundant: 5/day@campaign guarantees it

    Standard form: 2/1h,5/day@campaign

`simplify` prints just the standard form. Here it takes both of the other caps to guarantee `4/70m`:

    $ freqcap simplify '3/1h, 4/70m, 1/600s'
    1/10m,3/1h

A cap goes only if the rest guarantee it in months of every length and, in a zone, on every date from
2000 on. These go:
- A cap that one other guarantees alone, where each window is `month` or at most 31 days.
- A cap that sliding caps guarantee together.
- If the offset hasn't changed since 2000, or there's no zone, any cap that the rest guarantee, where
  none of those involved is by the `month`.

Other needless caps may stay. So may any whose count is above 1,000, since it's only compared with
the others one at a time.

## Clocks and zones
The campaign's clock is UTC, unless you choose another. All three commands take `--zone NAME`, with an
IANA name such as `America/New_York`. `replay` can instead take a fixed offset, such as
`--utc-offset -05:00`, but not both. A listed time that ends with `Z` or an offset is converted to the
campaign's clock.

In a zone:
- A day begins when the clock first shows that date, so at 01:00 if midnight is skipped. Sliding
  windows measure elapsed time, so `24h` and `1d` are always 86,400 seconds.
- A listed time that the clock skips or shows twice needs an offset, as in `2027-11-07T01:30-04:00`.
  Listed times are in the years 2000 to 9999.
- Each time is printed with the offset in force at that second.

**`EST` and `MST` have no summer time.** That's IANA's meaning: they stay at -05:00 and -07:00 all year.
Use a city's name, such as `America/New_York` or `America/Denver`.

**The zone rules are IANA's release 2026f, from 2026.** They're built into the program, so a later
change of law isn't known until it's rebuilt with a Stet that has newer ones.

**A standard form holds for the clock that it was made for.** One made without `--zone` holds for UTC
and any fixed offset. So simplify the original string again for another zone, or for newer rules.

    $ freqcap simplify 5/24h,5/day --zone Asia/Tokyo
    5/24h
    $ freqcap simplify 5/24h,5/day --zone America/New_York
    5/24h,5/day

## Exit codes
| Code | Meaning |
|-|-|
| 0 | The report was printed, even if showings were refused. |
| 1 | A cap or a line is bad. |
| 2 | The command line is wrong, the zone is unknown, `--as-of` can't be used or the file can't be read. |
| 3 | The output couldn't be written. |

An option can be given only once, even with the same value.

## What's proved
Stet's prover has shown that these five promises hold for all caps and showings:

1. **The allowed showings never exceed any cap,** in any window, even when the clock changes.
2. **A showing is refused only if a cap is full,** and refused showings never count.
3. **An ad's next showing is exact.** It's the first second, from the "as of" time on, at which the ad
   would be allowed, and the cap that's named is full until then.
4. **Simplifying never changes which showings are allowed** on the clock that it was done for.
5. **A printed time means the same second if you list it again** on the same clock, up to the year 9999.

The proofs start from the campaign's clock, whose changes have to be two days or more apart, and from
the showings that were read. The next section lists the jobs around them that are only tested.
src/meaning.stet and src/spec/calendars.stet define the terms.

These details are proved too.

### Replaying
- Each showing that was read is judged once, in order of time, and in the order listed within a second.
- A showing's row has its time and verdict. A refusal's "until" is exact, like a next showing.
- One more showing of an ad at its next time breaks no cap.
- If several caps set the same time, the first as they were written is named.
- `--as-of` is read just like a listed time, and changes no verdict. If it can be read, it's refused
  when a showing of any ad was allowed after it, and only then.
- A row has the ad's exact name, unless that has a backslash or a control or invisible character.

### Caps
- Each piece between commas is read as one cap, and none is skipped. A cap in its standard spelling is
  read with its count and scope. `day`, `week`, `month`, and up to a billion of `s`, `m`, `h` or `d`
  are read as the windows that they name.
- The standard form has only caps that were written, and its text reads back as the same caps. It's
  sorted, has no repeats, and is the same however the caps were ordered or repeated.
- The reason that `explain` picks for removing a cap is true. A cap that it names is in the standard
  form, and is enough by itself.

### Lines
- Apart from any comment, a line's first word is its time. Its second is the ad's name, byte for byte,
  or the name is `ad` if there's none. A line is skipped only if it has no such words.
- Taken by itself, a line is refused when it isn't UTF-8, or has a line break inside it, a time that
  can't be read, a name that begins with `+`, `-` or `#` or holds a time, or a third word before its
  comment, and only then.
- No two ads in a list that's accepted have names that are the same in NFC. A name is refused as
  another spelling only if an earlier showing's name has other bytes and the same NFC.

### Times
- A day begins when the clock first shows that date or a later one. Weeks begin on Monday, and months
  up to the year 9999 on the 1st. If the offset is fixed, every day has 24 hours.
- A time that's written with its seconds is read as that second on the campaign's clock. In a zone, a
  time before 2000 is refused, and one without an offset is accepted just when the clock shows it once.
- A time up to the year 9999 is printed with the right date and time of day.

### The whole command
- A command that succeeds prints just its report, for the caps as written and the clock that was
  asked for. After a bad zone, cap, line or `--as-of`, nothing goes to standard output.
- No index or sum goes out of range, apart from the count of input lines, which is checked as it runs.

## What's only tested
None of the following is proved.

| Job | What the tests check |
|-|-|
| Setting the clock | An offset such as `-05:00` has its usual meaning. Every zone loads, with the offsets and days that Stet's zone library gives from 2000 to 2099 and in 9999. |
| Reading caps | Other spellings, such as with spaces or leading zeros, are read correctly, and bad caps are refused. |
| Finding redundant caps | Small cases, and pairs of caps with large counts, agree with a brute-force search. In every zone, the lengths of days, weeks and months agree with a search of the years 2000 to 2129. Simplifying a standard form changes nothing. |
| Reading a list | Words, line breaks and a time inside a name are found, and every line is collected. Joining lists loses no showing outside a comment. |
| Reading and printing times | Bad times are refused. Times without seconds are right at every minute of a day, and so are waits that end after the year 9999. |
| Putting a report together | It has every row in its place, the right "as of" time and the right totals. Invisible characters and backslashes in names are spelled out. A replay's report grows no faster than its list. |
| Wording | Reports, `explain`'s reasons and messages have the right words, layout and line numbers. A line with several faults gets the right message. |
| The command line | Options are read correctly, a repeated one is refused, and the exit codes are right. |

The whole output of `replay` is also compared with a separate model's, on generated caps, showings and
offsets, with and without `--as-of`, and around ten real changes of clock.

The program checks a zone's rules each time that it loads them, for whole minutes and for changes two
days or more apart.

## Working on the code
`stet prove --thorough` checks the proofs, and `stet test --thorough --scripts` runs every test.
src/main.tests says where each kind of test goes, and NOTES.md has the finer rules.
