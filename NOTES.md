# Notes

## Open questions about the spec
- **Whose midnight, and is there daylight saving?** The spec doesn't say. Here the clock never
  changes, so every day has 24 hours. That matters when caps are removed: `5/24h` guarantees `5/day`
  here, but wouldn't on a day of 25 hours.
- **Does a count of 0 mean "never" or "no limit"?** Ad systems differ, so it's refused.
- **How many ads can a campaign have?** Any number, so caps on each ad never guarantee a cap on the
  campaign.

## Rules that must always hold
1. A viewer never sees an ad more often than any cap allows.
2. A showing is refused only if a cap is full.
3. Refused showings never count toward a limit.
4. The next permitted time is exact: a showing would be allowed at that second and at none before
   it, and the cap that's named is full until then.
5. A cap is removed only when the remaining caps guarantee it.
6. The standard form reads back as the same caps, and doesn't depend on how they were ordered or
   spelled.
