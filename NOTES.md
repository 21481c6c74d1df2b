# Notes

## Rules that must always hold
1. Nobody is counted on for a scan unless they have its specialty, and are approved at its site for
   the whole reading. That goes for a backup too.
2. No reading starts before its scan arrives, or runs past the end of a shift, even if the same
   person's next shift touches or overlaps it.
3. The person named for an arrival is the first who could finish it. If anyone could, someone is
   named.
4. An arrival is uncovered if nobody could meet its target, fragile if just one person could, and
   covered if two different people could, on shift or on call. Those spans divide the period exactly,
   without overlap.
5. Shifts follow the reader's own clock, and approvals the site's, also when the clocks change.
6. Nobody is counted on for a shift, or for hours on call, that would start on a day off or run right
   through one. A day off is a date in that pattern's `except`, or in that reader's `leave`. One
   reader's leave changes nobody else's hours.
7. A plan is refused if it has any slip that README.md lists as refused: a zone that isn't a place,
   an `except` date or leave that's out of range or in the middle of a shift, or two shifts of one
   pattern that overlap.
8. Names never count as two readers if they differ only in case, invisible characters, spaces,
   punctuation, symbols, or the accents on Latin and Greek letters. The plan is refused. Beyond what
   README.md says of names:
   - Unicode's default-ignorable characters are invisible. The control characters that are spacing
     are U+0009 to U+000D and U+0085.
   - An i with a separate dot above it is a plain i, as İ is.
   - In a reader's name, an iota under a Greek letter may be dropped as an accent, or written out as
     in capitals. So "ῳ" is the same as both "ω" and "ΩΙ", though those two differ.
   - One reader's name may be all punctuation and symbols, such as "?". A second such name repeats it.
9. If the approvals that `approvals` lists are added to the plan, down to any row, the totals from
   `gaps` add up to exactly what that row says.
10. Every row improves some arrival's cover, and after the last, no further approval could improve
    any chosen arrival's. With `--extend-only`, that goes for the readers whom it allows.

## Other rules

### Readings
- Time is counted in whole seconds. A reading may end exactly at the end of a shift or an approval, or
  exactly on its target.
- A reading may cross from an approval into its renewal, if no day lies between them.
- Reading times are the same for all readers. Specialties don't expire, or differ by site.
- If several people would finish together, one on shift is named before a backup, and then the one
  who is listed first.

### Clocks
- A handover in the hour that repeats when the clocks go back, as at 01:00, leaves an hour with nobody.
- A time that the clocks skip comes at the moment that they jump.
- Days off go by the dates on which the plan starts and ends a shift, even if the clocks skip from
  before its `start` or its `end` to the next date, as Nuuk's do each spring.
- A printed offset has seconds only if the site's did, as in `-00:44:30`. None has since 1972.

### Refusals
- A plan is refused if it has an unknown or repeated field, or names a site, scan, urgency or zone
  that doesn't exist.
- Specialties have to match exactly, and one that nobody has is just uncovered. A scan's specialty
  can't be just spacing and default-ignorable characters.
- The period, with its targets and look-ahead, has to lie a day inside the years 0 to 9999.
- Options that match no scan are an error, since an empty report would look like full cover.

### Approvals
- `approvals` tries each reader as if approved at the site at all times, on top of the rows above,
  and lists the one who leaves the least uncovered time. A tie goes to the least fragile time left,
  then to `extend` before `new`, and then to whoever is first in the plan.
- A row is `extend` even if the reader's approval hasn't begun, or the site's clock skipped its only
  date.
- A row's dates bring its whole gain, together with the reader's existing approvals. `through` is the
  earliest date that allows this, and given that, `from` is the latest. So they may overlap an
  approval that the reader has.
