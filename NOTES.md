# Notes

## Rules that must always hold
1. Nobody is counted on for a scan unless they have its specialty, and are approved at its site for
   the whole reading.
2. No reading starts before its scan arrives, or runs past the end of a shift.
3. The person named for an arrival is the first who could finish it. If anyone could, someone is
   named.
4. An arrival is uncovered if nobody could meet its target, fragile if just one person could, and
   covered if two different people could.
5. Covered, fragile and uncovered spans divide the period exactly, without overlap.
6. Shifts follow the reader's own clock, and approvals the site's, also when the clocks change.
7. A plan is refused unless every zone is a known name that has a `/`, or is exactly `UTC`.
8. A plan is refused unless every `except` date lies in `from` to `through` of at least one of that
   reader's patterns, under `shifts` or `backup`. Of a `leave` entry, at least one date has to.
9. No shift that is counted runs right through a date that its own pattern excepts. A plan is refused
   if such a date is after the starting date, and before the ending date, of a shift that isn't
   cancelled. Those are the plan's dates, on the reader's calendar. Times of day play no part, even
   if the clocks skip from before a shift's `end` to the next midnight, as Nuuk's do each spring.
   A pattern excepts the dates in its `except`, and those of its reader's `leave`.
10. If the approvals that `approvals` lists are added to the plan, down to any row, the totals from
    `gaps` add up to exactly what that row says.
11. Every row improves some arrival's cover.
12. After the last row, no further approval could improve any chosen arrival's cover. With
    `--extend-only`, that goes for the readers whom it allows.
13. Nobody is counted on for a shift, or for hours on call, that would start on a date of their leave.
14. One reader's leave changes nobody else's hours.
15. A plan is refused if a shift starts before an earlier shift of the same pattern ends, under
    `shifts` or `backup`. That goes by the plan's dates and times of day, whatever the clocks do.
    A shift that `days`, `except` or `leave` takes out doesn't count.
16. Names never count as two readers if they differ only in case, invisible characters, spaces,
    punctuation, symbols, or the accents on Latin and Greek letters. The plan is refused.

## Other rules
- A backup arrangement is hours in which a radiologist is on call, with the time that a call-out
  takes. A backup needs the same specialty and approval as anyone else, and counts as a second reader.
- A reader's workload doesn't count. Each scan is judged as if it were the only one waiting, so a
  busy hour can still be late where the map says covered.
- A reading can't cross from one shift into the same person's next, even if the two touch or overlap.
  It may cross from an approval into its renewal, if no day lies between them.
- Specialties don't expire, or differ by site. Only approvals have dates and sites.
- Reading times differ by kind of scan and by urgency, and are the same for all readers.
- A shift that starts or ends in the hour that repeats when the clocks go back counts only for the
  time that's worked whichever showing is meant. So a handover at 01:00 leaves an hour with nobody,
  and a shift from 01:10 to 01:50 is left out.
- Time is counted in whole seconds.
- A reading may end exactly at the end of a shift or an approval, or exactly on its target.
- If several people would finish together, one on shift is named before a backup, and then the one
  who is listed first.
- A time that the clocks skip comes at the moment that they jump.
- `leave` and `except` go by the date on which the plan starts a shift, even if the clocks skip from
  before its `start` to the next date.
- A reader with no patterns can't have any `leave` entries.
- A plan is refused if it has an unknown or repeated field, or names a site, scan, urgency or zone
  that doesn't exist. Names and specialties have to match exactly. A specialty that nobody has is
  just uncovered.
- In a name, an i with a separate dot above it is a plain i, as İ is.
- The invisible characters are Unicode's default-ignorable ones, U+2800, and the control characters
  other than U+0009 to U+000D and U+0085, which are spacing.
- One reader's name may be all punctuation and symbols, such as "?". A second such name repeats it.
- In a reader's name, an iota under a Greek letter may be dropped as an accent, or written out as in
  capitals. So "ῳ" is the same as both "ω" and "ΩΙ", though those two differ.
- A scan's specialty can't be just spacing and default-ignorable characters.
- The period, with its targets and look-ahead, has to lie a day inside the years 0 to 9999.
- Options that match no scan are an error, since an empty report would look like full cover.
- An option that's given twice is an error.
- A printed offset has seconds only if the site's did, as in `-00:44:30`. None has since 1972.
- `approvals` tries each reader as if approved at the site at all times, on top of the rows above,
  and lists the one who leaves the least uncovered time. A tie goes to the least fragile time left,
  then to `extend` before `new`, and then to whoever is first in the plan.
- A row is `extend` if the plan gives that reader any approval at that site, even one that hasn't
  begun, or whose only date the site's clock skipped.
- A row's dates bring its whole gain, together with the reader's existing approvals. `through` is the
  earliest date that allows this, and given that, `from` is the latest. So they may overlap an
  approval that the reader has.
- The look-ahead never changes what `approvals` prints.
