# Notes

## Rules that must always hold
1. At every vintage, a joined series has at most one value per period, and the successor wins wherever
   both have one.
2. A splice is refused when frequencies differ or a needed overlap is missing, and a refused splice
   changes nothing.
3. Original observations never change. A revision or a withdrawal is kept beside the observation.
4. Published tables never change.
5. After a splice, no formula or draft table is left reading either of the two series.
6. At every vintage, a value shows its source and its conversion, and they give exactly that value.
7. No new figure, revision, withdrawal or relink changes the values and origins at an earlier vintage. A
   refused one changes nothing.
8. A splice, or a relink away from one, flags each fixed threshold that it leaves against another scale,
   and each formula or row that it rescales. A splice also flags each formula that read both its sides. No
   table is published from any of those until an economist has reviewed the flag.
9. A formula that keeps its scale, such as a growth rate, gets no `rescaled` flag.
10. A factor only moves by a relink.
11. No table is published on a factor that has gone stale, has been changed, or was doubtful when it was
    stated, until an economist has reviewed the flag.
12. A withdrawn figure is behind no value that's worked out from then on, unless a revision gives it again
    or an earlier vintage is asked for. A factor that it had already gone into comes under 10 and 11.
13. A suggestion is never zero. One for a comparison or an alert keeps the answer for a rescaled figure
    that was exactly at its threshold.
14. No open flag offers a suggestion that a splice or a relink has made wrong, whichever build raised it.
    A formula that its threshold reads is judged as it's written when the splice or the relink is made.
15. A formula can be sent back as it's shown, after any number of splices.
16. An account has at most one token that works.

Upgrading raises no flag and rounds nothing again. So 8 and 11 don't cover what a build did before it had
such flags, though a splice that went stale then is covered once its totals change again. An earlier
build's suggestion may not keep the answer as 13 says.

## Other rules
- A splice can't be undone. Nor can a revision or a relink, except by another.
- A splice makes a new series, in the successor's unit. A series is spliced once, and after that new
  formulas, drafts and splices have to name the joined one. A formula can't be spliced.
- The old series fills any period that the successor lacks, even one in the middle or at the end.
- Both series still take observations and revisions after a splice. Those show in the joined series.
- An observation may be sent again with its latest value. A different value refuses its whole batch.
  So does a withdrawn period, and then the code is `observation_withdrawn` whatever other figures differ.
- A revision may repeat a period with the same value. Two values get 400 `two_values`. A figure that's
  revised back to its first value still shows as revised, and one that a revision added doesn't, unless
  the period had been withdrawn.
- An empty `observations` or `withdraw` counts as given. A period in both gets `two_values` even if it has
  no figure.
- Vintages are numbered across all series. One that hasn't been reached yet leaves nothing out.
- A splice belongs to no vintage, so until its first relink it has the factor that it was made with.
- A relink keeps the splice's `made_by` and `made_at`. It gets a vintage even if the factor stays the same.
- Each request that changes a splice's totals and leaves it stale raises a flag, even if one is open.
  Totals that are too large to work out count as changed and stale, with no `multiply_by`.
- A splice is stale while either series lacks a period of its recorded overlap, even one that was zero. Its
  totals are then of the periods that each has, and losing or regaining a period counts as changing them.
- A relink over a gap is refused, so it can't use the periods on both sides of one. Reviewing a
  `stale_factor` flag keeps the factor, even if a withdrawn figure went into it.
- A relink that states the same factor again is checked again, and so may raise another `doubtful_factor`.
- A formula or a row loses its suggestions if a formula's edit or a later splice makes it depend on a splice
  whose `relinked` flag is open. A draft's flag stays about the series that its row showed, whatever that row
  is edited to show.
- A formula reads at least one series, all of one frequency, and can't depend on itself. An edit
  keeps its frequency. It has no value where an input has none, or where it divides by zero.
- A table has one frequency. Its alerts are strict, and compare the exact value.
- A threshold of zero is never flagged, and a splice with a factor of one raises no flag but `both_sides`
  and `doubtful_factor`.
- A flag's `place` is as it was written before the splice or the relink that raised it. Editing doesn't
  close a flag, and deleting a draft deletes its flags.
- A flag has no suggestion if the change isn't a plain multiple. On one formula or draft, an open flag
  of any kind withholds a later splice's suggestions, and a new flag of any kind withdraws the open ones'.
  Of the flags on a factor, only `relinked` withholds or withdraws any.
- An open flag loses its suggestion whenever a splice or a relink moves the quantity that its threshold
  met. That holds even if the threshold has been edited out, and so gets no new flag.
- A flag also loses it whenever its own splice's joined series moves, whatever has been edited since.
- A draft's flag that was raised before flags recorded their row's series counts as being about every
  row, and about each formula that its splice flagged as `rescaled`. If that flagged none, it counts as
  being about every formula.
- Upgrading checks open suggestions once, and takes one away if what was saved can't clear it. For a splice
  from before any formula had a `rescaled` flag, every formula counts as moved. For a relink, a formula does
  if it depends on the splice now, or did when it was flagged as `rescaled`, or was never flagged so. A relink
  counts against each suggestion that was raised before its flag was reviewed.
- When a splice joins two series that a draft both shows, it still tells their flags apart. Later splices
  count them as one series.
- The last `PUT` wins, even if it was made from an old copy and undoes a reviewed correction.
- A splice rewrites no number, unit or label. An economist corrects what's flagged.
- Whether a formula keeps its scale is judged by how it's written, and not by its values, so `cpi * 0`
  counts as rescaled. Past the 16th power of the factor a scale isn't followed: it counts as moved, by
  no plain multiple, even if it cancels later.
- In rounding to the nearest, halves go away from zero.
- A repeat under an `Idempotency-Key` gets 409 `already_done` if the first reply was too large to keep,
  as a splice's is with thousands of flags.
- The limits are 1 MiB for a request, 40 digits for a number (with no exponent), years 1000 to 9999,
  1,200 periods for a lag, and 500 rows for a table. A formula has up to 2,000 characters, where a name
  counts as one and a space as none, and up to 49 brackets inside each other.
- A calculation that's too large is refused with `too_large`. That's somewhat over 100,000 values, but
  a revision, and each splice behind a value, adds to its cost. A monthly series that has been spliced
  every year for 55 years has to be read in ranges, and spliced with a chosen overlap.
- A splice, or a relink away from one, fails with 500 or 503, and changes nothing, if it reaches too much:
  400 to 750 formulas of the greatest length, 20 that each have 1,000 thresholds in one sum, or enough rows
  and alerts for 375,000 flags. Reading a formula with 1,000 of the greatest length behind it gets 507.
