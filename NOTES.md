# Notes

## Rules that must always hold
1. At every vintage, a joined series has at most one value per period, and the successor wins wherever
   both have one.
2. A splice is refused when frequencies differ or a needed overlap is missing, and a refused splice
   changes nothing.
3. Original observations never change. A revision or a withdrawal is kept beside the observation.
4. Published tables never change.
5. After a splice, no formula or draft table is left reading either of the two series.
6. At every vintage, a value shows its source and its conversion, and they give exactly that value.
7. No new figure, revision, withdrawal or relink changes the values and origins at an earlier vintage. A
   refused one changes nothing.
8. A splice, or a relink away from one, flags each fixed threshold that it leaves against another scale,
   and each formula or row that it rescales. A splice also flags each formula that read both its sides. No
   table is published from any of those until an economist has reviewed the flag.
9. A formula that keeps its scale, such as a growth rate, gets no `rescaled` flag.
10. A factor only moves by a relink.
11. No table is published on a factor that has gone stale, has been changed, or was doubtful when it was
    stated, until an economist has reviewed the flag.
12. A withdrawn figure is behind no value that's worked out from then on, unless a revision gives it again
    or an earlier vintage is asked for. A factor that it had already gone into comes under 10 and 11.
13. A suggestion is never zero. One for a comparison or an alert keeps the answer for a rescaled figure
    that was exactly at its threshold.
14. No open flag offers a suggestion that a splice or a relink has made wrong, whichever build raised it.
    A formula that its threshold reads is judged as it's written when the splice or the relink is made.
15. A formula can be sent back as it's shown, after any number of splices.
16. An account has at most one token that works.

Upgrading raises no flag and rounds nothing again. So 8 and 11 don't cover what a build did before it had
such flags, though a splice that went stale then is covered once its totals change again. An earlier
build's suggestion may not keep the answer as 13 says.

## Other rules

### Figures and vintages
- An observation may be sent again with its latest value. A different value refuses its whole batch.
  So does a withdrawn period, and then the code is `observation_withdrawn` whatever other figures differ.
- A revision may repeat a period with the same value. Two values get 400 `two_values`, and so does a period
  that's both given and withdrawn, even if it has no figure.
- An empty `observations` or `withdraw` counts as given. Withdrawing a period that has no figure is skipped.
- A revision's reply counts `added`, `revised` and `withdrawn`. A figure for a withdrawn period is `added`.
- A revised figure's `origin` has its `vintage` and the period's `first_value`, even if it's back at that
  value. One that a revision added has neither, unless the period had been withdrawn.
- A revision or a relink can only be undone by another.
- Vintages are numbered across all series. One that hasn't been reached yet leaves nothing out. The reply
  to a request that gets one has it, and the `flags` raised.
- A listed vintage's `changes` have `period`, `from` unless added, and `to` unless withdrawn. A relink's one
  change is `from` and `to` a factor. A page of vintages ends early once it has 50,000 changes.

### Splices and relinks
- A series is spliced once, and after that new formulas, drafts and splices have to name the joined one.
  A formula can't be spliced.
- Both series still take observations and revisions after a splice. Those show in the joined series.
- A splice belongs to no vintage, so until its first relink it has the factor that it was made with.
- A relink keeps the splice's code, `made_by` and `made_at`. It gets a vintage even if the factor stays the
  same, and conversions show that `vintage`.
- A relink over a gap is refused, so it can't use the periods on both sides of one.

### Formulas and tables
- A formula reads at least one series, all of one frequency, and can't depend on itself. An edit keeps its
  frequency. A table has one frequency too.
- The last `PUT` wins, even if it was made from an old copy and undoes a reviewed correction.
- In rounding to the nearest, halves go away from zero.

### Flags
- An open flag holds a table back whatever the table's periods. Deleting a draft deletes its flags.
- A splice gives a formula at most one `rescaled` and one `both_sides` flag, besides any others, and lists
  the rescaled ones in `rescaled_formulas`. A row's `rescaled` flag is besides those of its alerts.
- A flag's `place` is as it was written before the splice or the relink that raised it. For `rescaled` and
  `both_sides` it's the whole formula, or else like `row 1, CPI (2010=100)`. A flag on a factor has the joined
  series' code as its `splice` and its `place`.
- Only a `threshold` flag has a `threshold` or a `suggested`. `mixed_scales` and `both_sides` have no
  `multiply_by`.
- Whether a formula keeps its scale is judged by how it's written, and not by its values, so `cpi * 0`
  counts as rescaled. Past the 16th power of the factor a scale isn't followed: it counts as moved, by
  no plain multiple, even if it cancels later.
- The flags from a relink away from one belong to the relinked splice, even through later splices. No other
  relink raises flags of scale.
- Each request that changes a splice's totals and leaves it stale raises a flag, even through earlier
  splices, and even if one is open.
- A splice is stale while either series lacks a period of its recorded overlap, even one that was zero. Its
  totals are then of the periods that each has, and losing or regaining a period counts as changing them.
- Totals that are too large to work out count as changed and stale, or make a stated factor doubtful. The
  flag then has no `multiply_by`.
- A relink that states the same factor again is checked again, and so may raise another `doubtful_factor`.
- A draft's flag stays about the series that its row showed, whatever that row is edited to show. A splice
  that joins two series in one draft still tells their flags apart, and later splices count them as one.

### What earlier builds saved
- A draft's flag that was raised before flags recorded their row's series counts as being about every
  row, and about each formula that its splice flagged as `rescaled`. If that flagged none, it counts as
  being about every formula.
- Upgrading takes a suggestion away if what was saved can't clear it. For a splice from before any formula
  had a `rescaled` flag, every formula counts as moved. For a relink, a formula does if it depends on the
  splice now, or did when it was flagged as `rescaled`, or was never flagged so. A relink counts against
  each suggestion that was raised before its flag was reviewed.

### Limits
- A repeat under an `Idempotency-Key` gets 409 `already_done` if the first reply was too large to keep,
  as a splice's is with thousands of flags.
- The limits are 1 MiB for a request, 40 digits for a number (with no exponent), years 1000 to 9999,
  1,200 periods for a lag, and 500 rows for a table. A formula has up to 2,000 characters, where a name
  counts as one and a space as none, and up to 49 brackets inside each other.
- A calculation that's too large is refused with `too_large`. That's somewhat over 100,000 values, but
  a revision, and each splice behind a value, adds to its cost. A monthly series that has been spliced
  every year for 55 years has to be read in ranges, and spliced with a chosen overlap.
- A splice, or a relink away from one, fails with 500 or 503, and changes nothing, if it reaches too much:
  400 to 750 formulas of the greatest length, 20 that each have 1,000 thresholds in one sum, or enough rows
  and alerts for 375,000 flags, or fewer with long labels. Reading a formula with 1,000 of the greatest
  length behind it gets 507.
