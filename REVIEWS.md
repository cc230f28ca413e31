# Reviews

## 2027-01-09, of eb6a104 (upgrades, formulas and tables)

**Two small bugs, both with flags that an earlier build raised.** Each needs a threshold to be edited out
between two splices. Neither happens if this build made both splices.

These were tried on the built program, over HTTP, and nothing else went wrong:
- 200 random histories of formulas, edits, drafts, splices, reviews, revisions, relinks and publications, in
  all three frequencies, against a model written for the review. Values, ranges, workings, alerts, previews
  and which tables are held back agreed. No formula or row that a splice left unflagged depended on its factor.
- Upgrading in the middle of 175 of those, from each of six earlier builds and through all of them in turn.
  Publications, flags, tokens and keyed retries came through. Three earlier builds refused to start afterwards.
- Ending database connections during 2,400 keyed writes, with about 1,000 retries. Each was done once. A dump
  and restore. Revisions and relinks under a stream of other writes, and publishing among heavy readers.
- 5,000 series, 5,000 formulas and 200 drafts (a splice with 35,000 flags took 2 s), a chain of 1,500 formulas,
  and 600 releases that each revised 600 months. Series named `preview`, `lag` or `null`, and misspelt fields.

### Bugs
The series are annual. `a` has 2019 = 121 and 2020 = 125, `b` has 2020 = 100, and `c` has 2020 = 50.

1. **A splice leaves a wrong suggestion on a draft's flag from an earlier build.**
   - Input: on the build of 361440a (or 2a35aa7), add the formula `f` = `a * 2`, and a draft for 2019 to 2020
     with a row on `f` that has `alert_above` 240. The alert lists both years. Splice `a` to `b` as `j`, and its
     flag suggests 192. Review nothing, and upgrade. `PUT` the draft without the alert, and splice `j` to `c`.
   - Right: the flag loses its suggestion, since `f` is now 96.8 and 100, and the threshold would be 96. That's
     rule 14 of NOTES.md, which also says that it holds "even if the threshold has been edited out", and that
     such a flag "counts as being about every row".
   - Seen: the open flag still suggests 192. With the alert put back at that and the flags reviewed, the table
     was published with no period in its alert.
2. **Upgrading leaves a wrong suggestion on a formula's flag.**
   - Input: on the build of 361440a, add `f` = `a > 120`, and splice `a` to `b` as `j`. Its flag suggests 96.
     Review nothing, `PUT` the formula as `j > 0`, and splice `j` to `c`. Then upgrade.
   - Right: no suggestion, since 121 is now 48.4, and the threshold would be 48. Rule 14 has no exception for
     earlier builds, unlike rules 8, 12, 13 and 16, and the upgrade does withdraw others that were overtaken.
   - Seen: `GET /flags` still suggests 96.

### For the owner to decide
Each was seen, and follows from what README.md or NOTES.md says. The worst is first.

1. **A stated factor isn't compared with the overlap.** `persons` has 121000 and 125000 for 2019 and 2020, and
   `thousands` has 125 and 130 from 2020. Splice them with 1000, in mistake for 0.001. A draft that showed
   `thousands` gets no flag, and was published as 121000000, 125 and 130. Should such a factor be flagged?
2. **An overlap with both signs can give a wild factor.** A balance of 100 and -99, against the successor's 101
   and -91, gave a factor of 10, so an earlier 50 became 500.
3. **A relink can't always be undone by another.** With 3, 3 and 3 for 2019 to 2021, and a successor that has
   just 1 for 2019 and 1 for 2021, the factor is 1/3. After a relink to a stated 2, that overlap can't be chosen
   again, since it has a gap, and `"factor": "1/3"` is refused. That leaves a part of the overlap, or a decimal.

Smaller things:
- A misspelt query, such as `?vintag=1`, is ignored, so it gives today's figures. A misspelt field is refused.
- No route lists accounts, or gives the name behind the id in `made_by` or `reviewed_by`.
- The 12-month average of the growth of a sum of 30 monthly series, each spliced once, gets `too_large` for 30
  years, after 0.1 s. Five years can be read. The owner has settled that the limits on work stay.

## 2027-01-09, of b3c3dfb (withdrawals)

**No bug found.** These were tried on the built program, over HTTP:
- 260 random histories of loads, revisions, withdrawals, splices and relinks, against a model written for
  the review. Values, origins, factors, flags on factors, refusals and every earlier vintage agreed.
- Odd periods, numbers, formulas, JSON and queries. The routes as a stranger, a reader and an economist.
- Retries under a key on a second copy of the server, 64 loads at once, a splice racing two withdrawals, an
  old file and a new formula, and killing the server during a withdrawal. Nothing was lost or half done.
- Publishing tables at the edge of `too_large` (up to 42 MB) and reading them back, and a formula over 30
  series with 100,000 withdrawals each (8 s).

Upgrading from an earlier build wasn't tried.

### For the owner to decide
Each was seen, and follows from what README.md or NOTES.md says. The worst is first.

1. **A withdrawn figure stays in a factor, and can be published.** `old` has 121, 125, 1300 (a typing error)
   and 135 for 2019 to 2022, and `new` has 100, 104 and 108 from 2020. Splice them, and withdraw 2021 from
   `old`. The factor stays 0.2, so 2019 is 24.2, where the remaining figures give 96.8. A `stale_factor` flag
   holds the table back, but has no `multiply_by` to show how far off it is. Once it's reviewed, 24.2 is
   published. A relink over 2020 and 2022 is refused, so it takes one of those years, or a factor worked out
   by hand. The ticket asks both that no factor changes and that a withdrawn figure is behind no value. These
   are the two open questions in NOTES.md.
2. **A relink doesn't flag the formulas that it upsets.** `persons` has 121000 for 2019. Splice it with the
   stated factor 1 by mistake, which flags nothing, and relink with 0.001. There's one `relinked` flag, which
   names no formula. Once it's reviewed, `persons / 1000` is published as 0.121, and `persons > 100000` as 0.
   A splice with 0.001 would have flagged each. Should a relink?
3. **A suggestion ignores a relink of an earlier splice.** Splice with 0.8, and take the suggestion of 96 for
   `old > 120`. Then, in either order, relink to 0.4 and splice the joined series with 0.5. The open flag
   suggests 48, where 24 is right: the figure that was 121 is now 24.2. Only the `relinked` flag hints at
   this. Should such a suggestion be withheld, as it is when a threshold may be two scales behind?
4. **An open `stale_factor` flag keeps an outdated `multiply_by`.** Revise the successor's one overlap figure
   from 100 to 102, then to 110, and then withdraw it. The three open flags have 1.02, 1.1 and none. README.md
   says that it's "what a relink would do", but that was only so when each was raised.
5. **A month that a source retracts from the successor is filled without a flag,** if it's outside the
   recorded overlap. With a factor of 0.8, withdrawing 104 published 120, from the old series' 150. The
   ticket's case 6 asks for this, and the origin shows it.
6. **A splice can change a growth rate without a flag.** 1.1 and 1.1 were published as 1.004348 and 1.3
   afterwards, where the two series disagreed in their overlap. Nor can a splice to the wrong series be undone.
7. **`?vintage=N` doesn't give what a reader saw then,** once there's a later splice. `old * 2` at vintage N
   gave 242 for 2019, and 193.6 after a splice.

Smaller things:
- A batch of observations with both 5 and 6 for a new period is rightly refused, but with "2020 already has
  the value 5", though the series has none.
- A table of 24 monthly series, each spliced every year for 20 years, gets `too_large` for those 240 months.
  So does the weighted sum of 18 of them. The owner has settled that the limits on work stay.
- The last `PUT` wins, as the owner has also settled. One from an old copy undid a reviewed threshold, and
  the table was published with it.
