# Splicing economic series

An HTTP service on Postgres that joins an old statistical series to its replacement. It puts the old
one on the successor's scale, redirects the formulas and draft tables that read either, and flags the
fixed thresholds that assumed the old scale, the formulas and rows whose own scale moved, and the
formulas that read both series. Every value shows its source and conversion. Figures can be revised or
withdrawn, and splices relinked, and what came before can still be read.

## Running it

Build it with `stet release`, which writes the program to out/. It needs Postgres 14 or later, and
makes its own tables. Stop any earlier build when you upgrade. One from before there were withdrawals
or `doubtful_factor` flags can't read them. One from before there were vintages can't add observations any
more, and doesn't see revisions, withdrawals, relinks or their flags.

Upgrading takes away each open suggestion that a splice or a relink has made wrong, or may have, and raises
no flag. That's done once, before the server starts serving. With 300 splices and 39,000 flags it took 14 s.

| Setting | |
|-|-|
| `DATABASE_URL` | The Postgres database |
| `ADMIN_TOKEN` | The first admin's bearer token, of 16 bytes or more. To replace it, change this and restart |
| `HOST`, `PORT`, `HOSTS` | Where it listens (127.0.0.1:8080), and the names that it answers to |

With the server running, and `ADMIN_TOKEN` set in your shell:

```sh
api() { path=$1; shift; curl -s "127.0.0.1:${PORT:-8080}$path" -H "Authorization: Bearer $ADMIN_TOKEN" "$@"; echo; }

api /series --json '{"code": "cpi_2010", "title": "Prices", "unit": "2010=100", "frequency": "annual"}'
api /series --json '{"code": "cpi_2020", "title": "Prices", "unit": "2020=100", "frequency": "annual"}'
api /series/cpi_2010/observations --json '{"observations": [{"period": "2019", "value": 121}, {"period": "2020", "value": 125}]}'
api /series/cpi_2020/observations --json '{"observations": [{"period": "2020", "value": 100}, {"period": "2021", "value": 104}]}'
api /formulas --json '{"code": "dear", "title": "High prices", "unit": "1 or 0", "expression": "cpi_2010 > 122"}'
api /drafts --json '{"title": "Bulletin", "periods": {"from": "2019", "to": "2021"},
  "rows": [{"label": "Prices", "series": "cpi_2020", "alert_above": 103}, {"label": "Dear", "series": "dear"}]}'

# The factor is 0.8. The formula becomes cpi > 122, and flag 1 suggests 97.6.
api /splices --json '{"old": "cpi_2010", "successor": "cpi_2020", "code": "cpi", "title": "Prices"}'
# 2019 is 96.8, from 121 in cpi_2010.
api /series/cpi/values

api /formulas/dear -X PUT --json '{"title": "High prices", "unit": "1 or 0", "expression": "cpi > 97.6"}'
api /flags/1/review --json '{"note": "Moved to the 2020 base."}'
api /drafts/1/publish -X POST
api /publications/1

# This is vintage 3. The factor stays at 0.8, and flag 2 says that it's stale.
api /series/cpi_2020/revisions --json '{"reason": "Final figures.", "observations": [{"period": "2020", "value": 102}]}'
# The factor is now 0.816, and flag 3 asks for a check of the 97.6.
api /splices/cpi/relink --json '{"reason": "Follows the final figures."}'
# 2019 was still 96.8.
api '/series/cpi/values?vintage=3'
# From now on, cpi has no 2019.
api /series/cpi_2010/revisions --json '{"reason": "Retracted by the source.", "withdraw": ["2019"]}'
```

## Routes

The roles are `reader`, `economist` and `admin`, and each may do what those before it may.

| Who | Route | |
|-|-|-|
| anyone | `GET /publications`, `/publications/:id`, `/healthz` | Published tables, with their workings |
| reader | `GET /series`, `/series/:code` | Original series, joined series and formulas |
| reader | `GET /series/:code/values?from=&to=&vintage=` | `values`, `workings` and `open_flags` |
| reader | `GET /series/:code/vintages` | That series' own loads and revisions, or its relinks, oldest first |
| reader | `GET /splices/:code` | The factor of a joined series, and the overlap that gave it |
| economist | `POST /series`, `/series/:code/observations` | Frequencies are `annual`, `quarterly` and `monthly` |
| economist | `POST /series/:code/revisions` | Takes a `reason`, with `observations`, `withdraw` or both. Counts `added`, `revised` and `withdrawn` |
| economist | `POST /splices`, `/splices/preview` | A preview saves nothing, so its flags' ids lead nowhere |
| economist | `POST /splices/:code/relink` | Takes a `reason`, and optionally an `overlap` or a `factor` |
| economist | `POST /formulas`, `PUT /formulas/:code` | |
| economist | `POST`, `GET /drafts`; `GET`, `PUT`, `DELETE /drafts/:id` | A row may have `alert_above` and `alert_below` |
| economist | `GET /drafts/:id/table`, `/drafts/:id/flags` | The draft filled in, and the flags that hold it back |
| economist | `POST /drafts/:id/publish` | Copies the table as it stands. The draft stays |
| economist | `GET /flags?open=&splice=`, `POST /flags/:id/review` | |
| admin | `POST /accounts`, `/accounts/:id/token` | The first takes a `name` and a `role`. The second ends that account's last token, and is refused for the first admin |

Lists take `limit` and `after`, which is the last page's `next`. A write can be retried under an
`Idempotency-Key` header. A refusal has an `error`, and usually a `code` such as `overlap_missing`.

- **Periods** are written `2024`, `2024-Q3` or `2024-07`.
- **Numbers** are sent as decimals, with or without quotes, and come back in quotes. Arithmetic is
  exact: `value` is rounded to six places, and `exact` may be a fraction, such as `200/3`.
- **The factor** is the successor's total over the old series' total, in the periods that both have.
  To choose the periods, add `"overlap": {"from": "2020", "to": "2021"}`, and both series must have
  all of them. For a known change of units, add `"factor": 0.001`, which needs no overlap.
- **A revision** is a whole release. New periods are added, equal figures skipped and different ones
  revised. Everything then uses the latest figure. Its `origin` adds its `vintage` and `first_value`.
- **`withdraw`** lists periods to take out, and skips any that has no figure. Each is then missing like any
  other, so a successor's is filled by the old series. A batch of observations that has one is refused with
  `observation_withdrawn`. Only a revision gives it a figure again, which counts as `added`, and whose
  `origin` has that `vintage` and the period's `first_value`.
- **A relink** works the factor out again on today's figures, over the recorded overlap unless you give
  an `overlap` or a `factor`. Its conversions show its `vintage`. It changes no code, formula or draft.
- **A vintage** numbers each relink, and each request that adds, revises or withdraws a figure. The reply has
  it, and the `flags` raised. Observations from before there were vintages are vintage 0. `?vintage=N` leaves
  out every figure, withdrawal and relink after N, but uses today's formulas, splices and flags. A listed
  vintage's `changes` have `period`, `from` unless added, and `to` unless withdrawn. A relink's one change is
  `from` and `to` a factor.
  A page of vintages ends early once it has 50,000 changes, so follow `next`.
- **Formulas** have `+ - * /`, `min(a, b)`, `max(a, b)`, `lag(series, periods)`, and `< <= > >=`, which
  give 1 or 0.
- **A value's `origin`** is an observation and the factors applied to it, or else a formula and its
  inputs. `workings` has those inputs, and theirs, back to the observations.
- **Flags** follow the scale through any chain of formulas. `cpi > 120` and `wages / cpi < 4` are
  flagged, but `cpi / lag(cpi, 12) > 1.03` isn't, since the factor cancels. Adding or comparing two
  quantities whose scales moved differently is flagged as `mixed_scales`. A table can't be published
  while a flag is open on its draft, or on any formula or factor that it depends on, whatever its periods.
- **A `stale_factor` flag** is raised when a request changes a splice's totals over its recorded overlap,
  even through earlier splices, and they then don't give its factor. `multiply_by` is what a relink would
  do to the factor, and there's none if that would be refused. Review the flag to keep the factor. Or
  relink, which reviews it with your reason as the note. A stated factor is never stale.
  A withdrawal that leaves either series without a period of that overlap raises the flag too, with no
  `multiply_by`. To get the withdrawn figure out of the factor, relink with an `overlap` or a `factor`.
- **A `doubtful_factor` flag** is raised when a splice or a relink states a factor that the figures don't
  bear out. The factor that all the shared periods give is divided by the stated one, and that's
  `multiply_by`. It's flagged if that's under 0.9 or over 1.1, and with no `multiply_by` if the totals are too
  large to work out. The request is still accepted. Review the flag to keep the factor. Or relink, which
  reviews it with your reason as the note. There's no flag if no period is shared, or if the totals give no
  positive factor, or if figures change later, so check such a factor yourself.
- **A `relinked` flag** is raised when a relink changes the factor. It asks for a check of any threshold
  or number that was set from the last factor, such as a suggestion that you took. `multiply_by` is the
  new factor over the last. Correct what needs it, and review the flag either way. While it's open, no
  formula or draft row that depends on the splice has a `suggested`: new flags get none, and open ones lose
  theirs for good. A draft's other rows keep theirs. These three flags have the joined series' code as
  `splice` and `place`.
- **A relink away from one** also raises the `threshold`, `mixed_scales` and `rescaled` flags that a splice by
  the new factor would. All that now depends on the joined series, even through later splices, counts as
  having read the old one. These flags belong to the relinked splice, and have no `suggested`, since some
  numbers may already suit the successor. Other relinks raise none of them.
- **A `both_sides` flag** is raised once on each formula that depends on both series, directly or
  through other formulas, besides any other flags and even if the factor is one. It asks for a check:
  the formula now reads the joined series in place of each, so see whether it compared the two. The old
  series' growth less the successor's becomes 0, for example. Correct the formula or take it out of its
  tables if it needs that, and review the flag either way. Its `place` is the whole formula as it was
  before the splice, and it has no `threshold`, `multiply_by` or `suggested`.
- **A splice's other flags are only about scale.** Where the two series overlap, the successor's figures replace
  the old ones, so a growth rate can change with no flag.
- **A `rescaled` flag** is raised once on each of a splice's `rescaled_formulas`, besides any other
  flags. It asks for a check, and the formula may turn out to be right: the service can't know whether
  its numbers and its unit still suit. `persons / 1000` is wrong once the series is in thousands, while
  `wages / cpi * 100` may be just what you want on the new base. Correct the formula if it needs that,
  and review the flag either way. Its `place` is the whole formula as it was before the splice, and
  `multiply_by` is what the splice did to its scale, if that's a plain multiple. It has no `threshold`
  or `suggested`. If you put a formula back on its old scale, the suggestions for thresholds that read
  it no longer apply.
- **A draft gets a `rescaled` flag** for each row that showed the old series itself, besides its alerts'
  flags, unless the factor is one. It asks for a check, since the service can't read labels: see whether
  the row's label, such as "CPI (2010=100)", still names the right base and unit. Edit it if it needs
  that, and review the flag either way. Its `place` is like `row 1, CPI (2010=100)`, and `multiply_by` is
  the factor. It has no `threshold` or `suggested`.
- **`suggested`** is `threshold` times `multiply_by`, to 12 places, or as many more as keep 12
  significant digits. It's rounded so that a figure that was exactly at the threshold keeps its answer:
  up for `alert_above`, `x > t` and `x <= t`, and down for `alert_below`, `x < t` and `x >= t`. `t < x`
  counts as `x > t`, and so on. In a sum, a difference, a `min` or a `max` it's rounded to the nearest.
  There's none if it would have over 40 digits, and so couldn't be sent back.
- **A formula that's flagged again before it's reviewed** has no suggestions, since its thresholds may be
  two scales behind. The new flags get none, and the open ones lose theirs for good, but keep everything
  else. In a draft, that's only between flags about the same series or formula, under whatever code
  splices have since given it. So rebasing a table's components in turn leaves each its suggestion.
  Reviewed flags don't change.

## What's proved, and what isn't

### Proved, for every input
These start from what was read from the database, and end at what's sent to it. The next section says
what that leaves out.

- **Arithmetic.** Adding, subtracting, multiplying, dividing and comparing are exact. An alert lists
  just the periods whose exact value is strictly past it.
- **The factor** of a splice or a relink. Once the two series' values have been read, it's refused just
  when the frequencies differ, a needed overlap is missing, or it isn't positive. An overlap's totals are the
  sums of its periods, each counted once, and the factor takes the old total exactly to the successor's.
- **What a reader is shown,** for a series at any vintage or in a table:
  - A joined series has the successor's value wherever that has one, and otherwise the old series' with
    the splice's conversion added. It has no other periods.
  - A value's origin shows the figure that was read for its source and period. That figure times the
    listed factors is exactly the value, after any number of splices.
  - All of its figures and factors were asked for at the reader's vintage, or for a table at the latest.
  - A formula has exactly the value of its expression, and none where an input is missing or it divides
    by zero. Its listed inputs are the ones that it read.
  - No period of the range that has a value is left out. They're in order, and none is there twice.
- **A range** asks for observations far enough back, through any chain of lags and splices, to have the
  same values and sources as the whole series.
- **A withdrawn figure** is left out of its series, and nothing is saved from a batch of observations that
  has its period. Saving the withdrawal and finding it again are only tested. The figure does stay behind
  any factor that it had already gone into, until a relink.
- **Redirecting a formula** leaves neither series in it, and changes nothing else. That a splice
  redirects every formula and draft is tested, and checked by the database.
- **A splice raises `both_sides`,** whatever the factor, on each formula that was found to depend on both
  series.
- **What else a splice flags,** among the formulas and draft rows that were found to depend on the old
  series, unless the factor is one:
  - It flags each formula whose scale moves or that mixes scales, each draft with a row that shows the old
    series, and each threshold or alert other than zero that meets a moved scale. `multiply_by` is the
    right power of the factor.
  - No formula is flagged for any other reason. A formula keeps its scale if it reads nothing that moved.
    So does a series over its own lag, if the series moves by a plain multiple.
  - A formula with no threshold or mixed scales to flag moves by just the power of the factor that was
    worked out for it, if its inputs move by powers too. If such a formula keeps its scale, the factor
    doesn't change its value. The successor's own figures still can.
  - A comparison keeps its answer if its threshold is multiplied exactly as its quantity was.
  - A suggestion isn't zero. For a comparison or an alert, it keeps the answer for a figure that was exactly
    at the threshold, and has been rescaled by this splice alone.
  - All of these, and `both_sides`, are found before the redirects, and sent to the database as flags.
- **When a splice is checked for a stale factor,** it's flagged unless its totals are known to be unchanged,
  or to give its factor. Totals with a gap in the overlap give no factor, so a whole overlap that gets a
  gap is flagged. `multiply_by` takes the factor exactly to the one that the totals then give, if they give
  any. Which splices are checked, and the totals that they're checked on, are only tested.
- **A relink** passes on the factor that was worked out, to be saved. If that differs from the last, it
  raises a `relinked` flag, whose `multiply_by` takes the last factor exactly to the new one. If the last was
  one, it also sends the database what a splice flags for scale, among the formulas and rows that were found
  to depend on the joined series. Finding those, and leaving them no suggestion, are only tested.
- **A stated factor** is checked by each splice and relink. If any shared periods were found, it's flagged just
  when their totals aren't known, or have one sign and the successor's is more than a tenth away from the
  factor times the old one. `multiply_by` takes the stated factor exactly to the one that they give. Finding
  the shared periods and their totals, and saving that a factor was stated, are only tested.
- **Publishing** saves a draft's table only after asking for the open flags on that draft and on all
  that was found behind its rows, and getting none.

### Where the proofs stop
- They don't see what a SQL statement reads or writes. So it's only tested that the right observations,
  factors, formulas, draft rows and flags are found and saved. That includes finding a flag on a factor
  behind a table, and that a vintage gives the figures and factors of its time.
- They don't cover what a revision adds, skips, revises and withdraws. It's also only tested that a revised
  figure is read with its latest value, and with the right `vintage` and `first_value`.
- It's only tested that a factor is worked out from the right series' values, and by the `overlap` or
  `factor` that the request gave.
- The proofs of ranges and flags take it that each series is listed after those that it reads. That
  order is only tested.
- They cover exact values, and not text: rounding a value, printing a number, reading and printing a
  formula, a flag's `place`, and JSON.
- They don't cover how close a suggestion is, or when one is given, withheld or withdrawn. A suggestion
  takes it that the threshold was right, so correct that before you review an earlier flag or a relink.
  Editing a formula doesn't, by itself, withdraw the suggestions for thresholds that read it, so that can
  leave one wrong too.
- They don't count flags. So it's only tested that a formula has just one `rescaled` or `both_sides`, and
  that each of a draft's rows, and each of two equal thresholds, gets a flag and a suggestion of its own.
- How a value moves is proved for one formula at a time. That a whole chain is published unchanged or
  held back is only tested.
- They don't show that a valid request is accepted. The tests do, within the limits in NOTES.md.

### Checked at run time
- By the database, on every write: no observation, revision, withdrawal, vintage, splice, relink or
  published table is changed or deleted, and no formula's recorded inputs, and no draft's rows, include a
  series that has been spliced. No token is stored for the first admin.
- On every call: that reducing a fraction keeps its value, and that a series is worked out once, after
  its inputs.

### Only tested
Besides the limits above:
- By generated splices, formulas, revisions, withdrawals and relinks, against a plain model: factors,
  ranges, values and origins at every vintage, the flags on factors, and that `workings` has every input
  (src/values.tests).
- By generated formulas and alerts, over two splices with or without a review between them: that taking
  the suggestions restores the old answers if every threshold's flag has one, and that nothing changes
  and is published unreviewed (src/thresholds.tests, src/impact.tests). The series in those tests differ
  only in scale.
- By generated formulas and drafts: that just the formulas that depend on both series, and the rows that
  show the old one, are flagged for that and held back. That a relink away from one raises the flags that a
  splice would, and that nothing it moves is published unreviewed (src/impact.tests).
- By generated thresholds and factors: that a suggestion has its 12 places or digits, and can be sent
  back. By generated runs of splices, relinks, previews, edits and reviews: that no open flag offers a wrong
  threshold, and that each component of a table keeps its own suggestion (src/suggestions.tests).
- By generated histories, with flags as earlier builds saved them: that a splice, a relink or an upgrade takes
  away a wrong suggestion, and leaves one that's plainly right (src/upgrade.tests).
- By generated cases: that only an account's latest token works, and that a formula of the greatest
  length can be sent back as it's shown, before a splice and after it.
- By examples: that a factor of one flags no scale, reviews, roles, requests that race, that a splice, a
  revision, a withdrawal or a relink is done whole or not at all under faults, that a refused request
  withdraws nothing, lists of vintages, what earlier builds saved, and the largest inputs.
