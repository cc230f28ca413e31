# Splicing economic series

A statistical series, such as a price index, is replaced from time to time by one with another base year
or unit. This HTTP service lets an economist join the old series to its successor, which is called a
*splice*. The service puts the old figures on the new scale, and points the formulas and draft tables that
read either series at the joined one. It flags whatever may have assumed the old scale, and won't publish
a table until someone has reviewed those flags. Every value shows its source and its conversion.

## A first splice

You need Stet, curl, and Postgres 14 or later. The example needs an empty database, since it uses fixed
codes and ids. Start the server from this folder:

```sh
ADMIN_TOKEN=[REDACTED] stet run
```

Unless you set `DATABASE_URL`, that starts a Postgres of its own, which is empty the first time. It prints
the folder that has the data, which you can remove to start again. Then run this in another shell:

```sh
api() { route=$1; shift; curl -s "127.0.0.1:8080$route" -H "Authorization: Bearer [REDACTED]" "$@"; echo; }

# Add two price indexes that overlap in 2020.
api /series --json '{"code": "cpi_2010", "title": "Prices", "unit": "2010=100", "frequency": "annual"}'
api /series --json '{"code": "cpi_2020", "title": "Prices", "unit": "2020=100", "frequency": "annual"}'
api /series/cpi_2010/observations --json '{"observations": [{"period": "2019", "value": 121}, {"period": "2020", "value": 125}]}'
api /series/cpi_2020/observations --json '{"observations": [{"period": "2020", "value": 100}, {"period": "2021", "value": 104}]}'

# Add a formula that has a threshold on the old scale, and a draft table that shows it.
api /formulas --json '{"code": "dear", "title": "High prices", "unit": "1 or 0", "expression": "cpi_2010 > 122"}'
api /drafts --json '{"title": "Bulletin", "periods": {"from": "2019", "to": "2021"},
  "rows": [{"label": "Prices", "series": "cpi_2020"}, {"label": "Dear", "series": "dear"}]}'

# Splice them. The factor is 100 / 125, or 0.8. The formula becomes cpi > 122, and flag 1 suggests 97.6.
api /splices --json '{"old": "cpi_2010", "successor": "cpi_2020", "code": "cpi", "title": "Prices"}'

# The joined series has 96.8, 100 and 104. The 96.8 shows that it came from 121 in cpi_2010.
api /series/cpi/values

# Publishing is refused with open_flags, until you've corrected the threshold and reviewed its flag.
api /drafts/1/publish -X POST
api /formulas/dear -X PUT --json '{"title": "High prices", "unit": "1 or 0", "expression": "cpi > 97.6"}'
api /flags/1/review --json '{"note": "Moved to the 2020 base."}'
api /drafts/1/publish -X POST
api /publications/1
```

## Series, splices and tables

A series is `annual`, `quarterly` or `monthly`, and its periods are written `2024`, `2024-Q3` or `2024-07`.
You send numbers as decimals, with or without quotes, and they come back in quotes. Arithmetic is exact:
a `value` is rounded to six places, and its `exact` may be a fraction, such as `200/3`.

A splice makes a new series, in the successor's unit. It has the successor's figures, and fills every other
period with the old series' figure times the *factor*. That's the successor's total over the old series'
total, in the periods that both have. To choose the periods, add `"overlap": {"from": "2020", "to": "2021"}`,
and both series must have all of them. For a known change of units, state `"factor": 0.001`, which needs
no overlap. A splice can't be undone, so you may want to preview it first.

A formula can use `+ - * /`, `min(a, b)`, `max(a, b)` and `lag(series, periods)`. It can also use
`< <= > >=`, which give 1 or 0. A draft's row shows a series or a formula, and its `alert_above` and
`alert_below` list the periods that are strictly past those thresholds. Publishing copies the table as it
stands, and the draft stays.

A value's `origin` is an observation and the factors applied to it, or else a formula and its inputs.
The reply's `workings` has those inputs, and theirs, back to the observations.

## Changing figures and factors

A *revision* is a new release of a series. It adds new periods, skips equal figures and revises different
ones, and its `withdraw` lists periods to take out. Everything then uses the latest figures, except that no
factor moves. A withdrawn period is missing like any other, until a revision gives it a figure again.

A *relink* gives a splice a new factor, and changes no formula or draft. It uses today's figures over the
recorded overlap, unless you give an `overlap` or a `factor`.

Each relink, and each request that adds, revises or withdraws a figure, gets a number called its *vintage*.
Reading with `?vintage=N` leaves out every figure, withdrawal and relink after N, but uses today's
formulas, splices and flags. This goes on from the first example:

```sh
# This is vintage 3. The factor stays at 0.8, and flag 2 says that it's stale.
api /series/cpi_2020/revisions --json '{"reason": "Final figures.", "observations": [{"period": "2020", "value": 102}]}'

# The factor becomes 0.816, and flag 3 asks for a check of the 97.6.
api /splices/cpi/relink --json '{"reason": "Follows the final figures."}'

# At vintage 3, 2019 was still 96.8.
api '/series/cpi/values?vintage=3'
```

## Flags

The service never rewrites a number, a unit or a label. It raises a flag, and an economist corrects what
needs it and then reviews the flag, even if nothing was wrong. Editing doesn't close a flag. A table can't
be published while a flag is open on its draft, or on any formula or factor that it depends on.

| Kind | When it's raised | What to do |
|-|-|-|
| `threshold` | A splice moves the scale of something that's compared with a fixed number other than zero, as in `cpi > 120` or a row's alert. A sum, a difference, a `min` and a `max` count too. | Put the number on the new scale. The flag may suggest one. |
| `mixed_scales` | A formula adds or compares two quantities whose scales a splice moved differently. | Put the two on one scale. |
| `rescaled` | A splice moves a formula's own scale, or that of a row that showed the old series. | Check the formula's numbers and unit, or the row's label. For example, `persons / 1000` is wrong once the series is in thousands. |
| `both_sides` | A formula depends on both series of a splice, whatever the factor. | See whether it compared the two, since it now reads the joined series for each. |
| `stale_factor` | A request changes a splice's totals over its recorded overlap, so that they don't give its factor, or it leaves a gap there. A stated factor is never stale. | Relink, or review the flag to keep the factor. If there's a gap, the relink needs an `overlap` or a `factor`. |
| `doubtful_factor` | A splice or a relink states a factor, and the shared periods give one that's under 0.9 or over 1.1 times that. | Relink, or review the flag to keep the factor. |
| `relinked` | A relink changes the factor. | Check any number that was set from the last factor, such as a suggestion that you took. |

The first three kinds are about scale, which is followed through any chain of formulas. So `wages / cpi < 4`
is flagged, but `cpi / lag(cpi, 12) > 1.03` isn't, since the factor cancels. A splice with a factor of one
raises none of them. If it's later relinked away from one, they're raised then, as if all that now depends on
the joined series had read the old one. Any relink reviews its splice's open `stale_factor` and
`doubtful_factor` flags, with your reason as their note.

A flag's `place` says what it's about, and its `multiply_by` says how far that moved, if it's by a plain
multiple. On a `relinked` flag, that's the new factor over the last. On a `doubtful_factor` flag, it's the shared
periods' factor over the stated one. On a `stale_factor` flag, it's what a relink would have done to the
factor when the flag was raised, so it doesn't follow later revisions. There's none if that relink would
have been refused.

Two things aren't flagged, so check them yourself. The successor's figures replace the old ones where they
overlap, which can change a growth rate. And a stated factor isn't doubted if no period is shared, if the
totals give no positive factor, or if figures change later.

## Suggestions

A `threshold` flag's `suggested` is its `threshold` times its `multiply_by`. It has 12 places, or as many
more as keep 12 significant digits. For a comparison or an alert, it's rounded so that a figure that was
exactly at the threshold keeps its answer: up for `x > t`, `x <= t` and `alert_above`, and down for
`x < t`, `x >= t` and `alert_below`. Otherwise it's rounded to the nearest. There's none if the scale moved
by no plain multiple, or if it would have over 40 digits.

A suggestion allows for just one splice. So a new flag gets none, and an open flag loses its own for good,
in these cases. A reviewed flag never changes.

- **A formula is flagged again before it's reviewed,** by flags of any kind. In a draft, that only counts
  between flags about the same series or formula, under whatever code splices have since given it. So
  rebasing a table's components in turn leaves each its suggestion.
- **A later splice or relink moves the quantity that the threshold met,** or the joined series of the flag's
  own splice. That holds even if the threshold has been edited out meanwhile.
- **The formula or the row depends on a splice whose `relinked` flag is open,** even if it only comes to
  by an edit or a later splice. So the flags from a relink away from one have no suggestions.

A suggestion takes it that the threshold was right, so correct that before you review an earlier flag.

Editing a formula doesn't, by itself, withdraw the suggestions for thresholds that read it. So if you put a
formula back on its old scale, those suggestions are wrong, and are still offered. The same goes if you edit
`wages` out of `wages / cpi`, splice `wages`, and then put it back. Work such thresholds out yourself.

## Routes

The roles are `reader`, `economist` and `admin`, and each may do what those before it may.

| Who | Route | What it does |
|-|-|-|
| anyone | `GET /publications`, `/publications/:id`, `/healthz` | Shows published tables, with their workings |
| reader | `GET /series`, `/series/:code` | Shows original series, joined series and formulas |
| reader | `GET /series/:code/values?from=&to=&vintage=` | Shows `values`, `workings` and `open_flags` |
| reader | `GET /series/:code/vintages` | Lists that series' own loads and revisions, or its relinks, oldest first |
| reader | `GET /splices/:code` | Shows a joined series' factor, and the overlap that gave it |
| economist | `POST /series`, `/series/:code/observations` | Adds a series, or new figures |
| economist | `POST /series/:code/revisions` | Takes a `reason`, with `observations`, `withdraw` or both |
| economist | `POST /splices`, `/splices/preview` | Splices. A preview saves nothing, so its flags' ids lead nowhere |
| economist | `POST /splices/:code/relink` | Takes a `reason`, and optionally an `overlap` or a `factor` |
| economist | `POST /formulas`, `PUT /formulas/:code` | Adds or edits a formula |
| economist | `POST`, `GET /drafts`; `GET`, `PUT`, `DELETE /drafts/:id` | Adds, shows, edits or deletes drafts |
| economist | `GET /drafts/:id/table`, `/drafts/:id/flags` | Shows the draft filled in, or the flags that hold it back |
| economist | `POST /drafts/:id/publish` | Publishes a draft |
| economist | `GET /flags?open=&splice=`, `POST /flags/:id/review` | Lists flags, or reviews one with a `note` |
| admin | `POST /accounts` | Adds an account, with a `name` and a `role` |
| admin | `POST /accounts/:id/token` | Gives an account a token, and ends its last. It's refused for the first admin |

Lists take `limit` and `after`, which is the last page's `next`. A write can be retried under an
`Idempotency-Key` header. A refusal has an `error`, and usually a `code` such as `overlap_missing`.
NOTES.md has the finer rules, and the limits on size.

## Deploying and upgrading

`stet release` writes the program to out/. It makes its own tables, and reads these settings.

| Setting | What it is |
|-|-|
| `DATABASE_URL` | The Postgres database |
| `ADMIN_TOKEN` | The first admin's bearer token, of 16 bytes or more. To replace it, change this and restart |
| `HOST`, `PORT`, `HOSTS` | Where it listens (127.0.0.1:8080), and the names that it answers to |

Stop any earlier build when you upgrade. One from before there were withdrawals or `doubtful_factor` flags
can't read them. One from before there were vintages can't add observations any more, and doesn't see
revisions, withdrawals, relinks or their flags. Its observations become vintage 0.

Upgrading raises no flag. It takes away each open suggestion that a splice or a relink has made wrong, or
may have. That's done once, before the server starts serving. With 300 splices and 39,000 flags it took 14 s.

## What's proved, and what's only tested

`stet prove` checks the proofs, which hold for every input, and `stet test --scripts` runs the tests.
A proof starts from what was read from the database, and ends at what's sent to it. So **it's only tested
that the SQL finds and saves the right rows,** that a vintage gives the figures and factors of its time, and
that each series is listed after those that it reads.

These are proved:

- **Arithmetic is exact,** and an alert lists just the periods whose exact value is strictly past it.
- **A factor** takes the old total exactly to the successor's, and those are the sums over the overlap.
  It's refused just when the frequencies differ, a needed overlap is missing, or it isn't positive. That it's
  given the right series, and the request's `overlap` or `factor`, is only tested.
- **A joined series** has the successor's value wherever that has one, and otherwise the old series' value
  converted. It has no other periods. The figure in a value's origin, times the listed factors, is exactly
  the value, after any number of splices.
- **A formula** has exactly the value of its expression, and none where an input is missing or it divides by
  zero. Its listed inputs are the ones that it read.
- **A range** has each period that has a value, once and in order, with the same values and sources as the
  whole series. All of its figures and factors are asked for at the reader's vintage.
- **A withdrawn figure** is left out of its series, and nothing is saved from a batch of observations that
  has its period. What a revision adds, skips, revises and withdraws is only tested, and so is how a revised
  figure is read.
- **Redirecting a formula** leaves neither series in it, and changes nothing else. That a splice redirects
  every formula and draft is tested, and checked by the database.
- **A splice raises the first four kinds of flag** as the table above says, on the formulas and rows that
  were found to depend on its series, and flags no formula for another reason. The multiple is the right
  power of the factor. A relink away from one raises the first three in the same way. The proof doesn't
  count flags, so it's only tested that each row, and each of two equal thresholds, gets just one of its own.
- **A formula with no threshold or mixed scales to flag** moves by just the power of the factor that was worked
  out for it, if its inputs move by powers too. So the factor doesn't change one that keeps its scale. That a
  whole chain of formulas is published unchanged or held back is only tested.
- **A suggestion** isn't zero. For a comparison or an alert, it keeps the answer for a figure that was exactly
  at the threshold, and has been rescaled by this splice alone. How close it is, and when it's given, withheld
  or withdrawn, are only tested.
- **A factor is flagged** as stale or doubtful just when the table says, or when its totals are too large to
  work out, and its `multiply_by` is exact. Which splices are checked, and on which periods and totals, is
  only tested. A relink that changes a factor always raises `relinked`, with the exact multiple.
- **Publishing** saves a table only after asking for the open flags on its draft and on all that was found
  behind its rows, and getting none.

These are checked as the program runs:

- The database refuses to change or delete an observation, a revision, a withdrawal, a vintage, a splice, a
  relink or a published table. It also refuses to leave a draft's row or a formula's recorded input on a
  series that has been spliced, or to store a token for the first admin.
- Every call checks that reducing a fraction keeps its value, and that a series is worked out once, after its
  inputs.

All the rest is only tested. That includes roles and tokens, reading and printing numbers, formulas and JSON,
upgrading, and that a valid request is accepted. Generated histories of splices, edits, revisions and relinks
are compared with plain models, for values, origins, flags and suggestions. Other tests race requests against
each other, check that a splice, a revision or a relink is done whole or not at all under faults, and send the
largest inputs to the built program.
