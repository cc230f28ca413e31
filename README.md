# Splicing economic series

An HTTP service on Postgres that joins an old statistical series to its replacement. It puts the old
one on the successor's scale, redirects the formulas and draft tables that read either, and flags the
fixed thresholds that assumed the old scale, and the formulas whose own scale moved. Every value shows
its source and conversion.

## Running it

Build it with `stet release`, which writes the program to out/. It needs Postgres 14 or later, and
makes its own tables.

| Setting | |
|-|-|
| `DATABASE_URL` | The Postgres database |
| `ADMIN_TOKEN` | The first admin's bearer token, of 16 bytes or more |
| `HOST`, `PORT`, `HOSTS` | Where it listens (127.0.0.1:8080), and the names that it answers to |

With the server running, and `ADMIN_TOKEN` set in your shell:

```sh
api() { path=$1; shift; curl -s "127.0.0.1:${PORT:-8080}$path" -H "Authorization: Bearer $ADMIN_TOKEN" "$@"; echo; }

api /series --json '{"code": "cpi_2010", "title": "Prices", "unit": "2010=100", "frequency": "annual"}'
api /series --json '{"code": "cpi_2020", "title": "Prices", "unit": "2020=100", "frequency": "annual"}'
api /series/cpi_2010/observations --json '{"observations": [{"period": "2019", "value": 121}, {"period": "2020", "value": 125}]}'
api /series/cpi_2020/observations --json '{"observations": [{"period": "2020", "value": 100}, {"period": "2021", "value": 104}]}'
api /formulas --json '{"code": "dear", "title": "High prices", "unit": "1 or 0", "expression": "cpi_2010 > 122"}'
api /drafts --json '{"title": "Bulletin", "periods": {"from": "2019", "to": "2021"},
  "rows": [{"label": "Prices", "series": "cpi_2020", "alert_above": 103}, {"label": "Dear", "series": "dear"}]}'

# The factor is 0.8. The formula becomes cpi > 122, and flag 1 suggests 97.6.
api /splices --json '{"old": "cpi_2010", "successor": "cpi_2020", "code": "cpi", "title": "Prices"}'
# 2019 is 96.8, from 121 in cpi_2010.
api /series/cpi/values

api /formulas/dear -X PUT --json '{"title": "High prices", "unit": "1 or 0", "expression": "cpi > 97.6"}'
api /flags/1/review --json '{"note": "Moved to the 2020 base."}'
api /drafts/1/publish -X POST
api /publications/1
```

## Routes

The roles are `reader`, `economist` and `admin`, and each may do what those before it may.

| Who | Route | |
|-|-|-|
| anyone | `GET /publications`, `/publications/:id`, `/healthz` | Published tables, with their workings |
| reader | `GET /series`, `/series/:code` | Original series, joined series and formulas |
| reader | `GET /series/:code/values?from=&to=` | `values`, `workings` and `open_flags` |
| reader | `GET /splices/:code` | The factor of a joined series, and the overlap that gave it |
| economist | `POST /series`, `/series/:code/observations` | Frequencies are `annual`, `quarterly` and `monthly` |
| economist | `POST /splices`, `/splices/preview` | A preview saves nothing, so its flags' ids lead nowhere |
| economist | `POST /formulas`, `PUT /formulas/:code` | |
| economist | `POST`, `GET /drafts`; `GET`, `PUT`, `DELETE /drafts/:id` | A row may have `alert_above` and `alert_below` |
| economist | `GET /drafts/:id/table`, `/drafts/:id/flags` | The draft filled in, and the flags that hold it back |
| economist | `POST /drafts/:id/publish` | Copies the table as it stands. The draft stays |
| economist | `GET /flags?open=&splice=`, `POST /flags/:id/review` | |
| admin | `POST /accounts`, `/accounts/:id/token` | The first takes a `name` and a `role` |

Lists take `limit` and `after`, which is the last page's `next`. A write can be retried under an
`Idempotency-Key` header. A refusal has an `error`, and usually a `code` such as `overlap_missing`.

- **Periods** are written `2024`, `2024-Q3` or `2024-07`.
- **Numbers** are sent as decimals, with or without quotes, and come back in quotes. Arithmetic is
  exact: `value` is rounded to six places, and `exact` may be a fraction, such as `200/3`.
- **The factor** is the successor's total over the old series' total, in the periods that both have.
  To choose the periods, add `"overlap": {"from": "2020", "to": "2021"}`, and both series must have
  all of them. For a known change of units, add `"factor": 0.001`, which needs no overlap.
- **Formulas** have `+ - * /`, `min(a, b)`, `max(a, b)`, `lag(series, periods)`, and `< <= > >=`, which
  give 1 or 0.
- **A value's `origin`** is an observation and the factors applied to it, or else a formula and its
  inputs. `workings` has those inputs, and theirs, back to the observations.
- **Flags** follow the scale through any chain of formulas. `cpi > 120` and `wages / cpi < 4` are
  flagged, but `cpi / lag(cpi, 12) > 1.03` isn't, since the factor cancels. Adding or comparing two
  quantities whose scales moved differently is flagged as `mixed_scales`. A table can't be published
  while a flag is open on its draft, or on any formula that it depends on.
- **A `rescaled` flag** is raised once on each of a splice's `rescaled_formulas`, besides any other
  flags. It asks for a check, and the formula may turn out to be right: the service can't know whether
  its numbers and its unit still suit. `persons / 1000` is wrong once the series is in thousands, while
  `wages / cpi * 100` may be just what you want on the new base. Correct the formula if it needs that,
  and review the flag either way. Its `place` is the whole formula as it was before the splice, and
  `multiply_by` is what the splice did to its scale, if that's a plain multiple. It has no `threshold`
  or `suggested`. If you put a formula back on its old scale, the suggestions for thresholds that read
  it no longer apply.

## What's proved, and what isn't

Proved, for every input:
- Joining keeps each period of either series and adds none. The successor's value wins, unchanged, and
  the old series fills the rest with the conversion added. A series' values are listed in order, with
  no period twice.
- The decision on a splice refuses different frequencies, a missing overlap unless the factor is
  stated, and a factor that isn't positive. It refuses nothing else. A factor from an overlap takes
  the old total exactly to the successor's. Adding up those totals is only tested.
- A joined value is exactly its observation times its listed factors, after any number of splices.
- Redirecting a formula leaves neither series in it, and changes nothing else. Finding the formulas and
  drafts to redirect is only tested.

Those proofs are about the calculations. Loading their inputs, and storing and sending their results,
is only tested.

Checked by the database on every write:
- No observation, splice or published table is changed or deleted.
- No formula's recorded inputs, and no draft's rows, include a series that has been spliced.

Only tested: which thresholds and formulas are flagged, and that their tables are held back (by examples,
and by splicing under generated formulas to see that none changes its figures and is published
unreviewed), formulas' values and workings, rounding, roles, requests that race, that a splice is done
whole or not at all under faults, and the largest inputs. Reducing a fraction is checked on every call.
