// Listing and reviewing flags, and how they hold a table back. What raises each kind is tested in
// impact.tests, staleness.tests, doubts.tests and relinks.tests.
import keys
import tasks
import server/scenarios
import ./scenes { add_prices, alerting, define, draft, refusal, splice, test_keys, with_economist }
import ./shown_flags { described, described_open, flags_in }

with scenarios, Keys, keys.KeyChecks = test_keys()

test "a flag is reviewed once, and goes when its draft does" {
  with_economist(ann => {
    add_prices(ann)
    define(ann, "high", "old > 120")
    id = draft(ann, [alerting("old", "120")])
    path = "/flags/{splice(ann, "old", "new", "cpi").int_at("flags.0.id")}/review"

    expect ann.post(path, `{"note":""}`).status() == 400
    expect ann.post(path, `{"note":"Now 96."}`).status() == 204
    expect refusal(ann.post(path, `{"note":"Again."}`)) == "409 already_reviewed"
    expect ann.get("/flags?open=false").text_at("items.0.note") == "Now 96."
    expect described_open(ann) == [
      "threshold on draft 1: alert_above of row 1, old (120 by 0.8 to 96)",
      "rescaled on draft 1: row 1, old (by 0.8)",
    ]

    expect ann.delete("/drafts/{id}").status() == 204
    expect ann.get("/flags?open=true").int_at("items.size") == 0
  })
}

test "a splice's open flags are listed in pages, and an unknown flag can't be reviewed" {
  with_economist(ann => {
    add_prices(ann)
    for threshold in [110, 120, 130, 140] { define(ann, "f{threshold}", "old > {threshold}") }
    ids = flags_in(splice(ann, "old", "new", "cpi")).map(flag => flag.id).sorted()
    expect ids.size == 4 and scenes.review(ann, ids[1]).status() == 204

    path = "/flags?open=true&splice=cpi&limit=2"
    first = ann.get(path)
    expect flags_in(first, "items").map(flag => flag.id) == [ids[0], ids[2]]
    second = ann.get("{path}&after={first.text_at("next")}")
    expect flags_in(second, "items").map(flag => flag.id) == [ids[3]]
    expect json.parse(second.body).at("next").opt_text() is none
    expect scenes.review(ann, ids[3] + 1).status() == 404
  })
}

test "a draft isn't published until its flags, and those of its formulas, have been reviewed" {
  with_economist(ann => {
    add_prices(ann)
    define(ann, "high", "old > 120")
    define(ann, "was_high", "lag(high, 1)")
    id = draft(ann, [alerting("old", "120"), scenes.row_of("was_high")])
    unaffected = draft(ann, [alerting("new", "102")])
    _ = splice(ann, "old", "new", "cpi")

    expect ann.post("/drafts/{unaffected}/publish", "").status() == 201
    expect described(ann.get("/series/was_high/values"), "open_flags")
      == ["threshold on high: old > 120 (120 by 0.8 to 96)"]
    expect scenes.edit_formula(ann, "high", "cpi > 96").status() == 200

    open = ann.get("/drafts/{id}/flags")
    for at in each([0, 1, 2], [1, 2, 0], [2, 0, 1]) {
      expect refusal(ann.post("/drafts/{id}/publish", "")) == "409 open_flags"
      _ = ann.post("/flags/{open.int_at("open_flags.{at}.id")}/review", `{"note":"Checked."}`)
    }

    expect ann.post("/drafts/{id}/publish", "").status() == 201
  })
}

test "a table that's published during a splice is all on the old scale, or is refused" {
  with_economist(ann => {
    add_prices(ann)
    id = draft(ann, [alerting("old", "120")])
    statuses = simulate(only: [], () => tasks.map_index(2, i => {
      if i == 0 { return splice(ann, "old", "new", "cpi").status() }
      ann.post("/drafts/{id}/publish", "").status()
    }))

    expect statuses is [201, 201] | [201, 409]
    for listed in json.parse(ann.get("/publications").body).at("items").items() {
      published = ann.get("/publications/{listed.at("id").int()}")
      expect scenes.figures_at(published, "rows.0.values") == "2019=121 2020=125"
    }
  })
}
