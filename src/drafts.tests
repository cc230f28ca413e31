import keys
import server/scenarios
import ./scenes {
  add_series, define, draft, draft_body, figures_at, observe, refusal, splice, test_keys,
  with_economist,
}

with scenarios, Keys, keys.KeyChecks = test_keys()

test "a draft shows the latest values of its periods, and which of them pass a threshold" {
  with_economist(ann => {
    add_series(ann, "cpi", "2017=80 2018=90 2019=100 2020=110")
    define(ann, "rise", "cpi - lag(cpi, 1)")
    id = draft(ann, [
      `{"label":"Prices","series":"cpi","alert_above":110,"alert_below":"100"}`,
      `{"label":"Rise","series":"rise"}`,
    ])
    _ = observe(ann, "cpi", "2021=110.0000001 2023=130")

    shown = ann.get("/drafts/{id}/table")
    expect figures_at(shown, "rows.0.values") == "2018=90 2019=100 2020=110 2021=110"
    expect shown.json_at("rows.0.alert_above") == `{"threshold":"110","periods":["2021"]}`
    expect shown.json_at("rows.0.alert_below") == `{"threshold":"100","periods":["2018"]}`
    expect figures_at(shown, "rows.1.values") == "2018=10 2019=10 2020=10 2021=0"
    expect figures_at(shown, "workings").contains("2017=80")
  })
}

test "a draft can be replaced by what it reads as, and deleted" {
  with_economist(ann => {
    for code in ["cpi", "wages"] { add_series(ann, code, "") }
    id = draft(ann, [`{"label":"Prices","series":"cpi","alert_above":"1.5"}`])
    edited = ann.get("/drafts/{id}").body.replace("cpi", "wages")
    expect ann.put("/drafts/{id}", edited).status() == 204
    expect ann.get("/drafts/{id}").body == edited
    expect ann.get("/drafts").int_at("items.0.id") == id

    expect ann.delete("/drafts/{id}").status() == 204
    expect ann.get("/drafts/{id}").status() == 404
    expect ann.put("/drafts/{id}", edited).status() == 404
  })
}

test "a draft's rows have to be current series of its frequency" {
  with_economist(ann => {
    for code in ["old", "new"] { add_series(ann, code, "2020=1") }
    add_series(ann, "monthly", "", "monthly")
    _ = splice(ann, "old", "new", "cpi")

    refusals = ["old", "monthly", "nothing"].map(code => {
      refusal(ann.post("/drafts", draft_body([scenes.row_of(code)])))
    })

    expect refusals == ["409 already_spliced", "422 frequencies_differ", "422 unknown_series"]
    expect ann.post("/drafts", draft_body([])).status() == 400
    backward = draft_body([scenes.row_of("cpi")]).replace("2018", "2030")
    expect ann.post("/drafts", backward).status() == 400
    expect ann.get("/drafts").int_at("items.size") == 0
  })
}
