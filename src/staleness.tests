import keys
import tasks
import server/scenarios
import ./scenes {
  add_cpi, add_series, figures_at, observe, refusal, revise, splice, test_keys, values_of,
  with_economist, withdraw,
}
import ./shown_flags { described, described_open }

with scenarios, Keys, keys.KeyChecks = test_keys()

test "a stale factor stays as it is, and holds back what depends on it until it's reviewed" {
  with_economist(ann => {
    add_cpi(ann)
    draft = scenes.add_growth_draft(ann)
    expect ann.post("{draft}/publish", "").int_at("id") == 1
    first = ann.get("/publications/1")
    expect figures_at(first, "rows.0.values") == "2021=1.04"

    expect described(revise(ann, "old", "2019=122")).is_empty()
    expect values_of(ann, "cpi", "to=2019") == "2019=97.6"
    stale: List<Text> = ["stale_factor on cpi (by 1.02)"]
    expect described(revise(ann, "new", "2020=102")) == stale
    expect values_of(ann, "cpi") == "2019=97.6 2020=102 2021=104"

    for path in ["/series/cpi/values?vintage=1", "/series/growth/values", "{draft}/flags"] {
      expect described(ann.get(path), "open_flags") == stale
    }

    expect described(ann.get("/flags?splice=cpi&open=true"), "items") == stale
    expect described(ann.get("/series/new/values"), "open_flags").is_empty()
    expect refusal(ann.post("{draft}/publish", "")) == "409 open_flags"
    expect scenes.review(ann, 1).status() == 204
    expect ann.post("{draft}/publish", "").int_at("id") == 2
    expect figures_at(ann.get("/publications/2"), "rows.0.values") == "2021=1.019608"
    expect ann.get("/splices/cpi").text_at("factor") == "0.8"
    expect ann.get("/publications/1").body == first.body
  })
}

test "a later splice goes stale through an earlier one, by either route" {
  with_economist(ann => {
    add_cpi(ann)
    add_series(ann, "newer", "2019=48.4 2022=55")
    expect splice(ann, "cpi", "newer", "cpi2").text_at("splice.factor") == "0.5"
    reply = if each(true, false) {
      revise(ann, "old", "2019=110")
    } else {
      observe(ann, "new", "2019=88")
    }

    expect described(reply) == ["stale_factor on cpi2 (by 1.1)"]
  })
}

test "a change goes on through a stated factor, but not where the successor wins" {
  with_economist(ann => {
    add_series(ann, "a", "2019=10 2020=20")
    add_series(ann, "b", "2020=40")
    add_series(ann, "c", "2019=5 2020=10")
    _ = splice(ann, "a", "b", "ab", `"factor":2`)
    expect splice(ann, "c", "ab", "cab").text_at("splice.factor") == "4"
    expect described(revise(ann, "a", "2020=30")).is_empty()
    expect described(revise(ann, "a", "2019=40")) == ["stale_factor on cab (by 2)"]
    expect described(revise(ann, "b", "2020=100")) == ["stale_factor on cab (by 3)"]
  })
}

test "only a change of totals that leaves them giving another factor, or none, is flagged" {
  with_economist(ann => {
    add_cpi(ann, "2021=130")
    expect described(revise(ann, "new", "2020=101 2021=103")).is_empty()
    expect described(revise(ann, "new", "2020=0 2021=0")) == ["stale_factor on cpi"]
    expect refusal(scenes.relink(ann, "cpi")) == "422 no_positive_factor"
    expect described(revise(ann, "new", "2020=100 2021=104")).is_empty()
    expect described_open(ann) == ["stale_factor on cpi"]

    expect described(revise(ann, "new", "2020=202 2021=206")) == ["stale_factor on cpi (by 2)"]
    expect described(revise(ann, "new", "2020=204 2021=204")).is_empty()
    expect described(revise(ann, "old", "2020=0 2021=0")) == ["stale_factor on cpi"]
    expect described(revise(ann, "new", "2020=0 2021=0")) == ["stale_factor on cpi"]
  })
}

test "a period that both series gain later isn't in the recorded overlap, even in its middle" {
  with_economist(ann => {
    add_series(ann, "old", "2018=10 2019=10 2020=10")
    add_series(ann, "new", "2018=20 2020=20")
    _ = splice(ann, "old", "new", "cpi")
    expect described(observe(ann, "new", "2019=99")).is_empty()
    expect described(revise(ann, "new", "2019=7 2020=40")) == ["stale_factor on cpi (by 1.5)"]
    expect scenes.relink(ann, "cpi").json_at("splice.overlap")
      == `{"periods":["2018","2020"],"old_total":"20","successor_total":"60"}`
  })
}

test "a table that's published during a revision is from before it, or is refused" {
  with_economist(ann => {
    add_cpi(ann)
    draft = scenes.add_growth_draft(ann)
    statuses = simulate(only: [], () => tasks.map_index(2, i => {
      if i == 0 { return revise(ann, "new", "2020=102").status() }
      ann.post("{draft}/publish", "").status()
    }))

    expect statuses is [200, 201] | [200, 409]
    if statuses[1] == 201 {
      expect figures_at(ann.get("/publications/1"), "rows.0.values") == "2021=1.04"
    }
  })
}

test "a splice that's made during a revision uses it, or is flagged" {
  with_economist(ann => {
    add_series(ann, "old", "2020=125")
    add_series(ann, "new", "2020=100")
    statuses = simulate(only: [], () => tasks.map_index(2, i => {
      if i == 0 { return revise(ann, "new", "2020=102").status() }
      splice(ann, "old", "new", "cpi").status()
    }))

    expect statuses == [200, 201]
    expect (ann.get("/splices/cpi").text_at("factor"), described(ann.get("/flags"), "items")) is (
      "0.816",
      [],
    ) | ("0.8", ["stale_factor on cpi (by 1.02)"])
  })
}

test "a withdrawal from the recorded overlap leaves the factor, and holds its tables back" {
  with_economist(ann => {
    add_cpi(ann, "2021=130")
    draft = scenes.add_growth_draft(ann)
    before = ann.get("/splices/cpi").body

    // What's left of the overlap would give the same factor, but a relink can't use it unasked.
    expect described(withdraw(ann, each("old", "new"), "2021")) == ["stale_factor on cpi"]
    expect refusal(ann.post("{draft}/publish", "")) == "409 open_flags"
    expect refusal(scenes.relink(ann, "cpi")) == "422 overlap_missing"
    expect ann.get("/splices/cpi").body == before

    if each(true, false) {
      _ = scenes.review(ann, 1)
    } else {
      _ = scenes.relink(ann, "cpi", `"overlap":{"from":"2020","to":"2020"}`)
    }

    expect ann.post("{draft}/publish", "").status() == 201
    expect values_of(ann, "cpi") == "2019=96.8 2020=100 2021=104"
  })
}

test "an overlap with a gap is stale, and is flagged whenever its gaps or its totals change" {
  with_economist(ann => {
    add_series(ann, "old", "2018=7 2019=0 2020=10 2021=10")
    add_series(ann, "new", "2019=0 2020=20 2021=20")
    _ = splice(ann, "old", "new", "cpi")
    stale: List<Text> = ["stale_factor on cpi"]
    expect described(withdraw(ann, "old", "2018")).is_empty()
    expect described(withdraw(ann, "old", "2019")) == stale
    expect described(withdraw(ann, "new", "2019")) == stale
    expect described(revise(ann, "new", "2020=19 2021=21")).is_empty()
    expect described(revise(ann, "new", "2020=39")) == stale
    expect described(revise(ann, "new", "2019=0")) == stale
    expect described(revise(ann, "old", "2019=0")) == ["stale_factor on cpi (by 1.5)"]

    expect described(withdraw(ann, "new", "2019 2020 2021")) == stale
    expect described(revise(ann, "new", "2019=0 2020=20 2021=20")).is_empty()
    expect ann.get("/splices/cpi").text_at("factor") == "2"
  })
}

test "a withdrawal reaches a later splice's overlap, as another value or as a gap" {
  with_economist(ann => {
    add_series(ann, "a", "2020=30")
    add_series(ann, "b", "2020=40")
    add_series(ann, "c", "2020=10")
    _ = splice(ann, "a", "b", "ab", `"factor":2`)
    _ = splice(ann, "c", "ab", "cab")
    expect described(withdraw(ann, "b", "2020")) == ["stale_factor on cab (by 1.5)"]
    expect described(withdraw(ann, "a", "2020")) == ["stale_factor on cab"]
  })
}

test "where the successor's figure is withdrawn, the old series and the factor reach later splices" {
  with_economist(ann => {
    add_cpi(ann)
    add_series(ann, "newer", "2020=50")
    _ = splice(ann, "cpi", "newer", "cpi2")

    // The old series fills 2020 with the same value, so `cpi2` still follows from its figures.
    expect described(withdraw(ann, "new", "2020")) == ["stale_factor on cpi"]
    expect described(revise(ann, "old", "2020=250"))
      == ["stale_factor on cpi", "stale_factor on cpi2 (by 0.5)"]
    expect described(scenes.relink(ann, "cpi", `"factor":1.6`))
      == ["relinked on cpi (by 2)", "stale_factor on cpi2 (by 0.25)"]

    expect described(revise(ann, "new", "2020=100")).is_empty()
    expect described(scenes.relink(ann, "cpi", `"factor":0.8`))
      == ["relinked on cpi (by 0.5)", "doubtful_factor on cpi (by 0.5)"]
  })
}

test "a splice that's made during a withdrawal leaves the figure out, or is flagged" {
  with_economist(ann => {
    add_series(ann, "old", "2020=125 2052=75")
    add_series(ann, "new", "2020=100 2052=100")
    statuses = simulate(only: [], () => tasks.map_index(2, i => {
      if i == 0 { return withdraw(ann, "old", "2052").status() }
      splice(ann, "old", "new", "cpi").status()
    }))

    expect statuses == [200, 201]
    expect (ann.get("/splices/cpi").text_at("factor"), described(ann.get("/flags"), "items")) is (
      "0.8",
      [],
    ) | ("1", ["stale_factor on cpi"])
  })
}
