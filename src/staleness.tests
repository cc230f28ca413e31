import keys
import tasks
import server/scenarios
import ./scenes {
  add_cpi, add_series, figures_at, observe, refusal, revise, splice, test_keys, values_of,
  with_economist, withdraw,
}
import ./shown_flags { described, described_open, flags_in }

with scenarios, Keys, keys.KeyChecks = test_keys()

test "a stale factor stays as it is, and holds back what depends on it until it's reviewed" {
  with_economist(ann => {
    add_cpi(ann)
    draft = scenes.add_growth_draft(ann)
    expect ann.post("{draft}/publish", "").int_at("id") == 1
    first = ann.get("/publications/1")
    expect figures_at(first, "rows.0.values") == "2021=1.04"

    expect described(revise(ann, "old", "2019=122")).is_empty()
    expect values_of(ann, "cpi", "to=2019") == "2019=97.6"
    stale: List<Text> = ["stale_factor on cpi (by 1.02)"]
    expect described(revise(ann, "new", "2020=102")) == stale
    expect values_of(ann, "cpi") == "2019=97.6 2020=102 2021=104"

    for path in ["/series/cpi/values?vintage=1", "/series/growth/values", "{draft}/flags"] {
      expect described(ann.get(path), "open_flags") == stale
    }

    expect described(ann.get("/flags?splice=cpi&open=true"), "items") == stale
    expect described(ann.get("/series/new/values"), "open_flags").is_empty()
    expect refusal(ann.post("{draft}/publish", "")) == "409 open_flags"
    expect scenes.review(ann, 1).status() == 204
    expect ann.post("{draft}/publish", "").int_at("id") == 2
    expect figures_at(ann.get("/publications/2"), "rows.0.values") == "2021=1.019608"
    expect ann.get("/splices/cpi").text_at("factor") == "0.8"
    expect ann.get("/publications/1").body == first.body
  })
}

test "a later splice goes stale through an earlier one, by either route" {
  with_economist(ann => {
    add_cpi(ann)
    add_series(ann, "newer", "2019=48.4 2022=55")
    expect splice(ann, "cpi", "newer", "cpi2").text_at("splice.factor") == "0.5"
    reply = if each(true, false) {
      revise(ann, "old", "2019=110")
    } else {
      observe(ann, "new", "2019=88")
    }

    expect described(reply) == ["stale_factor on cpi2 (by 1.1)"]
  })
}

test "a change goes on through a stated factor, but not where the successor wins" {
  with_economist(ann => {
    add_series(ann, "a", "2019=10 2020=20")
    add_series(ann, "b", "2020=40")
    add_series(ann, "c", "2019=5 2020=10")
    _ = splice(ann, "a", "b", "ab", `"factor":2`)
    expect splice(ann, "c", "ab", "cab").text_at("splice.factor") == "4"
    expect described(revise(ann, "a", "2020=30")).is_empty()
    expect described(revise(ann, "a", "2019=40")) == ["stale_factor on cab (by 2)"]
    expect described(revise(ann, "b", "2020=100")) == ["stale_factor on cab (by 3)"]
  })
}

test "only a change of totals that leaves them giving another factor, or none, is flagged" {
  with_economist(ann => {
    add_cpi(ann, "2021=130")
    expect described(revise(ann, "new", "2020=101 2021=103")).is_empty()
    expect described(revise(ann, "new", "2020=0 2021=0")) == ["stale_factor on cpi"]
    expect refusal(scenes.relink(ann, "cpi")) == "422 no_positive_factor"
    expect described(revise(ann, "new", "2020=100 2021=104")).is_empty()
    expect described_open(ann) == ["stale_factor on cpi"]

    expect described(revise(ann, "new", "2020=202 2021=206")) == ["stale_factor on cpi (by 2)"]
    expect described(revise(ann, "new", "2020=204 2021=204")).is_empty()
    expect described(revise(ann, "old", "2020=0 2021=0")) == ["stale_factor on cpi"]
    expect described(revise(ann, "new", "2020=0 2021=0")) == ["stale_factor on cpi"]
  })
}

test "a period that both series gain later isn't in the recorded overlap, even in its middle" {
  with_economist(ann => {
    add_series(ann, "old", "2018=10 2019=10 2020=10")
    add_series(ann, "new", "2018=20 2020=20")
    _ = splice(ann, "old", "new", "cpi")
    expect described(observe(ann, "new", "2019=99")).is_empty()
    expect described(revise(ann, "new", "2019=7 2020=40")) == ["stale_factor on cpi (by 1.5)"]
    expect scenes.relink(ann, "cpi").json_at("splice.overlap")
      == `{"periods":["2018","2020"],"old_total":"20","successor_total":"60"}`
  })
}

test "a table that's published during a revision is from before it, or is refused" {
  with_economist(ann => {
    add_cpi(ann)
    draft = scenes.add_growth_draft(ann)
    statuses = simulate(only: [], () => tasks.map_index(2, i => {
      if i == 0 { return revise(ann, "new", "2020=102").status() }
      ann.post("{draft}/publish", "").status()
    }))

    expect statuses is [200, 201] | [200, 409]
    if statuses[1] == 201 {
      expect figures_at(ann.get("/publications/1"), "rows.0.values") == "2021=1.04"
    }
  })
}

test "a splice that's made during a revision uses it, or is flagged" {
  with_economist(ann => {
    add_series(ann, "old", "2020=125")
    add_series(ann, "new", "2020=100")
    statuses = simulate(only: [], () => tasks.map_index(2, i => {
      if i == 0 { return revise(ann, "new", "2020=102").status() }
      splice(ann, "old", "new", "cpi").status()
    }))

    expect statuses == [200, 201]
    expect (ann.get("/splices/cpi").text_at("factor"), described(ann.get("/flags"), "items")) is (
      "0.816",
      [],
    ) | ("0.8", ["stale_factor on cpi (by 1.02)"])
  })
}

test "a withdrawal from the recorded overlap leaves the factor, and holds its tables back" {
  with_economist(ann => {
    add_cpi(ann, "2021=130")
    draft = scenes.add_growth_draft(ann)
    before = ann.get("/splices/cpi").body

    // What's left of the overlap would give the same factor, but a relink can't use it unasked.
    expect described(withdraw(ann, each("old", "new"), "2021")) == ["stale_factor on cpi"]
    expect refusal(ann.post("{draft}/publish", "")) == "409 open_flags"
    expect refusal(scenes.relink(ann, "cpi")) == "422 overlap_missing"
    expect ann.get("/splices/cpi").body == before

    if each(true, false) {
      _ = scenes.review(ann, 1)
    } else {
      _ = scenes.relink(ann, "cpi", `"overlap":{"from":"2020","to":"2020"}`)
    }

    expect ann.post("{draft}/publish", "").status() == 201
    expect values_of(ann, "cpi") == "2019=96.8 2020=100 2021=104"
  })
}

test "an overlap with a gap is stale, and is flagged whenever its gaps or its totals change" {
  with_economist(ann => {
    add_series(ann, "old", "2018=7 2019=0 2020=10 2021=10")
    add_series(ann, "new", "2019=0 2020=20 2021=20")
    _ = splice(ann, "old", "new", "cpi")
    stale: List<Text> = ["stale_factor on cpi"]
    expect described(withdraw(ann, "old", "2018")).is_empty()
    expect described(withdraw(ann, "old", "2019")) == stale
    expect described(withdraw(ann, "new", "2019")) == stale
    expect described(revise(ann, "new", "2020=19 2021=21")).is_empty()
    expect described(revise(ann, "new", "2020=39")) == stale
    expect described(revise(ann, "new", "2019=0")) == stale
    expect described(revise(ann, "old", "2019=0")) == ["stale_factor on cpi (by 1.5)"]

    expect described(withdraw(ann, "new", "2019 2020 2021")) == stale
    expect described(revise(ann, "new", "2019=0 2020=20 2021=20")).is_empty()
    expect ann.get("/splices/cpi").text_at("factor") == "2"
  })
}

test "a withdrawal reaches a later splice's overlap, as another value or as a gap" {
  with_economist(ann => {
    add_series(ann, "a", "2020=30")
    add_series(ann, "b", "2020=40")
    add_series(ann, "c", "2020=10")
    _ = splice(ann, "a", "b", "ab", `"factor":2`)
    _ = splice(ann, "c", "ab", "cab")
    expect described(withdraw(ann, "b", "2020")) == ["stale_factor on cab (by 1.5)"]
    expect described(withdraw(ann, "a", "2020")) == ["stale_factor on cab"]
  })
}

test "where the successor's figure is withdrawn, the old series and the factor reach later splices" {
  with_economist(ann => {
    add_cpi(ann)
    add_series(ann, "newer", "2020=50")
    _ = splice(ann, "cpi", "newer", "cpi2")

    // The old series fills 2020 with the same value, so `cpi2` still follows from its figures.
    expect described(withdraw(ann, "new", "2020")) == ["stale_factor on cpi"]
    expect described(revise(ann, "old", "2020=250"))
      == ["stale_factor on cpi", "stale_factor on cpi2 (by 0.5)"]
    expect described(scenes.relink(ann, "cpi", `"factor":1.6`))
      == ["relinked on cpi (by 2)", "stale_factor on cpi2 (by 0.25)"]

    expect described(revise(ann, "new", "2020=100")).is_empty()
    expect described(scenes.relink(ann, "cpi", `"factor":0.8`))
      == ["relinked on cpi (by 0.5)", "doubtful_factor on cpi (by 0.5)"]
  })
}

test "a splice that's made during a withdrawal leaves the figure out, or is flagged" {
  with_economist(ann => {
    add_series(ann, "old", "2020=125 2052=75")
    add_series(ann, "new", "2020=100 2052=100")
    statuses = simulate(only: [], () => tasks.map_index(2, i => {
      if i == 0 { return withdraw(ann, "old", "2052").status() }
      splice(ann, "old", "new", "cpi").status()
    }))

    expect statuses == [200, 201]
    expect (ann.get("/splices/cpi").text_at("factor"), described(ann.get("/flags"), "items")) is (
      "0.8",
      [],
    ) | ("1", ["stale_factor on cpi"])
  })
}

// ## Stated factors

test "a stated factor that's far from the shared periods' holds tables back until it's put right" {
  with_economist(ann => {
    add_series(ann, "persons", "2019=121000 2020=125000")
    add_series(ann, "thousands", "2020=125 2021=130")
    draft = "/drafts/{scenes.draft(ann, [scenes.row_of("thousands")])}"

    doubtful: List<Text> = ["doubtful_factor on arrivals (by 0.000001)"]
    body = scenes.splice_body("persons", "thousands", "arrivals", `"factor":1000`)
    for path in ["/splices/preview", "/splices"] {
      expect described(ann.get("/flags"), "items").is_empty()
      done = ann.post(path, body)
      expect done.text_at("splice.factor") == "1000" and described(done) == doubtful
    }

    for path in ["/series/arrivals/values", "{draft}/flags"] {
      expect described(ann.get(path), "open_flags") == doubtful
    }

    expect refusal(ann.post("{draft}/publish", "")) == "409 open_flags"
    relinked = scenes.relink(ann, "arrivals", `"factor":0.001`)
    expect described(relinked) == ["relinked on arrivals (by 0.000001)"]
    reviewed = ann.get("/flags?open=false")
    expect described(reviewed, "items") == doubtful
    expect reviewed.text_at("items.0.note") == "A better link."

    expect scenes.review(ann, relinked.int_at("flags.0.id")).status() == 204
    expect ann.post("{draft}/publish", "").status() == 201
    expect figures_at(ann.get("/publications/1"), "rows.0.values") == "2019=121 2020=125 2021=130"
  })
}

test "a stated factor is doubtful if the shared periods give one that's over a tenth away" {
  (figures, expected) = each<(Text, List<Text>)>(
    ("2020=220", []),
    ("2020=180", []),
    ("2020=221", ["doubtful_factor on cpi (by 1.105)"]),
    ("2020=179", ["doubtful_factor on cpi (by 0.895)"]),
    ("2020=-200", []),
    ("2020=0", []),
    ("2021=500", []),
  )
  with_economist(ann => {
    add_series(ann, "old", "2020=100")
    add_series(ann, "new", figures)
    expect described(splice(ann, "old", "new", "cpi", `"factor":2`)) == expected
  })
}

test "a factor is only doubted when it's stated, even if it's stated again as it was" {
  with_economist(ann => {
    add_series(ann, "old", "2020=100")
    add_series(ann, "new", "2020=220")
    _ = splice(ann, "old", "new", "cpi", `"factor":2`)
    expect described(revise(ann, "new", "2020=500")).is_empty()

    doubtful: List<Text> = ["doubtful_factor on cpi (by 1.25)"]
    expect described(scenes.relink(ann, "cpi", `"factor":4`))
      == ["relinked on cpi (by 2)"] + doubtful
    expect described(scenes.relink(ann, "cpi", `"factor":4`)) == doubtful
    expect described(ann.get("/flags?open=false"), "items") == doubtful
  })
}

// The figures are few and small, so that gaps, zeros and totals of either sign are common.
type Small = Int where -4 <= it <= 12
type Tenths = Int where 1 <= it <= 30
type Stating = by_splice | by_relink | by_relink_of_spliced_again

fn written(figures: [Small?; 3]) -> Text {
  [0, 1, 2].filter_map(at => "{2018 + at}={try figures[at]}").join(" ")
}

// Whether the factor takes the old series' total to within a tenth of the successor's, or else the
// periods that they share say nothing of it.
fn is_believable(older: [Small?], successor: [Small?], factor: Tenths) -> Bool {
  var converted = 0, wanted = 0
  for at, figure in older {
    (some(first), some(second)) = (figure, successor[at]) else continue
    converted += first * factor
    wanted += second * 10
  }

  converted * wanted <= 0 or 10 * (wanted - converted).abs() <= converted.abs()
}

// This is the harm, however the factor is stated and however a table reaches it.
test "a table is published on a stated factor just if it's believable, or has been reviewed" (
  older: [Small?; 3],
  successor: [Small?; 3],
  factor: Tenths,
  stating: Stating,
) {
  set_time_limit(120s)
  with_economist(ann => {
    add_series(ann, "old", written(older))
    add_series(ann, "new", written(successor))
    add_series(ann, "newer", "2022=1")
    scenes.define(ann, "growth", "new / lag(new, 1)")
    draft = "/drafts/{scenes.draft(ann, [scenes.row_of("growth")])}"

    stated = "\"factor\":{factor / 10}.{factor % 10}"
    if stating is :by_splice {
      expect splice(ann, "old", "new", "cpi", stated).status() == 201
    } else {
      _ = splice(ann, "old", "new", "cpi", `"factor":2`)
      if stating is not :by_relink { _ = splice(ann, "cpi", "newer", "cpi2", `"factor":2`) }
      for flag in flags_in(scenes.relink(ann, "cpi", stated)) {
        if flag.kind == "relinked" { _ = scenes.review(ann, flag.id) }
      }
    }

    if not is_believable(older, successor, factor) {
      expect refusal(ann.post("{draft}/publish", "")) == "409 open_flags"
      _ = scenes.review(ann, ann.get("{draft}/flags").int_at("open_flags.0.id"))
    }

    expect ann.post("{draft}/publish", "").status() == 201
  })
}
