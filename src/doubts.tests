import keys
import server/scenarios
import ./scenes { add_series, figures_at, refusal, revise, splice, test_keys, with_economist }
import ./shown_flags { described, flags_in }

with scenarios, Keys, keys.KeyChecks = test_keys()

test "a stated factor that's far from the shared periods' holds tables back until it's put right" {
  with_economist(ann => {
    add_series(ann, "persons", "2019=121000 2020=125000")
    add_series(ann, "thousands", "2020=125 2021=130")
    draft = "/drafts/{scenes.draft(ann, [scenes.row_of("thousands")])}"

    doubtful: List<Text> = ["doubtful_factor on arrivals (by 0.000001)"]
    body = scenes.splice_body("persons", "thousands", "arrivals", `"factor":1000`)
    for path in ["/splices/preview", "/splices"] {
      expect described(ann.get("/flags"), "items").is_empty()
      done = ann.post(path, body)
      expect done.text_at("splice.factor") == "1000" and described(done) == doubtful
    }

    for path in ["/series/arrivals/values", "{draft}/flags"] {
      expect described(ann.get(path), "open_flags") == doubtful
    }

    expect refusal(ann.post("{draft}/publish", "")) == "409 open_flags"
    relinked = scenes.relink(ann, "arrivals", `"factor":0.001`)
    expect described(relinked) == ["relinked on arrivals (by 0.000001)"]
    reviewed = ann.get("/flags?open=false")
    expect described(reviewed, "items") == doubtful
    expect reviewed.text_at("items.0.note") == "A better link."

    expect scenes.review(ann, relinked.int_at("flags.0.id")).status() == 204
    expect ann.post("{draft}/publish", "").status() == 201
    expect figures_at(ann.get("/publications/1"), "rows.0.values") == "2019=121 2020=125 2021=130"
  })
}

test "a stated factor is doubtful if the shared periods give one that's over a tenth away" {
  (figures, expected) = each<(Text, List<Text>)>(
    ("2020=220", []),
    ("2020=180", []),
    ("2020=221", ["doubtful_factor on cpi (by 1.105)"]),
    ("2020=179", ["doubtful_factor on cpi (by 0.895)"]),
    ("2020=-200", []),
    ("2020=0", []),
    ("2021=500", []),
  )
  with_economist(ann => {
    add_series(ann, "old", "2020=100")
    add_series(ann, "new", figures)
    expect described(splice(ann, "old", "new", "cpi", `"factor":2`)) == expected
  })
}

test "a factor is only doubted when it's stated, even if it's stated again as it was" {
  with_economist(ann => {
    add_series(ann, "old", "2020=100")
    add_series(ann, "new", "2020=220")
    _ = splice(ann, "old", "new", "cpi", `"factor":2`)
    expect described(revise(ann, "new", "2020=500")).is_empty()

    doubtful: List<Text> = ["doubtful_factor on cpi (by 1.25)"]
    expect described(scenes.relink(ann, "cpi", `"factor":4`))
      == ["relinked on cpi (by 2)"] + doubtful
    expect described(scenes.relink(ann, "cpi", `"factor":4`)) == doubtful
    expect described(ann.get("/flags?open=false"), "items") == doubtful
  })
}

// The figures are few and small, so that gaps, zeros and totals of either sign are common.
type Small = Int where -4 <= it <= 12
type Tenths = Int where 1 <= it <= 30
type Stating = by_splice | by_relink | by_relink_of_spliced_again

fn written(figures: [Small?; 3]) -> Text {
  [0, 1, 2].filter_map(at => "{2018 + at}={try figures[at]}").join(" ")
}

// Whether the factor takes the old series' total to within a tenth of the successor's, or else the
// periods that they share say nothing of it.
fn is_believable(older: [Small?], successor: [Small?], factor: Tenths) -> Bool {
  var converted = 0, wanted = 0
  for at, figure in older {
    (some(first), some(second)) = (figure, successor[at]) else continue
    converted += first * factor
    wanted += second * 10
  }

  converted * wanted <= 0 or 10 * (wanted - converted).abs() <= converted.abs()
}

// This is the harm, however the factor is stated and however a table reaches it.
test "a table is published on a stated factor just if it's believable, or has been reviewed" (
  older: [Small?; 3],
  successor: [Small?; 3],
  factor: Tenths,
  stating: Stating,
) {
  set_time_limit(120s)
  with_economist(ann => {
    add_series(ann, "old", written(older))
    add_series(ann, "new", written(successor))
    add_series(ann, "newer", "2022=1")
    scenes.define(ann, "growth", "new / lag(new, 1)")
    draft = "/drafts/{scenes.draft(ann, [scenes.row_of("growth")])}"

    stated = "\"factor\":{factor / 10}.{factor % 10}"
    if stating is :by_splice {
      expect splice(ann, "old", "new", "cpi", stated).status() == 201
    } else {
      _ = splice(ann, "old", "new", "cpi", `"factor":2`)
      if stating is not :by_relink { _ = splice(ann, "cpi", "newer", "cpi2", `"factor":2`) }
      for flag in flags_in(scenes.relink(ann, "cpi", stated)) {
        if flag.kind == "relinked" { _ = scenes.review(ann, flag.id) }
      }
    }

    if not is_believable(older, successor, factor) {
      expect refusal(ann.post("{draft}/publish", "")) == "409 open_flags"
      _ = scenes.review(ann, ann.get("{draft}/flags").int_at("open_flags.0.id"))
    }

    expect ann.post("{draft}/publish", "").status() == 201
  })
}
