// When a flag's suggestion is withheld or withdrawn. What an upgrade withdraws is tested in
// upgrade.tests.
import json
import keys
import tasks
import server/scenarios { TestClient }
import ./earlier_builds { a_to_b, after_upgrade, flagged_alert, flagged_draft }
import ./examples { number }
import ./histories { History, first_threshold }
import ./number as numbers { Number }
import ./scenes {
  add_prices, add_series, add_three_bases, alerting, define, draft, refusal, relink, review, revise,
  splice, test_keys, values_of, with_economist,
}
import ./shown_flags { ShownFlag, described, described_open, on_offer, open_flags }

with scenarios, Keys, keys.KeyChecks = test_keys()

// Their factor is 0.5.
fn add_food(client: TestClient) {
  add_series(client, "food", "2020=200")
  add_series(client, "food_new", "2020=100")
}

// ## Later splices

test "a threshold that may be two scales behind gets no suggestion" {
  with_economist(ann => {
    add_three_bases(ann)
    define(ann, "high", "old > 120")
    define(ann, "high_now", "new > 102")
    _ = splice(ann, "old", "new", "cpi")
    expect described(splice(ann, "cpi", "newer", "cpi2")) == [
      "threshold on high: cpi > 120 (120 by 0.5)",
      "threshold on high_now: cpi > 102 (102 by 0.5 to 51)",
    ]
  })
}

test "a later splice withdraws an open flag's suggestion, and leaves the rest of it" {
  with_economist(ann => {
    add_three_bases(ann)
    define(ann, "high", "old > 120")
    first = splice(ann, "old", "new", "cpi").json_at("flags.0")

    expect ann.post("/splices/preview", scenes.splice_body("cpi", "newer", "cpi2")).status() == 200
    expect refusal(splice(ann, "cpi", "newer", "high")) == "409 code_taken"
    expect described_open(ann) == ["threshold on high: old > 120 (120 by 0.8 to 96)"]

    second = splice(ann, "cpi", "newer", "cpi2")
    expect described_open(ann)
      == ["threshold on high: old > 120 (120 by 0.8)", "threshold on high: cpi > 120 (120 by 0.5)"]
    expect ann.get("/flags?open=true").json_at("items.0") == first.replace(`,"suggested":"96"`, "")

    expect scenes.review(ann, second.int_at("flags.0.id")).status() == 204
    expect described_open(ann) == ["threshold on high: old > 120 (120 by 0.8)"]
  })
}

test "a reviewed flag keeps its suggestion, and withholds none" {
  with_economist(ann => {
    add_three_bases(ann)
    define(ann, "high", "old > 120")
    first = splice(ann, "old", "new", "cpi").int_at("flags.0.id")
    expect scenes.edit_formula(ann, "high", "cpi > 96").status() == 200
    expect scenes.review(ann, first).status() == 204
    _ = splice(ann, "cpi", "newer", "cpi2")
    expect described(ann.get("/flags"), "items") == [
      "threshold on high: old > 120 (120 by 0.8 to 96)",
      "threshold on high: cpi > 96 (96 by 0.5 to 48)",
    ]
  })
}

test "rebasing a table's components in turn leaves each its suggestion" {
  with_economist(ann => {
    add_three_bases(ann)
    add_food(ann)
    _ = draft(ann, [
      `{"label":"All","series":"old","alert_above":120}`,
      `{"label":"Food","series":"food","alert_above":120}`,
    ])

    _ = splice(ann, "old", "new", "cpi")
    _ = splice(ann, "food", "food_new", "food2")
    expect described_open(ann) == [
      "threshold on draft 1: alert_above of row 1, All (120 by 0.8 to 96)",
      "rescaled on draft 1: row 1, All (by 0.8)",
      "threshold on draft 1: alert_above of row 2, Food (120 by 0.5 to 60)",
      "rescaled on draft 1: row 2, Food (by 0.5)",
    ]

    _ = splice(ann, "cpi", "newer", "cpi2")
    expect described_open(ann) == [
      "threshold on draft 1: alert_above of row 1, All (120 by 0.8)",
      "rescaled on draft 1: row 1, All (by 0.8)",
      "threshold on draft 1: alert_above of row 2, Food (120 by 0.5 to 60)",
      "rescaled on draft 1: row 2, Food (by 0.5)",
      "threshold on draft 1: alert_above of row 1, All (120 by 0.5)",
      "rescaled on draft 1: row 1, All (by 0.5)",
    ]
  })
}

test "a flag about the successor neither loses its suggestion nor withholds the old series'" {
  with_economist(ann => {
    add_prices(ann)
    add_series(ann, "interim", "2020=200")
    _ = draft(ann, [alerting("old", "120"), alerting("interim", "120")])
    _ = splice(ann, "interim", "new", "recent")
    _ = splice(ann, "old", "recent", "cpi")
    expect described_open(ann, "threshold") == [
      "threshold on draft 1: alert_above of row 2, interim (120 by 0.5 to 60)",
      "threshold on draft 1: alert_above of row 1, old (120 by 0.8 to 96)",
    ]
  })
}

test "a row's open flag withholds its alerts' suggestions, in its own draft alone" {
  with_economist(ann => {
    add_three_bases(ann)
    id = draft(ann, [scenes.row_of("old")])
    _ = splice(ann, "old", "new", "cpi")
    expect ann.put("/drafts/{id}", scenes.draft_body([alerting("cpi", "96")])).status() == 204
    _ = draft(ann, [alerting("cpi", "96")])
    raised = described(splice(ann, "cpi", "newer", "cpi2"))
    expect raised.filter(line => line.starts_with("threshold")) == [
      "threshold on draft 1: alert_above of row 1, cpi (96 by 0.5)",
      "threshold on draft 2: alert_above of row 1, cpi (96 by 0.5 to 48)",
    ]
  })
}

test "an open rescaled flag withholds a later splice's suggestion, as any open flag does" {
  with_economist(ann => {
    add_three_bases(ann)
    define(ann, "excess", "old - 100")
    threshold_flag = splice(ann, "old", "new", "cpi").int_at("flags.0.id")
    expect scenes.edit_formula(ann, "excess", "cpi - 80").status() == 200
    expect review(ann, threshold_flag).status() == 204
    expect described(splice(ann, "cpi", "newer", "cpi2"))
      == ["threshold on excess: cpi - 80 (80 by 0.5)", "rescaled on excess: cpi - 80"]
  })
}

test "a flag for both sides withdraws a suggestion too, even with a factor of one" {
  with_economist(ann => {
    add_prices(ann)
    add_food(ann)
    define(ann, "high", "old * (food > food_new) > 120")
    _ = splice(ann, "old", "new", "cpi")
    _ = splice(ann, "food", "food_new", "food2", `"factor":1`)
    expect described_open(ann) == [
      "threshold on high: old * (food > food_new) > 120 (120 by 0.8)",
      "both_sides on high: cpi * (food > food_new) > 120",
      "doubtful_factor on food2 (by 0.5)",
    ]
  })
}

test "a suggestion is withdrawn if its quantity moves while the threshold is edited out" {
  with_economist(ann => {
    add_three_bases(ann)
    add_food(ann)
    define(ann, "double", "old * 2")
    define(ann, "high", "old > 120")
    define(ann, "steady", "food * old / lag(old, 1) > 10")
    id = draft(ann, [alerting("old", "120"), alerting("double", "240"), alerting("food", "120")])
    _ = splice(ann, "food", "food_new", "food2")
    _ = splice(ann, "old", "new", "cpi")

    expect scenes.edit_formula(ann, "high", "cpi > 0").status() == 200
    expect ann.put("/drafts/{id}", scenes.draft_body([scenes.row_of("double")])).status() == 204
    _ = splice(ann, "cpi", "newer", "cpi2")
    expect on_offer(ann) == [
      "threshold on steady: food * old / lag(old, 1) > 10 (10 by 0.5 to 5)",
      "threshold on draft 1: alert_above of row 3, food (120 by 0.5 to 60)",
    ]
  })
}

test "of two splices at the same time, the later withdraws the earlier's suggestion" {
  with_economist(ann => {
    add_prices(ann)
    add_food(ann)
    define(ann, "high", "old / food > 2")
    statuses = simulate(only: [], () => tasks.map_index(2, i => {
      if i == 0 { return splice(ann, "old", "new", "cpi").status() }
      splice(ann, "food", "food_new", "food2").status()
    }))

    expect statuses == [201, 201]
    expect described_open(ann) is [
      "threshold on high: old / food > 2 (2 by 0.8)",
      "threshold on high: cpi / food > 2 (2 by 2)",
    ]
      | [
        "threshold on high: old / food > 2 (2 by 2)",
        "threshold on high: old / food2 > 2 (2 by 0.8)",
      ]
  })
}

// ## Relinks

test "only a new factor withdraws the splice's suggestions, and a stated one is never stale" {
  with_economist(ann => {
    add_prices(ann)
    define(ann, "high", "old > 120")
    _ = splice(ann, "old", "new", "cpi")
    expect described(relink(ann, "cpi")).is_empty()
    expect on_offer(ann) == ["threshold on high: old > 120 (120 by 0.8 to 96)"]

    expect described(relink(ann, "cpi", `"factor":0.5`))
      == ["relinked on cpi (by 0.625)", "doubtful_factor on cpi (by 1.6)"]
    expect values_of(ann, "cpi", "to=2019") == "2019=60.5"
    expect ann.get("/flags?open=true").text_at("items.0.formula") == "high"
    expect on_offer(ann).is_empty()
    expect ann.get("/series/high").text_at("expression") == "cpi > 120"

    expect described(revise(ann, "new", "2020=102")).is_empty()
    expect refusal(relink(ann, "cpi")) == "422 overlap_missing"
    expect ann.get("/splices/cpi").json_at("overlap") == "null"
  })
}

test "a relink withdraws an earlier splice's suggestion that a factor of one had left right" {
  with_economist(ann => {
    for code in ["a", "b", "c", "food", "food_new"] { add_series(ann, code, "2020=1") }
    define(ann, "double", "a * 2")
    define(ann, "high", "double * food > 10")
    define(ann, "high_food", "food > 10")
    _ = scenes.draft(ann, [`{"label":"A","series":"a","alert_above":10}`])
    _ = splice(ann, "a", "b", "ab", `"factor":2`)
    _ = scenes.review(ann, 2)  // on `high`, where it would withhold the next suggestion
    _ = splice(ann, "food", "food_new", "food2", `"factor":3`)
    _ = splice(ann, "ab", "c", "abc")
    expect on_offer(ann) == [
      "threshold on draft 1: alert_above of row 1, A (10 by 2 to 20)",
      "threshold on high: double * food > 10 (10 by 3 to 30)",
      "threshold on high_food: food > 10 (10 by 3 to 30)",
    ]

    _ = relink(ann, "abc", `"factor":5`)
    expect on_offer(ann) == ["threshold on high_food: food > 10 (10 by 3 to 30)"]
  })
}

// Halves the factor of `cpi`, and returns the id of its `relinked` flag.
fn halve_factor(client: TestClient) -> Int {
  _ = revise(client, "new", "2020=50")
  done = relink(client, "cpi")
  expect done.text_at("splice.factor") == "0.4"
  done.int_at("flags.0.id")
}

// The economist has taken the first suggestion for `f`.
fn add_corrected_threshold(client: TestClient) {
  add_three_bases(client)
  define(client, "f", "old > 120")
  _ = splice(client, "old", "new", "cpi")
  _ = scenes.edit_formula(client, "f", "cpi > 96")
  expect scenes.review(client, 1).status() == 204
}

test "a later splice's flag has no suggestion after a relink, whichever came first" {
  with_economist(ann => {
    add_corrected_threshold(ann)
    is_relinked_first = each(true, false)
    if not is_relinked_first { _ = splice(ann, "cpi", "newer", "cpi2", `"factor":0.5`) }
    relinked = halve_factor(ann)
    if is_relinked_first {
      expect not splice(ann, "cpi", "newer", "cpi2", `"factor":0.5`).contains("suggested")
    }

    expect scenes.review(ann, relinked).status() == 204
    expect described_open(ann) == ["threshold on f: cpi > 96 (96 by 0.5)"]
  })
}

test "a relink that has been reviewed withholds no suggestion" {
  with_economist(ann => {
    add_corrected_threshold(ann)
    relinked = halve_factor(ann)
    _ = scenes.edit_formula(ann, "f", "cpi > 48")
    _ = scenes.review(ann, relinked)
    _ = splice(ann, "cpi", "newer", "cpi2", `"factor":0.5`)
    expect on_offer(ann) == ["threshold on f: cpi > 48 (48 by 0.5 to 24)"]
  })
}

test "a relink leaves a draft's other rows their suggestions, and a stale factor takes none away" {
  with_economist(ann => {
    add_prices(ann)
    add_food(ann)
    _ = scenes.draft(ann, [
      `{"label":"A","series":"old","alert_above":120}`,
      `{"label":"Food","series":"food","alert_above":10}`,
    ])

    _ = splice(ann, "old", "new", "cpi")
    _ = revise(ann, "new", "2020=50")
    expect on_offer(ann) == ["threshold on draft 1: alert_above of row 1, A (120 by 0.8 to 96)"]
    _ = relink(ann, "cpi")
    expect on_offer(ann).is_empty()
    _ = splice(ann, "food", "food_new", "food2")
    expect on_offer(ann) == ["threshold on draft 1: alert_above of row 2, Food (10 by 0.5 to 5)"]
    _ = revise(ann, "new", "2020=60")
    expect described(relink(ann, "cpi")) == ["relinked on cpi (by 1.2)"]
    expect on_offer(ann) == ["threshold on draft 1: alert_above of row 2, Food (10 by 0.5 to 5)"]
  })
}

test "a formula that comes to depend on an unreviewed relink loses its suggestion" {
  with_economist(ann => {
    add_prices(ann)
    add_food(ann)
    define(ann, "g", "food * 2")
    define(ann, "f", "g > 10")
    _ = splice(ann, "old", "new", "cpi")
    _ = splice(ann, "food", "food_new", "food2")
    _ = halve_factor(ann)
    expect on_offer(ann) == ["threshold on f: g > 10 (10 by 0.5 to 5)"]

    if each(true, false) {
      expect scenes.edit_formula(ann, "g", "food2 * cpi").status() == 200
    } else {
      expect splice(ann, "cpi", "food2", "cpi2").status() == 201
    }

    expect on_offer(ann).is_empty()
  })
}

test "a relink withdraws a suggestion whose threshold has been edited out" {
  with_economist(ann => {
    add_prices(ann)
    add_food(ann)
    _ = splice(ann, "old", "new", "cpi")
    define(ann, "g", "cpi * cpi")
    define(ann, "f", "food * g / cpi > 10")
    _ = splice(ann, "food", "food_new", "food2")
    add_series(ann, "newer", "2022=26")
    _ = scenes.edit_formula(ann, "f", "food2")
    _ = splice(ann, "cpi", "newer", "cpi2", `"factor":1`)
    expect on_offer(ann) == ["threshold on f: food * g / cpi > 10 (10 by 0.5 to 5)"]

    expect relink(ann, each("cpi", "cpi2"), `"factor":2`).status() == 200
    expect on_offer(ann).is_empty()
  })
}

test "a splice or an edit at the same time as a relink leaves no suggestion behind it" {
  with_economist(ann => {
    add_corrected_threshold(ann)
    add_food(ann)
    define(ann, "g", "food > 10")
    _ = splice(ann, "food", "food_new", "food2")
    _ = revise(ann, "new", "2020=50")
    statuses = simulate(only: [], () => tasks.map_index(3, i => match i {
      0 => relink(ann, "cpi").status()
      1 => splice(ann, "cpi", "newer", "cpi2", `"factor":0.5`).status()
      else => scenes.edit_formula(ann, "g", "food2 * f > 10").status()
    }))

    expect statuses == [200, 201, 200] and on_offer(ann).is_empty()
  })
}

// ## Generated runs

// Each is a series that a formula and two rows of one draft compare with a threshold. `rebase`
// halves its scale, and `extend` adds earlier periods, which gives it a new code on the same scale.
// `suspend` sets its thresholds to zero, which no splice flags, until they're next corrected.
// `relink` halves its scale too, by its first rebasing's factor, and `extend_by_relinked` takes the
// earlier periods from a splice that has just been relinked. Only `confirm` reviews those relinks.
type Component = prices | food
type Act = rebase | preview | extend | suspend | correct | relink | extend_by_relinked | confirm
type Acts = List<(Component, Act)> where it.size <= 6

// `written` is its threshold as the economist left it, and `behind` counts the halvings since.
// `first` is the code and the factor of its first rebasing, and `relinks` has their open flags.
data Tracked {
  name: Text,
  code: Text,
  written: Number,
  behind: Size = 0,
  is_suspended: Bool = false,
  is_offered: Bool = false,
  first: (Text, Number)? = none,
  relinks: List<Int> = [],
}

fn Tracked.in_use(self) -> Number {
  if @is_suspended { Number(0) } else { @written }
}

fn Tracked.save_formula(self, client: TestClient) {
  expect scenes.edit_formula(client, "{@name}_high", "{@name}_copy > {@in_use()}").status() == 200
}

fn Tracked.right_threshold(self) -> Number { @written.times(number("1/{2.pow(@behind)}")) }

fn Tracked.rows(self) -> List<Text> {
  [@code, "{@name}_copy"].map(code => {
    json.object().put("label", @name).put("series", code).put("alert_above", "{@in_use()}").finish()
  })
}

fn Tracked.open_flags(self, client: TestClient) -> List<ShownFlag> {
  open_flags(client).filter(flag => (flag.formula else flag.place).contains(@name))
}

fn track(client: TestClient, component: Component) -> Tracked {
  name = component.name
  add_series(client, name, "2020=100")
  scenes.define(client, "{name}_copy", name)
  scenes.define(client, "{name}_high", "{name}_copy > 120")
  Tracked { name, code: name, written: Number(120) }
}

fn Tracked.relink(edit self, client: TestClient, code: Str, factor: Number) {
  @relinks.push(scenes.relink(client, code, "\"factor\":{factor}").int_at("flags.0.id"))
  @is_offered = false
}

// `other` and `joined` are codes that haven't been used.
fn Tracked.act(edit self, client: TestClient, act: Act, other: Str, joined: Str) {
  add_series(client, other, "2020=100")
  half = `"factor":0.5`
  match act {
    :rebase => {
      expect splice(client, @code, other, joined, half).status() == 201
      @code = joined
      if @first is none { @first = (Text(joined), number("0.5")) }
      @is_offered = @behind == 0 and not @is_suspended and @relinks.is_empty()
      @behind += 1
    }
    :preview => {
      body = scenes.splice_body(@code, other, joined, half)
      expect client.post("/splices/preview", body).status() == 200
    }
    :extend => {
      expect splice(client, other, @code, joined, half).status() == 201
      @code = joined
    }
    :suspend => {
      @is_suspended = true
      @save_formula(client)
    }
    :correct | :confirm => {
      written = @right_threshold()
      self = Tracked { ..copy self, written, behind: 0, is_suspended: false, is_offered: false }
      @save_formula(client)
      var done = @open_flags(client).map(flag => flag.id)
      if act is :confirm { done += replace(edit @relinks, []) }
      for id in done { expect scenes.review(client, id).status() == 204 }
    }
    :relink => {
      (code, last) = copy @first else return
      factor = last.times(number("0.5"))
      @relink(client, code, factor)
      @first = (code, factor)
      @behind += 1
    }
    :extend_by_relinked => {
      add_series(client, "{other}_old", "2019=100")
      expect splice(client, "{other}_old", other, "{other}_joined", half).status() == 201
      @relink(client, "{other}_joined", Number(2))
      expect splice(client, "{other}_joined", @code, joined, half).status() == 201
      @code = joined
    }
  }
}

// A run starts with the first one, two or three of these, which few runs would draw.
const opening: List<(Component, Act)> = [
  (:prices, :rebase),
  (:prices, :correct),
  (:prices, :relink),
]

type OpeningSize = Int where 1 <= it <= 3

test "an open flag never offers a wrong threshold, and offers the right one after one splice" (
  opening_size: OpeningSize,
  acts: Acts,
) {
  set_time_limit(120s)
  with_economist(ann => {
    var tracked = Component.all.map(component => track(ann, component))
    id = scenes.draft(ann, tracked.flat_map(each => each.rows()))
    for at, (component, act) in opening[..opening_size] + acts {
      tracked[Int(component)].act(ann, act, "other{at}", "joined{at}")

      // A flag stays with its series, wherever the rows are moved to.
      rows = tracked.flat_map(each => each.rows())
      moved = if at % 2 == 0 { rows.reversed() } else { rows }
      expect ann.put("/drafts/{id}", scenes.draft_body(moved)).status() == 204

      for each in tracked {
        offered = each.open_flags(ann).filter_map(flag => flag.suggested)
        expect offered.all(suggested => number(suggested) == each.right_threshold())
        expect offered.size == if each.is_offered { 3 } else { 0 }
      }
    }
  })
}

// ## Flags that earlier builds raised

test "a draft's flag from before they had a series is about every row" {
  after_upgrade(:before_flag_series, [flagged_draft], admin => {
    expect described_open(admin)
      == ["threshold on draft 1: alert_above of row 1, All (120 by 0.8 to 96)"]
    add_series(admin, "food_new", "2020=100")
    _ = splice(admin, "food", "food_new", "food2", `"factor":0.5`)
    expect described_open(admin) == [
      "threshold on draft 1: alert_above of row 1, All (120 by 0.8)",
      "threshold on draft 1: alert_above of row 2, Food (120 by 0.5)",
      "rescaled on draft 1: row 2, Food (by 0.5)",
    ]
  })
}

test "a splice withdraws an earlier build's suggestion for an alert that has been edited out" {
  after_upgrade(:before_flag_series, [a_to_b, flagged_alert], admin => {
    for code in ["c", "w", "x"] { add_series(admin, code, "") }
    scenes.define(admin, "unrelated", "w * 2")
    _ = splice(admin, "w", "x", "y", `"factor":3`)
    expect described_open(admin, "threshold")
      == ["threshold on draft 1: alert_above of row 1, Double (240 by 0.8 to 192)"]

    rows = [scenes.row_of(each("f", "y"))]
    expect admin.put("/drafts/1", scenes.draft_body(rows)).status() == 204
    expect splice(admin, "j", "c", "k", `"factor":0.5`).status() == 201
    expect described_open(admin, "threshold")
      == ["threshold on draft 1: alert_above of row 1, Double (240 by 0.8)"]
  })
}

test "an earlier build's flag on a draft loses its suggestion once any row is behind a relink" {
  after_upgrade(:before_flag_series, [a_to_b, flagged_alert], admin => {
    for code in ["w", "x"] { add_series(admin, code, "") }
    _ = splice(admin, "w", "x", "y", `"factor":3`)
    _ = scenes.relink(admin, "y", `"factor":4`)
    expect described_open(admin, "threshold")
      == ["threshold on draft 1: alert_above of row 1, Double (240 by 0.8 to 192)"]

    rows = [scenes.row_of("f"), scenes.row_of("y")]
    expect admin.put("/drafts/1", scenes.draft_body(rows)).status() == 204
    expect described_open(admin, "threshold")
      == ["threshold on draft 1: alert_above of row 1, Double (240 by 0.8)"]
  })
}

test "a splice or a relink withdraws any suggestion that it makes wrong, whichever build raised it" (
  history: History,
) {
  set_time_limit(120s)
  with_economist(ann => {
    history.raise_flag(ann)
    raised = first_threshold(ann)
    expect raised.suggested is not none
    history.build.forget()
    history.edit_threshold(ann)
    history.make_changes(ann)
    history.expect_right_offer(ann, raised)
  })
}
