// Suggestions on the flags that earlier builds raised.
import keys
import sql
import server/scenarios { TestClient }
import ./earlier_builds { EarlierBuild, after_upgrade }
import ./scenes { add_series, run_sql, splice, test_keys }
import ./shown_flags { ShownFlag, described_open, open_flags }

with scenarios, Keys, keys.KeyChecks = test_keys()

const a_to_b: Sql = """
  insert into series (code, title, unit, frequency, kind, joined_into) values
    ('j', 'Prices', 'index', 'annual', 'joined', null),
    ('a', 'Prices', 'index', 'annual', 'original', 'j'),
    ('b', 'Prices', 'index', 'annual', 'original', 'j');
  insert into series_input values ('j', 'a'), ('j', 'b');
  insert into splice values ('j', 'a', 'b', '0.8', array['2020'], '125', '100', '1', now() - interval '1 day')
  """

// `f` was `a * 2`.
const flagged_alert: Sql = """
  insert into series (code, title, unit, frequency, kind, expression)
  values ('f', 'Double', 'index', 'annual', 'formula', 'j * 2');
  insert into series_input values ('f', 'j');
  insert into draft (title, first_period, last_period) values ('Bulletin', '2019', '2020');
  insert into draft_row values (1, 1, 'Double', 'f', 240);
  insert into flag (splice, formula, draft, kind, place, threshold, multiply_by, suggested) values
    ('j', 'f', null, 'rescaled', 'a * 2', null, '0.8', null),
    ('j', null, 1, 'threshold', 'alert_above of row 1, Double', '240', '0.8', '192')
  """

test "a splice withdraws an earlier build's suggestion for an alert that has been edited out" {
  after_upgrade(:before_flag_series, [a_to_b, flagged_alert], admin => {
    for code in ["c", "w", "x"] { add_series(admin, code, "") }
    scenes.define(admin, "unrelated", "w * 2")
    _ = splice(admin, "w", "x", "y", `"factor":3`)
    expect described_open(admin, "threshold")
      == ["threshold on draft 1: alert_above of row 1, Double (240 by 0.8 to 192)"]

    rows = [scenes.row_of(each("f", "y"))]
    expect admin.put("/drafts/1", scenes.draft_body(rows)).status() == 204
    expect splice(admin, "j", "c", "k", `"factor":0.5`).status() == 201
    expect described_open(admin, "threshold")
      == ["threshold on draft 1: alert_above of row 1, Double (240 by 0.8)"]
  })
}

test "an earlier build's flag on a draft loses its suggestion once any row is behind a relink" {
  after_upgrade(:before_flag_series, [a_to_b, flagged_alert], admin => {
    for code in ["w", "x"] { add_series(admin, code, "") }
    _ = splice(admin, "w", "x", "y", `"factor":3`)
    _ = scenes.relink(admin, "y", `"factor":4`)
    expect described_open(admin, "threshold")
      == ["threshold on draft 1: alert_above of row 1, Double (240 by 0.8 to 192)"]

    rows = [scenes.row_of("f"), scenes.row_of("y")]
    expect admin.put("/drafts/1", scenes.draft_body(rows)).status() == 204
    expect described_open(admin, "threshold")
      == ["threshold on draft 1: alert_above of row 1, Double (240 by 0.8)"]
  })
}

// ## Upgrading

// `high` was `a > 120`, and the threshold has been edited out.
const flagged_formula: Sql = """
  insert into series (code, title, unit, frequency, kind, expression)
  values ('high', 'High', '1 or 0', 'annual', 'formula', 'j > 0');
  insert into series_input values ('high', 'j');
  insert into flag (splice, formula, kind, place, threshold, multiply_by, suggested)
  values ('j', 'high', 'threshold', 'a > 120', '120', '0.8', '96')
  """

// It comes half a day after the first splice, and flags no threshold.
const j_to_c: Sql = """
  insert into series (code, title, unit, frequency, kind, joined_into) values
    ('k', 'Prices', 'index', 'annual', 'joined', null),
    ('c', 'Prices', 'index', 'annual', 'original', 'k');
  update series_input set input = 'k' where input = 'j';
  update series set expression = replace(expression, 'j', 'k') where kind = 'formula';
  insert into series_input values ('k', 'j'), ('k', 'c');
  update series set joined_into = 'k' where code = 'j';
  insert into splice values ('k', 'j', 'c', '0.5', array[]::text[], null, null, '1', now() - interval '12 hours');
  update draft_row set alert_above = null
  """

test "an upgrade withdraws what an earlier build's second splice made wrong, and raises no flag" {
  build = each<EarlierBuild>(:before_flag_series, :before_doubtful_factors)
  after_upgrade(build, [a_to_b, flagged_alert, flagged_formula, j_to_c], admin => {
    expect described_open(admin, "threshold") == [
      "threshold on draft 1: alert_above of row 1, Double (240 by 0.8)",
      "threshold on high: a > 120 (120 by 0.8)",
    ]
    expect admin.get("/flags").int_at("items.size") == 3
  })
}

test "an upgrade leaves the suggestions that nothing has changed since" {
  build = each<EarlierBuild>(:before_flag_series, :before_doubtful_factors)
  after_upgrade(build, [a_to_b, flagged_alert, flagged_formula], admin => {
    expect described_open(admin, "threshold") == [
      "threshold on draft 1: alert_above of row 1, Double (240 by 0.8 to 192)",
      "threshold on high: a > 120 (120 by 0.8 to 96)",
    ]
  })
}

// `j` was relinked to 0.4, and the flag from its splice to `c` suggests half of the 96 that came
// from 0.8.
const relinked_j: Sql = """
  insert into series (code, title, unit, frequency, kind, expression)
  values ('f', 'High', '1 or 0', 'annual', 'formula', 'k > 96');
  insert into series_input values ('f', 'k');
  insert into flag (splice, formula, kind, place, threshold, multiply_by, suggested) values
    ('j', null, 'relinked', 'j', null, '0.5', null),
    ('k', 'f', 'threshold', 'j > 96', '96', '0.5', '48')
  """

test "an upgrade withdraws a suggestion that's behind a relink, unless that was reviewed first" {
  (review, expected) = each<(Sql, Text)>(
    ("select 1", "96 by 0.5"),
    ("update flag set reviewed_at = now() - interval '6 hours' where id = 1", "96 by 0.5"),
    ("update flag set reviewed_at = now() - interval '18 hours' where id = 1", "96 by 0.5 to 48"),
  )
  after_upgrade(:before_doubtful_factors, [a_to_b, j_to_c, relinked_j, review], admin => {
    expect described_open(admin, "threshold") == ["threshold on f: j > 96 ({expected})"]
  })
}

test "the check is made once, and not at each start" {
  after_upgrade(:before_doubtful_factors, [a_to_b, flagged_formula, j_to_c], admin => {
    run_sql("update flag set suggested = '48'")
    scenarios.start([])
    expect described_open(admin, "threshold") == ["threshold on high: a > 120 (120 by 0.8 to 48)"]
  })
}

// ## Generated histories

// The formula `g`. It reads `prices`, and may read `wages`, but never `food`.
table Shape     | written: Str                     | power_of_wages: Int {
  doubled       | "prices * 2"                     | 0
  real          | "wages / prices"                 | 1
  by_pay_growth | "prices * wages / lag(wages, 1)" | 0
}

type Component = prices | wages | food

// Where the threshold is: in a formula that reads `g` or spells it out, or on a row.
type Site = formula_on_g | formula_like_g | row_of_g | row_of_prices

// What's done to it, or to `g`, while its flag is open.
type SetAside = nothing | threshold | formula_or_row | all_of_g

// `extend` adds earlier periods, and is the only one that moves no scale.
type Act = rebase | extend | relink | reviewed_relink
type Changes = List<(Component, Act)> where it.size <= 3

// A build from before formulas had `rescaled` flags, one from before flags had a series, or a later
// one.
type Build = first | second | later

data History { shape: Shape, site: Site, set_aside: SetAside, build: Build, changes: Changes }

fn History.is_on_row(self) -> Bool { @site is :row_of_g | :row_of_prices }

fn Shape.is_moved_by(self, component: Component, act: Act) -> Bool {
  match (component, act) {
    (:food, _) | (_, :extend) => false
    (:prices, _) => true
    (:wages, :rebase) => @power_of_wages != 0
    (:wages, _) => @written.contains("wages")
  }
}

fn History.makes_it_wrong(self) -> Bool {
  quantity = if @site is :row_of_prices { Shape.doubled } else { @shape }
  @changes.any(((component, act)) => quantity.is_moved_by(component, act))
}

// Otherwise what was saved may not show whether it's still right.
fn History.plainly_leaves_it_right(self) -> Bool {
  @changes.is_empty()
    or (@build != :first
      and not @changes.any(((component, act)) => @shape.is_moved_by(component, act)))
}

// Splices each component once, `prices` last, so that the threshold's flag has a suggestion.
fn History.raise_flag(self, client: TestClient) {
  add_series(client, "aside", "")
  for component in Component.all.reversed() {
    name = component.name
    for code in [name, "{name}_new"] { add_series(client, code, "") }
    if component is :prices { @add_threshold(client) }
    expect splice(client, name, "{name}_new", "{name}_0", `"factor":0.5`).status() == 201
  }
}

fn History.add_threshold(self, client: TestClient) {
  written = @shape.written.replace("wages", "wages_0")
  scenes.define(client, "g", written)
  match @site {
    :formula_on_g => scenes.define(client, "f", "g > 120")
    :formula_like_g => scenes.define(client, "f", "{written} > 120")
    :row_of_g => _ = scenes.draft(client, [`{"label":"A","series":"g","alert_above":120}`])
    :row_of_prices =>
      _ = scenes.draft(client, [`{"label":"A","series":"prices","alert_above":120}`])
  }
}

fn History.edit_threshold(self, client: TestClient) {
  if @set_aside is :nothing { return }
  shown = if @set_aside is not :threshold {
    "aside"
  } else if @site is :row_of_prices {
    "prices_0"
  } else {
    "g"
  }

  if @is_on_row() {
    expect client.put("/drafts/1", scenes.draft_body([scenes.row_of(shown)])).status() == 204
  } else {
    expect scenes.edit_formula(client, "f", "{shown} > 0").status() == 200
  }

  // A formula is judged as it's written when a change is made, so `g` goes on reading `wages`.
  if @set_aside is :all_of_g {
    expect scenes.edit_formula(
      client,
      "g",
      @shape.written.replace("wages", "wages_0").replace("prices", "aside"),
    ).status() == 200
  }
}

fn History.make_changes(self, client: TestClient) {
  var codes = Component.all.map(component => "{component.name}_0")
  for at, (component, act) in @changes {
    factor = "\"factor\":{at + 2}"
    if act is :relink | :reviewed_relink {
      flag = scenes.relink(client, "{component.name}_0", factor).int_at("flags.0.id")
      if act is :reviewed_relink { expect scenes.review(client, flag).status() == 204 }
      continue
    }

    (code, other) = (copy codes[Int(component)], "other{at}")
    add_series(client, other, "")
    (older, successor) = if act is :rebase { (code, other) } else { (other, code) }
    expect splice(client, older, successor, "joined{at}", factor).status() == 201
    codes[Int(component)] = "joined{at}"
  }
}

// Takes out what the build wouldn't have saved.
fn Build.forget(self) {
  if self is :later { return }
  run_sql("update flag set series = null")
  run_sql("delete from flag where kind = 'rescaled' and draft is not null")
  if self is :first { run_sql("delete from flag where kind = 'rescaled'") }
}

// This is the harm, and then that a suggestion isn't lost for nothing. `raised` is the flag as it
// was at first.
fn History.expect_right_offer(self, client: TestClient, raised: ShownFlag) {
  now = first_threshold(client)
  if @makes_it_wrong() { expect now == ShownFlag { ..raised, suggested: none } }
  if @plainly_leaves_it_right() { expect now == raised }
}

fn first_threshold(client: TestClient) -> ShownFlag {
  open_flags(client).first_where(flag => flag.kind == "threshold") else panic("it's never reviewed")
}

test "a splice or a relink withdraws any suggestion that it makes wrong, whichever build raised it" (
  history: History,
) {
  set_time_limit(120s)
  scenes.with_economist(ann => {
    history.raise_flag(ann)
    raised = first_threshold(ann)
    expect raised.suggested is not none
    history.build.forget()
    history.edit_threshold(ann)
    history.make_changes(ann)
    history.expect_right_offer(ann, raised)
  })
}

// The earlier build is taken to have withdrawn nothing, and `g` may have been rewritten since.
test "an upgrade withdraws any suggestion that an earlier build made wrong" (
  history: History,
  is_g_rewritten: Bool,
) {
  set_time_limit(120s)
  scenes.with_economist(ann => {
    history.raise_flag(ann)
    raised = first_threshold(ann)
    history.edit_threshold(ann)
    history.make_changes(ann)
    if is_g_rewritten {
      expect scenes.edit_formula(ann, "g", "aside").status() == 200
    }

    history.build.forget()
    run_sql("""
      update flag set suggested = {raised.suggested} where splice = 'prices_0' and kind = 'threshold'
      """)
    run_sql("insert into suggestion_check values (true)")
    flag_count = ann.get("/flags").int_at("items.size")
    scenarios.start([])

    history.expect_right_offer(ann, raised)
    expect ann.get("/flags").int_at("items.size") == flag_count
  })
}
