// A generated history of one threshold: it's flagged with a suggestion, perhaps edited, and then
// other splices and relinks are made. A plain model says whether those made the suggestion wrong.
import server/scenarios { TestClient }
import ./scenes { add_series, run_sql, splice }
import ./shown_flags { ShownFlag, open_flags }

// The formula `g`. It reads `prices`, and may read `wages`, but never `food`.
table Shape     | written: Str                     | power_of_wages: Int {
  doubled       | "prices * 2"                     | 0
  real          | "wages / prices"                 | 1
  by_pay_growth | "prices * wages / lag(wages, 1)" | 0
}

type Component = prices | wages | food

// Where the threshold is: in a formula that reads `g` or spells it out, or on a row.
type Site = formula_on_g | formula_like_g | row_of_g | row_of_prices

// What's done to it, or to `g`, while its flag is open.
type SetAside = nothing | threshold | formula_or_row | all_of_g

// `extend` adds earlier periods, and is the only one that moves no scale.
type Act = rebase | extend | relink | reviewed_relink
type Changes = List<(Component, Act)> where it.size <= 3

// A build from before formulas had `rescaled` flags, one from before flags had a series, or a later
// one.
pub type Build = first | second | later

pub data History { shape: Shape, site: Site, set_aside: SetAside, build: Build, changes: Changes }

fn History.is_on_row(self) -> Bool { @site is :row_of_g | :row_of_prices }

fn Shape.is_moved_by(self, component: Component, act: Act) -> Bool {
  match (component, act) {
    (:food, _) | (_, :extend) => false
    (:prices, _) => true
    (:wages, :rebase) => @power_of_wages != 0
    (:wages, _) => @written.contains("wages")
  }
}

fn History.makes_it_wrong(self) -> Bool {
  quantity = if @site is :row_of_prices { Shape.doubled } else { @shape }
  @changes.any(((component, act)) => quantity.is_moved_by(component, act))
}

// Otherwise what was saved may not show whether it's still right.
fn History.plainly_leaves_it_right(self) -> Bool {
  @changes.is_empty()
    or (@build != :first
      and not @changes.any(((component, act)) => @shape.is_moved_by(component, act)))
}

// Splices each component once, `prices` last, so that the threshold's flag has a suggestion.
pub fn History.raise_flag(self, client: TestClient) {
  add_series(client, "aside", "")
  for component in Component.all.reversed() {
    name = component.name
    for code in [name, "{name}_new"] { add_series(client, code, "") }
    if component is :prices { @add_threshold(client) }
    expect splice(client, name, "{name}_new", "{name}_0", `"factor":0.5`).status() == 201
  }
}

fn History.add_threshold(self, client: TestClient) {
  written = @shape.written.replace("wages", "wages_0")
  scenes.define(client, "g", written)
  match @site {
    :formula_on_g => scenes.define(client, "f", "g > 120")
    :formula_like_g => scenes.define(client, "f", "{written} > 120")
    :row_of_g => _ = scenes.draft(client, [`{"label":"A","series":"g","alert_above":120}`])
    :row_of_prices =>
      _ = scenes.draft(client, [`{"label":"A","series":"prices","alert_above":120}`])
  }
}

pub fn History.edit_threshold(self, client: TestClient) {
  if @set_aside is :nothing { return }
  shown = if @set_aside is not :threshold {
    "aside"
  } else if @site is :row_of_prices {
    "prices_0"
  } else {
    "g"
  }

  if @is_on_row() {
    expect client.put("/drafts/1", scenes.draft_body([scenes.row_of(shown)])).status() == 204
  } else {
    expect scenes.edit_formula(client, "f", "{shown} > 0").status() == 200
  }

  // A formula is judged as it's written when a change is made, so `g` goes on reading `wages`.
  if @set_aside is :all_of_g {
    expect scenes.edit_formula(
      client,
      "g",
      @shape.written.replace("wages", "wages_0").replace("prices", "aside"),
    ).status() == 200
  }
}

pub fn History.make_changes(self, client: TestClient) {
  var codes = Component.all.map(component => "{component.name}_0")
  for at, (component, act) in @changes {
    factor = "\"factor\":{at + 2}"
    if act is :relink | :reviewed_relink {
      flag = scenes.relink(client, "{component.name}_0", factor).int_at("flags.0.id")
      if act is :reviewed_relink { expect scenes.review(client, flag).status() == 204 }
      continue
    }

    (code, other) = (copy codes[Int(component)], "other{at}")
    add_series(client, other, "")
    (older, successor) = if act is :rebase { (code, other) } else { (other, code) }
    expect splice(client, older, successor, "joined{at}", factor).status() == 201
    codes[Int(component)] = "joined{at}"
  }
}

// Takes out what the build wouldn't have saved.
pub fn Build.forget(self) {
  if self is :later { return }
  run_sql("update flag set series = null")
  run_sql("delete from flag where kind = 'rescaled' and draft is not null")
  if self is :first { run_sql("delete from flag where kind = 'rescaled'") }
}

// This is the harm, and then that a suggestion isn't lost for nothing. `raised` is the flag as it
// was at first.
pub fn History.expect_right_offer(self, client: TestClient, raised: ShownFlag) {
  now = first_threshold(client)
  if @makes_it_wrong() { expect now == ShownFlag { ..raised, suggested: none } }
  if @plainly_leaves_it_right() { expect now == raised }
}

pub fn first_threshold(client: TestClient) -> ShownFlag {
  open_flags(client).first_where(flag => flag.kind == "threshold") else panic("it's never reviewed")
}
