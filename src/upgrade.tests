// What upgrading does to the flags that earlier builds raised.
import keys
import server/scenarios
import ./earlier_builds { EarlierBuild, a_to_b, after_upgrade, flagged_alert, flagged_draft }
import ./histories { History, first_threshold }
import ./scenes { run_sql, test_keys }
import ./shown_flags { described, described_open }

with scenarios, Keys, keys.KeyChecks = test_keys()

// A second splice after `flagged_draft`, and the flags that it left on two formulas and the draft.
const overtaken_flags: Sql = """
  insert into series (code, title, unit, frequency, kind, expression) values
    ('newer', 'Prices', 'index', 'annual', 'original', null),
    ('cpi2', 'Prices', 'index', 'annual', 'joined', null),
    ('twice', 'High', '1 or 0', 'annual', 'formula', 'cpi2 > 120'),
    ('once', 'High', '1 or 0', 'annual', 'formula', 'cpi2 > 102');
  insert into splice (joined, older, successor, factor, overlap, made_by)
  values ('cpi2', 'cpi', 'newer', '0.5', array[]::text[], '1');
  insert into flag (splice, formula, draft, kind, place, suggested, reviewed_at) values
    ('cpi', 'twice', null, 'threshold', 'overtaken', '96', null),
    ('cpi', 'twice', null, 'threshold', 'reviewed', '96', now()),
    ('cpi2', 'twice', null, 'threshold', 'withheld', null, null),
    ('cpi2', 'once', null, 'threshold', 'right', '51', null),
    ('cpi2', 'once', null, 'threshold', 'zero', '0', null),
    ('cpi2', 'once', null, 'threshold', 'reviewed', '0', now()),
    ('cpi2', null, 1, 'threshold', 'withheld', null, null)
  """

test "an upgrade withdraws the open suggestions that were zero or had been overtaken" {
  after_upgrade(:before_flag_series, [flagged_draft, overtaken_flags], admin => {
    expect described(admin.get("/flags"), "items") == [
      "threshold on draft 1: alert_above of row 1, All (120 by 0.8)",
      "threshold on twice: overtaken",
      "threshold on twice: reviewed (to 96)",
      "threshold on twice: withheld",
      "threshold on once: right (to 51)",
      "threshold on once: zero",
      "threshold on once: reviewed (to 0)",
      "threshold on draft 1: withheld",
    ]
  })
}

// `high` was `a > 120`, and the threshold has been edited out.
const flagged_formula: Sql = """
  insert into series (code, title, unit, frequency, kind, expression)
  values ('high', 'High', '1 or 0', 'annual', 'formula', 'j > 0');
  insert into series_input values ('high', 'j');
  insert into flag (splice, formula, kind, place, threshold, multiply_by, suggested)
  values ('j', 'high', 'threshold', 'a > 120', '120', '0.8', '96')
  """

// It comes half a day after the first splice, and flags no threshold.
const j_to_c: Sql = """
  insert into series (code, title, unit, frequency, kind, joined_into) values
    ('k', 'Prices', 'index', 'annual', 'joined', null),
    ('c', 'Prices', 'index', 'annual', 'original', 'k');
  update series_input set input = 'k' where input = 'j';
  update series set expression = replace(expression, 'j', 'k') where kind = 'formula';
  insert into series_input values ('k', 'j'), ('k', 'c');
  update series set joined_into = 'k' where code = 'j';
  insert into splice values ('k', 'j', 'c', '0.5', array[]::text[], null, null, '1', now() - interval '12 hours');
  update draft_row set alert_above = null
  """

test "an upgrade withdraws what an earlier build's second splice made wrong, and raises no flag" {
  build = each<EarlierBuild>(:before_flag_series, :before_doubtful_factors)
  after_upgrade(build, [a_to_b, flagged_alert, flagged_formula, j_to_c], admin => {
    expect described_open(admin, "threshold") == [
      "threshold on draft 1: alert_above of row 1, Double (240 by 0.8)",
      "threshold on high: a > 120 (120 by 0.8)",
    ]
    expect admin.get("/flags").int_at("items.size") == 3
  })
}

test "an upgrade leaves the suggestions that nothing has changed since" {
  build = each<EarlierBuild>(:before_flag_series, :before_doubtful_factors)
  after_upgrade(build, [a_to_b, flagged_alert, flagged_formula], admin => {
    expect described_open(admin, "threshold") == [
      "threshold on draft 1: alert_above of row 1, Double (240 by 0.8 to 192)",
      "threshold on high: a > 120 (120 by 0.8 to 96)",
    ]
  })
}

// `j` was relinked to 0.4, and the flag from its splice to `c` suggests half of the 96 that came
// from 0.8.
const relinked_j: Sql = """
  insert into series (code, title, unit, frequency, kind, expression)
  values ('f', 'High', '1 or 0', 'annual', 'formula', 'k > 96');
  insert into series_input values ('f', 'k');
  insert into flag (splice, formula, kind, place, threshold, multiply_by, suggested) values
    ('j', null, 'relinked', 'j', null, '0.5', null),
    ('k', 'f', 'threshold', 'j > 96', '96', '0.5', '48')
  """

test "an upgrade withdraws a suggestion that's behind a relink, unless that was reviewed first" {
  (review, expected) = each<(Sql, Text)>(
    ("select 1", "96 by 0.5"),
    ("update flag set reviewed_at = now() - interval '6 hours' where id = 1", "96 by 0.5"),
    ("update flag set reviewed_at = now() - interval '18 hours' where id = 1", "96 by 0.5 to 48"),
  )
  after_upgrade(:before_doubtful_factors, [a_to_b, j_to_c, relinked_j, review], admin => {
    expect described_open(admin, "threshold") == ["threshold on f: j > 96 ({expected})"]
  })
}

test "the check is made once, and not at each start" {
  after_upgrade(:before_doubtful_factors, [a_to_b, flagged_formula, j_to_c], admin => {
    run_sql("update flag set suggested = '48'")
    scenarios.start([])
    expect described_open(admin, "threshold") == ["threshold on high: a > 120 (120 by 0.8 to 48)"]
  })
}

// The earlier build is taken to have withdrawn nothing, and `g` may have been rewritten since.
test "an upgrade withdraws any suggestion that an earlier build made wrong" (
  history: History,
  is_g_rewritten: Bool,
) {
  set_time_limit(120s)
  scenes.with_economist(ann => {
    history.raise_flag(ann)
    raised = first_threshold(ann)
    history.edit_threshold(ann)
    history.make_changes(ann)
    if is_g_rewritten {
      expect scenes.edit_formula(ann, "g", "aside").status() == 200
    }

    history.build.forget()
    run_sql("""
      update flag set suggested = {raised.suggested} where splice = 'prices_0' and kind = 'threshold'
      """)
    run_sql("insert into suggestion_check values (true)")
    flag_count = ann.get("/flags").int_at("items.size")
    scenarios.start([])

    history.expect_right_offer(ann, raised)
    expect ann.get("/flags").int_at("items.size") == flag_count
  })
}
