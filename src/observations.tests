import keys
import tasks
import server/scenarios
import ./scenes {
  add_series, observe, refusal, rule_broken_by, stored_observations, test_keys, with_economist,
}

with scenarios, Keys, keys.KeyChecks = test_keys()

test "an observation can be sent again, but never changed" {
  with_economist(ann => {
    add_series(ann, "cpi", "2020=100 2021=104.5")
    expect observe(ann, "cpi", "2021=104.50 2022=109 2022=109").int_at("added") == 1

    changed = observe(ann, "cpi", "2023=111 2021=104.6")
    expect refusal(changed) == "409 observation_differs"
    expect changed.text_at("error").starts_with("2021 already has the value 104.5,")
    expect refusal(observe(ann, "cpi", "2023=1 2023=2")) == "409 observation_differs"
    expect stored_observations() == [["2020", "100"], ["2021", "104.5"], ["2022", "109"]]
  })
}

test "an observation has to fit its series" {
  with_economist(ann => {
    add_series(ann, "cpi", "2020=100")
    expect refusal(observe(ann, "cpi", "2021-Q1=100")) == "422 frequencies_differ"
    expect observe(ann, "cpi", "2021=1e3").status() == 400
    expect observe(ann, "cpi", "21=100").status() == 400
    expect observe(ann, "wages", "2021=100").status() == 404
  })
}

test "of two different figures that are sent at once, one is kept and one is refused" {
  with_economist(ann => {
    add_series(ann, "cpi", "")
    statuses = tasks.map_index(2, i => observe(ann, "cpi", "2020={i}").status())
    expect statuses.sorted() == [200, 409]
    expect stored_observations() == [["2020", if statuses[0] == 200 { "0" } else { "1" }]]
  })
}

test "the database itself refuses to change or delete an observation" {
  with_economist(ann => {
    add_series(ann, "cpi", "2020=100")
    expect rule_broken_by("update observation set value = 1") == "observation_never_changes"
    expect rule_broken_by("delete from observation") == "observation_is_kept"
    expect stored_observations() == [["2020", "100"]]
  })
}
