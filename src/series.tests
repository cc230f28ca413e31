import keys
import server/scenarios
import ./scenes { post_series, refusal, test_keys, with_economist }

with scenarios, Keys, keys.KeyChecks = test_keys()

test "a series needs a code of its own and a known frequency" {
  with_economist(ann => {
    added = post_series(ann, "cpi", "monthly")
    expect added.status() == 201 and added.text_at("kind") == "original"
    expect refusal(post_series(ann, "cpi")) == "409 code_taken"
    expect post_series(ann, "Not a code").status() == 400
    expect post_series(ann, "wages", "hourly").status() == 400
  })
}

test "the catalog lists every kind of series, and says what replaced one" {
  with_economist(ann => {
    for code in ["old", "new"] { scenes.add_series(ann, code, "2020=1") }
    scenes.define(ann, "double", "old*2")
    _ = scenes.splice(ann, "old", "new", "cpi")

    first = ann.get("/series?limit=2")
    expect first.text_at("items.0.kind") == "joined"
    expect first.text_at("items.1.expression") == "cpi * 2"
    expect ann.get("/series?after={first.text_at("next")}").text_at("items.0.code") == "new"
    expect ann.get("/series/old").text_at("joined_into") == "cpi"
    expect ann.get("/series/nothing").status() == 404
  })
}
