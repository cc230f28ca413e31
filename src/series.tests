import keys
import server/scenarios
import ./scenes { post_series, refusal, test_keys, with_economist }

with scenarios, Keys, keys.KeyChecks = test_keys()

test "a series needs a code of its own and a known frequency" {
  with_economist(ann => {
    added = post_series(ann, "cpi", "monthly")
    expect added.status() == 201 and added.text_at("kind") == "original"
    expect refusal(post_series(ann, "cpi")) == "409 code_taken"
    expect post_series(ann, "Not a code").status() == 400
    expect post_series(ann, "wages", "hourly").status() == 400
  })
}
