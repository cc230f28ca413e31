import keys
import server/scenarios { anonymous, kill, start }
import ./scenes {
  add_series, define, draft, observe, edit_formula, row_of, rule_broken_by, splice, test_keys,
  with_economist,
}

with scenarios, Keys, keys.KeyChecks = test_keys()

test "a published table stays the same, byte for byte, whatever happens next" {
  with_economist(ann => {
    add_series(ann, "old", "2019=100 2020=125")
    add_series(ann, "new", "2020=100")
    define(ann, "double", "old * 2")
    id = draft(ann, [row_of("old"), row_of("double")])
    path = "/publications/{ann.post("/drafts/{id}/publish", "").int_at("id")}"
    published = anonymous().get(path).body
    expect published == ann.get("/drafts/{id}/table").body

    expect observe(ann, "old", "2021=130").status() == 200
    expect edit_formula(ann, "double", "old * 3").status() == 200
    done = splice(ann, "old", "new", "cpi")
    expect done.status() == 201
    for at in 0..2 {
      expect scenes.review(ann, done.int_at("flags.{at}.id")).status() == 204
    }

    expect ann.post("/drafts/{id}/publish", "").status() == 201
    expect ann.delete("/drafts/{id}").status() == 204
    kill()
    start([])

    expect anonymous().get(path).body == published
    expect anonymous().get("/publications").int_at("items.size") == 2
  })
}

test "the database itself refuses to change or delete a published table" {
  with_economist(ann => {
    add_series(ann, "cpi", "2020=100")
    _ = ann.post("/drafts/{draft(ann, [row_of("cpi")])}/publish", "")
    expect rule_broken_by("update publication set document = ''") == "publication_never_changes"
    expect rule_broken_by("delete from publication") == "publication_is_kept"
  })
}

test "a retry doesn't publish twice, even if a reply is lost" {
  with_economist(ann => {
    add_series(ann, "cpi", "2020=100")
    path = "/drafts/{draft(ann, [row_of("cpi")])}/publish"
    retrying = ann.with_header("idempotency-key", "k")
    _ = simulate(only: [:lost_reply], () => retrying.post(path, ""))
    expect retrying.post(path, "").status() == 201
    expect ann.get("/publications").int_at("items.size") == 1
  })
}
