// Who may call what.
import server/scenarios { anonymous }
import ./scenes { add_account, admin, post_series, test_keys, with_server }

with scenarios, Keys, KeyChecks = test_keys()

test "only an admin hands out tokens, and a new token ends the last one" {
  with_server(() => {
    ann = add_account("ann", "economist")
    expect post_series(ann, "cpi").status() == 201
    expect ann.post("/accounts", `{"name":"bo","role":"admin"}`).status() == 403
    expect ann.post("/accounts/2/token", "").status() == 403
    expect admin().post("/accounts/2/token", "").status() == 201
    expect post_series(ann, "wages").status() == 401
  })
}

test "a reader or a stranger can't add a series" {
  with_server(() => {
    expect post_series(add_account("bo", "reader"), "cpi").status() == 403
    expect post_series(anonymous(), "cpi").status() == 401
  })
}
