// Who may call what.
import server/scenarios { anonymous }
import ./scenes { add_account, admin, post_series, test_keys, with_server }

with scenarios, Keys, KeyChecks = test_keys()

test "only an admin hands out tokens, and a new token ends the last one" {
  with_server(() => {
    ann = add_account("ann", "economist")
    expect post_series(ann, "cpi").status() == 201
    expect ann.post("/accounts", `{"name":"bo","role":"admin"}`).status() == 403
    expect ann.post("/accounts/2/token", "").status() == 403
    expect admin().post("/accounts/2/token", "").status() == 201
    expect post_series(ann, "wages").status() == 401
  })
}

test "a reader or a stranger can't add a series" {
  with_server(() => {
    expect post_series(add_account("bo", "reader"), "cpi").status() == 403
    expect post_series(anonymous(), "cpi").status() == 401
  })
}

test "readers see series and splices, and strangers only what's published" {
  scenes.with_economist(ann => {
    for code in ["old", "new"] { scenes.add_series(ann, code, "2020=1") }
    _ = scenes.splice(ann, "old", "new", "cpi")
    _ = ann.post("/drafts/{scenes.draft(ann, [scenes.row_of("cpi")])}/publish", "")
    reader = add_account("bo", "reader")

    for path in ["/publications", "/publications/1"] {
      expect anonymous().get(path).status() == 200
    }

    for path in [
      "/series", "/series/cpi", "/series/cpi/values", "/series/cpi/vintages", "/splices/cpi",
    ] {
      expect anonymous().get(path).status() == 401 and reader.get(path).status() == 200
    }

    for route in economists_routes {
      [method, path] = route.words().list() else panic("a route is a method and a path")
      expect anonymous().call(method, path, "").status() == 401
      expect reader.call(method, path, "").status() == 403
    }
  })
}

const economists_routes: List<Text> = [
  "POST /series",
  "POST /series/new/observations",
  "POST /series/new/revisions",
  "POST /splices",
  "POST /splices/preview",
  "POST /splices/cpi/relink",
  "POST /formulas",
  "PUT /formulas/f",
  "GET /drafts",
  "POST /drafts",
  "GET /drafts/1",
  "PUT /drafts/1",
  "DELETE /drafts/1",
  "GET /drafts/1/table",
  "GET /drafts/1/flags",
  "POST /drafts/1/publish",
  "GET /flags",
  "POST /flags/1/review",
]
