import keys
import server/scenarios
import ./scenes { admin, test_keys, with_server }

with scenarios, Keys, keys.KeyChecks = test_keys()

test "the first admin's token can't be replaced by a request, which couldn't end it" {
  with_server(() => {
    reply = admin().post("/accounts/1/token", "")
    expect reply.status() == 409 and reply.text_at("code") == "token_is_a_setting"
    expect admin().get("/drafts").status() == 200
  })
}
