import keys
import server/scenarios { start }
import ./earlier_builds { after_upgrade }
import ./scenes { admin, admin_token, test_keys, with_server, with_token }

with scenarios, Keys, keys.KeyChecks = test_keys()

test "the first admin's token can't be replaced by a request, which couldn't end it" {
  with_server(() => {
    reply = admin().post("/accounts/1/token", "")
    expect reply.status() == 409 and reply.text_at("code") == "token_is_a_setting"
    expect admin().get("/drafts").status() == 200
  })
}

test "an upgrade ends a token that was stored for the first admin, and no other" {
  inserts: [Sql] = [
    "update account set token_hash = sha256('first')",
    "insert into account (name, role, token_hash) values ('bo', 'admin', sha256('second'))",
  ]

  after_upgrade(:before_admin_token_check, inserts, first_admin => {
    expect with_token("first", "first").get("/series").status() == 401
    expect with_token("second", "second").get("/series").status() == 200
    expect first_admin.get("/series").status() == 200
  })
}

// In the order of their ids, which start at 1.
type Account = first_admin | second_admin | reader

type Replacement = by_request(Account) | by_setting
type Replacements = List<Replacement> where it.size <= 5

test "of all the tokens that an account has had, only the latest works" (steps: Replacements) {
  with_server(() => {
    for role in ["admin", "reader"] {
      expect admin().post("/accounts", "\{\"name\":\"bo\",\"role\":\"{role}\"}").status() == 201
    }

    var tokens = Map<Account, List<Text>>()
    tokens[:first_admin] = [admin_token]
    for at, step in steps {
      match step {
        :by_request(account) => {
          caller = with_token("admin", tokens[:first_admin].last() else panic("it has one"))
          reply = caller.post("/accounts/{Int(account) + 1}/token", "")
          if account == :first_admin and reply.status() == 409 { continue }
          tokens.get_or_insert(account, []).push(reply.text_at("token"))
        }
        :by_setting => {
          token = "{admin_token}, number {at}"
          Keys.put("ADMIN_TOKEN", token)
          start([])
          tokens[:first_admin].push(token)
        }
      }
    }

    for _, given in tokens {
      for at, token in given {
        expect with_token("holder", token).get("/series").status()
          == if at == given.size - 1 { 200 } else { 401 }
      }
    }
  })
}
