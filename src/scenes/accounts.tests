// Adding accounts, and issuing their tokens.
import keys { KeyChecks }
import server/scenarios { anonymous }
import ../main { with_server }
import ../scene { admin, join }

with scenarios
with Keys, KeyChecks = scene.fake_keys()

test "the admin adds an account, and a stranger can't" {
  with_server(() => {
    expect anonymous().post("/accounts", scene.new_account("ann", :customer)).status() == 401
    expect admin().post("/accounts", scene.new_account("ann", :customer)).int_at("id") == 2
    expect admin().post("/accounts", `{"name":"bo","role":"owner"}`).status() == 400
  })
}

test "an account's name can't be blank" {
  with_server(() => {
    for name in ["", "   ", "\u{a0}"] {
      expect admin().post("/accounts", scene.new_account(name, :customer)).status() == 400
    }
  })
}

test "only managers add accounts and hand out tokens, and only staff list accounts" {
  with_server(() => {
    (_, ann) = join("ann", :customer)
    (_, eve) = join("eve", :estimator)
    for client in [ann, eve] {
      expect client.post("/accounts", scene.new_account("max", :manager)).status() == 403
      expect client.post("/accounts/1/token", "").status() == 403
    }

    expect ann.get("/accounts").status() == 403
    expect eve.get("/accounts").json_at("items.1") == `{"id":2,"name":"ann","role":"customer"}`
  })
}

test "a new token ends the last one" {
  with_server(() => {
    (id, eve) = join("eve", :estimator)
    expect eve.get("/accounts").status() == 200
    expect admin().post("/accounts/{id}/token", "").status() == 201
    expect eve.get("/accounts").status() == 401
    expect admin().post("/accounts/99/token", "").status() == 404
  })
}

test "the admin's account isn't issued a token, since that couldn't end ADMIN_TOKEN" {
  with_server(() => {
    for client in [admin(), join("max", :manager).1] {
      refused = client.post("/accounts/1/token", "")
      expect refused.status() == 409 and refused.text_at("code") == "admin_token"
    }
  })
}
