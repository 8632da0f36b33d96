// These tests run the real server beside an empty database, on a simulated network and clock.
import server/db { Schema }
import server/scenarios { anonymous }
import server/test_db
import ./scene { admin, join }

with scenarios
with Keys, KeyChecks = scene.fake_keys()

fn with_server(steps: fn()) { test_db.run(main, database.Migrations.steps, steps) }

// ## Accounts

test "the admin adds an account, and a stranger can't" {
  with_server(() => {
    expect anonymous().post("/accounts", scene.new_account("ann", :customer)).status() == 401
    expect admin().post("/accounts", scene.new_account("ann", :customer)).int_at("id") == 2
    expect admin().post("/accounts", `{"name":"bo","role":"owner"}`).status() == 400
  })
}

test "only managers add accounts and hand out tokens, and only staff list accounts" {
  with_server(() => {
    (_, ann) = join("ann", :customer)
    (_, eve) = join("eve", :estimator)
    for client in [ann, eve] {
      expect client.post("/accounts", scene.new_account("max", :manager)).status() == 403
      expect client.post("/accounts/1/token", "").status() == 403
    }

    expect ann.get("/accounts").status() == 403
    expect eve.get("/accounts").json_at("items.1") == `{"id":2,"name":"ann","role":"customer"}`
  })
}

test "a new token ends the last one" {
  with_server(() => {
    (id, eve) = join("eve", :estimator)
    expect eve.get("/accounts").status() == 200
    expect admin().post("/accounts/{id}/token", "").status() == 201
    expect eve.get("/accounts").status() == 401
    expect admin().post("/accounts/99/token", "").status() == 404
  })
}
