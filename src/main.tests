// These tests run the real server beside an empty database, on a simulated network and clock.
import server/db { Schema }
import server/scenarios { anonymous }
import server/test_db
import ./scene { admin }

with scenarios
with Keys, KeyChecks = scene.fake_keys()

fn with_server(steps: fn()) { test_db.run(main, database.Migrations.steps, steps) }

// ## Accounts

test "the admin adds an account, and a stranger can't" {
  with_server(() => {
    expect anonymous().post("/accounts", scene.new_account("ann", :customer)).status() == 401
    expect admin().post("/accounts", scene.new_account("ann", :customer)).int_at("id") == 2
    expect admin().post("/accounts", `{"name":"bo","role":"owner"}`).status() == 400
  })
}
