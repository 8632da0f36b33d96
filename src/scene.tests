// Helpers for tests that run the real server beside an empty database.
import json
import keys { FakeKeys }
import server/scenarios { TestClient, as_user }
import ./access { Role }

const admin_token: Str = "the admin's token for tests"

// The test database accepts any client, so its password is empty.
pub fn fake_keys() -> FakeKeys {
  FakeKeys.with_keys([("DATABASE_URL", "".bytes), ("ADMIN_TOKEN", admin_token.bytes)])
}

fn with_token(name: Str, token: Str) -> TestClient {
  as_user(name).with_header("authorization", "Bearer {token}")
}

pub fn admin() -> TestClient { with_token("admin", admin_token) }

pub fn new_account(name: Str, role: Role) -> Text {
  json.object().put("name", name).put("role", role).finish()
}

// Returns the account's id, and a client that's signed in to it.
pub fn join(name: Str, role: Role) -> (Int, TestClient) {
  id = admin().post("/accounts", new_account(name, role)).int_at("id")
  (id, with_token(name, admin().post("/accounts/{id}/token", "").text_at("token")))
}
