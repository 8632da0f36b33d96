// Helpers for tests that run the real server beside an empty database.
import json
import keys { FakeKeys }
import server/scenarios { Reply, TestClient, as_user }
import ./access { Role }
import ./samples { folders_json }

const admin_token: Str = "the admin's token for tests"

// The test database accepts any client, so its password is empty.
pub fn fake_keys() -> FakeKeys {
  FakeKeys.with_keys([("DATABASE_URL", "".bytes), ("ADMIN_TOKEN", admin_token.bytes)])
}

pub fn with_token(name: Str, token: Str) -> TestClient {
  as_user(name).with_header("authorization", "Bearer {token}")
}

pub fn admin() -> TestClient { with_token("admin", admin_token) }

pub fn new_account(name: Str, role: Role) -> Text {
  json.object().put("name", name).put("role", role).finish()
}

// Returns the account's id, and a client that's signed in to it.
pub fn join(name: Str, role: Role) -> (Int, TestClient) {
  id = admin().post("/accounts", new_account(name, role)).int_at("id")
  (id, with_token(name, admin().post("/accounts/{id}/token", "").text_at("token")))
}

pub fn add_estimate(
  customer_id: Int,
  offer: Str = folders_json,
  title: Str = "Press kit",
  by: TestClient = admin(),
) -> Reply {
  by.post(
    "/estimates",
    """
      \{"customer_id": {customer_id}, "title": {json.quote(title)}, "offer": {offer}}
      """,
  )
}

pub fn revise(
  id: Int,
  revision: Int,
  offer: Str,
  title: Str = "Press kit",
  by: TestClient = admin(),
) -> Reply {
  by.put(
    "/estimates/{id}",
    """
      \{"revision": {revision}, "title": {json.quote(title)}, "offer": {offer}}
      """,
  )
}

pub fn order_of(keys: Str, revision: Int = 1) -> Text {
  json.object().put("revision", revision).put("picks", samples.picks(keys).keys()).finish()
}

fn proposal(keys: Str, version: Int, revision: Int) -> json.Writer {
  json.object()
    .put("version", version)
    .put("revision", revision)
    .put("picks", samples.picks(keys).keys())
}

pub fn preview(
  by: TestClient,
  keys: Str,
  version: Int = 1,
  revision: Int = 1,
  id: Int = 1,
) -> Reply {
  by.post("/jobs/{id}/preview", proposal(keys, version, revision).finish())
}

pub fn change(
  by: TestClient,
  keys: Str,
  owed: Int,
  version: Int = 1,
  revision: Int = 1,
  id: Int = 1,
) -> Reply {
  by.post("/jobs/{id}/changes", proposal(keys, version, revision).put("owed_cents", owed).finish())
}

pub fn cancel(by: TestClient, owed: Int, version: Int = 1, id: Int = 1) -> Reply {
  by.post(
    "/jobs/{id}/cancel",
    json.object().put("version", version).put("owed_cents", owed).finish(),
  )
}

fn progress(started: Str, made: Str, version: Int) -> Text {
  json.object()
    .put("version", version)
    .put("started", started.words().list())
    .put("made", made.words().list())
    .finish()
}

pub fn mark(
  by: TestClient,
  started: Str = "",
  made: Str = "",
  version: Int = 1,
  id: Int = 1,
) -> Reply {
  by.post("/jobs/{id}/progress", progress(started, made, version))
}

pub fn unmark(
  by: TestClient,
  started: Str = "",
  made: Str = "",
  version: Int = 1,
  id: Int = 1,
) -> Reply {
  by.post("/jobs/{id}/unmark", progress(started, made, version))
}

// Returns a refusal's status and code.
pub fn code_of(reply: Reply) -> Text { "{reply.status()} {reply.text_at("code")}" }
