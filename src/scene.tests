// Helpers for tests that run the real server beside an empty database.
import json
import keys { FakeKeys }
import sql
import server/db
import server/scenarios { Reply, TestClient, as_user }
import server/test_db
import ./access { Role }
import ./billing
import ./planning
import ./samples { foil_kit, folders_json }

// ## Callers

const admin_token: Str = "the admin's token for tests"

// The test database accepts any client, so its password is empty.
pub fn fake_keys() -> FakeKeys {
  FakeKeys.with_keys([("DATABASE_URL", "".bytes), ("ADMIN_TOKEN", admin_token.bytes)])
}

pub fn with_token(name: Str, token: Str) -> TestClient {
  as_user(name).with_header("authorization", "Bearer {token}")
}

pub fn admin() -> TestClient { with_token("admin", admin_token) }

pub fn new_account(name: Str, role: Role) -> Text {
  json.object().put("name", name).put("role", role).finish()
}

// Returns the account's id, and a client that's signed in to it.
pub fn join(name: Str, role: Role) -> (Int, TestClient) {
  id = admin().post("/accounts", new_account(name, role)).int_at("id")
  (id, with_token(name, admin().post("/accounts/{id}/token", "").text_at("token")))
}

// Returns a client that sends this idempotency key with each request.
pub fn keyed(client: TestClient, key: Str) -> TestClient {
  client.with_header("idempotency-key", key)
}

// ## Requests

pub fn add_estimate(
  customer_id: Int,
  offer: Str = folders_json,
  title: Str = "Press kit",
  by: TestClient = admin(),
) -> Reply {
  by.post(
    "/estimates",
    """
      \{"customer_id": {customer_id}, "title": {json.quote(title)}, "offer": {offer}}
      """,
  )
}

pub fn revise(
  id: Int,
  revision: Int,
  offer: Str,
  title: Str = "Press kit",
  by: TestClient = admin(),
) -> Reply {
  by.put(
    "/estimates/{id}",
    """
      \{"revision": {revision}, "title": {json.quote(title)}, "offer": {offer}}
      """,
  )
}

pub fn order_of(keys: Str, revision: Int = 1) -> Text {
  json.object().put("revision", revision).put("picks", samples.picks(keys).keys()).finish()
}

pub fn order(client: TestClient, keys: Str, revision: Int = 1, id: Int = 1) -> Reply {
  client.post("/estimates/{id}/job", order_of(keys, revision))
}

fn proposal(keys: Str, version: Int, revision: Int) -> json.Writer {
  json.object()
    .put("version", version)
    .put("revision", revision)
    .put("picks", samples.picks(keys).keys())
}

pub fn preview(
  by: TestClient,
  keys: Str,
  version: Int = 1,
  revision: Int = 1,
  id: Int = 1,
) -> Reply {
  by.post("/jobs/{id}/preview", proposal(keys, version, revision).finish())
}

pub fn change(
  by: TestClient,
  keys: Str,
  owed: Int,
  version: Int = 1,
  revision: Int = 1,
  id: Int = 1,
) -> Reply {
  by.post("/jobs/{id}/changes", proposal(keys, version, revision).put("owed_cents", owed).finish())
}

pub fn cancel(by: TestClient, owed: Int, version: Int = 1, id: Int = 1) -> Reply {
  by.post(
    "/jobs/{id}/cancel",
    json.object().put("version", version).put("owed_cents", owed).finish(),
  )
}

fn progress(started: Str, made: Str, version: Int) -> Text {
  json.object()
    .put("version", version)
    .put("started", started.words().list())
    .put("made", made.words().list())
    .finish()
}

pub fn mark(
  by: TestClient,
  started: Str = "",
  made: Str = "",
  version: Int = 1,
  id: Int = 1,
) -> Reply {
  by.post("/jobs/{id}/progress", progress(started, made, version))
}

pub fn unmark(
  by: TestClient,
  started: Str = "",
  made: Str = "",
  version: Int = 1,
  id: Int = 1,
) -> Reply {
  by.post("/jobs/{id}/unmark", progress(started, made, version))
}

// ## Starting points

// Returns Ann, who has the sample as estimate 1.
pub fn ann_with_estimate() -> TestClient {
  (id, ann) = join("ann", :customer)
  expect add_estimate(id).int_at("id") == 1
  ann
}

// Returns Ann, who has ordered the foil kit from estimate 1, as job 1.
pub fn ann_with_job() -> TestClient {
  ann = ann_with_estimate()
  expect order(ann, foil_kit).int_at("id") == 1
  ann
}

// What `version_in` says of that job.
pub const as_ordered: Str = "1 open: 15 lines, total 76500, owed 76500, difference 76500"

// ## Replies

// Returns a refusal's status and code.
pub fn code_of(reply: Reply) -> Text { "{reply.status()} {reply.text_at("code")}" }

pub fn is_same(retried: Reply, first: Reply) -> Bool {
  retried.status() == first.status() and retried.body == first.body
}

pub fn lines_in(reply: Reply) -> List<planning.Line> {
  json.decode<List<planning.Line>>(reply.json_at("lines"))
}

pub fn portions_in(reply: Reply, setup: Str) -> List<Int> {
  lines_in(reply).filter(line => line.source == setup).map(line => line.cents)
}

// Returns a preview's or a version's amounts, and its unused setups.
pub fn bill_in(reply: Reply) -> Text {
  unused = json.decode<List<billing.MadeSetup>>(reply.json_at("unused_setups"))
  amounts = ["total", "owed", "difference"].map(name => "{name} {reply.int_at("{name}_cents")}")
  (["{reply.int_at("lines.size")} lines"] + amounts + unused.map(it => "{it.key} {it.cents}")).join(
    ", "
  )
}

pub fn version_in(reply: Reply) -> Text {
  "{reply.int_at("version")} {reply.text_at("status")}: {bill_in(reply)}"
}

// Returns the started pieces, and then the made setups.
pub fn marks_in(reply: Reply) -> Text {
  made = json.decode<List<billing.MadeSetup>>(reply.json_at("made"))
  (json.decode<List<Text>>(reply.json_at("started")) + made.map(it => "{it.key} {it.cents}")).join(
    ", "
  )
}

// Returns the report's options as "name rejected/offered percent piece_declined", from pages of
// two.
pub fn tallies(query: Str) -> List<Text> {
  var found = List<Text>(), after = ""
  loop {
    page = json.parse(admin().get("/reports/rejections?limit=2&after={after}&{query}").body)
    for item in page.at("items").items() {
      (rejected, offered) = (item.at("rejected").int(), item.at("offered").int())
      expect item.at("chosen").int() + rejected == offered
      (percent, declined) = (item.at("rejected_percent").int(), item.at("piece_declined").int())
      found.push("{item.at("name").text()} {rejected}/{offered} {percent}% {declined}")
    }

    after = page.at("next").opt_text() else return found
  }
}

// ## The database

// Sends a statement straight to the database, as another program could. Returns the name of the
// rule that refuses it, or "none".
pub fn db_refusal(statement: sql.Statement) -> Text {
  with db.Pool = db.new_pool(), db.Db = test_db.of_scene() {
    db.transaction(tx => tx.execute(statement)) catch e {
      return match e.cause {
        :duplicate(name) => name
        else => "{e}".trim_prefix("it broke the rule ")
      }
    }
  }

  "none"
}
