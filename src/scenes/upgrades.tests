// The server starts on a database that an older build left.
import keys { KeyChecks }
import sql
import server/db
import server/scenarios
import server/test_db
import ../database
import ../main { with_upgraded_server }
import ../scene {
  admin, cancel, change, db_refusal, lines_in, mark, marks_in, order_of, tallies, unmark,
  version_in,
}

with scenarios
with Keys, KeyChecks = scene.fake_keys()

test "a token that was stored for the admin is ended, and the database refuses another" {
  issued: Sql = "update account set token_hash = 'old'"
  with_upgraded_server(database.account_steps, issued, () => {
    expect test_db.rows("select id from account where token_hash is not null").is_empty()

    // A check constraint's refusal doesn't name it.
    expect db_refusal("update account set token_hash = 'new'") == "a value is invalid"
  })
}

// Ann's order of a card, as the build before versions saved it.
const old_job: Sql = """
  insert into account (name, role) values ('ann', 'customer');
  insert into estimate (customer_id, revision) values (2, 1);
  insert into revision values (1, 1, 'Card', 1, now(), '
    \{"pieces": [\{"key": "card", "name": "Card", "choices": [
      \{"key": "run", "kind": "quantity", "alternatives": [
        \{"key": "one", "name": "One", "quantity": 1, "price": \{"cents": 100}},
        \{"key": "two", "name": "Two", "quantity": 2, "price": \{"cents": 150}}]}]}],
    "setups": [\{"key": "die", "name": "Die", "cents": 900, "needed_by": ["one"]}]}');
  with new_job as (
      insert into job (estimate_id, revision, title, total_cents, line_count, created_at)
      values (1, 1, 'Card', 1000, 3, '2026-12-24T10:00:00Z')),
    lines as (
      insert into job_line values
        (1, 1, 'card', 'piece', 'card', 'Card', 1, 0, '\{}', '\{}'),
        (1, 2, 'card', 'alternative', 'one', 'One', 1, 100, '\{}', '\{}'),
        (1, 3, 'card', 'setup', 'die', 'Die', 1, 900, '\{}', '\{one}'))
  insert into decision values
    (1, 'one', 'quantity', '1', '1', 'chosen'), (1, 'two', 'quantity', '2', '2', 'rejected')
  """

const before_versions = database.account_steps + database.estimate_and_job_steps

test "a job from before versions is its version 1" {
  with_upgraded_server(before_versions, old_job, () => {
    ann = scene.with_token("ann", admin().post("/accounts/2/token", "").text_at("token"))
    job = ann.get("/jobs/1")
    expect version_in(job) == "1 open: 3 lines, total 1000, owed 1000, difference 1000"
    expect job.text_at("title") == "Card"
      and job.text_at("created_at") == "2026-12-24T10:00:00.000Z"
    expect lines_in(job) == lines_in(ann.post("/estimates/1/preview", order_of("one")))

    expect marks_in(job) == "" and marks_in(mark(admin(), made: "die")) == "die 900"
    expect version_in(change(ann, "two", 1050))
      == "2 open: 2 lines, total 150, owed 1050, difference 50, die 900"
    expect version_in(cancel(ann, 900, version: 2))
      == "3 canceled: 0 lines, total 0, owed 900, difference -150, die 900"
    expect tallies("").join(", ") == "2 1/1 100% 0, 1 0/1 0% 0"
  })
}

// These leave the old job as the build before marks could be taken back had it.
const before_unmarking =
  before_versions + [db.step("old_job", old_job)] + database.version_and_mark_steps

test "marks that were saved when they were permanent can be taken back" {
  old_marks: Sql = """
    insert into started_piece values (1, 'card');
    insert into made_setup values (1, 'die', 'Die', 900)
    """
  with_upgraded_server(before_unmarking, old_marks, () => {
    expect marks_in(admin().get("/jobs/1")) == "card, die 900"
    expect marks_in(unmark(admin(), "card", "die")) == ""
  })
}

test "a job that was canceled when that was final is refunded" {
  old_cancellation: Sql = """
    with made as (insert into made_setup values (1, 'die', 'Die', 900))
    insert into job_version values
      (1, 2, 'canceled', 1, 1, 'Card', 0, 0, '[\{"key": "die", "name": "Die", "cents": 900}]', 900, -100)
    """
  with_upgraded_server(before_unmarking + database.unmark_steps, old_cancellation, () => {
    expect marks_in(unmark(admin(), made: "die", version: 2)) == ""
    expect version_in(admin().get("/jobs/1"))
      == "3 canceled: 0 lines, total 0, owed 0, difference -900"
  })
}
