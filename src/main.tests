// These tests run the real server beside an empty database, on a simulated network and clock.
import sql
import server/db { Schema }
import server/scenarios
import server/test_db
import ./samples { foil_kit, folders_json, plain_kit }
import ./scene {
  add_estimate, admin, ann_with_estimate, ann_with_job, as_ordered, bill_in, cancel, change,
  code_of, db_refusal, join, keyed, lines_in, mark, marks_in, order, order_of, preview, revise,
  tallies, unmark, version_in,
}

with scenarios
with Keys, KeyChecks = scene.fake_keys()

pub fn with_server(steps: fn()) { test_db.run(main, database.Migrations.steps, steps) }

// ## Accounts

test "a token that was stored for the admin is ended, and the database refuses another" {
  issued: Sql = "update account set token_hash = 'old'"
  test_db.run(main, database.Migrations.steps[..3], inserts: [issued], () => {
    expect test_db.rows("select id from account where token_hash is not null").is_empty()

    // A check constraint's refusal doesn't name it.
    expect db_refusal("update account set token_hash = 'new'") == "a value is invalid"
  })
}

// ## Versions

// Ann's order of a card, as the build before versions saved it.
const old_job: Sql = """
  insert into account (name, role) values ('ann', 'customer');
  insert into estimate (customer_id, revision) values (2, 1);
  insert into revision values (1, 1, 'Card', 1, now(), '
    \{"pieces": [\{"key": "card", "name": "Card", "choices": [
      \{"key": "run", "kind": "quantity", "alternatives": [
        \{"key": "one", "name": "One", "quantity": 1, "price": \{"cents": 100}},
        \{"key": "two", "name": "Two", "quantity": 2, "price": \{"cents": 150}}]}]}],
    "setups": [\{"key": "die", "name": "Die", "cents": 900, "needed_by": ["one"]}]}');
  with new_job as (
      insert into job (estimate_id, revision, title, total_cents, line_count, created_at)
      values (1, 1, 'Card', 1000, 3, '2026-12-24T10:00:00Z')),
    lines as (
      insert into job_line values
        (1, 1, 'card', 'piece', 'card', 'Card', 1, 0, '\{}', '\{}'),
        (1, 2, 'card', 'alternative', 'one', 'One', 1, 100, '\{}', '\{}'),
        (1, 3, 'card', 'setup', 'die', 'Die', 1, 900, '\{}', '\{one}'))
  insert into decision values
    (1, 'one', 'quantity', '1', '1', 'chosen'), (1, 'two', 'quantity', '2', '2', 'rejected')
  """

const steps_before_versions = 20

test "a job from before versions is its version 1" {
  test_db.run(main, database.Migrations.steps[..steps_before_versions], inserts: [old_job], () => {
    ann = scene.with_token("ann", admin().post("/accounts/2/token", "").text_at("token"))
    job = ann.get("/jobs/1")
    expect version_in(job) == "1 open: 3 lines, total 1000, owed 1000, difference 1000"
    expect job.text_at("title") == "Card"
      and job.text_at("created_at") == "2026-12-24T10:00:00.000Z"
    expect lines_in(job) == lines_in(ann.post("/estimates/1/preview", order_of("one")))

    expect marks_in(job) == "" and marks_in(mark(admin(), made: "die")) == "die 900"
    expect version_in(change(ann, "two", 1050))
      == "2 open: 2 lines, total 150, owed 1050, difference 50, die 900"
    expect version_in(cancel(ann, 900, version: 2))
      == "3 canceled: 0 lines, total 0, owed 900, difference -150, die 900"
    expect tallies("").join(", ") == "2 1/1 100% 0, 1 0/1 0% 0"
  })
}

// ## Progress

test "marks add up, in order of key, and add no version" {
  with_server(() => {
    ann = ann_with_job()
    (_, eve) = join("eve", :estimator)
    first = ann.get("/jobs/1/versions/1").body
    expect marks_in(ann.get("/jobs/1")) == ""
    expect eve.post("/jobs/1/progress", `{"version":1}`).body == `{"started":[],"made":[]}`

    retrying = keyed(eve, "mark-1")
    expect marks_in(mark(retrying, started: "insert", made: "ink ink")) == "insert, ink 5000"
    all = "folder, insert, die 10000, ink 5000"
    expect marks_in(mark(admin(), started: "insert folder", made: "die")) == all
    expect marks_in(mark(retrying, started: "insert", made: "ink ink")) == "insert, ink 5000"

    job = ann.get("/jobs/1")
    expect marks_in(job) == all and version_in(job) == as_ordered
    expect ann.get("/jobs/1/versions/1").body == first
  })
}

test "only staff mark a job, and only with the keys of its latest version" {
  with_server(() => {
    ann = ann_with_job()
    expect mark(ann, made: "die").status() == 403 and mark(admin(), id: 2).status() == 404
    expect code_of(mark(admin(), made: "cut", version: 2)) == "409 stale_version"
    for (started, made, wrong) in [
      ("tag", "die", "tag"),
      ("", "cut die", "cut"),
      ("ink", "", "ink"),
    ] {
      refused = mark(admin(), started, made)
      expect code_of(refused) == "422 invalid_progress"
      expect refused.int_at("problems.size") == 1 and refused.text_at("problems.0.field") == wrong
    }

    expect change(ann, plain_kit, 62_000).status() == 201
    expect mark(admin(), made: "block", version: 2).json_at("problems")
      == `[{"field":"block","reason":"isn't a setup of the job"}]`
    expect cancel(ann, 0, version: 2).status() == 201
    expect code_of(mark(admin(), made: "die", version: 2)) == "409 canceled"
    expect marks_in(ann.get("/jobs/1")) == ""
  })
}

// ## Taking marks back

test "a piece whose mark is taken back can be changed again" {
  with_server(() => {
    ann = ann_with_job()
    expect mark(join("eve", :estimator).1, started: "folder insert").status() == 200
    expect code_of(change(ann, plain_kit, 62_000)) == "409 piece_started"

    left = unmark(join("max", :manager).1, started: "folder")
    expect left.status() == 200 and left.body == `{"started":["insert"],"made":[]}`
    job = ann.get("/jobs/1")
    expect marks_in(job) == "insert" and version_in(job) == as_ordered

    changed = change(ann, plain_kit, 62_000)
    expect changed.status() == 201
    expect version_in(changed) == "2 open: 12 lines, total 62000, owed 62000, difference -14500"
    refused = cancel(ann, 0, version: 2)
    expect code_of(refused) == "409 piece_started" and refused.text_at("error").contains("insert")
  })
}

test "a setup whose mark is taken back isn't charged as made" {
  with_server(() => {
    ann = ann_with_job()
    (_, eve) = join("eve", :estimator)
    expect mark(eve, made: "die block").status() == 200
    left = `{"started":[],"made":[{"key":"die","name":"Cutting die","cents":10000}]}`
    expect unmark(eve, made: "block block").body == left
    expect eve.post("/jobs/1/unmark", `{"version":1}`).body == left

    expect code_of(cancel(ann, 17_500)) == "409 amount_differs"
    expect version_in(cancel(ann, 10_000))
      == "2 canceled: 0 lines, total 0, owed 10000, difference -66500, die 10000"
  })
}

test "taking back one job's marks leaves another's" {
  with_server(() => {
    ann = ann_with_job()
    expect order(ann, foil_kit, id: add_estimate(2).int_at("id")).int_at("id") == 2
    for id in 1..=2 {
      expect mark(admin(), "folder", "die", id: id).status() == 200
    }

    expect unmark(admin(), "folder", "die").body == `{"started":[],"made":[]}`
    expect version_in(cancel(ann, 0)) == "2 canceled: 0 lines, total 0, owed 0, difference -76500"
    expect marks_in(ann.get("/jobs/2")) == "folder, die 10000"
  })
}

test "a setup that's marked again takes its name and cost from the latest version" {
  with_server(() => {
    ann = ann_with_job()
    (_, eve) = join("eve", :estimator)
    expect marks_in(mark(admin(), made: "block")) == "block 7500"
    brass = folders_json.replace("Stamping block", "Brass block").replace("7500", "9000")
    expect revise(1, 1, brass).status() == 200
    expect change(ann, foil_kit, 78_000, revision: 2).status() == 201

    expect marks_in(unmark(eve, made: "block", version: 2)) == ""
    expect mark(eve, made: "block", version: 2).json_at("made")
      == `[{"key":"block","name":"Brass block","cents":9000}]`
    expect bill_in(preview(ann, plain_kit, version: 2, revision: 2))
      == "12 lines, total 62000, owed 71000, difference -7000, block 9000"
  })
}

test "only staff take marks back, and a refusal takes back none" {
  with_server(() => {
    ann = ann_with_job()
    (_, eve) = join("eve", :estimator)
    expect mark(eve, started: "folder", made: "die").status() == 200
    expect unmark(ann, started: "folder").status() == 403
    expect unmark(ann, made: "die").status() == 403
    expect unmark(eve, made: "die", id: 2).status() == 404
    for body in [`{"made":["die"]}`, `{"version":1,"made":["die","Not a key"]}`] {
      expect eve.post("/jobs/1/unmark", body).status() == 400
    }

    for made in ["die", "block"] {
      expect code_of(unmark(eve, made: made, version: 2)) == "409 stale_version"
    }

    for started in ["", "folder"] {
      refused = unmark(eve, started, made: "die block")
      expect code_of(refused) == "422 invalid_progress"
      expect refused.json_at("problems") == `[{"field":"block","reason":"isn't marked as made"}]`
    }

    expect code_of(unmark(eve, started: "die")) == "422 invalid_progress"
    expect marks_in(ann.get("/jobs/1")) == "folder, die 10000"

    expect order(ann, foil_kit, id: add_estimate(2).int_at("id")).int_at("id") == 2
    expect cancel(ann, 0, id: 2).status() == 201
    expect code_of(unmark(eve, started: "folder", id: 2)) == "409 stale_version"
    expect code_of(unmark(eve, started: "folder", version: 2, id: 2)) == "422 invalid_progress"
  })
}

test "there's no refund unless the latest version charges that setup as unused" {
  with_server(() => {
    ann = ann_with_job()
    expect mark(admin(), started: "insert", made: "die block").status() == 200
    expect change(ann, plain_kit, 69_500).status() == 201

    expect marks_in(unmark(admin(), "insert", "die", version: 2)) == "block 7500"
    expect db_refusal("delete from made_setup") == "unused_setup_stays_made"

    second = ann.get("/jobs/1/versions/2").body
    expect change(ann, foil_kit, 76_500, version: 2).status() == 201
    expect marks_in(unmark(admin(), made: "block", version: 3)) == ""
    expect version_in(change(ann, plain_kit, 62_000, version: 3))
      == "4 open: 12 lines, total 62000, owed 62000, difference -14500"
    expect ann.get("/jobs/1/versions/2").body == second
  })
}

test "taking back the mark of an unused setup that's free adds no version" {
  with_server(() => {
    ann = ann_with_estimate()
    expect revise(1, 1, folders_json.replace("7500", "0")).status() == 200
    expect order(ann, foil_kit, revision: 2).status() == 201
    expect mark(admin(), made: "block").status() == 200
    changed = version_in(change(ann, plain_kit, 62_000, revision: 2))
    expect changed == "2 open: 12 lines, total 62000, owed 62000, difference -7000, block 0"

    expect marks_in(unmark(admin(), made: "block", version: 2)) == ""
    expect version_in(ann.get("/jobs/1")) == changed
    expect version_in(cancel(ann, 0, version: 2))
      == "3 canceled: 0 lines, total 0, owed 0, difference -62000"
  })
}

test "a key that has both kinds of mark loses only the one that's named" {
  with_server(() => {
    ann = ann_with_job()
    expect mark(admin(), made: "block").status() == 200
    renamed = folders_json.replace(`"block"`, `"brass"`).replace(`"insert"`, `"block"`)
    expect revise(1, 1, renamed).status() == 200
    expect change(ann, plain_kit, 69_500, revision: 2).status() == 201
    expect marks_in(mark(admin(), started: "block", version: 2)) == "block, block 7500"
    expect marks_in(unmark(admin(), started: "block", version: 2)) == "block 7500"
  })
}

const steps_before_unmarking = 38

// These leave the old job as the build before marks could be taken back had it.
const with_old_job = database.Migrations.steps[..steps_before_versions]
  + [db.step("old_job", old_job)]
  + database.Migrations.steps[steps_before_versions..steps_before_unmarking]

test "marks that were saved when they were permanent can be taken back" {
  old_marks: Sql = """
    insert into started_piece values (1, 'card');
    insert into made_setup values (1, 'die', 'Die', 900)
    """
  test_db.run(main, with_old_job, inserts: [old_marks], () => {
    expect marks_in(admin().get("/jobs/1")) == "card, die 900"
    expect marks_in(unmark(admin(), "card", "die")) == ""
  })
}

// ## Refunds

test "a canceled job is refunded for each setup whose mark is taken back, and stays canceled" {
  with_server(() => {
    ann = ann_with_job()
    (_, eve) = join("eve", :estimator)
    expect mark(eve, made: "die block").status() == 200
    canceled = cancel(ann, 17_500)

    left = unmark(eve, made: "block", version: 2)
    expect left.status() == 200
    expect left.body == `{"started":[],"made":[{"key":"die","name":"Cutting die","cents":10000}]}`
    expect version_in(ann.get("/jobs/1"))
      == "3 canceled: 0 lines, total 0, owed 10000, difference -7500, die 10000"
    expect ann.get("/jobs/1/versions/2").body == canceled.body

    for refused in [
      preview(ann, foil_kit, version: 3),
      change(ann, foil_kit, 76_500, version: 3),
      cancel(ann, 10_000, version: 3),
      mark(eve, made: "die", version: 3),
    ] {
      expect code_of(refused) == "409 canceled"
    }

    expect code_of(unmark(eve, started: "folder", version: 3)) == "422 invalid_progress"
    expect marks_in(unmark(eve, made: "die", version: 3)) == ""
    expect version_in(ann.get("/jobs/1"))
      == "4 canceled: 0 lines, total 0, owed 0, difference -10000"
  })
}

test "marks that are taken back together make one refund" {
  with_server(() => {
    ann = ann_with_job()
    expect mark(admin(), made: "die block").status() == 200
    expect cancel(ann, 17_500).status() == 201
    expect marks_in(unmark(admin(), made: "die block", version: 2)) == ""
    expect version_in(ann.get("/jobs/1"))
      == "3 canceled: 0 lines, total 0, owed 0, difference -17500"
  })
}

test "a refund keeps an open job's revision, title and lines, whatever the estimate now says" {
  with_server(() => {
    ann = ann_with_job()
    expect mark(admin(), made: "block").status() == 200
    changed = change(ann, plain_kit, 69_500)
    expect mark(admin(), started: "folder", version: 2).status() == 200
    expect revise(1, 1, folders_json.replace("21000", "25000"), "Dearer kit").status() == 200
    report = tallies("")

    left = unmark(join("max", :manager).1, made: "block", version: 2)
    expect left.status() == 200 and left.body == `{"started":["folder"],"made":[]}`
    job = ann.get("/jobs/1")
    expect version_in(job) == "3 open: 12 lines, total 62000, owed 62000, difference -7500"
    expect job.int_at("revision") == 1 and job.text_at("title") == "Press kit"
    expect job.json_at("lines") == changed.json_at("lines")
    for number in 1..=12 {
      expect admin().get("/jobs/1/lines/{number}/trace").int_at("revision") == 1
    }

    expect tallies("") == report
    expect code_of(change(ann, plain_kit, 62_000, version: 2)) == "409 stale_version"
  })
}

const steps_before_refunds = 41

test "a job that was canceled when that was final is refunded" {
  steps = with_old_job + database.Migrations.steps[steps_before_unmarking..steps_before_refunds]
  old_cancellation: Sql = """
    with made as (insert into made_setup values (1, 'die', 'Die', 900))
    insert into job_version values
      (1, 2, 'canceled', 1, 1, 'Card', 0, 0, '[\{"key": "die", "name": "Die", "cents": 900}]', 900, -100)
    """
  test_db.run(main, steps, inserts: [old_cancellation], () => {
    expect marks_in(unmark(admin(), made: "die", version: 2)) == ""
    expect version_in(admin().get("/jobs/1"))
      == "3 canceled: 0 lines, total 0, owed 0, difference -900"
  })
}
