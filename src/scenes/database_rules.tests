// What the database refuses, whichever program writes to it.
import keys { KeyChecks }
import sql
import server/scenarios
import ../main { with_server }
import ../samples { dearer_die, matte_kit }
import ../scene {
  add_estimate, admin, ann_with_estimate, ann_with_job, cancel, db_refusal, join, mark, order,
  revise, tallies,
}

with scenarios
with Keys, KeyChecks = scene.fake_keys()

// ## Jobs and their estimates

test "the database refuses any change to a job, or to the revision that it came from" {
  with_server(() => {
    ann = ann_with_estimate()
    expect order(ann, matte_kit).status() == 201
    before = ann.get("/jobs/1").body
    expect revise(1, 1, dearer_die).status() == 200

    expect db_refusal("update job set id = id") == "job_is_final"
    expect db_refusal("update job_version set title = 'Other'") == "version_is_final"
    expect db_refusal("update job_line set name = 'Other'") == "job_line_is_final"
    expect db_refusal("delete from job_line where cents = 0") == "job_line_is_kept"
    expect db_refusal("""
      with lines as (delete from job_line), decisions as (delete from decision),
        versions as (delete from job_version)
      delete from job
      """)
      == "job_is_kept"
    expect db_refusal("""
      insert into job_line
      select job_id, 99, piece, kind, 'extra', name, quantity, 0, requires, needed_by, version
      from job_line where number = 1
      """)
      == "version_adds_up"
    expect db_refusal("insert into job (estimate_id) values (1)") == "one_job_per_estimate"
    expect db_refusal("update revision set title = 'Other'") == "revision_is_final"
    expect db_refusal("delete from revision where number = 2") == "revision_is_kept"

    expect ann.get("/jobs/1").body == before
  })
}

test "the database refuses to give an estimate, and so its job, to another customer" {
  with_server(() => {
    ann = ann_with_estimate()
    (bo_id, bo) = join("bo", :customer)
    expect order(ann, matte_kit).status() == 201

    expect db_refusal("update estimate set customer_id = {bo_id}") == "estimate_keeps_its_customer"
    expect db_refusal("""
      with moved as (update estimate set id = 99 returning revision)
      insert into estimate select 1, {bo_id}, revision from moved
      """)
      == "estimate_keeps_its_customer"
    expect db_refusal("""
      with gone as (delete from estimate returning *)
      insert into estimate select id, {bo_id}, revision from gone
      """)
      == "estimate_is_kept"

    expect ann.get("/jobs/1").status() == 200 and bo.get("/jobs/1").status() == 404
  })
}

// ## Decisions

test "the database refuses any change to the decisions that the report counts" {
  with_server(() => {
    expect order(ann_with_estimate(), matte_kit).status() == 201
    before = tallies("")

    expect db_refusal("update decision set outcome = 'rejected' where source = 'kraft'")
      == "decision_is_final"
    expect db_refusal("delete from decision where source = 'gloss'") == "decision_is_kept"
    expect db_refusal(
      "insert into decision values (1, 'silk', 'paper', 'Silk', 'silk', 'rejected')"
    ) == "order_has_its_decisions"
    expect db_refusal("truncate decision") == "it failed"  // This refusal names no rule.

    expect tallies("") == before
  })
}

// Copies job 1 to estimate 2, with some decisions' outcomes changed. A null leaves one out.
fn insert_copy_of_job(changes: Str) -> sql.Statement {
  """
    with new_job as (insert into job (id, estimate_id) values (2, 2)),
      versions as (
        insert into job_version
        select 2, 1, status, 2, 1, title, total_cents, line_count, unused_setups, owed_cents,
          difference_cents
        from job_version),
      lines as (
        insert into job_line
        select 2, number, piece, kind, source, name, quantity, cents, requires, needed_by, version
        from job_line)
    insert into decision
    select 2, source, kind, name, name_key, coalesce({changes}::text::jsonb ->> source, outcome)
    from decision where {changes}::text::jsonb -> source is distinct from 'null'
    """
}

test "the database refuses a job that its decisions don't describe" {
  with_server(() => {
    expect order(ann_with_estimate(), matte_kit).status() == 201
    expect add_estimate(2).int_at("id") == 2

    expect db_refusal(insert_copy_of_job(`{"gloss": null}`)) == "order_has_its_decisions"
    expect db_refusal(insert_copy_of_job(`{"gloss": "chosen"}`)) == "order_has_what_was_chosen"
    expect db_refusal(insert_copy_of_job(`{"matte": "rejected"}`)) == "order_has_what_was_chosen"
    expect db_refusal(insert_copy_of_job(`{}`)) == "none"
  })
}

// ## Versions

// Adds a canceled version to job 1.
fn insert_canceled_version(
  version: Int,
  owed: Int,
  difference: Int,
  unused: Str = "[]",
) -> sql.Statement {
  """
    insert into job_version
    values (1, {version}, 'canceled', 1, 1, 'Kit', 0, 0, {unused}::text::jsonb, {owed}, {difference})
    """
}

test "the database refuses a version that doesn't follow from the last" {
  with_server(() => {
    _ = ann_with_job()
    expect db_refusal(insert_canceled_version(1, 0, 0)) == "job_version_pkey"
    expect db_refusal(insert_canceled_version(3, 0, -76_500)) == "difference_is_from_the_last"
    expect db_refusal(insert_canceled_version(2, 0, 0)) == "difference_is_from_the_last"
    expect db_refusal(insert_canceled_version(2, 1, -76_499)) == "version_adds_up"
    expect db_refusal(insert_canceled_version(2, 0, -76_500)) == "none"
    expect db_refusal(insert_canceled_version(3, 0, 0)) == "canceled_job_is_only_refunded"
    expect db_refusal("delete from job_version where version = 2") == "version_is_kept"
  })
}

// Takes back job 1's marks, and adds a version 3 that owes nothing. It has one line if it's open.
fn insert_refund(status: Str, revision: Int, title: Str) -> sql.Statement {
  """
    with marks as (delete from made_setup),
      lines as (
        insert into job_line
        select 1, number, piece, kind, source, name, quantity, cents, requires, needed_by, 3
        from job_line where number = 1 and {status} = 'open')
    insert into job_version
    values (1, 3, {status}, 1, {revision}, {title}, 0, ({status} = 'open')::int, '[]', 0, -7500)
    """
}

test "the database lets only a refund follow a cancellation" {
  with_server(() => {
    ann = ann_with_job()
    expect mark(admin(), made: "block").status() == 200 and cancel(ann, 7500).status() == 201
    expect revise(1, 1, dearer_die).status() == 200
    rule = "canceled_job_is_only_refunded"
    expect db_refusal("delete from made_setup") == "unused_setup_stays_made"
    expect db_refusal(insert_refund("open", 1, "Press kit")) == rule
    expect db_refusal(insert_refund("canceled", 2, "Press kit")) == rule
    expect db_refusal(insert_refund("canceled", 1, "Other")) == rule
    expect db_refusal(insert_refund("canceled", 1, "Press kit")) == "none"
  })
}

// ## Marks

test "the database refuses to alter a mark" {
  with_server(() => {
    _ = ann_with_job()
    expect mark(admin(), started: "folder", made: "die").status() == 200
    expect db_refusal("update started_piece set key = 'insert'") == "started_piece_is_final"
    expect db_refusal("update made_setup set cents = 0") == "made_setup_is_final"
  })
}

test "the database refuses a version that doesn't pay for just what was made" {
  with_server(() => {
    _ = ann_with_job()
    (rule, die) =
      ("version_pays_for_what_was_made", `[{"key":"die","name":"Cutting die","cents":10000}]`)
    expect db_refusal(insert_canceled_version(2, 10_000, -66_500, die)) == rule
    expect mark(admin(), made: "die").status() == 200
    expect db_refusal(insert_canceled_version(2, 0, -76_500)) == rule
    expect db_refusal(insert_canceled_version(2, 10_000, -66_500, die)) == "none"
  })
}

// Copies job 1's version 1 as its version 2, with one of its lines renamed.
fn insert_renamed_version(source: Str) -> sql.Statement {
  """
    with versions as (
      insert into job_version
      select 1, 2, status, 1, 1, title, total_cents, line_count, unused_setups, owed_cents, 0
      from job_version)
    insert into job_line
    select 1, number, piece, kind, source, case when source = {source} then 'Other' else name end,
      quantity, cents, requires, needed_by, 2
    from job_line
    """
}

test "the database refuses a version that drops or alters a started piece" {
  with_server(() => {
    _ = ann_with_job()
    expect mark(admin(), started: "folder").status() == 200
    expect db_refusal(insert_canceled_version(2, 0, -76_500)) == "version_keeps_what_was_started"
    expect db_refusal(insert_renamed_version("gloss")) == "version_keeps_what_was_started"
    expect db_refusal(insert_renamed_version(each("round", "die"))) == "none"
  })
}
