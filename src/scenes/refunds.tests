// Taking back the mark of a setup that the customer was paying for as unused.
import keys { KeyChecks }
import server/scenarios
import ../main { with_server }
import ../samples { foil_kit, folders_json, plain_kit }
import ../scene {
  add_estimate, admin, ann_with_estimate, ann_with_job, cancel, change, code_of, db_refusal, join,
  mark, marks_in, order, preview, revise, tallies, unmark, version_in,
}

with scenarios
with Keys, KeyChecks = scene.fake_keys()

test "a canceled job is refunded for each setup whose mark is taken back, and stays canceled" {
  with_server(() => {
    ann = ann_with_job()
    (_, eve) = join("eve", :estimator)
    expect mark(eve, made: "die block").status() == 200
    canceled = cancel(ann, 17_500)

    left = unmark(eve, made: "block", version: 2)
    expect left.status() == 200
    expect left.body == `{"started":[],"made":[{"key":"die","name":"Cutting die","cents":10000}]}`
    expect version_in(ann.get("/jobs/1"))
      == "3 canceled: 0 lines, total 0, owed 10000, difference -7500, die 10000"
    expect ann.get("/jobs/1/versions/2").body == canceled.body

    for refused in [
      preview(ann, foil_kit, version: 3),
      change(ann, foil_kit, 76_500, version: 3),
      cancel(ann, 10_000, version: 3),
      mark(eve, made: "die", version: 3),
    ] {
      expect code_of(refused) == "409 canceled"
    }

    expect code_of(unmark(eve, started: "folder", version: 3)) == "422 invalid_progress"
    expect marks_in(unmark(eve, made: "die", version: 3)) == ""
    expect version_in(ann.get("/jobs/1"))
      == "4 canceled: 0 lines, total 0, owed 0, difference -10000"
  })
}

test "marks that are taken back together make one refund" {
  with_server(() => {
    ann = ann_with_job()
    expect mark(admin(), made: "die block").status() == 200
    expect cancel(ann, 17_500).status() == 201
    expect marks_in(unmark(admin(), made: "die block", version: 2)) == ""
    expect version_in(ann.get("/jobs/1"))
      == "3 canceled: 0 lines, total 0, owed 0, difference -17500"
  })
}

test "a refund keeps an open job's revision, title and lines, whatever the estimate now says" {
  with_server(() => {
    ann = ann_with_job()
    expect mark(admin(), made: "block").status() == 200
    changed = change(ann, plain_kit, 69_500)
    expect mark(admin(), started: "folder", version: 2).status() == 200
    expect revise(1, 1, folders_json.replace("21000", "25000"), "Dearer kit").status() == 200
    report = tallies("")

    left = unmark(join("max", :manager).1, made: "block", version: 2)
    expect left.status() == 200 and left.body == `{"started":["folder"],"made":[]}`
    job = ann.get("/jobs/1")
    expect version_in(job) == "3 open: 12 lines, total 62000, owed 62000, difference -7500"
    expect job.int_at("revision") == 1 and job.text_at("title") == "Press kit"
    expect job.json_at("lines") == changed.json_at("lines")
    for number in 1..=12 {
      expect admin().get("/jobs/1/lines/{number}/trace").int_at("revision") == 1
    }

    expect tallies("") == report
    expect code_of(change(ann, plain_kit, 62_000, version: 2)) == "409 stale_version"
  })
}

test "there's no refund unless the latest version charges that setup as unused" {
  with_server(() => {
    ann = ann_with_job()
    expect mark(admin(), started: "insert", made: "die block").status() == 200
    expect change(ann, plain_kit, 69_500).status() == 201

    expect marks_in(unmark(admin(), "insert", "die", version: 2)) == "block 7500"
    expect db_refusal("delete from made_setup") == "unused_setup_stays_made"

    second = ann.get("/jobs/1/versions/2").body
    expect change(ann, foil_kit, 76_500, version: 2).status() == 201
    expect marks_in(unmark(admin(), made: "block", version: 3)) == ""
    expect version_in(change(ann, plain_kit, 62_000, version: 3))
      == "4 open: 12 lines, total 62000, owed 62000, difference -14500"
    expect ann.get("/jobs/1/versions/2").body == second
  })
}

test "taking back the mark of an unused setup that's free adds no version" {
  with_server(() => {
    ann = ann_with_estimate()
    expect revise(1, 1, folders_json.replace("7500", "0")).status() == 200
    expect order(ann, foil_kit, revision: 2).status() == 201
    expect mark(admin(), made: "block").status() == 200
    changed = version_in(change(ann, plain_kit, 62_000, revision: 2))
    expect changed == "2 open: 12 lines, total 62000, owed 62000, difference -7000, block 0"

    expect marks_in(unmark(admin(), made: "block", version: 2)) == ""
    expect version_in(ann.get("/jobs/1")) == changed
    expect version_in(cancel(ann, 0, version: 2))
      == "3 canceled: 0 lines, total 0, owed 0, difference -62000"
  })
}

test "a refund lists a free setup that's still marked, and the next doesn't once its mark has gone" {
  with_server(() => {
    (ann_id, ann) = join("ann", :customer)
    expect add_estimate(ann_id, folders_json.replace("7500", "0")).status() == 201
    expect order(ann, foil_kit).status() == 201
    expect mark(admin(), made: "die ink block").status() == 200
    expect cancel(ann, 15_000).status() == 201

    expect unmark(admin(), made: "die", version: 2).status() == 200
    refunded = "3 canceled: 0 lines, total 0, owed 5000, difference -10000, block 0, ink 5000"
    expect version_in(ann.get("/jobs/1")) == refunded

    expect marks_in(unmark(admin(), made: "block", version: 3)) == "ink 5000"
    expect version_in(ann.get("/jobs/1")) == refunded

    expect marks_in(unmark(admin(), made: "ink", version: 3)) == ""
    expect version_in(ann.get("/jobs/1"))
      == "4 canceled: 0 lines, total 0, owed 0, difference -5000"
  })
}
