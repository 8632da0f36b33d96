// Staff mark a job's progress, and take marks back.
import json
import keys { KeyChecks }
import server/scenarios
import ../main { with_server }
import ../offer
import ../samples { foil_kit, folders_json, plain_kit }
import ../scene {
  add_estimate, admin, ann_with_job, as_ordered, bill_in, cancel, change, code_of, join, keyed,
  mark, marks_in, order, preview, revise, unmark, version_in,
}

with scenarios
with Keys, KeyChecks = scene.fake_keys()

// ## Marking

test "marks add up, in order of key, and add no version" {
  with_server(() => {
    ann = ann_with_job()
    (_, eve) = join("eve", :estimator)
    first = ann.get("/jobs/1/versions/1").body
    expect marks_in(ann.get("/jobs/1")) == ""
    expect eve.post("/jobs/1/progress", `{"version":1}`).body == `{"started":[],"made":[]}`

    retrying = keyed(eve, "mark-1")
    expect marks_in(mark(retrying, started: "insert", made: "ink ink")) == "insert, ink 5000"
    all = "folder, insert, die 10000, ink 5000"
    expect marks_in(mark(admin(), started: "insert folder", made: "die")) == all
    expect marks_in(mark(retrying, started: "insert", made: "ink ink")) == "insert, ink 5000"

    job = ann.get("/jobs/1")
    expect marks_in(job) == all and version_in(job) == as_ordered
    expect ann.get("/jobs/1/versions/1").body == first
  })
}

test "marks and unused setups are sorted by the bytes of their keys" {
  with_server(() => {
    (ann_id, ann) = join("ann", :customer)
    keys: List<offer.RecordKey> = ["ab", "a_b", "a1", "a-b"]
    var offered = samples.folders()
    offered.setups =
      keys.map(key => offer.Setup { key, name: key, cents: 100, needed_by: ["folder"] })
    expect add_estimate(ann_id, json.encode(offered)).status() == 201
    expect order(ann, foil_kit).int_at("total_cents") == 54_400

    sorted = "a-b 100, a1 100, a_b 100, ab 100"
    expect marks_in(mark(admin(), made: keys.join(" "))) == sorted
    canceled = cancel(ann, 400)
    expect canceled.status() == 201
    expect version_in(canceled)
      == "2 canceled: 0 lines, total 0, owed 400, difference -54000, {sorted}"
  })
}

test "only staff mark a job, and only with the keys of its latest version" {
  with_server(() => {
    ann = ann_with_job()
    expect mark(ann, made: "die").status() == 403 and mark(admin(), id: 2).status() == 404
    expect code_of(mark(admin(), made: "cut", version: 2)) == "409 stale_version"
    for (started, made, wrong) in [
      ("tag", "die", "tag"),
      ("", "cut die", "cut"),
      ("ink", "", "ink"),
    ] {
      refused = mark(admin(), started, made)
      expect code_of(refused) == "422 invalid_progress"
      expect refused.int_at("problems.size") == 1 and refused.text_at("problems.0.field") == wrong
    }

    expect change(ann, plain_kit, 62_000).status() == 201
    expect mark(admin(), made: "block", version: 2).json_at("problems")
      == `[{"field":"block","reason":"isn't a setup of the job"}]`
    expect cancel(ann, 0, version: 2).status() == 201
    expect code_of(mark(admin(), made: "die", version: 2)) == "409 canceled"
    expect marks_in(ann.get("/jobs/1")) == ""
  })
}

// ## Unmarking

test "a piece whose mark is taken back can be changed again" {
  with_server(() => {
    ann = ann_with_job()
    expect mark(join("eve", :estimator).1, started: "folder insert").status() == 200
    expect code_of(change(ann, plain_kit, 62_000)) == "409 piece_started"

    left = unmark(join("max", :manager).1, started: "folder")
    expect left.status() == 200 and left.body == `{"started":["insert"],"made":[]}`
    job = ann.get("/jobs/1")
    expect marks_in(job) == "insert" and version_in(job) == as_ordered

    changed = change(ann, plain_kit, 62_000)
    expect changed.status() == 201
    expect version_in(changed) == "2 open: 12 lines, total 62000, owed 62000, difference -14500"
    refused = cancel(ann, 0, version: 2)
    expect code_of(refused) == "409 piece_started" and refused.text_at("error").contains("insert")
  })
}

test "a setup whose mark is taken back isn't charged as made" {
  with_server(() => {
    ann = ann_with_job()
    (_, eve) = join("eve", :estimator)
    expect mark(eve, made: "die block").status() == 200
    left = `{"started":[],"made":[{"key":"die","name":"Cutting die","cents":10000}]}`
    expect unmark(eve, made: "block block").body == left
    expect eve.post("/jobs/1/unmark", `{"version":1}`).body == left

    expect code_of(cancel(ann, 17_500)) == "409 amount_differs"
    expect version_in(cancel(ann, 10_000))
      == "2 canceled: 0 lines, total 0, owed 10000, difference -66500, die 10000"
  })
}

test "taking back one job's marks leaves another's" {
  with_server(() => {
    ann = ann_with_job()
    expect order(ann, foil_kit, id: add_estimate(2).int_at("id")).int_at("id") == 2
    for id in 1..=2 {
      expect mark(admin(), "folder", "die", id: id).status() == 200
    }

    expect unmark(admin(), "folder", "die").body == `{"started":[],"made":[]}`
    expect version_in(cancel(ann, 0)) == "2 canceled: 0 lines, total 0, owed 0, difference -76500"
    expect marks_in(ann.get("/jobs/2")) == "folder, die 10000"
  })
}

test "a setup that's marked again takes its name and cost from the latest version" {
  with_server(() => {
    ann = ann_with_job()
    (_, eve) = join("eve", :estimator)
    expect marks_in(mark(admin(), made: "block")) == "block 7500"
    brass = folders_json.replace("Stamping block", "Brass block").replace("7500", "9000")
    expect revise(1, 1, brass).status() == 200
    expect change(ann, foil_kit, 78_000, revision: 2).status() == 201

    expect marks_in(unmark(eve, made: "block", version: 2)) == ""
    expect mark(eve, made: "block", version: 2).json_at("made")
      == `[{"key":"block","name":"Brass block","cents":9000}]`
    expect bill_in(preview(ann, plain_kit, version: 2, revision: 2))
      == "12 lines, total 62000, owed 71000, difference -7000, block 9000"
  })
}

test "only staff take marks back, and a refusal takes back none" {
  with_server(() => {
    ann = ann_with_job()
    (_, eve) = join("eve", :estimator)
    expect mark(eve, started: "folder", made: "die").status() == 200
    expect unmark(ann, started: "folder").status() == 403
    expect unmark(ann, made: "die").status() == 403
    expect unmark(eve, made: "die", id: 2).status() == 404
    for body in [`{"made":["die"]}`, `{"version":1,"made":["die","Not a key"]}`] {
      expect eve.post("/jobs/1/unmark", body).status() == 400
    }

    for made in ["die", "block"] {
      expect code_of(unmark(eve, made: made, version: 2)) == "409 stale_version"
    }

    for started in ["", "folder"] {
      refused = unmark(eve, started, made: "die block")
      expect code_of(refused) == "422 invalid_progress"
      expect refused.json_at("problems") == `[{"field":"block","reason":"isn't marked as made"}]`
    }

    expect code_of(unmark(eve, started: "die")) == "422 invalid_progress"
    expect marks_in(ann.get("/jobs/1")) == "folder, die 10000"

    expect order(ann, foil_kit, id: add_estimate(2).int_at("id")).int_at("id") == 2
    expect cancel(ann, 0, id: 2).status() == 201
    expect code_of(unmark(eve, started: "folder", id: 2)) == "409 stale_version"
    expect code_of(unmark(eve, started: "folder", version: 2, id: 2)) == "422 invalid_progress"
  })
}

test "a key that has both kinds of mark loses only the one that's named" {
  with_server(() => {
    ann = ann_with_job()
    expect mark(admin(), made: "block").status() == 200
    renamed = folders_json.replace(`"block"`, `"brass"`).replace(`"insert"`, `"block"`)
    expect revise(1, 1, renamed).status() == 200
    expect change(ann, plain_kit, 69_500, revision: 2).status() == 201
    expect marks_in(mark(admin(), started: "block", version: 2)) == "block, block 7500"
    expect marks_in(unmark(admin(), started: "block", version: 2)) == "block 7500"
  })
}
