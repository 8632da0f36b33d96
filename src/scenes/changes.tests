// A customer changes or cancels their job, before and after the shop has begun on it.
import json
import keys { KeyChecks }
import server/scenarios { wait }
import ../main { with_server }
import ../offer
import ../samples { bigger_kit, dearer_die, foil_kit, folders_json, plain_kit, rekeyed_die }
import ../scene {
  admin, ann_with_estimate, ann_with_job, as_ordered, bill_in, cancel, change, code_of, join, keyed,
  lines_in, mark, marks_in, order, portions_in, preview, revise, tallies, unmark, version_in,
}

with scenarios
with Keys, KeyChecks = scene.fake_keys()

test "a change adds a version, and leaves the first and the report as they were" {
  with_server(() => {
    ann = ann_with_job()
    (first, report) = (ann.get("/jobs/1/versions/1").body, tallies(""))
    wait(1h)

    changed = change(ann, bigger_kit, 98_500)
    expect changed.status() == 201 and changed.int_at("id") == 1
    expect version_in(changed) == "2 open: 19 lines, total 98500, owed 98500, difference 22000"
    expect portions_in(changed, "die") == [3334, 3333, 3333]
    expect portions_in(changed, "ink") == [1667, 3333]
    expect changed.text_at("created_at") > ann.get("/jobs/1/versions/1").text_at("created_at")

    expect ann.get("/jobs/1/versions/2").body == changed.body
    expect version_in(ann.get("/jobs/1")) == version_in(changed)
    listed = ann.get("/jobs")
    expect listed.int_at("items.size") == 1 and listed.int_at("items.0.version") == 2
    expect ann.get("/jobs/1/versions/1").body == first and tallies("") == report
    expect ann.get("/jobs/1/versions/3").status() == 404
    expect admin().get("/jobs/1/lines/15/trace").text_at("line.source") == "die"
    expect admin().get("/jobs/1/lines/15/trace?version=1").text_at("line.source") == "block"
  })
}

test "a job's preview saves nothing, and a change has to agree to its amount" {
  with_server(() => {
    ann = ann_with_job()
    for client in [ann, join("eve", :estimator).1] {
      shown = preview(client, plain_kit)
      expect bill_in(shown) == "12 lines, total 62000, owed 62000, difference -14500"
      expect lines_in(shown) == samples.planned(plain_kit)
    }

    for owed in [-14_500, 61_999, 62_001] {
      refused = change(ann, plain_kit, owed)
      expect code_of(refused) == "409 amount_differs" and refused.text_at("error").contains("62000")
    }

    expect version_in(ann.get("/jobs/1")) == as_ordered
  })
}

test "a change keeps its revision's title and prices, or takes the latest's" {
  with_server(() => {
    ann = ann_with_job()
    for number in 1..=2 {
      expect revise(1, number, dearer_die, "Dearer kit").status() == 200
    }

    for revision in [0, 2, 4] {
      expect code_of(change(ann, plain_kit, 72_000, revision: revision)) == "409 stale_revision"
    }

    expect change(ann, plain_kit, 62_000).text_at("title") == "Press kit"
    moved = change(ann, plain_kit, 72_000, version: 2, revision: 3)
    expect moved.text_at("title") == "Dearer kit" and moved.int_at("revision") == 3
    expect code_of(change(ann, plain_kit, 62_000, version: 3)) == "409 stale_revision"
  })
}

test "a pick that's repeated counts once, in an order or a change" {
  with_server(() => {
    ann = ann_with_estimate()
    ordering = json.object().put("revision", 1).put("picks", "{foil_kit} foil gloss".words().list())
    expect ann.post("/estimates/1/job", ordering.finish()).status() == 201
    expect version_in(ann.get("/jobs/1")) == as_ordered

    changing = json.object()
      .put("version", 1)
      .put("revision", 1)
      .put("picks", "{plain_kit} {plain_kit}".words().list())
      .put("owed_cents", 62_000)
    changed = ann.post("/jobs/1/changes", changing.finish())
    expect changed.status() == 201
    expect version_in(changed) == "2 open: 12 lines, total 62000, owed 62000, difference -14500"
  })
}

test "only its customer changes a job, and only to valid picks" {
  with_server(() => {
    ann = ann_with_job()
    (_, bo) = join("bo", :customer)
    expect preview(bo, plain_kit).status() == 404 and change(bo, plain_kit, 62_000).status() == 404
    expect change(ann, plain_kit, 62_000, id: 2).status() == 404
    for staff in [admin(), join("eve", :estimator).1] {
      expect change(staff, plain_kit, 62_000).status() == 403
    }

    expect ann.post("/jobs/1/changes", `{"version":1,"revision":1,"picks":[]}`).status() == 400
    for keys in [foil_kit.replace("gloss", "matte"), ""] {
      refused = change(ann, keys, 0)
      expect code_of(refused) == "422 invalid_picks" and refused.int_at("problems.size") > 0
    }

    expect version_in(ann.get("/jobs/1")) == as_ordered
  })
}

test "of several reasons to refuse a change, the first is given" {
  with_server(() => {
    ann = ann_with_job()
    expect mark(admin(), started: "folder").status() == 200
    expect code_of(change(ann, "matte", 0, version: 2, revision: 2)) == "409 stale_version"
    expect code_of(change(ann, "matte", 0, revision: 2)) == "409 stale_revision"
    expect code_of(change(ann, "matte", 0)) == "422 invalid_picks"
    expect code_of(change(ann, plain_kit, 0)) == "409 piece_started"
    expect code_of(cancel(ann, 1)) == "409 piece_started"
    expect code_of(change(ann, foil_kit, 0)) == "409 amount_differs"
    expect change(ann, foil_kit, 76_500).int_at("difference_cents") == 0
  })
}

test "canceling adds a last version, with the same revision and title and no lines" {
  with_server(() => {
    ann = ann_with_job()
    report = tallies("")
    expect revise(1, 1, dearer_die, "Dearer kit").status() == 200
    expect cancel(join("bo", :customer).1, 0).status() == 404 and cancel(admin(), 0).status() == 403
    expect code_of(cancel(ann, 1, version: 2)) == "409 stale_version"
    expect code_of(cancel(ann, 76_500)) == "409 amount_differs"

    retrying = keyed(ann, "cancel-1")
    canceled = cancel(retrying, 0)
    expect canceled.status() == 201 and cancel(retrying, 0).body == canceled.body
    expect version_in(canceled) == "2 canceled: 0 lines, total 0, owed 0, difference -76500"
    expect canceled.int_at("revision") == 1 and canceled.text_at("title") == "Press kit"
    expect ann.get("/jobs").text_at("items.0.status") == "canceled"
    expect version_in(ann.get("/jobs/1/versions/1")) == as_ordered
    expect admin().get("/jobs/1/lines/1/trace").status() == 404

    for version in 1..=2 {
      expect code_of(change(ann, foil_kit, 76_500, version)) == "409 canceled"
      expect code_of(preview(ann, foil_kit, version)) == "409 canceled"
      expect code_of(cancel(ann, 0, version)) == "409 canceled"
    }

    expect code_of(order(ann, foil_kit, revision: 2)) == "409 already_ordered"
    expect tallies("") == report
  })
}

// ## Started pieces

test "a piece that's on the press can't be changed or canceled, but the others can" {
  with_server(() => {
    ann = ann_with_job()
    expect marks_in(mark(join("eve", :estimator).1, started: "folder")) == "folder"
    for refused in [preview(ann, plain_kit), change(ann, plain_kit, 62_000), cancel(ann, 0)] {
      expect refused.status() == 409
      expect refused.body
        == `{"error":"The piece folder has been started, so it can't be changed or dropped.",`
          + `"code":"piece_started"}`
    }

    changed = change(ann, "folder-500 gloss foil insert-1000 square", 66_500)
    expect version_in(changed) == "2 open: 14 lines, total 66500, owed 66500, difference -10000"
    expect portions_in(changed, "die") == [10_000] and portions_in(changed, "ink")[0] == 1667
  })
}

// ## Made setups

test "a block that's made while the customer decides is paid for once" {
  with_server(() => {
    ann = ann_with_job()
    (_, eve) = join("eve", :estimator)
    expect preview(ann, plain_kit).int_at("owed_cents") == 62_000
    marked = `{"started":[],"made":[{"key":"block","name":"Stamping block","cents":7500}]}`
    expect mark(eve, made: "block").body == marked

    refused = change(ann, plain_kit, 62_000)
    expect code_of(refused) == "409 amount_differs" and refused.text_at("error").contains("69500")
    expect version_in(ann.get("/jobs/1")) == as_ordered

    changed = change(ann, plain_kit, 69_500)
    expect version_in(changed)
      == "2 open: 12 lines, total 62000, owed 69500, difference -7000, block 7500"
    expect not ["foil", "stamp", "block"].any(key => changed.json_at("lines").contains(key))
    expect ann.get("/jobs").json_at("items.0.unused_setups") == changed.json_at("unused_setups")

    expect mark(eve, made: "block", version: 2).body == marked
    expect version_in(change(ann, foil_kit, 76_500, version: 2))
      == "3 open: 15 lines, total 76500, owed 76500, difference 7000"
  })
}

test "a canceled job still owes for its made setups" {
  with_server(() => {
    ann = ann_with_job()
    expect mark(admin(), made: "die block").status() == 200
    expect code_of(cancel(ann, 0)) == "409 amount_differs"
    expect version_in(cancel(ann, 17_500))
      == "2 canceled: 0 lines, total 0, owed 17500, difference -59000, block 7500, die 10000"
  })
}

test "an unused setup keeps its marked cost, and a needed one has its revision's" {
  with_server(() => {
    ann = ann_with_job()
    expect mark(admin(), made: "block").status() == 200
    risen = folders_json.replace("21000", "25000").replace("7500", "9000")
    for number in 1..=2 { expect revise(1, number, risen).status() == 200 }
    expect preview(ann, plain_kit).int_at("owed_cents") == 69_500
    expect code_of(preview(ann, plain_kit, revision: 2)) == "409 stale_revision"

    expect version_in(change(ann, plain_kit, 71_500, revision: 3))
      == "2 open: 12 lines, total 64000, owed 71500, difference -5000, block 7500"
    for (query, revision, rate) in [("", 3, 25_000), ("?version=1", 1, 21_000)] {
      traced = admin().get("/jobs/1/lines/3/trace{query}")
      expect traced.int_at("revision") == revision
      expect traced.int_at("source.alternative.price.cents_per_thousand") == rate
    }

    expect code_of(preview(ann, plain_kit, version: 2)) == "409 stale_revision"
    back = change(ann, foil_kit, 80_000, version: 2, revision: 3)
    expect version_in(back) == "3 open: 15 lines, total 80000, owed 80000, difference 8500"
    expect portions_in(back, "block") == [9000]
    expect marks_in(mark(admin(), made: "block", version: 3)) == "block 7500"
  })
}

// ## Setups whose keys change

test "a made die isn't charged again under a new key, unless it has a new name too" {
  with_server(() => {
    ann = ann_with_job()
    expect mark(admin(), made: "die").status() == 200
    expect revise(1, 1, rekeyed_die).status() == 200
    for refused in [
      preview(ann, foil_kit, revision: 2),
      change(ann, foil_kit, 86_500, revision: 2),
      change(ann, foil_kit, 76_500, revision: 2),
    ] {
      expect refused.status() == 409 and refused.text_at("code") == "setup_rekeyed"
      expect refused.text_at("error").contains("setup die ")
    }

    expect preview(ann, foil_kit).int_at("owed_cents") == 76_500
    expect revise(1, 2, folders_json).status() == 200
    expect preview(ann, foil_kit, revision: 3).int_at("owed_cents") == 76_500

    expect revise(1, 3, rekeyed_die.replace("Cutting die", "Second die")).status() == 200
    expect bill_in(preview(ann, foil_kit, revision: 4))
      == "15 lines, total 76500, owed 86500, difference 10000, die 10000"
  })
}

test "a new key is refused after a started piece, and doesn't stop a cancellation" {
  with_server(() => {
    ann = ann_with_job()
    expect mark(admin(), "folder", "die").status() == 200
    expect revise(1, 1, rekeyed_die).status() == 200
    expect code_of(change(ann, plain_kit, 0, revision: 2)) == "409 piece_started"
    expect code_of(change(ann, foil_kit, 0, revision: 2)) == "409 setup_rekeyed"
    expect unmark(admin(), started: "folder").status() == 200
    expect cancel(ann, 10_000).status() == 201
  })
}

test "two setups may have one name, until the made one's key goes" {
  with_server(() => {
    ann = ann_with_job()
    expect mark(admin(), made: "block").status() == 200
    var offered = samples.folders_with(`["foil", "stamp"]`, `["foil"]`)
    offered.setups.push(offer.Setup {
      key: "block-2",
      name: "Stamping block",
      cents: 6000,
      needed_by: ["emboss"],
    })

    expect revise(1, 1, json.encode(offered)).status() == 200
    expect bill_in(preview(ann, "{plain_kit} emboss", revision: 2))
      == "15 lines, total 73500, owed 81000, difference 4500, block 7500"

    offered.setups.retain(setup => setup.key != "block")
    expect revise(1, 2, json.encode(offered)).status() == 200
    refused = preview(ann, "{plain_kit} emboss", revision: 3)
    expect refused.status() == 409 and refused.text_at("code") == "setup_rekeyed"
    expect preview(ann, plain_kit, revision: 3).int_at("owed_cents") == 69_500
  })
}
