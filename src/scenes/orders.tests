// Previewing picks, ordering them, and tracing the job's lines.
import json
import keys { KeyChecks }
import server/scenarios
import ../main { with_server }
import ../offer_check { check }
import ../planning
import ../samples { dearer_die, fancy_kit, foil_kit, matte_kit }
import ../scene {
  admin, ann_with_estimate, ann_with_job, as_ordered, join, lines_in, order, order_of, revise,
  version_in,
}

with scenarios
with Keys, KeyChecks = scene.fake_keys()

test "a preview prices the picks, or says what's wrong with them" {
  with_server(() => {
    ann = ann_with_estimate()
    expect ann.post("/estimates/1/preview", order_of(matte_kit)).int_at("total_cents") == 50_500
    expect admin().post("/estimates/1/preview", order_of(fancy_kit)).int_at("total_cents") == 82_500

    refused = ann.post("/estimates/1/preview", order_of("{matte_kit} foil"))
    expect refused.status() == 422 and refused.text_at("code") == "invalid_picks"
    expect refused.json_at("problems")
      == `[{"field":"foil.requires.gloss","reason":"isn't picked"}]`
    expect ann.post("/estimates/1/preview", order_of(matte_kit, 2)).text_at("code")
      == "stale_revision"
    expect join("bo", :customer).1.post("/estimates/1/preview", order_of(matte_kit)).status() == 404
  })
}

test "a reply lists the first 100 problems" {
  with_server(() => {
    keys = List.filled_by(101, at => "x{at}").join(" ")
    refused = ann_with_estimate().post("/estimates/1/preview", order_of(keys))
    expect refused.int_at("problems.size") == 100 and refused.text_at("problems.99.field") == "x99"
  })
}

test "an order saves the lines that were planned and previewed" {
  with_server(() => {
    ann = ann_with_estimate()
    planned = planning.plan(check(samples.folders()), samples.picks(fancy_kit))
    expect lines_in(ann.post("/estimates/1/preview", order_of(fancy_kit))) == planned
    expect order(ann, fancy_kit).body == `{"id":1,"total_cents":82500}`

    job = ann.get("/jobs/1")
    expect lines_in(job) == planned and job.int_at("lines.0.number") == 1
    expect job.int_at("total_cents") == 82_500 and job.text_at("title") == "Press kit"
    expect admin().get("/jobs/1").body == job.body
    expect ann.get("/jobs?estimate_id=1").int_at("items.0.id") == 1
    expect ann.get("/jobs?estimate_id=2").int_at("items.size") == 0
  })
}

test "an order is its job's version 1" {
  with_server(() => {
    ann = ann_with_job()
    for path in ["/jobs/1", "/jobs/1/versions/1"] {
      expect version_in(ann.get(path)) == as_ordered
      expect lines_in(admin().get(path)) == samples.planned(foil_kit)
    }

    created_at = ann.get("/jobs/1").json_at("created_at")
    expect ann.get("/jobs").json_at("items")
      == `[{"id":1,"version":1,"status":"open","estimate_id":1,"revision":1,"title":"Press kit",`
        + `"total_cents":76500,"unused_setups":[],"owed_cents":76500,"difference_cents":76500,`
        + `"created_at":`
        + created_at
        + "}]"

    expect admin().get("/jobs/1/lines/15/trace?version=1").text_at("source.setup.key") == "block"
    for number in [-1, 0, 2] {
      expect ann.get("/jobs/1/versions/{number}").status() == 404
      expect admin().get("/jobs/1/lines/1/trace?version={number}").status() == 404
    }

    expect join("bo", :customer).1.get("/jobs/1/versions/1").status() == 404
  })
}

test "only its customer orders from an estimate, with valid picks, and only once" {
  with_server(() => {
    ann = ann_with_estimate()
    (_, bo) = join("bo", :customer)
    expect order(bo, matte_kit).status() == 404 and order(admin(), matte_kit).status() == 403
    expect order(ann, "{matte_kit} gloss").text_at("problems.0.field") == "folder-paper"
    expect ann.get("/jobs").int_at("items.size") == 0

    expect order(ann, matte_kit).status() == 201
    expect order(ann, fancy_kit).text_at("code") == "already_ordered"
    expect bo.get("/jobs/1").status() == 404 and bo.get("/jobs").int_at("items.size") == 0
  })
}

test "an order is refused if the estimate has changed since the customer saw it" {
  with_server(() => {
    ann = ann_with_estimate()
    expect revise(1, 1, dearer_die).status() == 200
    expect order(ann, matte_kit).text_at("code") == "stale_revision"
    expect order(ann, matte_kit, revision: 2).int_at("total_cents") == 60_500
    expect ann.get("/jobs/1").int_at("revision") == 2
  })
}

test "later edits never alter the job, or allow a second" {
  with_server(() => {
    ann = ann_with_estimate()
    expect order(ann, fancy_kit).status() == 201
    before = ann.get("/jobs/1").body
    expect revise(1, 1, dearer_die.replace("foil", "varnish"), "Another kit").status() == 200
    expect ann.get("/jobs/1").body == before
    expect order(ann, matte_kit, revision: 2).text_at("code") == "already_ordered"
  })
}

test "a manager traces every line, even once its record has left the estimate" {
  with_server(() => {
    ann = ann_with_estimate()
    (_, max) = join("max", :manager)
    expect order(ann, fancy_kit).status() == 201
    expect revise(1, 1, dearer_die.replace("foil", "varnish")).status() == 200

    lines = lines_in(ann.get("/jobs/1"))
    for at, line in lines {
      traced = max.get("/jobs/1/lines/{at + 1}/trace")
      expect traced.json_at("line") == json.encode(line)
      expect traced.text_at("source.{line.kind.name}.key") == line.source
      expect traced.int_at("estimate_id") == 1 and traced.int_at("author_id") == 1
      expect traced.int_at("revision") == 1 and traced.int_at("latest_revision") == 2
      if line.source == "die" { expect traced.int_at("source.setup.cents") == 10_000 }
    }

    expect max.get("/jobs/1/lines/{lines.size + 1}/trace").status() == 404
    for client in [ann, join("eve", :estimator).1] {
      expect client.get("/jobs/1/lines/1/trace").status() == 403
    }
  })
}
