// Jobs that are drawn at random, and compared with the model at each step.
import json
import keys { KeyChecks }
import random
import server/scenarios { Reply, TestClient }
import ../drawn
import ../main { with_server }
import ../model
import ../offer { Offer }
import ../planning
import ../scene {
  add_estimate, admin, cancel, change, code_of, join, lines_in, mark, order, preview, revise,
  unmark,
}

with scenarios
with Keys, KeyChecks = scene.fake_keys()

// Returns each count of the report that isn't 0, by "kind name outcome".
fn reported_outcomes() -> Map<Text, Int> {
  var counts = Map<Text, Int>()
  report = json.parse(admin().get("/reports/rejections?limit=100").body)
  for item in report.at("items").items() {
    for outcome in ["chosen", "rejected", "piece_declined"] {
      count = item.at(outcome).int()
      if count > 0 {
        counts["{item.at("kind").text()} {item.at("name").text()} {outcome}"] = count
      }
    }
  }

  counts
}

// ## Orders

test "drawn offers are ordered, traced and counted as they are by the model" (seed: Int) {
  set_time_limit(2m)
  with_server(() => {
    (ann_id, ann) = join("ann", :customer)
    var rng = random.new(seed), outcomes = Map<Text, Int>()
    for _ in 0..6 {
      offered = drawn.offer(edit rng)
      added = add_estimate(ann_id, json.encode(offered))
      expect added.status() == if model.can_pick_each(offered) { 201 } else { 422 }
      if added.status() != 201 { continue }

      picks = drawn.picks(edit rng, offered)
      placed = order(ann, picks.keys().join(" "), id: added.int_at("id"))
      lines = model.job(offered, picks) else {
        expect placed.text_at("code") == "invalid_picks"
        continue
      }

      path = "/jobs/{placed.int_at("id")}"
      job = ann.get(path)
      expect lines_in(job) == lines and job.int_at("total_cents") == lines.sum(line => line.cents)

      at = rng.below(lines.size)
      traced = admin().get("{path}/lines/{at + 1}/trace")
      expect traced.text_at("source.{lines[at].kind.name}.key") == lines[at].source
      expect traced.int_at("estimate_id") == added.int_at("id")
      for outcome in model.outcomes(offered, picks) { outcomes.increment(outcome) }
    }

    expect reported_outcomes() == outcomes
  })
}

// ## Marks and changes

// Ann, who is account 2, orders job 1 from a new estimate.
fn order_drawn(ann: TestClient, offered: Offer, picks: Set<Text>) -> model.Job {
  expect add_estimate(2, json.encode(offered)).status() == 201
  expect order(ann, picks.keys().join(" ")).status() == 201
  lines = model.job(offered, picks) else panic("they were drawn to be ordered")
  model.Job { lines, owed_cents: lines.sum(line => line.cents) }
}

fn expect_marks(reply: Reply, job: model.Job) {
  expect reply.json_at("started") == json.encode(job.started)
  expect reply.json_at("made") == json.encode(job.made)
}

fn expect_bill(reply: Reply, job: model.Job, lines: [planning.Line]) {
  expect lines_in(reply) == lines
  expect reply.json_at("unused_setups") == json.encode(job.unused_with(lines))
  expect reply.int_at("total_cents") == lines.sum(line => line.cents)
  expect reply.int_at("owed_cents") == job.owed_with(lines)
  expect reply.int_at("difference_cents") == job.owed_with(lines) - job.owed_cents
}

// Marks some drawn keys of job 1, and expects what the model does.
fn mark_at_random(edit rng: random.Rng, edit job: model.Job) {
  started = drawn.keys(edit rng, "p", Size(rng.below(5) / 4))
  made = drawn.keys(edit rng, "s", 1 + rng.below(2))
  reply = mark(admin(), started.join(" "), made.join(" "), job.version)
  job = job.after_mark(started, made) else {
    expect code_of(reply) == "422 invalid_progress"
    return
  }

  expect_marks(reply, job)
}

// Takes back some of job 1's marks, with a drawn key now and then, and expects what the model does.
fn unmark_at_random(edit rng: random.Rng, edit job: model.Job) {
  var started = drawn.keys(edit rng, "p", Size(rng.below(6) / 5))
  var made = drawn.keys(edit rng, "s", Size(rng.below(6) / 5))
  for key in job.started {
    if rng.below(2) == 0 { started.push(key) }
  }

  for setup in job.made {
    if rng.below(2) == 0 { made.push(setup.key) }
  }

  before = admin().get("/jobs/1")
  reply = unmark(admin(), started.join(" "), made.join(" "), job.version)
  after = admin().get("/jobs/1")
  next = job.after_unmark(started, made) else {
    expect code_of(reply) == "422 invalid_progress" and after.body == before.body
    return expect_marks(after, job)
  }

  expect reply.status() == 200 and after.int_at("version") == next.version
  expect_marks(reply, next)

  // The customer owes for the same work as before, and for just the setups that are still made.
  expect after.int_at("owed_cents") == next.owed_with(job.lines)
  for field in ["status", "revision", "title", "lines"] {
    expect after.json_at(field) == before.json_at(field)
  }

  if next.version != job.version {
    expect_bill(after, model.Job { ..next, owed_cents: job.owed_cents }, job.lines)
  }

  job = next
}

// Changes job 1 to drawn picks from a drawn revision, and expects what the model does.
fn change_at_random(edit rng: random.Rng, edit job: model.Job, ann: TestClient, offers: [Offer]) {
  revision = [job.revision, offers.size, 1 + rng.below(offers.size)][rng.below(3)]
  picks = drawn.picks(edit rng, offers[revision - 1])
  planned = model.job(offers[revision - 1], picks)
  lines = copy planned else []
  owed_cents = job.owed_with(lines) + Int(rng.below(10) == 0)
  shown = preview(ann, picks.keys().join(" "), job.version, revision)
  reply = change(ann, picks.keys().join(" "), owed_cents, job.version, revision)

  if revision != job.revision and revision != offers.size {
    expect code_of(reply) == "409 stale_revision" and shown.body == reply.body
  } else if planned is none {
    expect code_of(reply) == "422 invalid_picks" and shown.body == reply.body
  } else if job.started_work(lines) != job.started_work(job.lines) {
    expect code_of(reply) == "409 piece_started" and shown.body == reply.body
  } else if job.rekeyed_by(offers[revision - 1], lines).first() is some(key) {
    expect reply.status() == 409 and reply.text_at("code") == "setup_rekeyed"
    expect reply.text_at("error").contains("setup {key} ") and shown.body == reply.body
  } else if owed_cents != job.owed_with(lines) {
    expect code_of(reply) == "409 amount_differs"
  } else {
    for each in [shown, reply] { expect_bill(each, job, lines) }
    job = model.Job { ..job, lines, owed_cents, version: job.version + 1, revision }
  }
}

test "a drawn job is marked, unmarked, changed and canceled as it is by the model" (seed: Int) {
  set_time_limit(2m)
  with_server(() => {
    (_, ann) = join("ann", :customer)
    var rng = random.new(seed)
    (offered, picks) = drawn.order(edit rng)
    var job = order_drawn(ann, offered, picks)
    report = reported_outcomes()

    var offers: List<Offer> = [offered], saved = Map<Int, Text>()
    for _ in 0..40 {
      if not saved.has(job.version) {
        saved[job.version] = ann.get("/jobs/1/versions/{job.version}").body
      }

      match rng.below(9) {
        0 => {
          offers.push(drawn.revision(edit rng, offers[offers.size - 1]))
          expect revise(1, offers.size - 1, json.encode(offers[offers.size - 1])).status() == 200
        }
        1..=3 => mark_at_random(edit rng, edit job)
        4 => unmark_at_random(edit rng, edit job)
        else => change_at_random(edit rng, edit job, ann, offers)
      }
    }

    canceled = cancel(ann, job.owed_with([]), job.version)
    if job.started.is_empty() {
      expect_bill(canceled, job, [])
      job = model.Job { ..job, lines: [], owed_cents: job.owed_with([]), version: job.version + 1 }
    } else {
      expect code_of(canceled) == "409 piece_started"
    }

    for _ in 0..3 { unmark_at_random(edit rng, edit job) }

    latest = ann.get("/jobs/1")
    versions =
      List.filled_by(Size(latest.int_at("version")), at => ann.get("/jobs/1/versions/{at + 1}"))
    expect versions.sum(each => each.int_at("difference_cents")) == latest.int_at("owed_cents")
    for number, body in saved { expect versions[number - 1].body == body }
    expect latest.json_at("made") == json.encode(job.made) and reported_outcomes() == report
  })
}

// The test above seldom has a made setup when its key changes.
test "a drawn job whose setups are made moves to each revision as it does in the model" (
  seed: Int,
) {
  set_time_limit(2m)
  with_server(() => {
    (_, ann) = join("ann", :customer)
    var rng = random.new(seed)
    (offered, picks) = drawn.order(edit rng)
    var job = order_drawn(ann, offered, picks), offers: List<Offer> = [offered]
    for _ in 0..10 {
      made: List<Text> =
        job.lines.filter(line => line.kind == :setup and rng.below(4) > 0).map(line => line.source)
      job = job.after_mark([], made) else panic("they're in its lines")
      expect_marks(mark(admin(), "", made.join(" "), job.version), job)

      offers.push(drawn.revision(edit rng, offers[job.revision - 1]))
      expect revise(1, offers.size - 1, json.encode(offers[offers.size - 1])).status() == 200
      for _ in 0..3 { change_at_random(edit rng, edit job, ann, offers) }
    }
  })
}
