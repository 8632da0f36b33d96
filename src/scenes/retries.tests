// Requests that are sent again with the same idempotency key. Retries that race are in
// races.tests.
import keys { KeyChecks }
import random
import server/scenarios { Reply, TestClient }
import ../main { with_server }
import ../offer_check { check }
import ../planning
import ../samples { bigger_kit, dearer_die, fancy_kit, foil_kit, plain_kit, rekeyed_die }
import ../scene {
  add_estimate, admin, ann_with_estimate, ann_with_job, as_ordered, cancel, change, code_of,
  is_same, join, keyed, lines_in, mark, marks_in, order, revise, unmark, version_in,
}

with scenarios
with Keys, KeyChecks = scene.fake_keys()

// ## Successes

test "a change that's sent again is stale, unless it's a retry" {
  with_server(() => {
    ann = ann_with_job()
    retrying = keyed(ann, "change-1")
    first = change(retrying, bigger_kit, 98_500)
    expect code_of(change(ann, bigger_kit, 98_500)) == "409 stale_version"

    expect change(ann, plain_kit, 62_000, version: 2).status() == 201
    retried = change(retrying, bigger_kit, 98_500)
    expect retried.status() == 201 and retried.body == first.body
    expect ann.get("/jobs/1").int_at("version") == 3
  })
}

test "the retry of an estimate or an edit gets the first reply, and each account has its own keys" {
  with_server(() => {
    (ann_id, ann) = join("ann", :customer)
    (_, eve) = join("eve", :estimator)
    added = add_estimate(ann_id, by: keyed(eve, "a"))
    expect added.status() == 201 and added.int_at("id") == 1
    expect is_same(add_estimate(ann_id, by: keyed(eve, "a")), added)
    expect code_of(add_estimate(ann_id, title: "Other", by: keyed(eve, "a"))) == "409 key_reused"

    another = add_estimate(ann_id, by: keyed(join("max", :manager).1, "a"))
    expect another.status() == 201 and another.int_at("id") == 2

    edited = revise(1, 1, dearer_die, by: keyed(eve, "b"))
    expect edited.status() == 200 and edited.int_at("revision") == 2
    expect is_same(revise(1, 1, dearer_die, by: keyed(eve, "b")), edited)
    expect ann.get("/estimates/1").int_at("revision") == 2
  })
}

// ## Refusals

test "the retry of a refused request doesn't take back a mark that was made since" {
  with_server(() => {
    ann = ann_with_job()
    (_, eve) = join("eve", :estimator)
    first = unmark(keyed(eve, "b"), started: "folder")
    expect code_of(first) == "422 invalid_progress"
    expect first.json_at("problems") == `[{"field":"folder","reason":"isn't marked as started"}]`

    expect mark(join("max", :manager).1, started: "folder").status() == 200
    expect is_same(unmark(keyed(eve, "b"), started: "folder"), first)
    expect marks_in(ann.get("/jobs/1")) == "folder"
    expect unmark(keyed(eve, "new"), started: "folder").status() == 200
  })
}

test "the retry of a refused cancellation or change is refused, though a new one would pass" {
  with_server(() => {
    ann = ann_with_job()
    expect mark(admin(), started: "folder").status() == 200
    canceling = cancel(keyed(ann, "c"), 0)
    expect code_of(canceling) == "409 piece_started"
    expect unmark(admin(), started: "folder").status() == 200
    expect is_same(cancel(keyed(ann, "c"), 0), canceling)
    expect version_in(ann.get("/jobs/1")) == as_ordered

    changing = change(keyed(ann, "d"), plain_kit, 69_500)
    expect code_of(changing) == "409 amount_differs" and changing.text_at("error").contains("62000")
    expect mark(admin(), made: "block").status() == 200
    expect is_same(change(keyed(ann, "d"), plain_kit, 69_500), changing)
    expect change(keyed(ann, "new"), plain_kit, 69_500).status() == 201
  })
}

test "the retry of a change that was refused for a changed key is refused once the mark has gone" {
  with_server(() => {
    ann = ann_with_job()
    expect mark(admin(), made: "die").status() == 200
    expect revise(1, 1, rekeyed_die).status() == 200
    first = change(keyed(ann, "k"), foil_kit, 76_500, revision: 2)
    expect first.status() == 409
    expect first.body
      == `{"error":"The setup die has been made, and this revision would charge for its name `
        + `under another key.","code":"setup_rekeyed"}`

    expect unmark(admin(), made: "die").status() == 200
    expect is_same(change(keyed(ann, "k"), foil_kit, 76_500, revision: 2), first)
    changed = change(keyed(ann, "new"), foil_kit, 76_500, revision: 2)
    expect changed.status() == 201
    expect version_in(changed) == "2 open: 15 lines, total 76500, owed 76500, difference 0"
  })
}

test "a refusal uses up its key for 24 hours, and is then judged afresh" {
  with_server(() => {
    _ = ann_with_job()
    retrying = keyed(admin(), "b")
    first = unmark(retrying, started: "folder")
    expect code_of(mark(retrying, started: "folder")) == "409 key_reused"
    expect mark(admin(), started: "folder").status() == 200

    scenarios.move_clock(23h + 59m)
    expect code_of(first) == "422 invalid_progress" and is_same(unmark(retrying, "folder"), first)
    scenarios.move_clock(2m)
    expect marks_in(unmark(retrying, started: "folder")) == ""
  })
}

test "any other refused write is judged afresh, and issuing a token ignores the key" {
  with_server(() => {
    ann = keyed(ann_with_estimate(), "order")
    marking = keyed(admin(), "mark")
    expect mark(marking, started: "folder").status() == 404
    expect code_of(order(ann, foil_kit, revision: 2)) == "409 stale_revision"
    expect revise(1, 1, dearer_die).status() == 200
    expect order(ann, foil_kit, revision: 2).status() == 201
    expect marks_in(mark(marking, started: "folder")) == "folder"

    issue = keyed(admin(), "token")
    tokens = List.filled_by(2, _ => issue.post("/accounts/2/token", "").text_at("token"))
    expect tokens.map(token => scene.with_token("ann", token).get("/jobs").status()) == [401, 200]
  })
}

// ## Retrying after a fault

test "whatever fails during an order, a retry leaves one whole job" {
  set_time_limit(5m)
  with_server(() => {
    ann = ann_with_estimate()
    retrying = keyed(ann, "order-1")
    _ = simulate(() => order(retrying, fancy_kit))
    id = order(retrying, fancy_kit).int_at("id")
    expect ann.get("/jobs").int_at("items.size") == 1
    expect lines_in(ann.get("/jobs/{id}"))
      == planning.plan(check(samples.folders()), samples.picks(fancy_kit))
  })
}

test "whatever fails during a change, a retry leaves one whole version" {
  set_time_limit(5m)
  with_server(() => {
    ann = ann_with_job()
    retrying = keyed(ann, "change-1")
    _ = simulate(() => change(retrying, plain_kit, 62_000))
    expect change(retrying, plain_kit, 62_000).int_at("version") == 2
    job = ann.get("/jobs/1")
    expect job.int_at("version") == 2 and lines_in(job) == samples.planned(plain_kit)
  })
}

test "whatever fails as marks are taken back, all of them go or none, and a retry finishes" {
  set_time_limit(5m)
  with_server(() => {
    ann = ann_with_job()
    before = marks_in(mark(admin(), "folder insert", "die ink"))
    after = "insert, ink 5000"
    retrying = keyed(admin(), "unmark-1")
    _ = simulate(() => unmark(retrying, "folder", "die"))
    expect [before, after].has(marks_in(ann.get("/jobs/1")))
    expect marks_in(unmark(retrying, "folder", "die")) == after
    expect marks_in(ann.get("/jobs/1")) == after
  })
}

test "whatever fails during a refund, the mark and the charge go together, and a retry finishes" {
  set_time_limit(5m)
  with_server(() => {
    ann = ann_with_job()
    expect mark(admin(), made: "block").status() == 200
    expect change(ann, plain_kit, 69_500).status() == 201
    before = ann.get("/jobs/1").body
    retrying = keyed(admin(), "unmark-1")
    _ = simulate(() => unmark(retrying, made: "block", version: 2))
    between = ann.get("/jobs/1").body

    expect marks_in(unmark(retrying, made: "block", version: 2)) == ""
    after = ann.get("/jobs/1")
    expect version_in(after) == "3 open: 12 lines, total 62000, owed 62000, difference -7500"
    expect marks_in(after) == "" and (between == before or between == after.body)
  })
}

test "whatever fails, a refusal that was sent is kept" {
  set_time_limit(5m)
  with_server(() => {
    ann = ann_with_job()
    first = simulate(() => unmark(keyed(admin(), "b"), started: "folder"))
    expect mark(admin(), started: "folder").status() == 200
    retried = unmark(keyed(admin(), "b"), started: "folder")
    if first.end is :status(422) { expect is_same(retried, first) }
    if retried.status() == 200 {
      expect marks_in(ann.get("/jobs/1")) == ""
    } else {
      expect code_of(retried) == "422 invalid_progress" and marks_in(ann.get("/jobs/1")) == "folder"
    }
  })
}

// ## Drawn posts

type PostKind = change | cancel | mark | unmark

// A change uses `picks`, and a mark or an unmark is of either the folder or the block.
data Post { kind: PostKind, key: Text, version: Int, picks: Text, owed: Int, is_of_folder: Bool }

// It's for about the latest version, and may share its idempotency key with another.
fn drawn_post(edit rng: random.Rng, latest: Int) -> Post {
  // Cancellations are rare, since little can follow one.
  kind: PostKind = if rng.below(10) == 0 {
    :cancel
  } else {
    [PostKind.change, :mark, :unmark][rng.below(3)]
  }

  Post {
    kind,
    key: "key-{rng.below(30)}",
    version: latest + rng.below(4) / 3,
    picks: [plain_kit, foil_kit][rng.below(2)],
    owed: if kind == :cancel {
      7500 * rng.below(2)
    } else {
      [62_000, 69_500, 76_500][rng.below(3)]
    },
    is_of_folder: rng.below(2) == 0,
  }
}

fn Post.send(self, ann: TestClient) -> Reply {
  (started, made): (Str, Str) = if @is_of_folder { ("folder", "") } else { ("", "block") }
  match @kind {
    :change => change(keyed(ann, @key), @picks, @owed, @version)
    :cancel => cancel(keyed(ann, @key), @owed, @version)
    :mark => mark(keyed(admin(), @key), started, made, @version)
    :unmark => unmark(keyed(admin(), @key), started, made, @version)
  }
}

test "whatever has happened since, retrying a post to a job gets its first reply and changes nothing" (
  seed: Int,
) {
  set_time_limit(2m)
  with_server(() => {
    ann = ann_with_job()
    var rng = random.new(seed), sent = List<(Post, Reply)>()
    for _ in 0..16 {
      post = drawn_post(edit rng, ann.get("/jobs/1").int_at("version"))
      sent.push((post, post.send(ann)))

      before = ann.get("/jobs/1").body
      for (earlier, first) in sent { expect is_same(earlier.send(ann), first) }
      expect ann.get("/jobs/1").body == before
    }
  })
}
