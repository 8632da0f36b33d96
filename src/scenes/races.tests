// Requests that are under way at the same time.
import keys { KeyChecks }
import tasks
import server/scenarios { Reply, wait }
import ../main { with_server }
import ../offer_check { check }
import ../planning
import ../samples { bigger_kit, dearer_die, fancy_kit, foil_kit, matte_kit, plain_kit }
import ../scene {
  add_estimate, admin, ann_with_estimate, ann_with_job, as_ordered, cancel, change, code_of,
  is_same, join, keyed, lines_in, mark, marks_in, order, revise, unmark, version_in,
}

with scenarios
with Keys, KeyChecks = scene.fake_keys()

// Sends two requests, each after its own delay, and returns their replies in that order.
fn race(
  delays: [Duration; 2],
  first: concurrent fn() -> Reply,
  second: concurrent fn() -> Reply,
) -> List<Reply> {
  tasks.map_index(2, i => {
    wait(delays[i])
    if i == 0 { first() } else { second() }
  })
}

// ## Tokens

test "someone who renews their own token as it's replaced doesn't keep the account" {
  with_server(() => {
    (id, max) = join("max", :manager)
    (path, slow) = ("/accounts/{id}/token", max.with_slow_body(50ms))
    delays = [100ms, each(0..40) * 5ms]
    replies = race(delays, () => admin().post(path, "\{}"), () => slow.post(path, "\{}"))

    expect scene.with_token("heir", replies[0].text_at("token")).get("/accounts").status() == 200
    if replies[1].status() != 401 {
      expect scene.with_token("max", replies[1].text_at("token")).get("/accounts").status() == 401
    }
  })
}

test "a write that's on its way when its token is replaced is refused" {
  with_server(() => {
    ann = (2, ann_with_estimate())
    (eve, max) = (join("eve", :estimator), join("max", :manager))
    route = each(0..9)
    (id, client) = [ann, eve, eve, max, max, ann, ann, eve, eve][route]
    if route >= 5 { expect order(ann.1, matte_kit).status() == 201 }
    if route == 8 { expect mark(admin(), made: "die").status() == 200 }
    slow = client.with_slow_body(1s)
    statuses = tasks.map_index(2, i => {
      if i == 0 {
        wait(500ms)
        return admin().post("/accounts/{id}/token", "").status()
      }

      reply = match route {
        0 => order(slow, matte_kit)
        1 => add_estimate(2, by: slow)
        2 => revise(1, 1, dearer_die, by: slow)
        3 => slow.post("/accounts", scene.new_account("friend", :manager))
        4 => slow.post("/accounts/2/token", "\{}")
        5 => change(slow, matte_kit, 50_500)
        6 => cancel(slow, 0)
        7 => mark(slow, made: "die")
        else => unmark(slow, made: "die")
      }

      reply.status()
    })

    expect statuses == [201, 401]
  })
}

// ## Edits and orders

test "of two edits to the same revision, one is refused" {
  with_server(() => {
    ann = ann_with_estimate()
    statuses = tasks.map_index(2, i => revise(1, 1, dearer_die, "Edit {i}").status())
    expect statuses.sorted() == [200, 409]
    expect ann.get("/estimates/1").text_at("title")
      == if statuses[0] == 200 { "Edit 0" } else { "Edit 1" }
  })
}

test "of several orders at once, exactly one becomes the job" {
  with_server(() => {
    ann = ann_with_estimate()
    keys = [matte_kit, fancy_kit, "{matte_kit} emboss"[..]]
    statuses = tasks.map_index(3, i => order(ann, keys[i]).status())
    expect statuses.sorted() == [201, 409, 409]

    winner = statuses.find(201) else panic("one succeeded")
    id = ann.get("/jobs").int_at("items.0.id")
    expect lines_in(ann.get("/jobs/{id}"))
      == planning.plan(check(samples.folders()), samples.picks(keys[winner]))
  })
}

test "an order that races an edit gets the old price or is refused" {
  with_server(() => {
    ann = ann_with_estimate()
    delays = [10ms, each(0ms, 9ms, 10ms, 11ms, 20ms, 25ms, 30ms, 40ms, 100ms)]
    replies = race(delays, () => order(ann, matte_kit), () => revise(1, 1, dearer_die))

    expect replies[1].status() == 200
    listed = ann.get("/jobs")
    if replies[0].status() == 201 {
      expect listed.int_at("items.0.total_cents") == 50_500
    } else {
      expect replies[0].text_at("code") == "stale_revision" and listed.int_at("items.size") == 0
    }
  })
}

// ## Changes and marks

test "of ten changes at once, exactly one is saved" {
  with_server(() => {
    ann = ann_with_job()
    wanted = [(plain_kit, 62_000), (bigger_kit, 98_500)]
    replies = tasks.map_index(10, i => change(ann, wanted[i % 2].0, wanted[i % 2].1))
    refused = replies.filter(reply => reply.status() != 201)
    expect refused.size == 9 and refused.all(reply => code_of(reply) == "409 stale_version")
    expect replies.any(reply => reply.body == ann.get("/jobs/1/versions/2").body)
    expect ann.get("/jobs/1").int_at("version") == 2
  })
}

test "a cancellation that races a mark comes wholly before it or after it" {
  with_server(() => {
    ann = ann_with_job()
    (_, eve) = join("eve", :estimator)
    delays = [10ms, each(0..21) * 1ms]
    replies = race(delays, () => cancel(ann, 0), () => mark(eve, made: "die"))

    job = ann.get("/jobs/1")
    if replies[0].status() == 201 {
      expect code_of(replies[1]) == "409 canceled" and marks_in(job) == ""
    } else {
      expect code_of(replies[0]) == "409 amount_differs" and replies[1].status() == 200
      expect version_in(job) == as_ordered and marks_in(job) == "die 10000"
    }
  })
}

test "a change that races a start comes wholly before it or after it" {
  with_server(() => {
    ann = ann_with_job()
    delays = [10ms, each(0..21) * 1ms]
    replies =
      race(delays, () => change(ann, plain_kit, 62_000), () => mark(admin(), started: "folder"))

    job = ann.get("/jobs/1")
    if replies[0].status() == 201 {
      expect code_of(replies[1]) == "409 stale_version" and marks_in(job) == ""
    } else {
      expect code_of(replies[0]) == "409 piece_started" and replies[1].status() == 200
      expect version_in(job) == as_ordered and marks_in(job) == "folder"
    }
  })
}

test "a change that races the taking back of a mark comes wholly before it or after it" {
  with_server(() => {
    ann = ann_with_job()
    expect mark(admin(), made: "block").status() == 200
    delays = [10ms, each(0..21) * 1ms]
    replies =
      race(delays, () => change(ann, plain_kit, 69_500), () => unmark(admin(), made: "block"))

    job = ann.get("/jobs/1")
    if replies[0].status() == 201 {
      expect code_of(replies[1]) == "409 stale_version" and marks_in(job) == "block 7500"
    } else {
      expect code_of(replies[0]) == "409 amount_differs" and replies[1].status() == 200
      expect version_in(job) == as_ordered and marks_in(job) == ""
    }
  })
}

test "a change that races a refund comes wholly before it or after it" {
  with_server(() => {
    ann = ann_with_job()
    expect mark(admin(), made: "block").status() == 200
    expect change(ann, plain_kit, 69_500).status() == 201
    delays = [10ms, each(0..21) * 1ms]
    replies =
      race(delays, () => change(ann, foil_kit, 76_500, 2), () => unmark(admin(), "", "block", 2))

    job = ann.get("/jobs/1")
    if replies[0].status() == 201 {
      expect code_of(replies[1]) == "409 stale_version" and marks_in(job) == "block 7500"
      expect version_in(job) == "3 open: 15 lines, total 76500, owed 76500, difference 7000"
    } else {
      expect code_of(replies[0]) == "409 stale_version" and marks_in(job) == ""
      expect version_in(job) == "3 open: 12 lines, total 62000, owed 62000, difference -7500"
    }
  })
}

// ## Races with retries

test "of ten requests at once to take a mark back, one does, and its retry takes back no more" {
  with_server(() => {
    ann = ann_with_job()
    staff = [admin(), join("eve", :estimator).1, join("max", :manager).1]
    marking = keyed(admin(), "mark-1")
    expect mark(marking, started: "folder").status() == 200

    clients = List.filled_by(10, i => keyed(staff[i % 3], "unmark-{i}"))
    replies = tasks.map_index(10, i => unmark(clients[i], started: "folder"))
    refused = replies.filter(reply => reply.status() != 200)
    expect refused.size == 9 and refused.all(reply => code_of(reply) == "422 invalid_progress")

    // A late retry of the mistake doesn't make it again.
    expect marks_in(mark(marking, started: "folder")) == "folder"
    expect marks_in(ann.get("/jobs/1")) == ""

    expect mark(admin(), started: "folder").status() == 200
    winner = replies.find_where(reply => reply.status() == 200) else panic("one succeeded")
    retried = unmark(clients[winner], started: "folder")
    expect retried.status() == 200 and retried.body == replies[winner].body
    expect marks_in(retried) == "" and marks_in(ann.get("/jobs/1")) == "folder"
  })
}

test "a refund happens once, or not at all" {
  with_server(() => {
    ann = ann_with_job()
    staff = [admin(), join("eve", :estimator).1, join("max", :manager).1]
    expect mark(admin(), made: "die block").status() == 200
    expect change(ann, plain_kit, 69_500).status() == 201
    before = ann.get("/jobs/1").body

    expect unmark(ann, made: "block", version: 2).status() == 403
    partly = unmark(admin(), made: "block ink", version: 2)
    expect code_of(partly) == "422 invalid_progress"
    expect partly.json_at("problems") == `[{"field":"ink","reason":"isn't marked as made"}]`
    expect ann.get("/jobs/1").body == before

    clients = List.filled_by(10, i => keyed(staff[i % 3], "unmark-{i}"))
    replies = tasks.map_index(10, i => unmark(clients[i], made: "block", version: 2))
    refused = replies.filter(reply => reply.status() != 200)
    expect refused.size == 9 and refused.all(reply => code_of(reply) == "409 stale_version")
    refunded = "3 open: 12 lines, total 62000, owed 62000, difference -7500"
    expect version_in(ann.get("/jobs/1")) == refunded

    for i, first in replies {
      retried = unmark(clients[i], made: "block", version: 2)
      expect retried.status() == first.status() and retried.body == first.body
    }

    expect marks_in(unmark(admin(), made: "die", version: 3)) == ""
    expect version_in(ann.get("/jobs/1")) == refunded
  })
}

test "a request that's sent several times as a mark is made has one outcome" {
  with_server(() => {
    ann = ann_with_job()
    (_, eve) = join("eve", :estimator)
    delay = each(0..12) * 10ms
    replies = tasks.map_index(6, i => {
      wait(if i == 5 { delay } else { i * 4ms })
      if i == 5 { mark(admin(), "folder") } else { unmark(keyed(eve, "b"), "folder") }
    })

    expect replies[5].status() == 200 and replies[..5].all(reply => is_same(reply, replies[0]))
    if replies[0].status() == 200 {
      expect marks_in(ann.get("/jobs/1")) == ""
    } else {
      expect code_of(replies[0]) == "422 invalid_progress"
      expect marks_in(ann.get("/jobs/1")) == "folder"
    }
  })
}
