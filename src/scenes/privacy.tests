// No customer can see or change what is another's, by any route.
import keys { KeyChecks }
import server/access_test
import server/scenarios
import server/two_worlds
import ../main { with_server }
import ../samples { folders_json, matte_kit }
import ../scene {
  add_estimate, admin, cancel, change, join, mark, order, order_of, preview, revise, unmark,
}

with scenarios
with Keys, KeyChecks = scene.fake_keys()

fn set_up_customer(name: Str) -> access_test.Customer {
  (_, estimator) = join("{name}-estimator", :estimator)
  (customer_id, customer) = join(name, :customer)
  offered = folders_json
    .replace("Pocket folder", "{name}'s folder")
    .replace(`corners", "kind": "finish"`, `corners", "kind": "other"`)  // so that it has each kind
  ids = List.filled_by(3, _ => add_estimate(customer_id, offered, "{name}'s kit").int_at("id"))
  _ = revise(ids[2], 1, offered, "{name}'s kit")
  _ = customer.post("/estimates/{ids[2]}/preview", order_of(matte_kit, 2))
  _ = customer.get("/estimates/{ids[2]}/revisions/1")
  job_ids = ids[..2].map(id => order(customer, matte_kit, id: id).int_at("id"))
  _ = change(customer, matte_kit, 50_500, id: job_ids[0])
  _ = cancel(customer, 0, version: 2, id: job_ids[0])
  _ = preview(customer, matte_kit, id: job_ids[1])
  _ = mark(admin(), started: "folder insert", made: "die ink", id: job_ids[1])
  _ = unmark(admin(), started: "folder insert", made: "die ink", id: job_ids[1])
  _ = mark(admin(), started: "folder insert", made: "die ink", id: job_ids[1])
  for path in ["/estimates", "/jobs"] {
    _ = customer.get("{path}?after={customer.get("{path}?limit=1").text_at("next")}")
  }

  access_test.Customer {
    people: [customer],
    staff: [admin(), estimator],
    refused: [
      (estimator, "POST /accounts/*"),
      (estimator, "POST /estimates/:id/job"),
      (estimator, "POST /jobs/:id/changes"),
      (estimator, "POST /jobs/:id/cancel"),
      (estimator, "/jobs/:id/lines/*"),
      (estimator, "/reports/*"),
    ],
    staff_only: [
      "/accounts/*",
      "POST /estimates",
      "PUT /estimates/:id",
      "POST /jobs/:id/progress",
      "POST /jobs/:id/unmark",
      "/jobs/:id/lines/*",
      "/reports/*",
    ],
  }
}

// This finds each route by itself, and fails if one customer can see or change another's data.
test "each route keeps customers apart" {
  set_time_limit(10m)
  access_test.run(with_server, set_up_customer)
}

// Each word and number of the scene is tried in each input, so this has as few as it can.
const card: Str = """
  \{"pieces": [\{"key": "card", "name": "card", "choices": [\{"key": "run", "kind": "quantity",
    "alternatives": [\{"key": "one", "name": "one", "quantity": 1}]}]}]}
  """

// Bo orders first, since ids count up, and a later one would tell him that there are other jobs.
test "no reply to another customer depends on Ann's estimate or job" {
  set_time_limit(10m)
  two_worlds.run(with_server, worlds => {
    (bo_id, bo) = join("bo", :customer)
    (ann_id, ann) = join("ann", :customer)
    expect order(bo, "one", id: add_estimate(bo_id, card, "card").int_at("id")).status() == 201

    _ = worlds.secretly(owner: ann, outsiders: [bo], () => {
      expect add_estimate(ann_id, card, "card").int_at("id") == 2
      expect revise(2, 1, card, "secret").status() == 200
      expect order(ann, "one", revision: 2, id: 2).status() == 201
      mark(admin(), started: "card", id: 2)
    })

    // These inputs have to agree with each other, so the test wouldn't make them up.
    for revision in 1..=2 {
      for keys in ["one", "run"] {
        _ = bo.post("/estimates/2/preview", order_of(keys, revision))
        _ = order(bo, keys, revision, id: 2)
      }
    }

    for version in 1..=2 {
      _ = preview(bo, "one", version, revision: 2, id: 2)
      _ = change(bo, "one", 0, version, revision: 2, id: 2)
      _ = cancel(bo, 0, version, id: 2)
    }

    worlds.also_get(["/estimates?limit=1", "/jobs?limit=1", "/jobs?estimate_id=2"])
  })
}
