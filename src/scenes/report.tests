// The managers' report of rejected options.
import keys { KeyChecks }
import server/scenarios
import ../main { with_server }
import ../samples { fancy_kit, folders_json, matte_kit }
import ../scene { add_estimate, ann_with_estimate, join, order, order_of, revise, tallies }

with scenarios
with Keys, KeyChecks = scene.fake_keys()

test "the report ranks options across estimates by how often they're rejected" {
  with_server(() => {
    (ann_id, ann) = join("ann", :customer)
    for _ in 0..4 { _ = add_estimate(ann_id) }
    expect tallies("").is_empty()

    _ = order(ann, matte_kit, id: 1)
    _ = order(ann, "{matte_kit} emboss", id: 2)
    _ = order(ann, fancy_kit, id: 3)

    // A preview, a refused order and a later edit count for nothing.
    expect ann.post("/estimates/4/preview", order_of(matte_kit)).status() == 200
    expect order(ann, "{matte_kit} foil", id: 4).status() == 422
    expect revise(1, 1, folders_json.replace("Matte cover", "Silk cover")).status() == 200

    // The tag's "gloss cover" is the same paper as the folder's.
    expect tallies("kind=paper").join(", ")
      == "Gloss cover 3/4 75% 2, Matte cover 1/3 33% 0, Kraft 0/1 0% 2"
    expect tallies("kind=quantity").join(", ")
      == "1000 4/6 67% 0, 2000 2/3 67% 0, 500 0/3 0% 0, 250 0/1 0% 2"
    expect tallies("min_offered=4").size == 2 and tallies("").size == 11
    for client in [ann, join("eve", :estimator).1] {
      expect client.get("/reports/rejections").status() == 403
    }
  })
}

test "an option that has only been in declined pieces hasn't been rejected" {
  with_server(() => {
    _ = order(ann_with_estimate(), matte_kit)
    expect tallies("kind=paper").has("Kraft 0/0 0% 1")
  })
}

// Gloss has a price for each run, and 500 copies can be rushed.
const flyer: Str = """
  \{"pieces": [\{"key": "flyer", "name": "Flyer", "choices": [
    \{"key": "run", "kind": "quantity", "alternatives": [
      \{"key": "short", "name": "500 flyers", "quantity": 500},
      \{"key": "rushed", "name": "500 flyers by Friday", "quantity": 500},
      \{"key": "long", "name": "5,000 flyers", "quantity": 5000}]},
    \{"key": "paper", "kind": "paper", "alternatives": [
      \{"key": "gloss", "name": "Gloss", "price": \{"cents_per_thousand": 900}},
      \{"key": "bulk", "name": "gloss", "price": \{"cents_per_thousand": 700}, "requires": ["long"]}]}]}]}
  """

test "an option that a choice offers twice counts once, and isn't rejected if it was chosen" {
  with_server(() => {
    (ann_id, ann) = join("ann", :customer)
    expect add_estimate(ann_id, flyer).status() == 201
    expect order(ann, "long bulk").status() == 201
    expect tallies("").join(", ") == "500 1/1 100% 0, 5000 0/1 0% 0, Gloss 0/1 0% 0"
  })
}
