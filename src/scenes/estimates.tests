// Writing, editing and reading estimates.
import json
import keys { KeyChecks }
import server/scenarios { Reply }
import server/test_db
import ../main { with_server }
import ../samples { dearer_die, folders_json }
import ../scene { add_estimate, admin, ann_with_estimate, code_of, join, revise }

with scenarios
with Keys, KeyChecks = scene.fake_keys()

test "an estimator writes an estimate, and only its customer and staff read it" {
  with_server(() => {
    (ann_id, ann) = join("ann", :customer)
    (_, bo) = join("bo", :customer)
    (eve_id, eve) = join("eve", :estimator)
    expect add_estimate(ann_id, by: ann).status() == 403
    expect add_estimate(ann_id, by: eve).body == `{"id":1,"revision":1}`

    for client in [ann, eve, admin()] {
      shown = client.get("/estimates/1")
      expect shown.json_at("offer") == json.encode(samples.folders())
      expect shown.int_at("revision") == 1 and shown.int_at("author_id") == eve_id
      expect client.get("/estimates").json_at("items")
        == `[{"id":1,"customer_id":2,"revision":1,"title":"Press kit"}]`
    }

    expect bo.get("/estimates/1").status() == 404
    expect bo.get("/estimates").int_at("items.size") == 0
  })
}

test "an estimate with a mistake isn't saved, and the reply says what's wrong" {
  with_server(() => {
    (ann_id, _) = join("ann", :customer)
    refused = add_estimate(ann_id, folders_json.replace(`"key": "gloss"`, `"key": "silk"`))
    expect refused.status() == 422 and refused.text_at("code") == "invalid_offer"
    expect refused.int_at("problems.size") == 2
    expect refused.json_at("problems.0")
      == `{"field":"foil.requires.gloss","reason":"isn't an alternative"}`

    negative = add_estimate(ann_id, folders_json.replace("7500", "-1"))
    expect negative.status() == 400
    expect negative.text_at("problems.0.field") == "offer.setups[2].cents"
    expect add_estimate(ann_id, folders_json.replace("Kraft", `\u0000`)).status() == 400
    expect add_estimate(ann_id, folders_json.replace("requires", "require")).status() == 400
    for id in [1, 99] {
      expect add_estimate(id).text_at("problems.0.field") == "customer_id"
    }

    expect test_db.rows("select id from estimate").is_empty()
  })
}

test "an edit adds a revision, and keeps the last" {
  with_server(() => {
    ann = ann_with_estimate()
    expect revise(1, 1, folders_json.replace(`"key": "ink"`, `"key": "die"`)).status() == 422
    expect revise(1, 1, dearer_die, "Dearer kit").int_at("revision") == 2
    expect ann.get("/estimates").text_at("items.0.title") == "Dearer kit"
    expect ann.get("/estimates/1").int_at("offer.setups.0.cents") == 20_000
    expect ann.get("/estimates/1/revisions/1").int_at("offer.setups.0.cents") == 10_000
    expect ann.get("/estimates/1/revisions/3").status() == 404
    expect ann.put("/estimates/1", "\{}").status() == 403
    expect revise(2, 1, dearer_die).status() == 404
  })
}

test "a stale edit is refused before its offer is checked" {
  with_server(() => {
    _ = ann_with_estimate()
    expect revise(1, 1, dearer_die).status() == 200
    mistaken = folders_json.replace(`"key": "ink"`, `"key": "die"`)

    stale = revise(1, 1, mistaken)
    expect stale.status() == 409
    expect stale.body == `{"error":"The estimate is at revision 2.","code":"stale_revision"}`

    invalid = revise(1, 2, mistaken)
    expect code_of(invalid) == "422 invalid_offer"
    expect invalid.int_at("problems.size") == 1 and invalid.text_at("problems.0.field") == "die"
  })
}

// ## Names, titles and keys

// Returns the fields that a 400 names.
fn bad_fields(reply: Reply) -> List<Text> {
  expect reply.status() == 400
  List.filled_by(Size(reply.int_at("problems.size")), at => reply.text_at("problems.{at}.field"))
}

test "a title has at most 200 characters, and a key 64" {
  with_server(() => {
    (ann_id, _) = join("ann", :customer)
    expect add_estimate(ann_id, title: "é".repeat(200)).status() == 201
    expect bad_fields(add_estimate(ann_id, title: "é".repeat(201))) == ["title"]

    longest = folders_json.replace(`"die"`, json.quote("d".repeat(64)))
    too_long = folders_json.replace(`"die"`, json.quote("d".repeat(65)))
    expect add_estimate(ann_id, longest).status() == 201
    expect bad_fields(add_estimate(ann_id, too_long)) == ["offer.setups[0].key"]
  })
}

test "a NUL in a name or a title is refused by its field, and nothing is saved" {
  with_server(() => {
    _ = ann_with_estimate()
    offered = folders_json.replace("Gold foil", `Gold\u0000foil`)
    for refused in [add_estimate(2, offered), revise(1, 1, offered)] {
      expect bad_fields(refused) == ["offer.pieces[0].choices[2].alternatives[0].name"]
    }

    for refused in [add_estimate(2, title: "Press\0kit"), revise(1, 1, dearer_die, "Press\0kit")] {
      expect bad_fields(refused) == ["title"]
    }

    expect bad_fields(admin().post("/accounts", scene.new_account("A\0nn", :customer))) == ["name"]
    expect test_db.rows("select number from revision").size == 1
    expect admin().get("/accounts").int_at("items.size") == 2
  })
}

// This tries each text of the body by itself, and then all of its names and titles together.
fn expect_nul_is_like_blank(body: Str, send: fn(Str) -> Reply) {
  parts: List<Text> = body.split('"').map(part => copy part)
  texts = List
    .filled_by(parts.size / 2, at => 2 * at + 1)
    .filter(at => not parts[at + 1].starts_with(":"))
  names = texts.filter(at => parts[at - 2] == "name" or parts[at - 2] == "title")
  for places in texts.map(at => List.filled(1, at)) + [names] {
    var blank = copy parts, with_nul = copy parts
    for at in places {
      blank[at] = ""
      with_nul[at] += `\u0000`
    }

    fields = bad_fields(send(blank.join(`"`)))
    expect fields.size == places.size and bad_fields(send(with_nul.join(`"`))) == fields
  }
}

test "a NUL in any text that's sent to be saved is refused as a blank is, before any other check" {
  with_server(() => {
    _ = ann_with_estimate()
    content = "\"title\": \"Kit\", \"offer\": {folders_json}"
    for id in [2, 99] {
      expect_nul_is_like_blank(
        "\{\"customer_id\": {id}, {content}}",
        body => admin().post("/estimates", body),
      )
    }

    for (id, revision) in [(1, 1), (1, 2), (2, 1)] {
      expect_nul_is_like_blank(
        "\{\"revision\": {revision}, {content}}",
        body => admin().put("/estimates/{id}", body),
      )
    }

    expect_nul_is_like_blank(
      scene.new_account("bo", :customer),
      body => admin().post("/accounts", body),
    )
  })
}
