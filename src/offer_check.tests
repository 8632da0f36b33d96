import json
import random
import ./drawn
import ./model
import ./samples { folders, folders_with }

fn report(offered: Offer) -> Text {
  problems(offered).map(problem => "{problem.field} {problem.reason}").join("; ")
}

expect report(folders()) == ""

test "a saved offer that was never checked can't be planned from" {
  expect recheck(folders()) is not none
  expect recheck(folders_with(`"key": "ink"`, `"key": "die"`)) is none
  expect recheck(folders_with(`"quantity": 250, `, "")) is none
}

test "a key names one record, whatever its kind" {
  key = each("folder", "folder-run", "matte", "print", "die")
  expect report(folders_with(`"key": "ink"`, "\"key\": \"{key}\""))
    == "{key} is the key of several records"
}

test "an alternative only requires alternatives" {
  key = each("silk", "print", "folder", "folder-paper", "die")
  expect report(folders_with(`4000}, "requires": ["gloss"]`, "4000}, \"requires\": [\"{key}\"]"))
    == "foil.requires.{key} isn't an alternative"
}

test "an operation is only needed within its own piece" {
  key = each("silk", "round", "insert", "print")
  expect report(folders_with(`["foil", "emboss"]`, "[\"{key}\"]"))
    == "stamp.needed_by.{key} isn't this piece or one of its alternatives"
}

test "a setup isn't needed by a choice or a setup" {
  key = each("silk", "folder-run", "die")
  expect report(folders_with(`["foil", "stamp"]`, "[\"{key}\"]"))
    == "block.needed_by.{key} isn't a piece, an alternative or an operation"
}

test "each piece has one required choice of quantity" {
  expect report(folders_with(`"quantity": 250, `, "")) == "tag-250 needs a quantity"
  expect report(folders_with(`"tag-run",`, `"tag-run", "is_optional": true,`))
    == "tag-run can't be optional"
  expect report(folders_with(`"tag-run", "kind": "quantity"`, `"tag-run", "kind": "other"`))
    == "tag needs exactly one choice of quantity; tag-250 can't have a quantity"
  expect report(folders_with(`"tag-paper", "kind": "paper"`, `"tag-paper", "kind": "quantity"`))
    .starts_with("tag needs exactly one choice of quantity")
}

fn with_gloss_requiring(keys: Str) -> Offer {
  folders_with(`"key": "gloss",`, "\"key\": \"gloss\", \"requires\": {keys},")
}

test "an alternative that takes two picks from one choice is refused" {
  expect report(with_gloss_requiring(`["emboss"]`)) == "foil takes two picks from one choice"
  for keys in [`["matte"]`, `["square", "round"]`] {
    expect problems(with_gloss_requiring(keys)).map(problem => problem.field).join(" ")
      == "gloss foil tag-gloss"
  }
}

// Each alternative is checked alone, as NOTES.md says.
test "an offer is accepted even if its required choices can't all be settled together" {
  var offered = folders()
  for edit run in offered.pieces[1].choices[0].alternatives { run.requires = ["matte"] }
  for edit corners in offered.pieces[1].choices[1].alternatives { corners.requires = ["gloss"] }
  expect report(offered) == ""
}

test "alternatives may require each other" { expect report(with_gloss_requiring(`["foil"]`)) == "" }

test "an amount or a quantity out of range isn't read" {
  expect folders_with("7500", each("-1", "1000000001", "0.5")) fails json.Error { .. }
  expect folders_with(": 250,", each(": 0,", ": 100000001,")) fails json.Error { .. }
}

test "an offer has at most 2,000 alternatives" {
  var piece = copy folders().pieces[0]
  piece.choices[0].alternatives = List.filled(100, piece.choices[0].alternatives[0])
  expect report(Offer { pieces: List.filled(20, piece) }) == "pieces have over 2000 alternatives"
}

test "a drawn offer is accepted unless an alternative takes two picks from one choice" (seed: Int) {
  var rng = random.new(seed)
  for _ in 0..20 {
    offered = drawn.offer(edit rng)
    expect problems(offered).is_empty() == model.can_pick_each(offered)
  }
}
