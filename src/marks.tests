import ./offer { Offer }
import ./samples { foil_kit, folders, folders_with, planned }

// Which piece, if any, ordering the same picks from this revision would alter.
fn altered_by(revised: Offer) -> Text {
  marks = Marks { started: ["folder", "insert"], made: [] }
  marks.altered_piece(planned(foil_kit), planned(foil_kit, revised)) else "none"
}

test "a started piece keeps each line's key, name, quantity and cents" {
  expect altered_by(folders_with(`"print"`, `"press"`)) == "folder"
  expect altered_by(folders_with("Pocket folder", "Folder")) == "folder"
  expect altered_by(folders_with("Round corners", "Rounded")) == "insert"
  expect altered_by(folders_with("19000", "19001")) == "insert"

  var more = folders_with(`"cents_per_thousand": 1500`, `"cents": 3000`)
  expect altered_by(more) == "none"
  more.pieces[1].choices[0].alternatives[1].quantity = 2001
  expect altered_by(more) == "insert"
}

test "no line of a started piece comes or goes, even one that's free" {
  var revised = folders()
  revised.pieces[1].operations = [
    offer.Operation { key: "box", name: "Box", needed_by: ["insert"] },
  ]
  expect altered_by(revised) == "insert"
  expect altered_by(folders_with(`["foil", "emboss"]`, `["emboss"]`)) == "folder"
}

test "a started piece's portions, links and order may change" {
  var revised = folders_with(`, "requires": ["gloss"]`, "")
  revised.setups = []
  revised.pieces.reverse()
  revised.pieces[2].choices.reverse()
  revised.pieces[2].operations.reverse()
  expect altered_by(revised) == "none"
}

// Which of these made setups, if any, the foil kit would pay for again in this revision.
fn rekeyed_by(revised: Offer, made: [(RecordKey, Text)]) -> Text {
  marks = Marks { started: [], made: made.map(((key, name)) => MadeSetup { key, name, cents: 1 }) }
  marks.rekeyed_setup(revised.setups, planned(foil_kit, revised)) else "none"
}

test "a made setup is rekeyed if its key is no setup's, and an unmade one has exactly its name" {
  expect rekeyed_by(folders(), [("old", "Cutting die")]) == "old"
  expect rekeyed_by(folders(), [("print", "Cutting die")]) == "print"
  expect rekeyed_by(folders(), [("a", "Other"), ("b", "Ink match"), ("c", "Cutting die")]) == "b"

  expect rekeyed_by(folders(), [("old", each("cutting die", "Cutting die ", "Die cut"))]) == "none"
  expect rekeyed_by(folders(), [("ink", "Cutting die")]) == "none"
  expect rekeyed_by(folders(), [("die", "Other"), ("old", "Cutting die")]) == "none"
}

// The keys that can't be taken back from a job whose folder is started and whose die is made.
fn refused_among(started: [RecordKey], made: [RecordKey]) -> Text {
  marks = Marks { started: ["folder"], made: [MadeSetup { key: "die", name: "Die", cents: 900 }] }
  marks.check_unmark(started, made) catch invalid {
    return invalid.problems.map(problem => problem.field).join(" ")
  }

  "none"
}

test "only a key that has that mark can be taken back, and each other is named once" {
  expect refused_among([], []) == "none"
  expect refused_among(["folder", "folder"], ["die", "die"]) == "none"
  expect refused_among(["tag", "folder", "tag"], ["ink", "die", "ink"]) == "tag ink"
  expect refused_among(["die"], ["folder"]) == "die folder"
}
