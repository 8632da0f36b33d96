import ./samples { folders, folders_with }

fn report(keys: Str, offered: Offer = folders()) -> Text {
  found = problems(offered, samples.picks(keys))
  found.map(problem => "{problem.field} {problem.reason}").join("; ")
}

test "optional pieces and choices may be left out or taken" {
  expect report("folder-500 matte insert-1000 square") == ""
  expect report("folder-500 gloss foil insert-1000 round tag-250 tag-gloss") == ""
}

test "each required choice needs a pick" {
  expect report("folder-500 square") == "folder-paper needs a pick; insert-run needs a pick"
}

test "picking from an optional piece makes its choices required" {
  expect report("folder-500 matte insert-1000 square kraft") == "tag-run needs a pick"
}

test "no choice takes two picks, even an optional one" {
  expect report("folder-500 folder-1000 gloss foil emboss insert-1000 square")
    == "folder-run has more than one pick; folder-finish has more than one pick"
}

test "a pick can't require a rejected alternative, in its own piece or another" {
  expect report("folder-500 matte foil insert-1000 square tag-250 tag-gloss")
    == "foil.requires.gloss isn't picked; tag-gloss.requires.gloss isn't picked"
}

test "a pick can't require an alternative of a piece that's left out" {
  offered = folders_with(`"key": "square",`, `"key": "square", "requires": ["kraft"],`)
  expect report("folder-500 matte insert-1000 square", offered)
    == "square.requires.kraft isn't picked"
}

test "only alternatives can be picked" {
  key = each("silk", "tag", "stamp", "die", "folder-run")
  expect report("folder-500 matte insert-1000 square {key}") == "{key} isn't an alternative"
}

test "an order has at least one piece" {
  expect report("", Offer { pieces: [folders().pieces[2]] }) == "picks order no piece"
}
