// The offer that README.md and most tests use.
import json
import ./offer { Offer }
import ./offer_check
import ./planning { Line }

pub const folders_json: Str = embed "../examples/folders.json"

pub const dearer_die = folders_json.replace(`"cents": 10000`, `"cents": 20000`)
pub const rekeyed_die = folders_json.replace(`"die"`, `"die-2"`)

pub fn folders() -> Offer { json.decode_strict<Offer>(folders_json) }

// The same offer, with each `before` in its JSON replaced.
pub fn folders_with(before: Str, after: Str) -> Offer {
  expect folders_json.contains(before)
  json.decode_strict<Offer>(folders_json.replace(before, after))
}

pub fn picks(keys: Str) -> Set<Text> { Set.of(keys.words().map(key => copy key)) }

// The picks that the tests of changes start from, with and without the foil.
pub const foil_kit: Str = "folder-500 gloss foil insert-2000 round"
pub const plain_kit: Str = "folder-500 gloss insert-2000 round"

// The cheapest picks, and two that add a tag to the foil kit. The bigger one has more folders too.
pub const matte_kit: Str = "folder-500 matte insert-1000 square"
pub const fancy_kit: Str = "folder-500 gloss foil insert-2000 round tag-250 kraft"
pub const bigger_kit: Str = "folder-1000 gloss foil insert-2000 round tag-250 kraft"

pub fn planned(keys: Str, offered: Offer = folders()) -> List<Line> {
  planning.plan(offer_check.check(offered), picks(keys))
}
