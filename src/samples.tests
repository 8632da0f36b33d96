// The offer that README.md and most tests use.
import json
import ./offer { Offer }

pub const folders_json: Str = embed "../examples/folders.json"

pub fn folders() -> Offer { json.decode_strict<Offer>(folders_json) }

// The same offer, with each `before` in its JSON replaced.
pub fn folders_with(before: Str, after: Str) -> Offer {
  expect folders_json.contains(before)
  json.decode_strict<Offer>(folders_json.replace(before, after))
}

pub fn picks(keys: Str) -> Set<Text> { Set.of(keys.words().map(key => copy key)) }
