import ./samples { folders }

fn Line.brief(self) -> Text {
  links = (@requires + @needed_by).map(key => " <{key}").join("")
  "{@piece} x{@quantity} {@kind.name} {@source} {@cents}{links}"
}

fn briefs(keys: Str) -> List<Text> {
  plan(folders(), samples.picks(keys)).map(line => line.brief())
}

test "a job has the picks and the work that they need, and no trace of the rest" {
  expect briefs("folder-500 gloss foil insert-2000 round").join("\n") == """
    folder x500 piece folder 0
    folder x500 alternative folder-500 0
    folder x500 alternative gloss 10500
    folder x500 alternative foil 4000 <gloss
    folder x500 operation print 12000 <folder
    folder x500 operation cut 2500 <folder
    folder x500 operation stamp 3000 <foil
    insert x2000 piece insert 0
    insert x2000 alternative insert-2000 19000
    insert x2000 alternative round 3000
    """
}

// The sample's rules and prices, worked out by hand. It's none if the picks can't be ordered.
fn total_by_hand(picks: Picks) -> Int? {
  pairs = ["folder-500 folder-1000", "matte gloss", "insert-1000 insert-2000", "square round"]
  if not pairs.all(pair => picked(picks, pair) == 1) { return none }

  (finishes, tags) = (picked(picks, "foil emboss"), picked(picks, "tag-250"))
  if finishes > 1 or picked(picks, "kraft tag-gloss") != tags { return none }
  if picked(picks, "foil tag-gloss") > 0 and not picks.has("gloss") { return none }

  per_500 = 3000 + 2500 + (if picks.has("gloss") { 10_500 } else { 9000 })
  var total = 9000 + per_500 * (1 + picked(picks, "folder-1000"))
  total += 4000 * picked(picks, "foil") + 2500 * picked(picks, "emboss") + 3000 * finishes
  rounded = picked(picks, "round")
  total += if picks.has("insert-1000") { 12_000 + 1500 * rounded } else { 19_000 + 3000 * rounded }
  total += 6000 * tags
  total
}

fn picked(picks: Picks, keys: Str) -> Int { keys.words().list().count(key => picks.has(key)) }

test "every set of the sample's alternatives is refused or priced as it is by hand" {
  offered = folders()
  alternatives = offered.alternatives()
  var jobs = 0
  for bits in 0..(1 << alternatives.size) {
    var picks = Set<Text>()
    for at, alternative in alternatives {
      if ((bits >> at) & 1) == 1 { picks.add(alternative.key) }
    }

    if total_by_hand(picks) is some(total) {
      expect plan(offered, picks).sum(line => line.cents) == total
      jobs += 1
    } else {
      expect plan(offered, picks) fails InvalidPicks { .. }
    }
  }

  expect jobs == 104
}
