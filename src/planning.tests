import random
import ./drawn
import ./model
import ./offer_check { check }
import ./samples { folders }

fn Line.brief(self) -> Text {
  links = (@requires + @needed_by).map(key => " <{key}").join("")
  "{@piece} x{@quantity} {@kind.name} {@source} {@cents}{links}"
}

fn briefs(keys: Str) -> List<Text> {
  plan(check(folders()), samples.picks(keys)).map(line => line.brief())
}

test "a job has the picks and the work that they need, and no trace of the rest" {
  expect briefs("folder-500 gloss foil insert-2000 round").join("\n") == """
    folder x500 piece folder 0
    folder x500 alternative folder-500 0
    folder x500 alternative gloss 10500
    folder x500 alternative foil 4000 <gloss
    folder x500 operation print 12000 <folder
    folder x500 operation cut 2500 <folder
    folder x500 operation stamp 3000 <foil
    insert x2000 piece insert 0
    insert x2000 alternative insert-2000 19000
    insert x2000 alternative round 3000
    folder x500 setup die 5000 <cut
    insert x2000 setup die 5000 <round
    folder x500 setup ink 1000 <folder
    insert x2000 setup ink 4000 <insert
    folder x500 setup block 7500 <foil <stamp
    """
}

fn portions(setup: Str, keys: Str, offered: Offer = folders()) -> Text {
  lines = plan(check(offered), samples.picks(keys)).filter(line => line.source == setup)
  lines.map(line => "{line.piece} {line.cents}").join(", ")
}

test "a setup moves to the pieces that still need it" {
  base = "folder-500 matte insert-1000"
  expect portions("die", "{base} round tag-250 kraft") == "folder 3334, insert 3333, tag 3333"
  expect portions("die", "{base} square tag-250 kraft") == "folder 5000, tag 5000"
  expect portions("die", "{base} square") == "folder 10000"
  expect portions("block", "{base} square") == ""
}

test "an odd cent goes to the portion that lost most by rounding" {
  expect portions("ink", "folder-500 matte insert-1000 square") == "folder 1667, insert 3333"
  cheap_ink = samples.folders_with(`"cents": 5000`, `"cents": 1`)
  expect portions("ink", "folder-500 matte insert-1000 square", cheap_ink) == "folder 0, insert 1"
}

test "a setup that only a declined piece needs isn't charged" {
  offered = samples.folders_with(`["cut", "round", "tag"]`, `["tag"]`)
  expect portions("die", "folder-500 matte insert-1000 round", offered) == ""
}

// The sample's rules and prices, worked out by hand. It's none if the picks can't be ordered.
fn total_by_hand(picks: Picks) -> Int? {
  pairs = ["folder-500 folder-1000", "matte gloss", "insert-1000 insert-2000", "square round"]
  if not pairs.all(pair => picked(picks, pair) == 1) { return none }

  (finishes, tags) = (picked(picks, "foil emboss"), picked(picks, "tag-250"))
  if finishes > 1 or picked(picks, "kraft tag-gloss") != tags { return none }
  if picked(picks, "foil tag-gloss") > 0 and not picks.has("gloss") { return none }

  per_500 = 3000 + 2500 + (if picks.has("gloss") { 10_500 } else { 9000 })
  var total = 9000 + per_500 * (1 + picked(picks, "folder-1000"))
  total += 4000 * picked(picks, "foil") + 2500 * picked(picks, "emboss") + 3000 * finishes
  rounded = picked(picks, "round")
  total += if picks.has("insert-1000") { 12_000 + 1500 * rounded } else { 19_000 + 3000 * rounded }
  total += 6000 * tags
  total + 10_000 + 5000 + 7500 * finishes
}

fn picked(picks: Picks, keys: Str) -> Int { keys.words().list().count(key => picks.has(key)) }

test "every set of the sample's alternatives is refused or priced as it is by hand" {
  offered = folders()
  alternatives = offered.alternatives()
  var jobs = 0
  for bits in 0..(1 << alternatives.size) {
    var picks = Set<Text>()
    for at, alternative in alternatives {
      if ((bits >> at) & 1) == 1 { picks.add(alternative.key) }
    }

    if total_by_hand(picks) is some(total) {
      expect plan(check(offered), picks).sum(line => line.cents) == total
      jobs += 1
    } else {
      expect plan(check(offered), picks) fails InvalidPicks { .. }
    }
  }

  expect jobs == 104
}

test "drawn offers and picks are refused or planned as they are by the model" (seed: Int) {
  var rng = random.new(seed), jobs = 0, refusals = 0, shared_setups = 0
  for _ in 0..60 {
    offered = drawn.offer(edit rng)
    if not model.can_pick_each(offered) { continue }

    for _ in 0..5 {
      picks = drawn.picks(edit rng, offered)
      if model.job(offered, picks) is some(lines) {
        expect plan(check(offered), picks) == lines
        jobs += 1
        shared_setups += Int(lines.count(line => line.source == "s0") > 1)
      } else {
        expect plan(check(offered), picks) fails InvalidPicks { .. }
        refusals += 1
      }
    }
  }

  expect jobs > 0 and refusals > 0 and shared_setups > 0
}
