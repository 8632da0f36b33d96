// A slow, plain version of the rules, from README.md and NOTES.md. It calls none of the code that
// it checks.
import ./billing { MadeSetup }
import ./offer { Alternative, Choice, Offer, Piece, Price, RecordKey, Setup }
import ./planning { Line }

fn picked_in(choice: Choice, picks: Set<Text>) -> List<Alternative> {
  choice.alternatives.filter(each => picks.has(each.key))
}

// Whether each alternative, with all that it requires however indirectly, fits the choices.
pub fn can_pick_each(offered: Offer) -> Bool {
  choices = offered.pieces.flat_map(piece => piece.choices)
  alternatives = choices.flat_map(choice => choice.alternatives)
  alternatives.all(start => {
    var needed = Set<Text>()
    needed.add(start.key)
    for _ in alternatives {
      for each in alternatives {
        if needed.has(each.key) { needed.extend(each.requires) }
      }
    }

    choices.all(choice => picked_in(choice, needed).size <= 1)
  })
}

// It's none if the picks can't be ordered.
pub fn job(offered: Offer, picks: Set<Text>) -> List<Line>? {
  var work = List<Line>()
  for piece in offered.pieces {
    picked = piece.choices.flat_map(choice => picked_in(choice, picks))
    if piece.is_optional and picked.is_empty() { continue }

    for choice in piece.choices {
      count = picked_in(choice, picks).size
      if count > 1 or (count == 0 and not choice.is_optional) { return none }
    }

    if picked.any(each => each.requires.any(key => not picks.has(key))) { return none }
    work += piece_lines(piece, picked)
  }

  if work.is_empty() or work.count(line => line.kind == :alternative) != picks.size { return none }
  work + offered.setups.flat_map(setup => portions(setup, work))
}

fn piece_lines(piece: Piece, picked: [Alternative]) -> List<Line> {
  quantity = picked.filter_map(each => each.quantity)[0]
  heading = Line {
    piece: piece.key,
    kind: :piece,
    source: piece.key,
    name: piece.name,
    quantity,
    cents: 0,
  }

  var lines: List<Line> = [heading]
  for each in picked {
    lines.push(Line {
      ..heading,
      kind: :alternative,
      source: each.key,
      name: each.name,
      cents: cost(each.price, quantity),
      requires: each.requires,
    })
  }

  for each in piece.operations {
    needed_by = each.needed_by.filter(key => lines.any(line => line.source == key))
    if needed_by.is_empty() { continue }
    lines.push(Line {
      ..heading,
      kind: :operation,
      source: each.key,
      name: each.name,
      cents: cost(each.price, quantity),
      needed_by,
    })
  }

  lines
}

fn cost(price: Price, copies: Int) -> Int {
  thousandths = price.cents_per_thousand * copies
  price.cents + thousandths / 1000 + if thousandths % 1000 >= 500 { 1 } else { 0 }
}

fn portions(setup: Setup, work: [Line]) -> List<Line> {
  var lines = List<Line>()
  for heading in work.filter(line => line.kind == :piece) {
    needed_by = work
      .filter(line => line.piece == heading.piece and setup.needed_by.has(line.source))
      .map(line => line.source)
    if needed_by.is_empty() { continue }
    lines.push(Line { ..heading, kind: :setup, source: setup.key, name: setup.name, needed_by })
  }

  if lines.is_empty() { return [] }
  weights: List<Int> = lines.map(line => if setup.split == :equally { 1 } else { line.quantity })
  whole = weights.sum()
  for at in 0..lines.size { lines[at].cents = setup.cents * weights[at] / whole }

  // Each odd cent goes to the first of the portions that are furthest below their exact share.
  while lines.sum(line => line.cents) < setup.cents {
    lost = List.filled_by(lines.size, at => setup.cents * weights[at] - lines[at].cents * whole)
    for at in 0..lines.size {
      if lost.all(other => other <= lost[at]) {
        lines[at].cents += 1
        break
      }
    }
  }

  lines
}

fn option_of(alternative: Alternative) -> Text {
  if alternative.quantity is some(copies) { "{copies}" } else { alternative.name }
}

// What an order adds to the report, as "kind name outcome" for each option of each choice.
pub fn outcomes(offered: Offer, picks: Set<Text>) -> List<Text> {
  var found = List<Text>()
  for piece in offered.pieces {
    is_declined = piece.choices.all(choice => picked_in(choice, picks).is_empty())
    for choice in piece.choices {
      chosen = picked_in(choice, picks).map(each => option_of(each))
      for name in Set.of(choice.alternatives.map(each => option_of(each))) {
        outcome = if chosen.has(name) { "chosen" } else { "rejected" }
        found.push(
          "{choice.kind.name} {name} {if is_declined { "piece_declined" } else { outcome }}"
        )
      }
    }
  }

  found
}

// ## Changes

// A job's latest version, and its marks.
pub data Job {
  lines: List<Line>,
  owed_cents: Int,
  version: Int = 1,
  revision: Int = 1,
  started: List<Text> = [],
  made: List<MadeSetup> = [],
}

fn lines_from(lines: [Line], kind: planning.LineKind, key: Str) -> List<Line> {
  lines.filter(line => line.kind == kind and line.source == key)
}

// It's none if a key can't be marked.
pub fn Job.after_mark(self, started: [Text], made: [Text]) -> Job? {
  var next = copy self
  for key in started {
    if next.started.has(key) { continue }
    if lines_from(@lines, :piece, key).is_empty() { return none }
    next.started.push(key)
  }

  for key in made {
    if next.made.any(setup => setup.key == key) { continue }
    shares = lines_from(@lines, :setup, key)
    if shares.is_empty() { return none }
    next.made.push(MadeSetup { key, name: shares[0].name, cents: shares.sum(line => line.cents) })
  }

  next.started.sort()
  next.made.sort_by(setup => setup.key[..])
  next
}

// It's none if a key doesn't have that mark. If less is then owed, a new version says so.
pub fn Job.after_unmark(self, started: [Text], made: [Text]) -> Job? {
  if started.any(key => not @started.has(key)) { return none }
  if made.any(key => not @made.any(setup => setup.key == key)) { return none }

  var next = copy self
  next.started.retain(key => not started.has(key))
  next.made.retain(setup => not made.has(setup.key))
  next.owed_cents = next.owed_with(@lines)
  if next.owed_cents < @owed_cents { next.version += 1 }
  next
}

pub fn Job.unused_with(self, lines: [Line]) -> List<MadeSetup> {
  @made.filter(setup => lines_from(lines, :setup, setup.key).is_empty())
}

pub fn Job.owed_with(self, lines: [Line]) -> Int {
  lines.sum(line => line.cents) + @unused_with(lines).sum(setup => setup.cents)
}

// The keys of the made setups that these lines, from this offer, may charge for again.
pub fn Job.rekeyed_by(self, offered: Offer, lines: [Line]) -> List<Text> {
  var found = List<Text>()
  for gone in @made.filter(setup => not offered.setups.any(each => each.key == setup.key)) {
    for setup in offered.setups {
      is_charged = not lines_from(lines, :setup, setup.key).is_empty()
      is_made = @made.any(each => each.key == setup.key)
      if is_charged and not is_made and setup.name == gone.name { found.push(gone.key) }
    }
  }

  found
}

pub fn Job.started_work(self, lines: [Line]) -> List<Text> {
  lines
    .filter(line => @started.has(line.piece) and line.kind != :setup)
    .map(line => "{line.piece}/{line.source}/{line.name}/{line.quantity}/{line.cents}")
    .sorted()
}
