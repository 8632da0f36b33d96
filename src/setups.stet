// Charges each shared setup to the pieces that still need it once an offer has been pruned. Here,
// `work` is the lines that pruning kept.
import decimal
import ./offer { Setup }
import ./planning { Line, has_line, points_within }

// ## The rules

pub spec fn is_needed(setup: Setup, lines: [Line]) -> Bool {
  any line in lines { line.kind != :setup and setup.needed_by.has(line.source) }
}

pub spec fn charged(lines: [Line], key: Str) -> Int {
  lines.sum(line => if line.kind == :setup and line.source == key { line.cents } else { 0 })
}

pub spec fn have_distinct_keys(setups: [Setup]) -> Bool {
  every i in 0..setups.size {
    every j in 0..i { setups[j].key != setups[i].key }
  }
}

pub spec fn portions_of(lines: [Line], key: Str) -> [Line] {
  lines.filter(line => line.kind == :setup and line.source == key)
}

// The line of each piece that has something that needs the setup.
spec fn sharers(setup: Setup, work: [Line]) -> [Line] {
  work.filter(
    line => line.kind == :piece and any kept in work {
      kept.piece == line.source and setup.needed_by.has(kept.source)
    }
  )
}

// Whether `cents` is less than a cent from the piece's exact share.
spec fn is_fair_share(cents: Int, setup: Setup, piece: Line, pieces: [Line]) -> Bool {
  (part, whole) = match setup.split {
    :equally => (1, pieces.size)
    :by_quantity => (Int(piece.quantity), pieces.sum(each => each.quantity))
  }

  -whole < cents * whole - setup.cents * part < whole
}

spec fn is_portion_for(line: Line, setup: Setup, piece: Line, work: [Line]) -> Bool {
  line.piece == piece.source
    and line.quantity == piece.quantity
    and line.name == setup.name
    and line.requires.is_empty()
    and line.needed_by
      == work
        .filter(kept => setup.needed_by.has(kept.source))
        .filter(kept => kept.piece == piece.source)
        .map(kept => kept.source)
}

// Whether `portions` has just one for each piece that needs the setup, in the pieces' order.
pub spec fn is_shared_fairly(setup: Setup, work: [Line], portions: [Line]) -> Bool {
  opaque
  pieces = sharers(setup, work)
  portions.size == pieces.size and every at in 0..pieces.size {
    is_portion_for(portions[at], setup, pieces[at], work)
      and is_fair_share(portions[at].cents, setup, pieces[at], pieces)
  }
}

spec fn has_its_pieces(work: [Line]) -> Bool {
  every line in work { line.kind != :setup and has_line(work, :piece, line.piece) }
}

spec fn is_portion(line: Line, work: [Line]) -> Bool {
  line.kind == :setup and line.cents >= 0 and points_within(line, work)
}

pub proof fn portions_come_later(earlier: [Line], later: [Line], key: Str) {
  require every line in earlier { line.kind != :setup or line.source != key }
  claim portions_of(earlier + later, key) == portions_of(later, key)
}

// ## The charges

pub fn charge_all(setups: [Setup], work: [Line]) -> List<Line> {
  proved require has_its_pieces(work)
  claim every line in result { is_portion(line, work) }
  claim if have_distinct_keys(setups) {
    every setup in setups {
      charged(result, setup.key) == if is_needed(setup, work) { setup.cents } else { 0 }
    }
  }

  claim every line in result {
    any setup in setups { setup.key == line.source }
  }

  claim if have_distinct_keys(setups) {
    every setup in setups {
      is_shared_fairly(setup, work, portions_of(result, setup.key))
    }
  }

  var lines = List<Line>()
  for at, setup in setups {
    invariant every line in lines {
      any i in 0..at { setups[i].key == line.source }
    }

    invariant if have_distinct_keys(setups) {
      every i in 0..at {
        is_shared_fairly(setups[i], work, portions_of(lines, setups[i].key))
      }
    }

    invariant if have_distinct_keys(setups) {
      every i in 0..setups.size {
        charged(lines, setups[i].key)
          == if i < at and is_needed(setups[i], work) { setups[i].cents } else { 0 }
      }
    }

    portions = charge(setup, work)
    prove if have_distinct_keys(setups) {
      every i in 0..at {
        portions_of(lines + portions, setups[i].key) == portions_of(lines, setups[i].key)
      }
    }

    prove if have_distinct_keys(setups) {
      portions_of(lines + portions, setup.key) == portions
    } by {
      prove every line in lines { line.source != setup.key }
      portions_come_later(lines, portions, setup.key)
      prove portions_of(portions, setup.key) == portions
    }

    lines += portions
  }

  lines
}

// Returns a line for each piece that needs the setup.
fn charge(setup: Setup, work: [Line]) -> List<Line> {
  proved require has_its_pieces(work)
  claim every line in result { line.source == setup.key and is_portion(line, work) }
  claim result.sum(line => line.cents) == if is_needed(setup, work) { setup.cents } else { 0 }
  claim is_shared_fairly(setup, work, result)

  // No piece pays for a setup that only other pieces need. `is_shared_fairly` implies this, but
  // goes by `sharers`, which mirrors the code. This would still catch a slip that's made in both.
  claim every line in result {
    any kept in work {
      kept.piece == line.piece and setup.needed_by.has(kept.source)
    }
  }

  keys = Set.of(setup.needed_by)
  reasons = work.filter(line => keys.has(line.source))
  pieces =
    work.filter(line => line.kind == :piece and reasons.any(each => each.piece == line.source))
  prove identical(reasons, work.filter(kept => setup.needed_by.has(kept.source)))
  prove pieces == sharers(setup, work)
  if pieces.is_empty() { return [] }

  portions = split(setup, pieces)
  lines = List.filled_by(pieces.size, at => Line {
    piece: pieces[at].source,
    kind: :setup,
    source: setup.key,
    name: setup.name,
    quantity: pieces[at].quantity,
    cents: portions[at],
    needed_by: reasons.filter(each => each.piece == pieces[at].source).map(each => each.source),
  })

  prove every line in lines {
    every key in line.needed_by {
      any kept in reasons { kept.source == key }
    }
  }

  prove every line in lines { points_within(line, work) }
  prove every at in 0..pieces.size { is_portion_for(lines[at], setup, pieces[at], work) }
  lines
}

fn split(setup: Setup, pieces: [Line]) -> List<Int> {
  proved require not pieces.is_empty()
  claim result.size == pieces.size and result.sum() == setup.cents
  claim every at in 0..pieces.size {
    result[at] >= 0 and is_fair_share(result[at], setup, pieces[at], pieces)
  }

  decimal.split_by_weights(setup.cents, pieces.map(piece => weight(setup, piece)))
    else panic("each weight is positive")
}

fn weight(setup: Setup, piece: Line) -> Int {
  match setup.split {
    :equally => 1
    :by_quantity => piece.quantity
  }
}
