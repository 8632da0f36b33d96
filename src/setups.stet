// Charges each shared setup to the pieces that still need it once an offer has been pruned. Here,
// `work` is the lines that pruning kept.
import decimal
import ./offer { Setup }
import ./planning { Line, has_line, points_within }

// ## The rules

pub spec fn is_needed(setup: Setup, lines: [Line]) -> Bool {
  any line in lines { line.kind != :setup and setup.needed_by.has(line.source) }
}

pub spec fn charged(lines: [Line], key: Str) -> Int {
  lines.sum(line => if line.kind == :setup and line.source == key { line.cents } else { 0 })
}

pub spec fn have_distinct_keys(setups: [Setup]) -> Bool {
  every i in 0..setups.size {
    every j in 0..i { setups[j].key != setups[i].key }
  }
}

spec fn has_its_pieces(work: [Line]) -> Bool {
  every line in work { line.kind != :setup and has_line(work, :piece, line.piece) }
}

spec fn is_portion(line: Line, work: [Line]) -> Bool {
  line.kind == :setup and line.cents >= 0 and points_within(line, work)
}

// ## The charges

pub fn charge_all(setups: [Setup], work: [Line]) -> List<Line> {
  proved require has_its_pieces(work)
  claim every line in result { is_portion(line, work) }
  claim if have_distinct_keys(setups) {
    every setup in setups {
      charged(result, setup.key) == if is_needed(setup, work) { setup.cents } else { 0 }
    }
  }

  var lines = List<Line>()
  for at, setup in setups {
    invariant if have_distinct_keys(setups) {
      every i in 0..setups.size {
        charged(lines, setups[i].key)
          == if i < at and is_needed(setups[i], work) { setups[i].cents } else { 0 }
      }
    }

    lines += charge(setup, work)
  }

  lines
}

// Returns a line for each piece that needs the setup.
fn charge(setup: Setup, work: [Line]) -> List<Line> {
  proved require has_its_pieces(work)
  claim every line in result { line.source == setup.key and is_portion(line, work) }
  claim result.sum(line => line.cents) == if is_needed(setup, work) { setup.cents } else { 0 }

  // No piece pays for a setup that only other pieces need.
  claim every line in result {
    any kept in work {
      kept.piece == line.piece and setup.needed_by.has(kept.source)
    }
  }

  keys = Set.of(setup.needed_by)
  reasons = work.filter(line => keys.has(line.source))
  pieces =
    work.filter(line => line.kind == :piece and reasons.any(each => each.piece == line.source))
  if pieces.is_empty() { return [] }

  portions = decimal.split_by_weights(setup.cents, pieces.map(piece => weight(setup, piece)))
    else panic("each weight is positive")

  List.filled_by(pieces.size, at => Line {
    piece: pieces[at].source,
    kind: :setup,
    source: setup.key,
    name: setup.name,
    quantity: pieces[at].quantity,
    cents: portions[at],
    needed_by: reasons.filter(each => each.piece == pieces[at].source).map(each => each.source),
  })
}

fn weight(setup: Setup, piece: Line) -> Int {
  match setup.split {
    :equally => 1
    :by_quantity => piece.quantity
  }
}
