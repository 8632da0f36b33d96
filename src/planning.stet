// Turns an offer and a customer's picks into the lines of a job.
import error { Problem }
import json { Json }
import sql { Row }
import ./offer { Offer, Operation, Piece, Quantity }
import ./picking { Picks, is_ordered }

pub type LineKind = piece | alternative | operation
pub LineKind is Json
pub LineKind is Row

// A copy of one record of the offer. Each piece has a line of its own, which costs nothing.
pub data Line {
  piece: Text,
  kind: LineKind,
  source: Text,  // The record's key.
  name: Text,
  quantity: Quantity,  // The piece's.
  cents: Int,
  // These two list the sources of other lines.
  requires: List<Text> = [],
  needed_by: List<Text> = [],
}

pub Line is Json
pub Line is Row

pub data InvalidPicks { problems: List<Problem> }

// ## The rules

spec fn has_line(lines: [Line], kind: LineKind, key: Str) -> Bool {
  any line in lines { line.kind == kind and line.source == key }
}

spec fn has_source(lines: [Line], key: Str) -> Bool {
  any line in lines { line.source == key }
}

spec fn points_within(line: Line, lines: [Line]) -> Bool {
  (every key in line.requires { has_source(lines, key) })
    and every key in line.needed_by { has_source(lines, key) }
}

spec fn is_needed(operation: Operation, piece: Piece, picks: Picks) -> Bool {
  any key in operation.needed_by { key == piece.key or picks.has(key) }
}

// Whether this record of an ordered piece belongs in the job.
spec fn keeps(piece: Piece, picks: Picks, kind: LineKind, key: Str) -> Bool {
  match kind {
    :piece => key == piece.key
    :alternative => picks.has(key) and any choice in piece.choices {
      any alternative in choice.alternatives { alternative.key == key }
    }
    :operation => any operation in piece.operations {
      operation.key == key and is_needed(operation, piece, picks)
    }
  }
}

spec fn belongs_in_job(offered: Offer, picks: Picks, kind: LineKind, key: Str) -> Bool {
  any piece in offered.pieces { is_ordered(piece, picks) and keeps(piece, picks, kind, key) }
}

spec fn points_to_picks(line: Line, picks: Picks) -> Bool {
  (every key in line.requires { picks.has(key) })
    and every key in line.needed_by { key == line.piece or picks.has(key) }
}

// ## The plan

// The offer has to have passed offer_check.
pub fn plan(offered: Offer, picks: Picks) -> List<Line> {
  claim succeeds == picking.is_valid(offered, picks)

  // The job has every alternative that was picked, and none that was rejected.
  claim if succeeds {
    every key: Text { has_line(result, :alternative, key) == picks.has(key) }
  }

  // It has exactly one alternative from each required choice.
  claim if succeeds {
    every piece in offered.pieces {
      every choice in piece.choices {
        if is_ordered(piece, picks) and not choice.is_optional {
          choice.alternatives.count(each => has_line(result, :alternative, each.key)) == 1
        }
      }
    }
  }

  // It has the pieces that were ordered and the operations that they need, and no others.
  claim if succeeds {
    every kind: LineKind, key: Text {
      has_line(result, kind, key) == belongs_in_job(offered, picks, kind, key)
    }
  }

  // No line points to anything that was pruned.
  claim if succeeds {
    every line in result { points_within(line, result) }
  }

  problems = picking.problems(offered, picks)
  if not problems.is_empty() { fail InvalidPicks { problems } }

  prune(offered, picks)
}

fn prune(offered: Offer, picks: Picks) -> List<Line> {
  proved require picking.is_valid(offered, picks)
  claim every kind: LineKind, key: Text {
    has_line(result, kind, key) == belongs_in_job(offered, picks, kind, key)
  }

  claim every key: Text { has_line(result, :alternative, key) == picks.has(key) }
  claim every line in result {
    has_line(result, :piece, line.piece) and points_to_picks(line, picks)
  }

  offered.pieces.flat_map(piece => piece_lines(piece, picks))
}

fn piece_lines(piece: Piece, picks: Picks) -> List<Line> {
  claim every kind: LineKind, key: Text {
    has_line(result, kind, key) == (is_ordered(piece, picks) and keeps(piece, picks, kind, key))
  }

  claim every line in result { has_line(result, :piece, line.piece) }
  claim if picking.is_complete(piece, picks) {
    every line in result { points_to_picks(line, picks) }
  }

  if not picking.orders(picks, piece) { return [] }

  quantity = picked_quantity(piece, picks)
  heading = Line {
    piece: piece.key,
    kind: :piece,
    source: piece.key,
    name: piece.name,
    quantity,
    cents: 0,
  }

  [heading] + alternative_lines(piece, picks, quantity) + operation_lines(piece, picks, quantity)
}

fn picked_quantity(piece: Piece, picks: Picks) -> Quantity {
  for alternative in piece.alternatives() {
    if picks.has(alternative.key) and alternative.quantity is some(quantity) { return quantity }
  }

  panic("each piece has a required choice of quantity")
}

fn alternative_lines(piece: Piece, picks: Picks, quantity: Quantity) -> List<Line> {
  claim every line in result {
    line.kind == :alternative and line.piece == piece.key and line.needed_by.is_empty()
  }

  claim every key: Text {
    has_line(result, :alternative, key) == keeps(piece, picks, :alternative, key)
  }

  claim if every choice in piece.choices { picking.is_settled(choice, picks) } {
    every line in result {
      every key in line.requires { picks.has(key) }
    }
  }

  piece.alternatives().filter(each => picks.has(each.key)).map(alternative => Line {
    piece: piece.key,
    kind: :alternative,
    source: alternative.key,
    name: alternative.name,
    quantity,
    cents: alternative.price.for_copies(quantity),
    requires: alternative.requires,
  })
}

fn operation_lines(piece: Piece, picks: Picks, quantity: Quantity) -> List<Line> {
  claim every line in result {
    line.kind == :operation and line.piece == piece.key and line.requires.is_empty()
  }

  claim every key: Text {
    has_line(result, :operation, key) == keeps(piece, picks, :operation, key)
  }

  claim every line in result {
    every key in line.needed_by { key == piece.key or picks.has(key) }
  }

  lines = piece.operations.map(operation => Line {
    piece: piece.key,
    kind: :operation,
    source: operation.key,
    name: operation.name,
    quantity,
    cents: operation.price.for_copies(quantity),
    needed_by: operation.needed_by.filter(key => key == piece.key or picks.has(key)),
  })

  lines.filter(line => not line.needed_by.is_empty())
}
