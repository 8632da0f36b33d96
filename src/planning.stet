// Turns an offer and a customer's picks into the lines of a job.
import error { Problem }
import json { Json }
import sql { Row }
import ./offer { Alternative, Offer, Operation, Piece, Quantity, RecordKey, comes_to }
import ./offer_check { CheckedOffer, uses_in_choice, uses_in_piece }
import ./picking { Picks, is_ordered }
import ./setups

pub type LineKind = piece | alternative | operation | setup
pub LineKind is Json
pub LineKind is Row

// A copy of one record of the offer. Each piece has a line of its own, which costs nothing. A
// setup has a line for each piece's portion.
pub data Line {
  piece: RecordKey,
  kind: LineKind,
  source: RecordKey,  // The record's key.
  name: Text,
  quantity: Quantity,  // The piece's.
  cents: Int,
  // These two list the sources of other lines.
  requires: List<RecordKey> = [],
  needed_by: List<RecordKey> = [],
}

pub Line is Json
pub Line is Row

pub data InvalidPicks { problems: List<Problem> }

// ## The rules

pub spec fn has_line(lines: [Line], kind: LineKind, key: Str) -> Bool {
  any line in lines { line.kind == kind and line.source == key }
}

spec fn has_source(lines: [Line], key: Str) -> Bool {
  any line in lines { line.source == key }
}

pub spec fn points_within(line: Line, lines: [Line]) -> Bool {
  (every key in line.requires { has_source(lines, key) })
    and every key in line.needed_by { has_source(lines, key) }
}

spec fn is_needed(operation: Operation, piece: Piece, picks: Picks) -> Bool {
  any key in operation.needed_by { key == piece.key or picks.has(key) }
}

// Whether this record of an ordered piece belongs in the job.
spec fn keeps(piece: Piece, picks: Picks, kind: LineKind, key: Str) -> Bool {
  match kind {
    :piece => key == piece.key
    :alternative => picks.has(key) and any choice in piece.choices {
      any alternative in choice.alternatives { alternative.key == key }
    }
    :operation => any operation in piece.operations {
      operation.key == key and is_needed(operation, piece, picks)
    }
    :setup => false  // A setup isn't part of a piece.
  }
}

spec fn belongs_in_job(offered: Offer, picks: Picks, kind: LineKind, key: Str) -> Bool {
  any piece in offered.pieces { is_ordered(piece, picks) and keeps(piece, picks, kind, key) }
}

spec fn points_to_picks(line: Line, picks: Picks) -> Bool {
  (every key in line.requires { picks.has(key) })
    and every key in line.needed_by { key == line.piece or picks.has(key) }
}

spec fn work_in(lines: [Line]) -> [Line] { lines.filter(line => line.kind != :setup) }

spec fn lines_for(lines: [Line], key: Str) -> Int {
  lines.count(line => line.kind != :setup and line.source == key)
}

spec fn is_picked_quantity(piece: Piece, picks: Picks, quantity: Quantity) -> Bool {
  any choice in piece.choices {
    choice.kind == :quantity and any alternative in choice.alternatives {
      picks.has(alternative.key) and alternative.quantity == some(quantity)
    }
  }
}

spec fn copies_alternative(line: Line, alternative: Alternative) -> Bool {
  line.source == alternative.key
    and line.name == alternative.name
    and comes_to(alternative.price, line.quantity, line.cents)
    and line.requires == alternative.requires
    and line.needed_by.is_empty()
}

spec fn copies_operation(line: Line, operation: Operation, picks: Picks) -> Bool {
  line.source == operation.key
    and line.name == operation.name
    and comes_to(operation.price, line.quantity, line.cents)
    and line.requires.is_empty()
    and line.needed_by == operation.needed_by.filter(key => key == line.piece or picks.has(key))
}

spec fn copies_record(line: Line, piece: Piece, picks: Picks) -> Bool {
  opaque
  match line.kind {
    :piece => line.source == piece.key
      and line.name == piece.name
      and line.cents == 0
      and line.requires.is_empty()
      and line.needed_by.is_empty()
    :alternative => any choice in piece.choices {
      any alternative in choice.alternatives { copies_alternative(line, alternative) }
    }
    :operation => any operation in piece.operations { copies_operation(line, operation, picks) }
    :setup => false
  }
}

spec fn is_line_of(line: Line, piece: Piece, picks: Picks) -> Bool {
  opaque
  line.piece == piece.key
    and is_picked_quantity(piece, picks, line.quantity)
    and copies_record(line, piece, picks)
}

spec fn is_true_copy(line: Line, offered: Offer, picks: Picks) -> Bool {
  opaque
  any piece in offered.pieces { is_line_of(line, piece, picks) }
}

// ## The plan

pub fn plan(checked: CheckedOffer, picks: Picks) -> List<Line> {
  spec offered = checked.offer
  claim never panics
  claim succeeds == picking.is_valid(offered, picks)

  // The job has every alternative that was picked, and none that was rejected.
  claim if succeeds {
    every key: Text { has_line(result, :alternative, key) == picks.has(key) }
  }

  // It has exactly one alternative from each required choice.
  claim if succeeds {
    every piece in offered.pieces {
      every choice in piece.choices {
        if is_ordered(piece, picks) and not choice.is_optional {
          choice.alternatives.count(each => has_line(result, :alternative, each.key)) == 1
        }
      }
    }
  }

  // It has the pieces that were ordered and the operations that they need, and no others.
  claim if succeeds {
    every kind: LineKind, key: Text {
      if kind != :setup {
        has_line(result, kind, key) == belongs_in_job(offered, picks, kind, key)
      }
    }
  }

  // No piece, alternative or operation has two lines.
  claim if succeeds {
    every key: Text { lines_for(result, key) <= 1 }
  }

  // Each of those lines has its record's name and links, and its price at the quantity that was
  // picked for the record's own piece.
  claim if succeeds {
    every line in result { line.kind == :setup or is_true_copy(line, offered, picks) }
  }

  // No line points to anything that was pruned.
  claim if succeeds {
    every line in result { points_within(line, result) }
  }

  // A setup's portions add up to its cost if anything in the job needs it, and otherwise to
  // nothing.
  claim if succeeds {
    every setup in offered.setups {
      setups.charged(result, setup.key)
        == if setups.is_needed(setup, result) { setup.cents } else { 0 }
    }
  }

  // Each piece that needs a setup has one portion of it, within a cent of its exact share, and
  // there are no other portions.
  claim if succeeds {
    every setup in offered.setups {
      setups.is_shared_fairly(setup, work_in(result), setups.portions_of(result, setup.key))
    }
  }

  claim if succeeds {
    every line in result {
      line.kind != :setup or any setup in offered.setups { setup.key == line.source }
    }
  }

  problems = picking.problems(checked.offer, picks)
  if not problems.is_empty() { fail InvalidPicks { problems } }

  work = prune(checked.offer, picks)
  proof offer_check.setup_keys_differ(checked.offer)
  portions = setups.charge_all(checked.offer.setups, work)
  prove every line in work + portions { points_within(line, work) }
  prove work_in(work + portions) == work
  prove every setup in offered.setups {
    setups.portions_of(work + portions, setup.key) == setups.portions_of(portions, setup.key)
  } by {
    setups.portions_come_later(work, portions, setup.key)
  }

  work + portions
}

pub fn total_cents(lines: [Line]) -> Int { lines.sum(line => line.cents) }

pub fn sources(lines: [Line], kind: LineKind) -> Set<RecordKey> {
  claim every key: RecordKey { result.has(key) == has_line(lines, kind, key) }

  Set.of(lines.filter(line => line.kind == kind).map(line => line.source))
}

fn prune(offered: Offer, picks: Picks) -> List<Line> {
  proved require offer_check.is_sound(offered) and picking.is_valid(offered, picks)
  claim every kind: LineKind, key: Text {
    has_line(result, kind, key) == belongs_in_job(offered, picks, kind, key)
  }

  claim every key: Text { has_line(result, :alternative, key) == picks.has(key) }
  claim every line in result {
    line.kind != :setup and has_line(result, :piece, line.piece) and points_to_picks(line, picks)
  }

  claim every line in result { is_true_copy(line, offered, picks) }
  claim every key: Text { lines_for(result, key) <= 1 }

  var lines = List<Line>()
  for at, piece in offered.pieces {
    invariant every kind: LineKind, key: Text {
      has_line(lines, kind, key) == any i in 0..at {
        is_ordered(offered.pieces[i], picks) and keeps(offered.pieces[i], picks, kind, key)
      }
    }

    invariant every line in lines {
      line.kind != :setup and has_line(lines, :piece, line.piece) and points_to_picks(line, picks)
    }

    invariant every line in lines { is_true_copy(line, offered, picks) }
    invariant every key: Text {
      lines_for(lines, key) <= offered.pieces[..at].sum(each => uses_in_piece(each, key))
    }

    lines += piece_lines(piece, picks)
  }

  prove every key: Text { lines_for(lines, key) <= 1 } by {
    prove offer_check.uses(offered, key) <= 1
  }

  lines
}

fn piece_lines(piece: Piece, picks: Picks) -> List<Line> {
  proved require offer_check.has_one_quantity(piece) and picking.is_complete(piece, picks)
  claim every kind: LineKind, key: Text {
    has_line(result, kind, key) == (is_ordered(piece, picks) and keeps(piece, picks, kind, key))
  }

  claim every line in result { line.kind != :setup and has_line(result, :piece, line.piece) }
  claim every line in result { points_to_picks(line, picks) }
  claim every line in result { is_line_of(line, piece, picks) }
  claim every key: Text { lines_for(result, key) <= uses_in_piece(piece, key) }

  if not picking.orders(picks, piece) { return [] }

  quantity = picked_quantity(piece, picks)
  heading = Line {
    piece: piece.key,
    kind: :piece,
    source: piece.key,
    name: piece.name,
    quantity,
    cents: 0,
  }

  [heading] + alternative_lines(piece, picks, quantity) + operation_lines(piece, picks, quantity)
}

fn picked_quantity(piece: Piece, picks: Picks) -> Quantity {
  proved require offer_check.has_one_quantity(piece)
  proved require every choice in piece.choices { picking.is_settled(choice, picks) }
  claim never panics
  claim is_picked_quantity(piece, picks, result)

  choice = piece.choices.first_where(each => each.kind == :quantity) else never
  alternative = choice.alternatives.first_where(each => picks.has(each.key)) else never
  alternative.quantity else never
}

fn alternative_lines(piece: Piece, picks: Picks, quantity: Quantity) -> List<Line> {
  claim every line in result {
    line.kind == :alternative and line.piece == piece.key and line.needed_by.is_empty()
  }

  claim every key: Text {
    has_line(result, :alternative, key) == keeps(piece, picks, :alternative, key)
  }

  claim if every choice in piece.choices { picking.is_settled(choice, picks) } {
    every line in result {
      every key in line.requires { picks.has(key) }
    }
  }

  claim every line in result {
    line.quantity == quantity and copies_record(line, piece, picks)
  }

  claim every key: Text {
    lines_for(result, key) <= piece.choices.sum(choice => uses_in_choice(choice, key))
  }

  alternatives = piece.alternatives()
  lines = alternatives.filter(each => picks.has(each.key)).map(alternative => Line {
    piece: piece.key,
    kind: :alternative,
    source: alternative.key,
    name: alternative.name,
    quantity,
    cents: alternative.price.for_copies(quantity),
    requires: alternative.requires,
  })

  prove every key: Text {
    lines_for(lines, key) <= piece.choices.sum(choice => uses_in_choice(choice, key))
  } by {
    prove lines_for(lines, key) <= alternatives.count(each => each.key == key)
    prove alternatives.count(each => each.key == key)
      == piece.choices.sum(choice => choice.alternatives.count(each => each.key == key))
  }

  lines
}

fn operation_lines(piece: Piece, picks: Picks, quantity: Quantity) -> List<Line> {
  claim every line in result {
    line.kind == :operation and line.piece == piece.key and line.requires.is_empty()
  }

  claim every key: Text {
    has_line(result, :operation, key) == keeps(piece, picks, :operation, key)
  }

  claim every line in result {
    every key in line.needed_by { key == piece.key or picks.has(key) }
  }

  claim every line in result {
    line.quantity == quantity and copies_record(line, piece, picks)
  }

  claim every key: Text {
    lines_for(result, key) <= piece.operations.count(operation => operation.key == key)
  }

  lines = piece.operations.map(operation => Line {
    piece: piece.key,
    kind: :operation,
    source: operation.key,
    name: operation.name,
    quantity,
    cents: operation.price.for_copies(quantity),
    needed_by: operation.needed_by.filter(key => key == piece.key or picks.has(key)),
  })

  lines.filter(line => not line.needed_by.is_empty())
}
