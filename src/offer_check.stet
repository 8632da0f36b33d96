// Finds the mistakes in an offer, before it's saved. Each problem names its record by key.
import error { Problem }
import ./offer { Alternative, Offer, Piece }

// Following requirements takes time by the square of this.
const max_alternatives = 2000

pub fn problems(offered: Offer) -> List<Problem> {
  alternatives = offered.alternatives()
  if alternatives.size > max_alternatives {
    return [Problem { field: "pieces", reason: "have over {max_alternatives} alternatives" }]
  }

  found = repeated_keys(offered)
    + broken_links(offered)
    + offered.pieces.flat_map(piece => quantity_problems(piece))

  // Requirements can only be followed once each key names one record.
  if found.is_empty() { impossible_alternatives(offered, alternatives) } else { found }
}

fn keys_in(piece: Piece) -> List<Text> {
  var keys: List<Text> = [piece.key]
  for alternative in piece.alternatives() { keys.push(alternative.key) }
  for operation in piece.operations { keys.push(operation.key) }
  keys
}

fn repeated_keys(offered: Offer) -> List<Problem> {
  var counts = Map<Text, Int>()
  for piece in offered.pieces {
    for key in keys_in(piece) { counts.increment(key) }
    for choice in piece.choices { counts.increment(choice.key) }
  }

  for setup in offered.setups { counts.increment(setup.key) }
  counts.filter_map((key, count) => {
    if count > 1 {
      Problem { field: key, reason: "is the key of several records" }
    } else {
      none
    }
  })
}

fn broken_links(offered: Offer) -> List<Problem> {
  var found = List<Problem>()
  alternative_keys = offered.alternative_keys()
  for piece in offered.pieces {
    alternatives = piece.alternatives()
    for alternative in alternatives {
      for key in alternative.requires.filter(key => not alternative_keys.has(key)) {
        field = "{alternative.key}.requires.{key}"
        found.push(Problem { field, reason: "isn't an alternative" })
      }
    }

    own_keys = Set.of(alternatives.map(alternative => alternative.key))
    for operation in piece.operations {
      for key in operation.needed_by.filter(key => key != piece.key and not own_keys.has(key)) {
        field = "{operation.key}.needed_by.{key}"
        found.push(Problem { field, reason: "isn't this piece or one of its alternatives" })
      }
    }
  }

  piece_keys = Set.of(offered.pieces.flat_map(piece => keys_in(piece)))
  for setup in offered.setups {
    for key in setup.needed_by.filter(key => not piece_keys.has(key)) {
      field = "{setup.key}.needed_by.{key}"
      found.push(Problem { field, reason: "isn't a piece, an alternative or an operation" })
    }
  }

  found
}

// Prices and portions depend on a piece's quantity, so each order has to settle on exactly one.
fn quantity_problems(piece: Piece) -> List<Problem> {
  var found = List<Problem>()
  if piece.choices.count(choice => choice.kind == :quantity) != 1 {
    found.push(Problem { field: piece.key, reason: "needs exactly one choice of quantity" })
  }

  for choice in piece.choices {
    is_quantity = choice.kind == :quantity
    if is_quantity and choice.is_optional {
      found.push(Problem { field: choice.key, reason: "can't be optional" })
    }

    for alternative in choice.alternatives {
      if is_quantity and alternative.quantity is none {
        found.push(Problem { field: alternative.key, reason: "needs a quantity" })
      } else if not is_quantity and alternative.quantity is not none {
        found.push(Problem { field: alternative.key, reason: "can't have a quantity" })
      }
    }
  }

  found
}

// An alternative, with positions in place of keys, since it may be visited thousands of times.
type Node { choice: Int, requires: List<Int> }

fn impossible_alternatives(offered: Offer, alternatives: [Alternative]) -> List<Problem> {
  var positions = Map<Text, Int>(), nodes = List<Node>(), found = List<Problem>()
  for at, alternative in alternatives { positions[alternative.key] = at }

  choices = offered.pieces.flat_map(piece => piece.choices)
  for at, choice in choices {
    for alternative in choice.alternatives {
      requires = alternative.requires.map(key => positions.get(key) else panic("links are checked"))
      nodes.push(Node { choice: at, requires })
    }
  }

  for at, alternative in alternatives {
    if leads_to_rivals(nodes, at, choices.size) {
      found.push(Problem { field: alternative.key, reason: "takes two picks from one choice" })
    }
  }

  found
}

// Whether two of `start` and all that it requires, however indirectly, are in the same choice.
fn leads_to_rivals(nodes: [Node], start: Int, choice_count: Size) -> Bool {
  var picked: List<Int?> = List.filled(choice_count, none), waiting: List<Int> = [start]
  picked[nodes[start].choice] = start
  while waiting.pop() is some(at) {
    for required in nodes[at].requires {
      choice = nodes[required].choice
      if picked[choice] is some(earlier) {
        if earlier != required { return true }
      } else {
        picked[choice] = required
        waiting.push(required)
      }
    }
  }

  false
}
