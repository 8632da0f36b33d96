// Finds the mistakes in an offer, before it's saved. Each problem names its record by key.
import error { Problem }
import ./errors { Problems, max_problems }
import ./offer { Alternative, Choice, Offer, Piece, RecordKey }

// Following requirements takes time by the square of this.
const max_alternatives = 2000

// ## The rules that planning relies on

pub spec fn uses_in_choice(choice: Choice, key: Str) -> Int {
  Int(choice.key == key) + choice.alternatives.count(alternative => alternative.key == key)
}

pub spec fn uses_in_piece(piece: Piece, key: Str) -> Int {
  Int(piece.key == key)
    + piece.choices.sum(choice => uses_in_choice(choice, key))
    + piece.operations.count(operation => operation.key == key)
}

// How many records have this key.
pub spec fn uses(offered: Offer, key: Str) -> Int {
  offered.pieces.sum(piece => uses_in_piece(piece, key))
    + offered.setups.count(setup => setup.key == key)
}

pub spec fn has_distinct_keys(offered: Offer) -> Bool {
  opaque
  every key: Text { uses(offered, key) <= 1 }
}

// A choice of quantity is required, and its alternatives are the only ones with a quantity.
pub spec fn fits_its_kind(choice: Choice) -> Bool {
  not (choice.kind == :quantity and choice.is_optional)
    and every alternative in choice.alternatives {
      (alternative.quantity is not none) == (choice.kind == :quantity)
    }
}

pub spec fn has_one_quantity(piece: Piece) -> Bool {
  opaque
  piece.choices.count(choice => choice.kind == :quantity) == 1
    and every choice in piece.choices { fits_its_kind(choice) }
}

pub spec fn is_sound(offered: Offer) -> Bool {
  has_distinct_keys(offered) and every piece in offered.pieces { has_one_quantity(piece) }
}

pub proof fn setup_keys_differ(offered: Offer) {
  require has_distinct_keys(offered)
  claim offered.setups.all_distinct(setup => setup.key)

  setups = offered.setups
  prove every i in 0..setups.size {
    every j in 0..i { setups[j].key != setups[i].key }
  } by {
    key = setups[i].key
    prove uses(offered, key) <= 1
  }
}

// Only this module can make one, and it takes one to save an offer or to plan from it.
pub type CheckedOffer { pub readonly offer: read Offer }
  claim is_sound(@offer)

pub data InvalidOffer { problems: List<Problem> }

// ## The check

pub fn check(offered: Offer) -> CheckedOffer {
  claim if succeeds { result.offer == offered }

  found = problems(offered)
  if not found.is_empty() { fail InvalidOffer { problems: found } }
  CheckedOffer { offer: offered }
}

// A proof can't follow an offer through the database, so this repeats the quick part of `check`.
pub fn recheck(saved: Offer) -> CheckedOffer? {
  claim (result is not none) == is_sound(saved)
  claim if result is some(checked) { checked.offer == saved }

  found = repeated_keys(saved) + saved.pieces.flat_map(piece => quantity_problems(piece))
  if not found.is_empty() { return none }
  CheckedOffer { offer: saved }
}

fn problems(offered: Offer) -> List<Problem> {
  claim if result.is_empty() { is_sound(offered) }

  alternatives = offered.alternatives()
  if alternatives.size > max_alternatives {
    return [Problem { field: "pieces", reason: "have over {max_alternatives} alternatives" }]
  }

  found = repeated_keys(offered)
    + broken_links(offered)
    + offered.pieces.flat_map(piece => quantity_problems(piece))

  // Requirements can only be followed once each key names one record.
  if found.is_empty() { impossible_alternatives(offered, alternatives) } else { found }
}

// The records of a piece that a setup may be needed by.
fn causes_in(piece: Piece) -> List<Text> {
  var keys: List<Text> = [piece.key]
  for alternative in piece.alternatives() { keys.push(alternative.key) }
  for operation in piece.operations { keys.push(operation.key) }
  keys
}

fn all_keys(offered: Offer) -> List<RecordKey> {
  claim every key: Text { result.count(each => each == key) == uses(offered, key) }

  offered.pieces.flat_map(piece => piece_keys(piece)) + offered.setups.map(setup => setup.key)
}

fn piece_keys(piece: Piece) -> List<RecordKey> {
  claim every key: Text {
    result.count(each => each == key) == uses_in_piece(piece, key)
  }

  in_choices = piece.choices.flat_map(choice => choice_keys(choice))
  operations = piece.operations.map(operation => operation.key)
  prove every key: Text {
    in_choices.count(each => each == key)
      == piece.choices.sum(choice => uses_in_choice(choice, key))
  }

  [piece.key] + in_choices + operations
}

fn choice_keys(choice: Choice) -> List<RecordKey> {
  claim every key: Text {
    result.count(each => each == key) == uses_in_choice(choice, key)
  }

  [choice.key] + choice.alternatives.map(alternative => alternative.key)
}

fn repeated_keys(offered: Offer) -> List<Problem> {
  claim result.is_empty() == has_distinct_keys(offered)

  keys = all_keys(offered)
  var counts = Map<Text, Int>()
  for at, key in keys {
    invariant every other: Text {
      (counts.get(other) else 0) == keys[..at].count(each => each == other)
    }

    counts.increment(key)
  }

  prove every key: Text { (counts.get(key) else 0) == uses(offered, key) }
  prove every key, count in counts { count == uses(offered, key) }
  counts.filter_map((key, count) => {
    if count > 1 {
      Problem { field: key, reason: "is the key of several records" }
    } else {
      none
    }
  })
}

fn broken_links(offered: Offer) -> Problems {
  var found: Problems = []
  alternative_keys = offered.alternative_keys()
  for piece in offered.pieces {
    alternatives = piece.alternatives()
    for alternative in alternatives {
      for key in alternative.requires.filter(key => not alternative_keys.has(key)) {
        field = "{alternative.key}.requires.{key}"
        add_if_room(edit found, Problem { field, reason: "isn't an alternative" })
      }
    }

    own_keys = Set.of(alternatives.map(alternative => alternative.key))
    for operation in piece.operations {
      for key in operation.needed_by.filter(key => key != piece.key and not own_keys.has(key)) {
        field = "{operation.key}.needed_by.{key}"
        add_if_room(edit found, Problem {
          field,
          reason: "isn't this piece or one of its alternatives",
        })
      }
    }
  }

  causes = Set.of(offered.pieces.flat_map(piece => causes_in(piece)))
  for setup in offered.setups {
    for key in setup.needed_by.filter(key => not causes.has(key)) {
      field = "{setup.key}.needed_by.{key}"
      add_if_room(edit found, Problem {
        field,
        reason: "isn't a piece, an alternative or an operation",
      })
    }
  }

  found
}

fn add_if_room(edit found: Problems, take problem: Problem) {
  if found.size < max_problems { found.push(problem) }
}

// Prices and portions depend on a piece's quantity, so each order has to settle on exactly one.
fn quantity_problems(piece: Piece) -> List<Problem> {
  claim result.is_empty() == has_one_quantity(piece)

  var found = List<Problem>()
  if piece.choices.count(choice => choice.kind == :quantity) != 1 {
    found.push(Problem { field: piece.key, reason: "needs exactly one choice of quantity" })
  }

  found + piece.choices.flat_map(choice => kind_problems(choice))
}

fn kind_problems(choice: Choice) -> List<Problem> {
  claim result.is_empty() == fits_its_kind(choice)

  var found = List<Problem>()
  is_quantity = choice.kind == :quantity
  if is_quantity and choice.is_optional {
    found.push(Problem { field: choice.key, reason: "can't be optional" })
  }

  found
    + choice.alternatives
      .filter(alternative => (alternative.quantity is not none) != is_quantity)
      .map(alternative => Problem {
        field: alternative.key,
        reason: if is_quantity { "needs a quantity" } else { "can't have a quantity" },
      })
}

// An alternative, with positions in place of keys, since it may be visited thousands of times.
type Node { choice: Int, requires: List<Int> }

fn impossible_alternatives(offered: Offer, alternatives: [Alternative]) -> List<Problem> {
  var positions = Map<Text, Int>(), nodes = List<Node>(), found = List<Problem>()
  for at, alternative in alternatives { positions[alternative.key] = at }

  choices = offered.pieces.flat_map(piece => piece.choices)
  for at, choice in choices {
    for alternative in choice.alternatives {
      requires = alternative.requires.map(key => positions.get(key) else panic("links are checked"))
      nodes.push(Node { choice: at, requires })
    }
  }

  for at, alternative in alternatives {
    if leads_to_rivals(nodes, at, choices.size) {
      found.push(Problem { field: alternative.key, reason: "takes two picks from one choice" })
    }
  }

  found
}

// Whether two of `start` and all that it requires, however indirectly, are in the same choice.
fn leads_to_rivals(nodes: [Node], start: Int, choice_count: Size) -> Bool {
  var picked: List<Int?> = List.filled(choice_count, none), waiting: List<Int> = [start]
  picked[nodes[start].choice] = start
  while waiting.pop() is some(at) {
    for required in nodes[at].requires {
      choice = nodes[required].choice
      if picked[choice] is some(earlier) {
        if earlier != required { return true }
      } else {
        picked[choice] = required
        waiting.push(required)
      }
    }
  }

  false
}
