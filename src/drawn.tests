// Draws small offers and picks at random. Amounts come from a short list, so that ties, odd cents
// and the limits all turn up.
import random { Rng }
import ./model
import ./offer { Alternative, Cents, Choice, ChoiceKind, Offer, Operation, Piece, Price, Quantity }
import ./offer { RecordKey, Setup }

fn one_of<T: Copy>(edit rng: Rng, items: [T]) -> T { items[rng.below(items.size)] }

// The same key may come up twice.
fn some_of(edit rng: Rng, keys: [RecordKey], count: Size) -> List<RecordKey> {
  List.filled_by(count, _ => one_of(edit rng, keys))
}

fn cents(edit rng: Rng) -> Cents {
  one_of(edit rng, [0, 1, 2, 100, 499, 500, 1001, rng.below(100_000), 999_999_999, 1_000_000_000])
}

fn copies(edit rng: Rng) -> Quantity {
  one_of(edit rng, [1, 3, 500, 500, 1000, 1 + rng.below(5000), 100_000_000])
}

fn price(edit rng: Rng) -> Price {
  Price { cents: cents(edit rng), cents_per_thousand: cents(edit rng) }
}

fn choice(edit rng: Rng, key: Str, kind: ChoiceKind) -> Choice {
  alternatives = List.filled_by(1 + rng.below(3), at => Alternative {
    key: "{key}-a{at}",
    name: "Option {rng.below(4)}",
    quantity: if kind == :quantity { copies(edit rng) } else { none },
    price: price(edit rng),
  })

  Choice { key, kind, is_optional: kind != :quantity and rng.below(3) == 0, alternatives }
}

fn piece(edit rng: Rng, key: Str) -> Piece {
  var choices = List.filled_by(rng.below(3), at => {
    choice(edit rng, "{key}-c{at}", one_of(edit rng, [ChoiceKind.paper, :finish, :other]))
  })

  choices.insert(rng.below(choices.size + 1), choice(edit rng, "{key}-run", :quantity))

  var keys: List<RecordKey> = [key]
  for each in choices {
    keys += each.alternatives.map(alternative => alternative.key)
  }

  operations = List.filled_by(rng.below(4), at => Operation {
    key: "{key}-o{at}",
    name: "Operation {at} of {key}",
    price: price(edit rng),
    needed_by: some_of(edit rng, keys, 1 + rng.below(3)),
  })

  Piece { key, name: "Piece {key}", is_optional: rng.below(3) == 0, choices, operations }
}

// Its keys, links and quantities are right, but an alternative may require two from one choice.
pub fn offer(edit rng: Rng) -> Offer {
  var pieces = List.filled_by(1 + rng.below(4), at => piece(edit rng, "p{at}"))
  alternatives = pieces.flat_map(each => each.alternatives()).map(each => each.key)
  for edit each in pieces {
    for edit offered in each.choices {
      for edit alternative in offered.alternatives {
        if rng.below(5) == 0 {
          alternative.requires = some_of(edit rng, alternatives, 1 + rng.below(2))
        }
      }
    }
  }

  keys = alternatives + pieces.flat_map(each => [each.key] + each.operations.map(it => it.key))
  setups = List.filled_by(rng.below(4), at => Setup {
    key: "s{at}",
    name: "Setup {at}",
    cents: cents(edit rng),
    split: if rng.below(2) == 0 { :equally } else { :by_quantity },
    needed_by: some_of(edit rng, keys, 1 + rng.below(10)),
  })

  Offer { pieces, setups }
}

// These fit the choices, apart from a slip now and then, and pay no heed to what's required.
pub fn picks(edit rng: Rng, offered: Offer) -> Set<Text> {
  var picked = Set<Text>()
  for each in offered.pieces {
    if each.is_optional and rng.below(3) == 0 { continue }
    for open in each.choices {
      if rng.below(if open.is_optional { 3 } else { 40 }) == 0 { continue }
      picked.add(one_of(edit rng, open.alternatives).key)
    }
  }

  if rng.below(10) == 0 { picked.add(one_of(edit rng, offered.alternatives()).key) }
  if rng.below(40) == 0 { picked.add("p0") }
  picked
}

// Returns an offer that's accepted, and picks that can be ordered from it.
pub fn order(edit rng: Rng) -> (Offer, Set<Text>) {
  loop {
    offered = offer(edit rng)
    picked = picks(edit rng, offered)
    if model.can_pick_each(offered) and model.job(offered, picked) is not none {
      return (offered, picked)
    }
  }
}

// It's another offer with many of the same keys, or this one with some setups repriced or gone.
// Those that stay may have another name, another key or both.
pub fn revision(edit rng: Rng, offered: Offer) -> Offer {
  if rng.below(3) == 0 { return order(edit rng).0 }

  var setups = List<Setup>()
  for setup in offered.setups {
    if rng.below(3) > 0 {
      name = one_of(edit rng, [setup.name[..], setup.name, "Revised"])
      setups.push(Setup { ..setup, name, cents: cents(edit rng) })
    }
  }

  for at in 0..setups.size {
    key: RecordKey = "s{rng.below(5)}"
    if rng.below(3) > 0 and setups.all(setup => setup.key != key) { setups[at].key = key }
  }

  Offer { ..offered, setups }
}

// Some of the keys that pieces or setups may have, if `letter` is p or s.
pub fn keys(edit rng: Rng, letter: Str, count: Size) -> List<Text> {
  List.filled_by(count, _ => "{letter}{rng.below(3)}")
}
