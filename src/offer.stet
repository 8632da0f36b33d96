// What one revision of an estimate offers: pieces, their choices and operations, and the setups
// that they share. Each record has a key, by which the others refer to it. The types check each
// field, and offer_check.stet checks how the records fit together.
import json { Json }
import sql { Row }

pub type RecordKey = Text where is_key(it), "must be 1 to 64 of a to z, 0 to 9, - and _"

// Offers have been saved with this type, so Stet doesn't let it be narrowed. A request that has
// one is also checked by nuls.stet.
pub type Name = Text
  where not it.is_blank() and it.char_count() <= 200, "must have 1 to 200 characters"

pub type Cents = Int where 0 <= it <= 1_000_000_000
pub type Quantity = Int where 1 <= it <= 100_000_000

type Requires = List<RecordKey> where it.size <= 20
type NeededBy = List<RecordKey> where 1 <= it.size <= 200
type Alternatives = List<Alternative> where 1 <= it.size <= 100
type Choices = List<Choice> where it.size <= 20
type Operations = List<Operation> where it.size <= 50
type Pieces = List<Piece> where 1 <= it.size <= 100
type Setups = List<Setup> where it.size <= 100

pub data Offer { pieces: Pieces, setups: Setups = [] }
pub Offer is Json { is_saved = true }

// One printed thing, such as a folder. A customer may leave out an optional piece.
pub data Piece {
  key: RecordKey,
  name: Name,
  is_optional: Bool = false,
  choices: Choices,
  operations: Operations = [],
}

pub type ChoiceKind = quantity | paper | finish | other
pub ChoiceKind is Row

pub data Choice {
  key: RecordKey,
  kind: ChoiceKind,
  is_optional: Bool = false,
  alternatives: Alternatives,
}

pub data Alternative {
  key: RecordKey,
  name: Name,
  quantity: Quantity? = none,  // Only in a choice of quantity.
  price: Price = Price {},
  requires: Requires = [],  // Alternatives of any piece, which all have to be picked too.
}

// Work on a piece, such as die cutting. It's needed by the piece itself, or by some of the piece's
// alternatives.
pub data Operation { key: RecordKey, name: Name, price: Price = Price {}, needed_by: NeededBy }

// A charge that's paid once for the whole job, such as making a die. It's needed by pieces,
// alternatives or operations.
pub data Setup {
  key: RecordKey,
  name: Name,
  cents: Cents,
  split: Split = :equally,
  needed_by: NeededBy,
}

pub type Split = equally | by_quantity

// A fixed amount, and a rate for each thousand copies of the piece.
pub data Price { cents: Cents = 0, cents_per_thousand: Cents = 0 }

fn is_key(text: Str) -> Bool {
  1 <= text.size <= 64 and text.bytes.all(byte => byte is 'a'..='z' | '0'..='9' | '-' | '_')
}

// It's the nearest cent, and a half rounds up.
pub spec fn comes_to(price: Price, copies: Int, cents: Int) -> Bool {
  -500 < (cents - price.cents) * 1000 - price.cents_per_thousand * copies <= 500
}

pub fn Price.for_copies(self, copies: Quantity) -> Int {
  claim comes_to(self, copies, result)

  @cents + (@cents_per_thousand * copies + 500) / 1000
}

pub fn Piece.alternatives(self) -> List<Alternative> {
  @choices.flat_map(choice => choice.alternatives)
}

pub fn Offer.alternatives(self) -> List<Alternative> {
  @pieces.flat_map(piece => piece.alternatives())
}

pub spec fn is_offered(offered: Offer, key: Str) -> Bool {
  any piece in offered.pieces {
    any choice in piece.choices {
      any alternative in choice.alternatives { alternative.key == key }
    }
  }
}

pub fn Offer.alternative_keys(self) -> Set<Text> {
  claim every key: Text { result.has(key) == is_offered(self, key) }

  var keys = Set<Text>()
  for piece in @pieces {
    for choice in piece.choices {
      for alternative in choice.alternatives { keys.add(alternative.key) }
    }
  }

  keys
}

expect Price { cents: 100, cents_per_thousand: 2000 }.for_copies(250) == 600
expect Price { cents_per_thousand: 1 }.for_copies(499) == 0
expect Price { cents_per_thousand: 1 }.for_copies(500) == 1
expect not is_key(each("", "Foil", "a.b", "a b", "é"))
