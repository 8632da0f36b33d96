// Which sets of alternatives a customer may pick from an offer.
import error { Problem }
import ./offer { Alternative, Choice, Offer, Piece, is_offered }

// The keys of the alternatives that the customer picked. They rejected all the others.
pub type Picks = Set<Text>

// ## The rules

pub spec fn is_ordered(piece: Piece, picks: Picks) -> Bool {
  not piece.is_optional or any choice in piece.choices {
    any alternative in choice.alternatives { picks.has(alternative.key) }
  }
}

pub spec fn is_settled(choice: Choice, picks: Picks) -> Bool {
  picked = choice.alternatives.count(alternative => picks.has(alternative.key))
  (picked == 1 or (picked == 0 and choice.is_optional))
    and every alternative in choice.alternatives {
      if picks.has(alternative.key) {
        every key in alternative.requires { picks.has(key) }
      }
    }
}

pub spec fn is_complete(piece: Piece, picks: Picks) -> Bool {
  not is_ordered(piece, picks) or every choice in piece.choices { is_settled(choice, picks) }
}

pub spec fn is_valid(offered: Offer, picks: Picks) -> Bool {
  (every key in picks { is_offered(offered, key) })
    and (any piece in offered.pieces { is_ordered(piece, picks) })
    and every piece in offered.pieces { is_complete(piece, picks) }
}

// ## The check

pub fn problems(offered: Offer, picks: Picks) -> List<Problem> {
  claim result.is_empty() == is_valid(offered, picks)

  var found = unknown_picks(offered, picks)
  if not offered.pieces.any(piece => orders(picks, piece)) {
    found.push(Problem { field: "picks", reason: "order no piece" })
  }

  found + offered.pieces.flat_map(piece => piece_problems(piece, picks))
}

// An optional piece is ordered by picking any of its alternatives.
pub fn orders(picks: Picks, piece: Piece) -> Bool {
  claim result == is_ordered(piece, picks)

  not piece.is_optional
    or piece.choices.any(choice => choice.alternatives.any(each => picks.has(each.key)))
}

fn unknown_picks(offered: Offer, picks: Picks) -> List<Problem> {
  claim result.is_empty() == every key in picks { is_offered(offered, key) }

  known = offered.alternative_keys()
  picks.keys()
    .filter(key => not known.has(key))
    .map(key => Problem { field: key, reason: "isn't an alternative" })
}

fn piece_problems(piece: Piece, picks: Picks) -> List<Problem> {
  claim result.is_empty() == is_complete(piece, picks)

  if not orders(picks, piece) { return [] }
  piece.choices.flat_map(choice => choice_problems(choice, picks))
}

fn choice_problems(choice: Choice, picks: Picks) -> List<Problem> {
  claim result.is_empty() == is_settled(choice, picks)

  match choice.alternatives.filter(alternative => picks.has(alternative.key)) {
    [] if choice.is_optional => []
    [] => [Problem { field: choice.key, reason: "needs a pick" }]
    [picked] => unmet_requirements(picked, picks)
    else => [Problem { field: choice.key, reason: "has more than one pick" }]
  }
}

fn unmet_requirements(picked: Alternative, picks: Picks) -> List<Problem> {
  picked.requires
    .filter(key => not picks.has(key))
    .map(key => Problem { field: "{picked.key}.requires.{key}", reason: "isn't picked" })
}
