// What customers decided about each alternative, and the managers' report of that. Decisions are
// saved with the job, but aren't part of it.
import json { Json }
import sql { Row }
import unicode
import server/db { Page, Tx }
import server/http
import server/owned
import server/verbs { Verbs }
import ./access { Buyer, Login, Manager }
import ./offer { Choice, ChoiceKind, Offer }
import ./picking { Picks }

pub fn add_routes(edit router: http.Router<Login>) {
  router.read("GET /reports/rejections", report)
}

// Leaving out a whole piece says little about its papers or finishes, so that's counted apart. A
// duplicate isn't counted, since another alternative of its choice stands for the same option.
type Outcome = chosen | rejected | piece_declined | duplicate
Outcome is Row

// Alternatives are the same option if they have the same `kind` and `name_key`.
data Decision is Row {
  source: Text,
  kind: ChoiceKind,
  name: Text,
  name_key: Text,
  outcome: Outcome,
}

pub fn record(edit tx: Tx, buyer: Buyer, job_id: Int, offered: Offer, picks: Picks) {
  _ = tx.insert_all(buyer.decisions_to_add().under_parent(job_id), decisions(offered, picks))
}

fn decisions(offered: Offer, picks: Picks) -> List<Decision> {
  offered.pieces.flat_map(piece => {
    if_unpicked: Outcome = if picking.orders(picks, piece) { :rejected } else { :piece_declined }
    piece.choices.flat_map(choice => decisions_in(choice, picks, if_unpicked))
  })
}

fn decisions_in(choice: Choice, picks: Picks, if_unpicked: Outcome) -> List<Decision> {
  var found = choice.alternatives.map(alternative => {
    name: Text = if alternative.quantity is some(copies) { "{copies}" } else { alternative.name }
    Decision {
      source: alternative.key,
      kind: choice.kind,
      name_key: unicode.name_key(name),
      name,
      outcome: if picks.has(alternative.key) { :chosen } else { if_unpicked },
    }
  })

  // An option is counted by its picked alternative, or else by its first.
  var counted = Set.of(found.filter(each => each.outcome == :chosen).map(each => each.name_key))
  for edit each in found {
    if each.outcome != :chosen and not counted.add(each.name_key) { each.outcome = :duplicate }
  }

  found
}

data Tally is Json, Row {
  kind: ChoiceKind,
  name: Text,
  offered: Int,  // In pieces that were ordered, so it's `chosen` plus `rejected`.
  chosen: Int,
  rejected: Int,
  rejected_percent: Int,
  piece_declined: Int,
}

data Filter is http.Query { kind: ChoiceKind? = none, min_offered: Size = 0 }

fn report(manager: Manager, filter: Filter, paging: owned.Wanted<100>) -> Page<Tally> {
  var rows: sql.Rows<Tally> = """
    select *, chosen + rejected as offered,
      coalesce(round(100.0 * rejected / nullif(chosen + rejected, 0)), 0)::bigint
        as rejected_percent
    from (
      select kind, min(name) as name,
        count(*) filter (where outcome = 'chosen') as chosen,
        count(*) filter (where outcome = 'rejected') as rejected,
        count(*) filter (where outcome = 'piece_declined') as piece_declined
      from {manager.decisions()} group by kind, name_key) counts
    where chosen + rejected >= {filter.min_offered}
    """

  if filter.kind is some(kind) { rows = rows.where("kind = {kind}") }
  db.page<Tally>(rows, "rejected_percent desc, offered desc, kind desc, name desc", paging.page())
}
