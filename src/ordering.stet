// A customer tries out picks from an estimate.
import error
import json { Json }
import server/db { Tx }
import server/http { MaybeStaff }
import server/row
import server/verbs { Verbs }
import ./access { Reach }
import ./errors
import ./estimates { Estimate }
import ./offer { Offer, RecordKey }
import ./planning { Line }

pub fn add_routes(edit router: http.Router<Text>) {
  router.with(http.Options { max_body: 256 << 10, cpu: 2s }, group => {
    group.query("POST /estimates/:id/preview", preview)
  })
}

// `revision` is the one that the customer saw, so that they never get prices that they didn't.
data Order is Json { revision: Int, picks: List<RecordKey> }

data Preview is Json { total_cents: Int, lines: List<Line> }

fn preview(user: MaybeStaff<Text>, edit tx: Tx, id: Int, order: Order) -> Preview {
  reach = access.reach(user)
  estimate = error.found(tx.find<Estimate>(reach.estimates(), id))
  lines = plan(current_offer(edit tx, reach, estimate, order), order)
  Preview { total_cents: lines.sum(line => line.cents), lines }
}

fn current_offer(edit tx: Tx, reach: Reach, estimate: Estimate, order: Order) -> Offer {
  if order.revision != estimate.revision { fail errors.stale_revision(estimate.revision) }
  row.required(estimates.find_revision(edit tx, reach, estimate.id, order.revision)).offer.value
}

fn plan(offered: Offer, order: Order) -> List<Line> {
  planning.plan(offered, Set.of(order.picks)) catch invalid {
    fail errors.invalid_picks(invalid.problems)
  }
}
