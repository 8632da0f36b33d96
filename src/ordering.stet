// A customer tries out picks from an estimate, and then orders them, which makes the job.
import error
import json { Json }
import server/db { Tx }
import server/http { Created, MaybeStaff }
import server/row
import server/verbs { Verbs }
import ./access { Buyer, Customer, Login, Reach }
import ./errors
import ./estimates { Estimate, Revision }
import ./jobs
import ./offer { RecordKey }
import ./planning { Line }
import ./rejections

pub fn add_routes(edit router: http.Router<Login>) {
  router.with(http.Options { max_body: 256 << 10, cpu: 2s }, group => {
    group.query("POST /estimates/:id/preview", preview)
    group.change("POST /estimates/:id/job", place_order)
  })
}

// `revision` is the one that the customer saw, so that they never get prices that they didn't.
data Order is Json { revision: Int, picks: List<RecordKey> }

data Preview is Json { total_cents: Int, lines: List<Line> }

fn preview(user: MaybeStaff<Login>, edit tx: Tx, id: Int, order: Order) -> Preview {
  reach = access.reach(user)
  estimate = error.found(tx.find<Estimate>(reach.estimates(), id))
  lines = revision_seen(edit tx, reach, estimate, order).lines_for(order.picks)
  Preview { total_cents: planning.total_cents(lines), lines }
}

data Placed is Json { id: Int, total_cents: Int }

fn place_order(customer: Customer, edit tx: Tx, id: Int, order: Order) -> Created<Placed> {
  // A job is only saved for an estimate that's locked, and at the revision that the customer saw.
  claim before jobs.add(_, _, ordered, _, _) {
    ordered.revision == order.revision
      and any Tx.find_for_update<Estimate>(_, _, _) returned some(locked) { locked == ordered }
  }

  // Its lines are those that were planned from that revision, for the customer's picks.
  claim before jobs.add(_, _, ordered, _, lines) {
    any estimates.find_revision(_, _, estimate_id, number) returned some(seen) {
      estimate_id == ordered.id
        and number == ordered.revision
        and any planning.plan(checked, picks) returned planned {
          checked.offer == seen.offer.value
            and planned == lines
            and every key: Text { picks.has(key) == order.picks.any(each => each == key) }
        }
    }
  }

  buyer = Buyer(edit tx, customer)

  // An edit takes the same lock, so the revision stays the latest until the job is saved.
  estimate = error.found(tx.find_for_update<Estimate>(buyer.estimates_to_lock(), id))
  reach = customer.reach()
  if tx.one<Int>("select id from {reach.jobs()} where estimate_id = {id}") is some(job_id) {
    fail errors.already_ordered(job_id)
  }

  revision = revision_seen(edit tx, reach, estimate, order)
  lines = revision.lines_for(order.picks)
  job_id = jobs.add(edit tx, buyer, estimate, revision.title, lines)
  rejections.record(edit tx, buyer, job_id, revision.offer.value, Set.of(order.picks))
  Created(Placed { id: job_id, total_cents: planning.total_cents(lines) })
}

fn revision_seen(edit tx: Tx, reach: Reach, estimate: Estimate, order: Order) -> Revision {
  if order.revision != estimate.revision { fail errors.stale_revision(estimate.revision) }
  row.required(estimates.find_revision(edit tx, reach, estimate.id, order.revision))
}
