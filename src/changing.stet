// A customer previews a change to their job, makes it, or cancels the job. Each of the last two
// adds a version, once they've agreed to what it owes.
import json { Json }
import server/db { Tx }
import server/http { Created, MaybeStaff }
import server/row
import server/verbs { Verbs }
import ./access { Buyer, Customer, Login, Reach }
import ./billing { Bill }
import ./errors
import ./estimates { Estimate, Revision }
import ./jobs { Heading, Version, VersionView }
import ./offer { RecordKey }
import ./ordering
import ./planning { Line }
import ./progress

pub fn add_routes(edit router: http.Router<Login>) {
  router.with(http.Options { max_body: 256 << 10, cpu: 2s }, group => {
    group.query("POST /jobs/:id/preview", preview)
    group.change_then("POST /jobs/:id/changes", change_job, show_added)
    group.change_then("POST /jobs/:id/cancel", cancel_job, show_added)
  })
}

// `version` is the one that the customer saw.
data Proposal is Json { version: Int, revision: Int, picks: List<RecordKey> }

fn preview(user: MaybeStaff<Login>, edit tx: Tx, id: Int, proposal: Proposal) -> Bill {
  reach = access.reach(user)
  latest = jobs.version_seen(edit tx, reach, id, proposal.version)
  estimate = row.required(tx.find<Estimate>(reach.estimates(), latest.estimate_id))
  revision = usable_revision(edit tx, reach, estimate, latest, proposal.revision)
  next_bill(edit tx, reach, latest, ordering.plan(revision, proposal.picks))
}

data Change is Json { version: Int, revision: Int, picks: List<RecordKey>, owed_cents: Int }

fn change_job(customer: Customer, edit tx: Tx, id: Int, change: Change) -> Kept {
  buyer = Buyer(edit tx, customer)
  reach = customer.reach()
  estimate = jobs.lock(edit tx, reach, buyer.estimates_to_lock(), id)
  latest = jobs.version_seen(edit tx, reach, id, change.version)
  revision = usable_revision(edit tx, reach, estimate, latest, change.revision)
  bill = next_bill(edit tx, reach, latest, ordering.plan(revision, change.picks))
  heading = Heading { ..latest.next_heading(), revision: change.revision, title: revision.title }

  add_if_agreed(edit tx, buyer, heading, bill, change.owed_cents)
}

data Cancellation is Json { version: Int, owed_cents: Int }

fn cancel_job(customer: Customer, edit tx: Tx, id: Int, cancellation: Cancellation) -> Kept {
  buyer = Buyer(edit tx, customer)
  reach = customer.reach()
  _ = jobs.lock(edit tx, reach, buyer.estimates_to_lock(), id)
  latest = jobs.version_seen(edit tx, reach, id, cancellation.version)
  bill = next_bill(edit tx, reach, latest, [])
  heading = Heading { ..latest.next_heading(), status: :canceled }
  add_if_agreed(edit tx, buyer, heading, bill, cancellation.owed_cents)
}

// A job may keep the prices that it has, or move to the latest.
fn usable_revision(
  edit tx: Tx,
  reach: Reach,
  estimate: Estimate,
  latest: Version,
  number: Int,
) -> Revision {
  if number != latest.revision and number != estimate.revision {
    fail errors.stale_revision(estimate.revision)
  }

  row.required(estimates.find_revision(edit tx, reach, estimate.id, number))
}

// Returns what the job would owe if its next version had these lines.
fn next_bill(edit tx: Tx, reach: Reach, latest: Version, take lines: List<Line>) -> Bill {
  marked = progress.find_marks(edit tx, reach, latest.id)
  before = jobs.find_lines(edit tx, reach, latest)
  if marked.altered_piece(before, lines) is some(piece) { fail errors.piece_started(piece) }
  billing.bill(lines, marked.made, latest.owed_cents)
}

// A version can be too large to keep as the reply to a retry. It never changes, so this is kept,
// and the reply is made again from it.
data Added is Json { id: Int, version: Int }
type Kept = http.Noted<db.NoNote, Added>

fn add_if_agreed(edit tx: Tx, buyer: Buyer, heading: Heading, bill: Bill, agreed: Int) -> Kept {
  if agreed != bill.owed_cents { fail errors.amount_differs(bill.owed_cents) }
  jobs.add_version(edit tx, buyer, heading, bill)
  http.Noted { note: (), reply: Added { id: heading.id, version: heading.version } }
}

fn show_added(customer: Customer, edit tx: Tx, added: Added) -> Created<VersionView>? {
  reach = customer.reach()
  version = row.required(jobs.find_version(edit tx, reach, added.id, added.version))
  Created(jobs.with_lines(edit tx, reach, version))
}
