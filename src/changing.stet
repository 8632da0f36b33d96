// A customer previews a change to their job, makes it, or cancels the job. Each of the last two
// adds a version, once they've agreed to what it owes.
import json { Json }
import server/db { Tx }
import server/http { MaybeStaff }
import server/row
import server/verbs { Verbs }
import ./access { Buyer, Customer, Login, Reach }
import ./billing { Bill }
import ./errors
import ./estimates { Estimate, Revision }
import ./jobs { Heading, Version }
import ./marks { Marks }
import ./offer { RecordKey }
import ./planning { Line }
import ./retries

pub fn add_routes(edit router: http.Router<Login>) {
  router.with(http.Options { max_body: 256 << 10, cpu: 2s }, group => {
    group.query("POST /jobs/:id/preview", preview)
    group.change_then(
      "POST /jobs/:id/changes",
      (customer: Customer, edit tx: Tx, id: Int, body: Change) => {
        retries.keep_version(customer, edit tx, id, body, change_job)
      },
      retries.show_version,
    )
    group.change_then(
      "POST /jobs/:id/cancel",
      (customer: Customer, edit tx: Tx, id: Int, body: Cancellation) => {
        retries.keep_version(customer, edit tx, id, body, cancel_job)
      },
      retries.show_version,
    )
  })
}

// `version` is the one that the customer saw.
data Proposal is Json { version: Int, revision: Int, picks: List<RecordKey> }

fn preview(user: MaybeStaff<Login>, edit tx: Tx, id: Int, proposal: Proposal) -> Bill {
  reach = access.reach(user)
  latest = jobs.open_version_seen(edit tx, reach, id, proposal.version)
  estimate = row.required(tx.find<Estimate>(reach.estimates(), latest.estimate_id))
  revision = usable_revision(edit tx, reach, estimate, latest, proposal.revision)
  lines = revision.lines_for(proposal.picks)
  check_and_bill_change(edit tx, reach, latest, revision, lines)
}

spec fn follows(heading: Heading, latest: Version, seen: Int) -> Bool {
  latest.status == :open
    and latest.version == seen
    and heading.id == latest.id
    and heading.version == seen + 1
}

data Change is Json { version: Int, revision: Int, picks: List<RecordKey>, owed_cents: Int }

fn change_job(buyer: Buyer, edit tx: Tx, id: Int, change: Change) -> Heading {
  // The job is read once it's locked, so no mark, change or edit comes in between.
  claim before jobs.find_latest(_, _, job_id) { job_id == id and jobs.lock(id: id) returned _ }

  // The customer agreed to what's owed, for the version that they saw.
  claim before jobs.add_version(_, _, heading, bill) {
    bill.owed_cents == change.owed_cents
      and heading.status == :open
      and any check_and_bill_change(_, _, latest, _, _) returned billed {
        billed == bill
          and follows(heading, latest, change.version)
          and jobs.find_latest(id: id) returned some(latest)
      }
  }

  // The revision is the one that they named, and is the job's or the latest.
  claim before jobs.add_version(_, _, heading, _) {
    heading.revision == change.revision
      and ((any jobs.find_latest(_, _, _) returned some(latest) {
        latest.revision == heading.revision
      }) or any jobs.lock(_, _, _, _) returned locked { locked.revision == heading.revision })
  }

  // The title is that revision's, and the lines were planned from it for the customer's picks.
  claim before jobs.add_version(_, _, heading, bill) {
    any estimates.find_revision(_, _, estimate_id, number) returned some(seen) {
      number == heading.revision
        and seen.title == heading.title
        and (any jobs.lock(_, _, _, _) returned locked { locked.id == estimate_id })
        and any planning.plan(checked, picks) returned planned {
          checked.offer == seen.offer.value
            and planned == bill.lines
            and every key: Text { picks.has(key) == change.picks.any(each => each == key) }
        }
    }
  }

  // The customer doesn't pay again for a made setup whose key that revision has changed.
  claim before jobs.add_version(_, _, heading, bill) {
    any estimates.find_revision(_, _, _, _) returned some(seen) {
      any jobs.find_marks(_, _, job_id) returned found {
        job_id == heading.id and marks.rekeys_nothing(found, seen.offer.value.setups, bill.lines)
      }
    }
  }

  reach = buyer.reach()
  estimate = jobs.lock(edit tx, reach, buyer.estimates_to_lock(), id)
  latest = jobs.open_version_seen(edit tx, reach, id, change.version)
  revision = usable_revision(edit tx, reach, estimate, latest, change.revision)
  lines = revision.lines_for(change.picks)
  bill = check_and_bill_change(edit tx, reach, latest, revision, lines)
  heading = Heading { ..latest.next_heading(), revision: change.revision, title: revision.title }

  add_if_agreed(edit tx, buyer, heading, bill, change.owed_cents)
}

data Cancellation is Json { version: Int, owed_cents: Int }

fn cancel_job(buyer: Buyer, edit tx: Tx, id: Int, cancellation: Cancellation) -> Heading {
  claim before jobs.find_latest(_, _, job_id) { job_id == id and jobs.lock(id: id) returned _ }
  claim before jobs.add_version(_, _, heading, bill) {
    bill.owed_cents == cancellation.owed_cents
      and bill.lines.is_empty()
      and heading.status == :canceled
      and any check_and_bill_cancellation(_, _, latest) returned billed {
        billed == bill
          and follows(heading, latest, cancellation.version)
          and jobs.find_latest(id: id) returned some(latest)
      }
  }

  reach = buyer.reach()
  _ = jobs.lock(edit tx, reach, buyer.estimates_to_lock(), id)
  latest = jobs.open_version_seen(edit tx, reach, id, cancellation.version)
  bill = check_and_bill_cancellation(edit tx, reach, latest)
  heading = Heading { ..latest.next_heading(), status: :canceled }
  add_if_agreed(edit tx, buyer, heading, bill, cancellation.owed_cents)
}

// A job may keep the prices that it has, or move to the latest.
fn usable_revision(
  edit tx: Tx,
  reach: Reach,
  estimate: Estimate,
  latest: Version,
  number: Int,
) -> Revision {
  if number != latest.revision and number != estimate.revision {
    fail errors.stale_revision(estimate.revision)
  }

  row.required(estimates.find_revision(edit tx, reach, estimate.id, number))
}

// Whether the bill follows on from `latest`, pays for what's marked made and keeps what's marked
// started. `earlier` are the lines of `latest`.
spec fn honors_marks(bill: Bill, latest: Version, earlier: [Line], marked: Marks) -> Bool {
  latest.owed_cents + bill.difference_cents == bill.owed_cents
    and billing.charges(bill, marked.made)
    and marks.keeps_started(marked, earlier, bill.lines)
}

// Refuses lines from this revision that would alter a started piece, or charge for a made setup
// under a new key. Otherwise it returns what the job would owe with them.
fn check_and_bill_change(
  edit tx: Tx,
  reach: Reach,
  latest: Version,
  revision: Revision,
  take lines: List<Line>,
) -> Bill {
  claim if succeeds { result.lines == old lines }
  claim if succeeds {
    any jobs.find_marks(_, _, id) returned found {
      id == latest.id and any jobs.find_lines(_, _, version) returned earlier {
        version == latest and honors_marks(result, latest, earlier, found)
      }
    }
  }

  marked = jobs.find_marks(edit tx, reach, latest.id)
  before = jobs.find_lines(edit tx, reach, latest)
  if marked.altered_piece(before, lines) is some(piece) { fail errors.piece_started(piece) }
  if marked.rekeyed_setup(revision.offer.value.setups, lines) is some(setup) {
    fail errors.setup_rekeyed(setup)
  }

  billing.bill(lines, marked.made, latest.owed_cents)
}

// Refuses to drop a started piece. Otherwise it returns what the job would owe with no lines.
fn check_and_bill_cancellation(edit tx: Tx, reach: Reach, latest: Version) -> Bill {
  claim if succeeds { result.lines.is_empty() }
  claim if succeeds {
    any jobs.find_marks(_, _, id) returned found {
      id == latest.id and any jobs.find_lines(_, _, version) returned earlier {
        version == latest and honors_marks(result, latest, earlier, found)
      }
    }
  }

  marked = jobs.find_marks(edit tx, reach, latest.id)
  before = jobs.find_lines(edit tx, reach, latest)
  if marked.altered_piece(before, after: []) is some(piece) { fail errors.piece_started(piece) }
  billing.bill(lines: [], made: marked.made, owed_before: latest.owed_cents)
}

fn add_if_agreed(edit tx: Tx, buyer: Buyer, heading: Heading, bill: Bill, agreed: Int) -> Heading {
  if agreed != bill.owed_cents { fail errors.amount_differs(bill.owed_cents) }
  jobs.add_version(edit tx, buyer.versions_to_add(), heading, bill)
  heading
}
