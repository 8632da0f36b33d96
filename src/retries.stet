// Keeps what came of a post to a job under its idempotency key, even if it was refused, so that a
// retry isn't judged against marks and versions that came later.
//
// The library's own `http.Attempt` forgets a refusal once another request uses its key. So to the
// library, each of these posts succeeds, and `router.change_then` makes the reply from its outcome.
// A route runs its post inside a `keep_` function, and replies with the matching `show_`.
//
// Builds that share a database read each other's outcomes, so their JSON has to stay as it is.
import error { Error }
import format
import json { Json }
import server/db { Tx }
import server/http { Staff }
import server/marks as effects
import server/row
import ./access { Buyer, Customer, Login, StaffWriter }
import ./errors
import ./jobs { Heading }
import ./marks { Marks }

// ## Outcomes

// With no tag, `done` is written just as builds that kept no refusals wrote it.
pub type Outcome<T> = done(T) | refused(Refusal)
pub Outcome<T: Json> is Json { tag = :untagged }

pub data Refusal { status: u16, body: Text }

// It's written as a list, which is what tells it from `done`.
pub Refusal is StandIn {
  fn stand_in(self) -> (u16, Text) { (@status, @body) }
  fn from_stand_in(take pair: (u16, Text)) -> Refusal? { Refusal { status: pair.0, body: pair.1 } }
}

pub type Kept<T> = http.Noted<db.NoNote, Outcome<T>>

// A refusal undoes all that `post` did, and gives up its locks, so hold the caller's token first.
// Any other failure is passed on, which leaves the key unused.
fn keep<T: Owned>(edit tx: Tx, post: effects.Change<Tx, T>) -> Kept<T> {
  done = tx.savepoint(post) catch failure {
    if not is_refusal(failure) { fail failure }
    refusal = Refusal { status: failure.status, body: errors.body(failure) }
    return http.Noted { note: (), reply: :refused(refusal) }
  }

  http.Noted { note: (), reply: :done(done) }
}

fn is_refusal(failure: Error) -> Bool { failure.source == :app and failure.status is 409 | 422 }

fn Outcome.respond(self, show: fn(T) -> http.Response fails Error) -> http.Response {
  match self {
    :done(done) => show(done)
    :refused(refusal) => http.json(refusal.status, refusal.body)
  }
}

// ## Posts that reply with a version

// A version can be too large to keep. It never changes, so the reply is made again from this.
pub data KeptVersion { id: Int, version: Int }
pub KeptVersion is Json

// Runs a customer's `post`, which returns the heading of the version that it added.
pub fn keep_version<Body>(
  customer: Customer,
  edit tx: Tx,
  id: Int,
  body: Body,
  post: pure fn(Buyer, edit Tx, Int, Body) -> Heading fails Error allowing effects.InTx,
) -> Kept<KeptVersion> {
  buyer = Buyer(edit tx, customer)
  keep(edit tx, nested => {
    added = post(buyer, edit nested, id, body)
    KeptVersion { id: added.id, version: added.version }
  })
}

pub fn show_version(
  customer: Customer,
  edit tx: Tx,
  outcome: Outcome<KeptVersion>,
) -> http.Response? {
  reach = customer.reach()
  outcome.respond(kept => {
    version = row.required(jobs.find_version(edit tx, reach, kept.id, kept.version))
    http.json(201, json.encode(jobs.with_lines(edit tx, reach, version)))
  })
}

// ## Posts that reply with a job's marks

// A retry shows the marks as they were, unless that's more than the library keeps, which is 1 MiB.
// Then each reply reads the job's marks as they are now.
pub type KeptMarks = as_they_were(Marks) | too_large(job_id: Int)
pub KeptMarks is Json

const max_kept_bytes = 1_000_000

fn KeptMarks.of(job_id: Int, take marked: Marks) -> KeptMarks {
  if json.encode(marked).size <= max_kept_bytes {
    :as_they_were(marked)
  } else {
    :too_large(job_id)
  }
}

pub data StoredMarks { marks: format.Flat<Marks>, too_large_in: Int? = none }

// Both cases are written as a StoredMarks, whose marks are empty if they were too large.
pub KeptMarks is StandIn {
  fn stand_in(self) -> StoredMarks {
    match self {
      :as_they_were(marked) => StoredMarks { marks: format.Flat(marked) }
      :too_large(job_id) => StoredMarks {
        marks: format.Flat(Marks { started: [], made: [] }),
        too_large_in: job_id,
      }
    }
  }

  fn from_stand_in(take stored: StoredMarks) -> KeptMarks? {
    if stored.too_large_in is some(job_id) { return :too_large(job_id) }
    :as_they_were(stored.marks.value)
  }
}

// Runs a `post` by staff, which returns all of the job's marks.
pub fn keep_marks<Body>(
  staff: Staff<Login>,
  edit tx: Tx,
  id: Int,
  body: Body,
  post: pure fn(StaffWriter, edit Tx, Int, Body) -> Marks fails Error allowing effects.InTx,
) -> Kept<KeptMarks> {
  writer = StaffWriter(edit tx, staff)
  keep(edit tx, nested => KeptMarks.of(id, post(writer, edit nested, id, body)))
}

pub fn show_marks(staff: Staff<Login>, edit tx: Tx, outcome: Outcome<KeptMarks>) -> http.Response? {
  reach = access.staff_reach(staff)
  outcome.respond(kept => match kept {
    :as_they_were(marked) => http.json(200, json.encode(marked))
    :too_large(job_id) => http.json(200, json.encode(jobs.find_marks(edit tx, reach, job_id)))
  })
}
