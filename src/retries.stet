// Keeps what came of a post to a job under its idempotency key, even if it was refused, so that a
// retry isn't judged against marks and versions that came later.
//
// The library's own `http.Attempt` forgets a refusal once another request uses its key. So to the
// library, each of these posts succeeds, and `router.change_then` makes the reply from its outcome.
import error { Error }
import json { Json }
import server/db { Tx }
import server/http
import server/marks { Change }
import ./errors

// With no tag, `done` is written just as builds that kept no refusals wrote it.
pub type Outcome<T> = done(T) | refused(Refusal)
pub Outcome<T: Json> is Json { tag = :untagged }

// A status and a body.
pub type Refusal = (u16, Text)

pub type Kept<T> = http.Noted<db.NoNote, Outcome<T>>

// A refusal undoes all that `post` did, and gives up its locks, so hold the caller's token first.
// Any other failure is passed on, which leaves the key unused.
pub fn keep<T: Owned>(edit tx: Tx, post: Change<Tx, T>) -> Kept<T> {
  done = tx.savepoint(post) catch failure {
    if not is_refusal(failure) { fail failure }
    return http.Noted { note: (), reply: :refused((failure.status, errors.body(failure))) }
  }

  http.Noted { note: (), reply: :done(done) }
}

fn is_refusal(failure: Error) -> Bool { failure.source == :app and failure.status is 409 | 422 }

pub fn Outcome.respond(self, show: fn(T) -> http.Response fails Error) -> http.Response {
  match self {
    :done(done) => show(done)
    :refused((status, body)) => http.json(status, body)
  }
}
