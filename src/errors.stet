// The refusals that are this service's own, and how every failure is sent.
import error { Error, Problem }
import json { Json }
import server/http

// A request can have a million mistakes. A reply lists as many as the library's 400 does.
pub const max_problems = 100
pub type Problems = List<Problem> where it.size <= max_problems

fn first_of(problems: [Problem]) -> Problems { problems.first_items(max_problems) }

pub fn has_nul(problems: [Problem]) -> Error {
  error.with_problems(error.bad_request("A name or a title has a NUL."), first_of(problems))
}

fn unprocessable(message: error.Sentence, code: error.Sentence, problems: [Problem]) -> Error {
  error.with_problems(error.new(422, message, code: code), first_of(problems))
}

pub fn invalid_offer(problems: [Problem]) -> Error {
  unprocessable("The offer has mistakes.", "invalid_offer", problems)
}

pub fn invalid_picks(problems: [Problem]) -> Error {
  unprocessable("That can't be ordered.", "invalid_picks", problems)
}

pub fn invalid_mark(problems: [Problem]) -> Error {
  unprocessable("That can't be marked.", "invalid_progress", problems)
}

pub fn invalid_unmark(problems: [Problem]) -> Error {
  unprocessable("That can't be taken back.", "invalid_progress", problems)
}

pub fn stale_revision(latest: Int) -> Error {
  error.conflict("The estimate is at revision {latest}.", code: "stale_revision")
}

pub fn already_ordered(job_id: Int) -> Error {
  error.conflict("The estimate has become job {job_id}.", code: "already_ordered")
}

pub fn canceled() -> Error {
  error.conflict("The job has been canceled.", code: "canceled")
}

pub fn stale_version(latest: Int) -> Error {
  error.conflict("The job is at version {latest}.", code: "stale_version")
}

// A message is logged, so it can't hold a key. `message_for` puts that in.
pub fn piece_started(key: Str) -> Error {
  error.with_sentence(
    error.conflict(code: "piece_started"),
    `The piece {key} has been started, so it can't be changed or dropped.`,
    [("key", copy key)],
  )
}

pub fn setup_rekeyed(key: Str) -> Error {
  error.with_sentence(
    error.conflict(code: "setup_rekeyed"),
    `The setup {key} has been made, and this revision would charge for its name under another key.`,
    [("key", copy key)],
  )
}

pub fn amount_differs(owed_cents: Int) -> Error {
  error.conflict("The amount owed would be {owed_cents} cents.", code: "amount_differs")
}

pub fn admin_token() -> Error {
  error.conflict("To replace the admin's token, change ADMIN_TOKEN.", code: "admin_token")
}

data ProblemView { field: Text, reason: Text }
data ErrorView is Json { error: Text, code: Text?, problems: List<ProblemView>? }

fn message_for(failure: Error) -> Text {
  (sentence, values) = failure.sentence() else return failure.public_message()
  var message = copy sentence
  for (name, value) in values { message = message.replace("\{{name}}", value) }
  message
}

// This is the library's usual reply, with any sentence, and a list of what's wrong with the input.
pub fn body(failure: Error) -> Text {
  problems =
    failure.problems().map(each => ProblemView { field: each.field, reason: "{each.reason}" })
  code: Text? = if failure.code.is_empty() { none } else { failure.code }
  json.encode(ErrorView {
    error: message_for(failure),
    code,
    problems: if problems.is_empty() { none } else { problems },
  })
}

pub fn respond(request: http.Request, failure: Error) -> http.Response {
  if failure.problems().is_empty() and failure.sentence() is none {
    return http.json_errors(request, failure)
  }

  http.json(failure.status, body(failure))
}
