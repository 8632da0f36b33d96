// Managers trace a job's line to the record that it was copied from, in its version's revision.
import error
import json { Json }
import server/db { Tx }
import server/http
import server/row
import server/verbs { Verbs }
import ./access { Login, Manager }
import ./estimates { Estimate }
import ./jobs
import ./offer { Alternative, Offer, Operation, Piece, Setup }
import ./planning { Line }

pub fn add_routes(edit router: http.Router<Login>) {
  router.query("GET /jobs/:id/lines/:number/trace", trace_line)
}

type Source = piece(Piece) | alternative(Alternative) | operation(Operation) | setup(Setup)

data Trace is Json {
  line: Line,
  source: Source,
  estimate_id: Int,
  revision: Int,
  author_id: Int,
  latest_revision: Int,
}

data Which is http.Query { version: Int? = none }

fn trace_line(manager: Manager, edit tx: Tx, id: Int, number: Int, which: Which) -> Trace {
  reach = manager.reach()
  job = error.found(match which.version {
    some(version) => jobs.find_version(edit tx, reach, id, version)
    none => jobs.find_latest(edit tx, reach, id)
  })

  line = error.found(tx.one<Line>("""
    select * from {reach.lines()}
    where job_id = {id} and version = {job.version} and number = {number}
    """))
  estimate = row.required(tx.find<Estimate>(reach.estimates(), job.estimate_id))
  revision = row.required(estimates.find_revision(edit tx, reach, estimate.id, job.revision))
  source = find_source(revision.offer.value, line) else panic("a job's revision never changes")

  Trace {
    line,
    source,
    estimate_id: estimate.id,
    revision: job.revision,
    author_id: revision.author_id,
    latest_revision: estimate.revision,
  }
}

fn find_source(offered: Offer, line: Line) -> Source? {
  piece = try offered.pieces.first_where(each => each.key == line.piece)
  match line.kind {
    :piece => :piece(piece)
    :alternative =>
      :alternative(try piece.alternatives().first_where(each => each.key == line.source))
    :operation => :operation(try piece.operations.first_where(each => each.key == line.source))
    :setup => :setup(try offered.setups.first_where(each => each.key == line.source))
  }
}
