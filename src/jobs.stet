// Saves and shows jobs. A job is a copy that's written once, and showing it reads nothing from its
// estimate's offer.
import error
import format
import json { Json }
import sql { Row }
import server/db { Page, Tx }
import server/http { MaybeStaff }
import server/owned
import server/row
import server/verbs { Verbs }
import ./access { Buyer, Login }
import ./estimates { Estimate }
import ./planning { Line }

pub fn add_routes(edit router: http.Router<Login>) {
  router.read("GET /jobs", list_jobs)
  router.with(http.Options { cpu: 2s }, group => group.query("GET /jobs/:id", show_job))
}

pub data Job {
  id: Int,
  estimate_id: Int,
  revision: Int,
  title: Text,
  total_cents: Int,
  created_at: Moment,
}

pub Job is Json
pub Job is Row

data LineRow is Row { number: Int, line: Line }

pub fn add(edit tx: Tx, buyer: Buyer, estimate: Estimate, title: Str, lines: [Line]) -> Job {
  job = row.required(tx.execute_one<Job>("""
    insert into {buyer.jobs_to_add().under_parent(estimate.id)}
      (revision, title, total_cents, line_count)
    values ({estimate.revision}, {title}, {planning.total_cents(lines)}, {lines.size})
    returning *
    """))

  rows = List.filled_by(lines.size, at => LineRow { number: at + 1, line: lines[at] })
  _ = tx.insert_all(buyer.lines_to_add().under_parent(job.id), rows)
  job
}

data Filter is http.Query { estimate_id: Int? = none }

fn list_jobs(user: MaybeStaff<Login>, filter: Filter, paging: owned.Wanted<100>) -> Page<Job> {
  var rows = access.reach(user).jobs()
  if filter.estimate_id is some(id) { rows = rows.where("estimate_id = {id}") }
  db.page<Job>(rows, "id", paging.page())
}

data LineView { number: Int, line: format.Flat<Line> }
data JobView is Json { job: format.Flat<Job>, lines: List<LineView> }

fn show_job(user: MaybeStaff<Login>, edit tx: Tx, id: Int) -> JobView {
  reach = access.reach(user)
  job = error.found(tx.find<Job>(reach.jobs(), id))
  rows = tx.all<LineRow>("select * from {reach.lines()} where job_id = {id} order by number")
  lines = rows.map(each => LineView { number: each.number, line: format.Flat(each.line) })
  JobView { job: format.Flat(job), lines }
}
