// Saves and shows jobs. Each version of a job is a copy that's written once, and showing it reads
// nothing from its estimate's offer.
import error
import format
import json { Json }
import sql { Row }
import server/db { Page, Tx }
import server/http { MaybeStaff }
import server/owned
import server/row
import server/verbs { Verbs }
import ./access { Buyer, Login, Reach, StaffWriter, VersionTables }
import ./billing { Bill, MadeSetup }
import ./errors
import ./estimates { Estimate }
import ./marks { Marks }
import ./offer { RecordKey }
import ./planning { Line }

pub fn add_routes(edit router: http.Router<Login>) {
  router.with(http.Options { cpu: 2s }, group => {
    group.read("GET /jobs", list_jobs)
    group.query("GET /jobs/:id", show_job)
    group.query("GET /jobs/:id/versions/:number", show_version)
  })
}

pub type Status = open | canceled
pub Status is Row

pub data Version {
  id: Int,  // The job's.
  version: Int,
  status: Status,
  estimate_id: Int,
  revision: Int,
  title: Text,
  total_cents: Int,
  unused_setups: json.AsText<List<MadeSetup>>,
  owed_cents: Int,
  difference_cents: Int,
  created_at: Moment,
}

pub Version is Json
pub Version is Row

// ## Saving

// Which version of which job is being added, and where its lines come from.
pub data Heading {
  id: Int,
  version: Int,
  status: Status,
  estimate_id: Int,
  revision: Int,
  title: Text,
}

pub fn Version.next_heading(self) -> Heading {
  Heading {
    id: @id,
    version: @version + 1,
    status: @status,
    estimate_id: @estimate_id,
    revision: @revision,
    title: @title,
  }
}

// Locks a job's estimate, as an edit and an order do. Its revision, and the job's versions and
// marks, then stay as they are until the commit.
pub fn lock<W: sql.Ownership>(
  edit tx: Tx,
  reach: Reach,
  estimates: sql.Writable<access.Estimates, W>,
  id: Int,
) -> Estimate {
  claim if succeeds {
    any Tx.find_for_update<Estimate>(_, _, _) returned some(locked) { locked == result }
  }

  estimate_id = error.found(tx.one<Int>("select estimate_id from {reach.jobs()} where id = {id}"))
  row.required(tx.find_for_update<Estimate>(estimates, estimate_id))
}

data LineRow is Row { version: Int, number: Int, line: Line }

// Adds the job that an order makes, with its version 1, and returns its id.
pub fn add(edit tx: Tx, buyer: Buyer, estimate: Estimate, title: Str, lines: [Line]) -> Int {
  claim before add_version(_, _, heading, bill) {
    heading.version == 1
      and heading.estimate_id == estimate.id
      and heading.revision == estimate.revision
      and bill.lines == lines
      and billing.charges(bill, [])
      and bill.difference_cents == bill.owed_cents
  }

  id = row.required(
    tx.execute_one<Int>(
      "insert into {buyer.jobs_to_add().under_parent(estimate.id)} (id) values (default) returning id"
    )
  )
  heading = Heading {
    id,
    version: 1,
    status: :open,
    estimate_id: estimate.id,
    revision: estimate.revision,
    title,
  }

  add_version(edit tx, buyer.versions_to_add(), heading, billing.bill(lines, [], 0))
  id
}

// Adds a version with the same work as `latest`, which only pays for the setups that are still
// made.
pub fn add_refund(edit tx: Tx, writer: StaffWriter, latest: Version, made: [MadeSetup]) {
  claim if succeeds { add_version returned _ }
  claim add_version.calls.size <= 1

  // It doesn't reopen the job, move it to another revision or alter a line.
  claim before add_version(_, _, heading, bill) {
    heading.id == latest.id
      and heading.version == latest.version + 1
      and heading.status == latest.status
      and heading.revision == latest.revision
      and heading.title == latest.title
      and any find_lines(_, _, version) returned lines { version == latest and bill.lines == lines }
  }

  claim before add_version(_, _, _, bill) {
    billing.charges(bill, made) and latest.owed_cents + bill.difference_cents == bill.owed_cents
  }

  bill = billing.bill(find_lines(edit tx, writer.reach(), latest), made, latest.owed_cents)
  add_version(edit tx, writer.refunds_to_add(), latest.next_heading(), bill)
}

pub fn add_version(edit tx: Tx, tables: VersionTables, heading: Heading, bill: Bill) {
  tx.execute("""
    insert into {tables.versions().under_parent(heading.id)}
      (version, status, estimate_id, revision, title, total_cents, line_count, unused_setups,
        owed_cents, difference_cents)
    values ({heading.version}, {heading.status}, {heading.estimate_id}, {heading.revision},
      {heading.title}, {bill.total_cents}, {bill.lines.size},
      {json.AsText(copy bill.unused_setups)}, {bill.owed_cents}, {bill.difference_cents})
    """)

  rows = List.filled_by(bill.lines.size, at => LineRow {
    version: heading.version,
    number: at + 1,
    line: bill.lines[at],
  })

  _ = tx.insert_all(tables.lines().under_parent(heading.id), rows)
}

// ## Reading

fn latest_versions(reach: Reach, jobs: sql.Rows<access.Jobs>) -> sql.Rows<Version> {
  """
    select job.id, latest.* from {jobs} cross join lateral (
      select * from {reach.versions()} where job_id = job.id order by version desc limit 1) latest
    """
}

pub fn find_latest(edit tx: Tx, reach: Reach, id: Int) -> Version? {
  tx.one<Version>("""
    select job_id as id, * from {reach.versions()} where job_id = {id} order by version desc limit 1
    """)
}

pub fn find_version(edit tx: Tx, reach: Reach, id: Int, number: Int) -> Version? {
  tx.one<Version>(
    "select job_id as id, * from {reach.versions()} where job_id = {id} and version = {number}"
  )
}

fn line_rows(edit tx: Tx, reach: Reach, version: Version) -> List<LineRow> {
  tx.all<LineRow>("""
    select * from {reach.lines()} where job_id = {version.id} and version = {version.version}
    order by number
    """)
}

pub fn find_lines(edit tx: Tx, reach: Reach, version: Version) -> List<Line> {
  line_rows(edit tx, reach, version).map(each => each.line)
}

// They're sorted here, since a database's own order may ignore `-` and `_`.
pub fn find_marks(edit tx: Tx, reach: Reach, id: Int) -> Marks {
  started = tx.all<RecordKey>("select key from {reach.started_pieces()} where job_id = {id}")
  made = tx.all<MadeSetup>("select * from {reach.made_setups()} where job_id = {id}")
  Marks { started: started.sorted(), made: made.sorted_by(setup => setup.key[..]) }
}

// ## The version that a post is for

// `seen` is the number that the caller sent, and this is the job's latest version.
pub fn Version.refuse_if_stale(self, seen: Int) {
  if seen != @version { fail errors.stale_version(@version) }
}

// Returns a job's latest version, unless it's canceled or isn't the one that the caller saw.
pub fn open_version_seen(edit tx: Tx, reach: Reach, id: Int, seen: Int) -> Version {
  latest = error.found(find_latest(edit tx, reach, id))
  if latest.status == :canceled { fail errors.canceled() }
  latest.refuse_if_stale(seen)
  latest
}

// ## Showing

data Filter is http.Query { estimate_id: Int? = none }

fn list_jobs(user: MaybeStaff<Login>, filter: Filter, paging: owned.Wanted<100>) -> Page<Version> {
  reach = access.reach(user)
  var jobs = reach.jobs()
  if filter.estimate_id is some(id) { jobs = jobs.where("estimate_id = {id}") }
  db.page<Version>(latest_versions(reach, jobs), "id", paging.page())
}

pub data LineView { number: Int, line: format.Flat<Line> }
pub data VersionView { version: format.Flat<Version>, lines: List<LineView> }
pub VersionView is Json

pub fn with_lines(edit tx: Tx, reach: Reach, take version: Version) -> VersionView {
  rows = line_rows(edit tx, reach, version)
  lines = rows.map(each => LineView { number: each.number, line: format.Flat(each.line) })
  VersionView { version: format.Flat(version), lines }
}

data JobView is Json { latest: format.Flat<VersionView>, marks: format.Flat<Marks> }

fn show_job(user: MaybeStaff<Login>, edit tx: Tx, id: Int) -> JobView {
  reach = access.reach(user)
  latest = error.found(find_latest(edit tx, reach, id))
  JobView {
    latest: format.Flat(with_lines(edit tx, reach, latest)),
    marks: format.Flat(find_marks(edit tx, reach, id)),
  }
}

fn show_version(user: MaybeStaff<Login>, edit tx: Tx, id: Int, number: Int) -> VersionView {
  reach = access.reach(user)
  version = error.found(find_version(edit tx, reach, id, number))
  with_lines(edit tx, reach, version)
}
