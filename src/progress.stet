// Staff mark a job's progress, and unmark it to take back a mistake. A mark belongs to the job and
// not to a version, but an unmark refunds whatever was being charged because of it.
import error
import json { Json }
import sql { Row }
import server/db { Tx }
import server/http { Staff }
import server/verbs { Verbs }
import ./access { Login, StaffWriter }
import ./errors
import ./jobs
import ./marks { Marks }
import ./offer { RecordKey }
import ./retries

pub fn add_routes(edit router: http.Router<Login>) {
  router.with(http.Options { max_body: 256 << 10, cpu: 2s }, group => {
    group.change_then(
      "POST /jobs/:id/progress",
      (staff: Staff<Login>, edit tx: Tx, id: Int, body: MarkKeys) => {
        retries.keep_marks(staff, edit tx, id, body, mark)
      },
      retries.show_marks,
    )
    group.change_then(
      "POST /jobs/:id/unmark",
      (staff: Staff<Login>, edit tx: Tx, id: Int, body: MarkKeys) => {
        retries.keep_marks(staff, edit tx, id, body, unmark)
      },
      retries.show_marks,
    )
  })
}

// The body of a mark or an unmark. `version` is the one that the caller saw.
data MarkKeys is Json { version: Int, started: List<RecordKey> = [], made: List<RecordKey> = [] }
data StartedPiece is Row { key: RecordKey }

fn mark(writer: StaffWriter, edit tx: Tx, id: Int, keys: MarkKeys) -> Marks {
  // Marks take the lock that a change does, and are for the open version that the caller saw.
  claim before jobs.find_latest(_, _, job_id) { job_id == id and jobs.lock(id: id) returned _ }
  claim before Tx.insert_all(_, _, _, _) {
    any jobs.find_latest(_, _, _) returned some(seen) {
      seen.status == :open and seen.version == keys.version
    }
  }

  reach = writer.reach()
  _ = jobs.lock(edit tx, reach, writer.estimates_to_edit(), id)
  latest = jobs.open_version_seen(edit tx, reach, id, keys.version)
  lines = jobs.find_lines(edit tx, reach, latest)
  marked = jobs.find_marks(edit tx, reach, id)
  new = marked.new_among(lines, keys.started, keys.made) catch invalid {
    fail errors.invalid_mark(invalid.problems)
  }

  pieces = new.started.map(key => StartedPiece { key })
  _ = tx.insert_all(writer.started_pieces_to_mark().under_parent(id), pieces)
  _ = tx.insert_all(writer.made_setups_to_mark().under_parent(id), new.made)
  jobs.find_marks(edit tx, reach, id)
}

fn unmark(writer: StaffWriter, edit tx: Tx, id: Int, keys: MarkKeys) -> Marks {
  // The job and its marks are read once it's locked.
  claim before jobs.find_latest(_, _, job_id) { job_id == id and jobs.lock(id: id) returned _ }
  claim before jobs.find_marks(_, _, job_id) { job_id == id and jobs.lock(id: id) returned _ }

  // All of the marks that were named go, from this job, and no others.
  claim if succeeds { save_unmark returned _ }
  claim before save_unmark(_, _, job_id, started, made) {
    job_id == id and started == keys.started and made == keys.made
  }

  // They've all passed the check, for the version that the caller saw.
  claim before save_unmark(_, _, _, started, made) {
    (any jobs.find_latest(_, _, _) returned some(seen) { seen.version == keys.version })
      and any jobs.find_marks(_, _, _) returned found {
        Marks.check_unmark(found, started, made) returned _
      }
  }

  // There's one refund if the customer was paying for any of those setups as unused, and otherwise
  // none. It follows the latest version, and goes by the marks that remain.
  claim if succeeds {
    any jobs.find_latest(_, _, _) returned some(seen) {
      jobs.add_refund.calls.size == Int(any setup in seen.unused_setups.value {
        setup.cents != 0 and keys.made.has(setup.key)
      })
    }
  }

  claim before jobs.add_refund(_, _, refunded, made) {
    jobs.find_latest(id: id) returned some(refunded)
      and save_unmark returned _
      and after save_unmark(_, _, _, _, _) returned _ {
        any jobs.find_marks(_, _, _) returned left { left.made == made }
      }
  }

  reach = writer.reach()
  _ = jobs.lock(edit tx, reach, writer.estimates_to_edit(), id)
  latest = error.found(jobs.find_latest(edit tx, reach, id))  // It may be canceled.
  latest.refuse_if_stale(keys.version)
  marked = jobs.find_marks(edit tx, reach, id)
  marked.check_unmark(keys.started, keys.made) catch invalid {
    fail errors.invalid_unmark(invalid.problems)
  }

  save_unmark(edit tx, writer, id, keys.started, keys.made)
  remaining = jobs.find_marks(edit tx, reach, id)
  named = Set.of(keys.made)
  if latest.unused_setups.value.any(setup => setup.cents != 0 and named.has(setup.key)) {
    jobs.add_refund(edit tx, writer, latest, remaining.made)
  }

  remaining
}

fn save_unmark(edit tx: Tx, writer: StaffWriter, id: Int, started: [RecordKey], made: [RecordKey]) {
  tx.execute(
    "delete from {writer.started_pieces_to_unmark()} where job_id = {id} and key = any({started})"
  )
  tx.execute(
    "delete from {writer.made_setups_to_unmark()} where job_id = {id} and key = any({made})"
  )
}
