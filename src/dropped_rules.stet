// Rules that are no longer in force. Each is still a step in database.stet, where a later step
// drops it. They have run, so they can't be edited or removed.
import server/db_rules

// `version_adds_up` replaced this.
pub const job_adds_up = db_rules.always(
  "job_adds_up",
  "job",
  """
    total_cents = (select coalesce(sum(cents), 0) from job_line where job_id = job.id)
    and line_count = (select count(*) from job_line where job_id = job.id)
    """,
)

// `order_has_its_decisions` replaced this.
pub const job_has_its_decisions = db_rules.always(
  "job_has_its_decisions",
  "job",
  """
    (select array_agg(source order by source) from decision where job_id = job.id) = (
      select (select array_agg(key order by key) from jsonb_array_elements_text(
        jsonb_path_query_array(revision.offer, '$.pieces[*].choices[*].alternatives[*].key')) key)
      from revision where estimate_id = job.estimate_id and number = job.revision)
    """,
)

// `order_has_what_was_chosen` replaced this.
pub const job_has_what_was_chosen = db_rules.always(
  "job_has_what_was_chosen",
  "job",
  """
    (select array_agg(source order by source) from job_line
      where job_id = job.id and kind = 'alternative')
    = (select array_agg(source order by source) from decision
      where job_id = job.id and outcome = 'chosen')
    """,
)

// This let nothing follow a cancellation. `difference_is_from_the_last` and
// `canceled_job_is_only_refunded` replaced it.
pub const version_follows_the_last = db_rules.on_insert(
  "version_follows_the_last",
  "job_version",
  """
    new.owed_cents - new.difference_cents = case when new.version = 1 then 0 else (
      select owed_cents from job_version
      where job_id = new.job_id and version = new.version - 1 and status = 'open') end
    """,
)

// These two went when marks could be taken back. `unused_setup_stays_made` is what remains of them.
pub const started_piece_is_kept =
  db_rules.on_delete("started_piece_is_kept", "started_piece", "false")

pub const made_setup_is_kept = db_rules.on_delete("made_setup_is_kept", "made_setup", "false")
