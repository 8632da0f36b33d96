// The tables, and the rules that the database keeps. Each rule that's written out here is in force.
// Those that a later step drops are in dropped_rules.stet.
import server/db
import server/db_rules
import server/idempotency_sql
import ./dropped_rules

pub type Migrations {}

// At startup the server runs any of these that it hasn't run before. To change a table, add a list
// of steps at the end, and never edit a step that has run. Tests stop between the lists, to start
// from an older build's database.
pub Migrations is db.Schema {
  steps =
    account_steps + estimate_and_job_steps + version_and_mark_steps + unmark_steps + refund_steps
}

pub const account_steps: List<db.Step> = [
  // Another app has another id, so neither starts on the other's database.
  db.app_id("c299fb9db7ea4891"),
  idempotency_sql.create_table,
  db.step(
    "create_account",
    """
      create table account (
        id bigserial primary key,
        name text not null,
        role text not null check (role in ('customer', 'estimator', 'manager')),
        token_hash bytea unique);
      insert into account (name, role) values ('admin', 'manager')
      """,
  ),
]

pub const estimate_and_job_steps: List<db.Step> = [
  db.step(
    "create_estimate",
    """
      create table estimate (
        id bigserial primary key,
        customer_id bigint not null references account,
        revision bigint not null);
      create index estimate_by_customer on estimate (customer_id, id);
      create table revision (
        estimate_id bigint not null references estimate,
        number bigint not null,
        title text not null,
        author_id bigint not null references account,
        created_at timestamptz not null default now(),
        offer jsonb not null,
        primary key (estimate_id, number))
      """,
  ),
  db_rules.on_update("revision_is_final", "revision", "false"),
  db_rules.on_delete("revision_is_kept", "revision", "false"),
  db.step(
    "create_job",
    """
      create table job (
        id bigserial primary key,
        estimate_id bigint not null references estimate,
        revision bigint not null,
        title text not null,
        total_cents bigint not null,
        line_count bigint not null,
        created_at timestamptz not null default now(),
        constraint one_job_per_estimate unique (estimate_id),
        foreign key (estimate_id, revision) references revision);
      create table job_line (
        job_id bigint not null references job,
        number bigint not null,
        piece text not null,
        kind text not null,
        source text not null,
        name text not null,
        quantity bigint not null,
        cents bigint not null check (cents >= 0),
        requires text[] not null,
        needed_by text[] not null,
        primary key (job_id, number),
        constraint copied_once unique (job_id, source, piece))
      """,
  ),
  db_rules.on_update("job_is_final", "job", "false"),
  db_rules.on_delete("job_is_kept", "job", "false"),
  db_rules.on_update("job_line_is_final", "job_line", "false"),
  db_rules.on_delete("job_line_is_kept", "job_line", "false"),
  dropped_rules.job_adds_up,
  db.step(
    "create_decision",
    """
      create table decision (
        job_id bigint not null references job,
        source text not null,
        kind text not null,
        name text not null,
        name_key text not null,
        outcome text not null,
        primary key (job_id, source))
      """,
  ),
  db_rules.on_update("decision_is_final", "decision", "false"),
  db_rules.on_delete("decision_is_kept", "decision", "false"),
  dropped_rules.job_has_its_decisions,
  dropped_rules.job_has_what_was_chosen,

  // An estimate's customer says who may see its job. Deleting the row would let another take its
  // id.
  db_rules.on_update(
    "estimate_keeps_its_customer",
    "estimate",
    "new.id = old.id and new.customer_id = old.customer_id",
  ),
  db_rules.on_delete("estimate_is_kept", "estimate", "false"),

  // The admin's only token is ADMIN_TOKEN, so changing that ends all access to the account.
  db.step(
    "admin_has_no_stored_token",
    """
      update account set token_hash = null where id = 1;
      alter table account
        add constraint admin_has_no_stored_token check (id <> 1 or token_hash is null)
      """,
  ).ignorable(),
]

pub const version_and_mark_steps: List<db.Step> = [
  // What a job had becomes its version 1. An older build would show canceled work as if it stood,
  // so it mustn't start again.
  db.step(
    "create_job_version",
    """
      alter table job add unique (id, estimate_id);
      create table job_version (
        job_id bigint not null,
        version bigint not null,
        status text not null check (status in ('open', 'canceled')),
        estimate_id bigint not null,
        revision bigint not null,
        title text not null,
        total_cents bigint not null,
        line_count bigint not null check ((line_count = 0) = (status = 'canceled')),
        unused_setups jsonb not null,
        owed_cents bigint not null,
        difference_cents bigint not null,
        created_at timestamptz not null default now(),
        primary key (job_id, version),
        foreign key (job_id, estimate_id) references job (id, estimate_id),
        foreign key (estimate_id, revision) references revision);
      insert into job_version
        select id, 1, 'open', estimate_id, revision, title, total_cents, line_count, '[]',
          total_cents, total_cents, created_at
        from job;
      alter table job_line add column version bigint not null default 1;
      alter table job_line
        alter column version drop default,
        drop constraint job_line_job_id_fkey,
        drop constraint job_line_pkey,
        drop constraint copied_once,
        add foreign key (job_id, version) references job_version,
        add primary key (job_id, version, number),
        add constraint copied_once unique (job_id, version, source, piece)
      """,
  ).block_rollback(),
  db_rules.on_update("version_is_final", "job_version", "false"),
  db_rules.on_delete("version_is_kept", "job_version", "false"),

  // The count stops a line from being added later, even one that costs nothing.
  db_rules.always(
    "version_adds_up",
    "job_version",
    """
      (total_cents, line_count) = (
        select coalesce(sum(cents), 0), count(*) from job_line
        where job_id = job_version.job_id and version = job_version.version)
      and owed_cents = total_cents + (
        select coalesce(sum((setup ->> 'cents')::bigint), 0)
        from jsonb_array_elements(job_version.unused_setups) setup)
      """,
  ),
  dropped_rules.version_follows_the_last,

  // There's a decision for each alternative that version 1's revision offered, so none can be added
  // later.
  db_rules.always(
    "order_has_its_decisions",
    "job",
    """
      (select array_agg(source order by source) from decision where job_id = job.id) = (
        select (select array_agg(key order by key) from jsonb_array_elements_text(
          jsonb_path_query_array(revision.offer, '$.pieces[*].choices[*].alternatives[*].key')) key)
        from revision where estimate_id = job.estimate_id and number = (
          select revision from job_version where job_id = job.id and version = 1))
      """,
  ),

  // The report and version 1 agree on what the customer chose.
  db_rules.always(
    "order_has_what_was_chosen",
    "job",
    """
      (select array_agg(source order by source) from job_line
        where job_id = job.id and version = 1 and kind = 'alternative')
      = (select array_agg(source order by source) from decision
        where job_id = job.id and outcome = 'chosen')
      """,
  ),
  db_rules.drop("job_adds_up"),
  db_rules.drop("job_has_its_decisions"),
  db_rules.drop("job_has_what_was_chosen"),

  // An older build that's still running now fails to show a job, rather than mix its versions.
  db.step(
    "drop_what_versions_have",
    """
      alter table job
        drop column revision, drop column title, drop column total_cents, drop column line_count,
        drop column created_at
      """,
  ),
  db.step(
    "create_marks",
    """
      create table started_piece (
        job_id bigint not null references job,
        key text not null,
        primary key (job_id, key));
      create table made_setup (
        job_id bigint not null references job,
        key text not null,
        name text not null,
        cents bigint not null check (cents >= 0),
        primary key (job_id, key))
      """,
  ),
  db_rules.on_update("started_piece_is_final", "started_piece", "false"),
  dropped_rules.started_piece_is_kept,
  db_rules.on_update("made_setup_is_final", "made_setup", "false"),
  dropped_rules.made_setup_is_kept,

  // A version's unused setups are just the made ones that it has no portion of.
  db_rules.on_insert(
    "version_pays_for_what_was_made",
    "job_version",
    """
      new.unused_setups = (
        select coalesce(jsonb_agg(
          jsonb_build_object('key', key, 'name', name, 'cents', cents) order by key collate "C"), '[]')
        from made_setup where job_id = new.job_id and key not in (
          select source from job_line
          where job_id = new.job_id and version = new.version and kind = 'setup'))
      """,
  ),

  // A version has each line at most once, so one that's in both versions is counted twice.
  db_rules.on_insert(
    "version_keeps_what_was_started",
    "job_version",
    """
      not exists (
        select 1 from job_line
        where job_id = new.job_id and version in (new.version - 1, new.version) and kind <> 'setup'
          and piece in (select key from started_piece where job_id = new.job_id)
        group by piece, source, name, quantity, cents having count(*) <> 2)
      """,
  ),
]

pub const unmark_steps: List<db.Step> = [
  // If what the job owes depends on a mark, that only goes along with a refund.
  db_rules.on_delete(
    "unused_setup_stays_made",
    "made_setup",
    """
      old.cents = 0 or not (
        select unused_setups from job_version where job_id = old.job_id order by version desc limit 1
      ) @> jsonb_build_array(jsonb_build_object('key', old.key))
      """,
  ).ignorable(),
  db_rules.drop("started_piece_is_kept").ignorable(),
  db_rules.drop("made_setup_is_kept").ignorable(),
]

pub const refund_steps: List<db.Step> = [
  // A job's differences add up to what it owes.
  db_rules.on_insert(
    "difference_is_from_the_last",
    "job_version",
    """
      new.owed_cents - new.difference_cents = case when new.version = 1 then 0 else (
        select owed_cents from job_version
        where job_id = new.job_id and version = new.version - 1) end
      """,
  ).ignorable(),

  // Only a refund follows a cancellation.
  db_rules.on_insert(
    "canceled_job_is_only_refunded",
    "job_version",
    """
      not exists (
        select 1 from job_version
        where job_id = new.job_id and version = new.version - 1 and status = 'canceled'
          and not (new.status = status and new.revision = revision and new.title = title
            and new.difference_cents < 0))
      """,
  ).ignorable(),
  db_rules.drop("version_follows_the_last").ignorable(),
]
