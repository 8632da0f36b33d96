// The tables, and the rules that the database keeps.
import server/db
import server/db_rules
import server/idempotency_sql

pub type Migrations {}

// At startup the server runs any of these that it hasn't run before. To change a table, add a step
// at the end, and never edit one that has run.
pub Migrations is db.Schema {
  steps = [
    // Another app has another id, so neither starts on the other's database.
    db.app_id("c299fb9db7ea4891"),
    idempotency_sql.create_table,
    db.step(
      "create_account",
      """
        create table account (
          id bigserial primary key,
          name text not null,
          role text not null check (role in ('customer', 'estimator', 'manager')),
          token_hash bytea unique);
        insert into account (name, role) values ('admin', 'manager')
        """,
    ),
    db.step(
      "create_estimate",
      """
        create table estimate (
          id bigserial primary key,
          customer_id bigint not null references account,
          revision bigint not null);
        create index estimate_by_customer on estimate (customer_id, id);
        create table revision (
          estimate_id bigint not null references estimate,
          number bigint not null,
          title text not null,
          author_id bigint not null references account,
          created_at timestamptz not null default now(),
          offer jsonb not null,
          primary key (estimate_id, number))
        """,
    ),
    db_rules.on_update("revision_is_final", "revision", "false"),
    db_rules.on_delete("revision_is_kept", "revision", "false"),
    db.step(
      "create_job",
      """
        create table job (
          id bigserial primary key,
          estimate_id bigint not null references estimate,
          revision bigint not null,
          title text not null,
          total_cents bigint not null,
          line_count bigint not null,
          created_at timestamptz not null default now(),
          constraint one_job_per_estimate unique (estimate_id),
          foreign key (estimate_id, revision) references revision);
        create table job_line (
          job_id bigint not null references job,
          number bigint not null,
          piece text not null,
          kind text not null,
          source text not null,
          name text not null,
          quantity bigint not null,
          cents bigint not null check (cents >= 0),
          requires text[] not null,
          needed_by text[] not null,
          primary key (job_id, number),
          constraint copied_once unique (job_id, source, piece))
        """,
    ),
    db_rules.on_update("job_is_final", "job", "false"),
    db_rules.on_delete("job_is_kept", "job", "false"),
    db_rules.on_update("job_line_is_final", "job_line", "false"),
    db_rules.on_delete("job_line_is_kept", "job_line", "false"),

    // The count stops a line from being added later, even one that costs nothing.
    db_rules.always(
      "job_adds_up",
      "job",
      """
        total_cents = (select coalesce(sum(cents), 0) from job_line where job_id = job.id)
        and line_count = (select count(*) from job_line where job_id = job.id)
        """,
    ),
    db.step(
      "create_decision",
      """
        create table decision (
          job_id bigint not null references job,
          source text not null,
          kind text not null,
          name text not null,
          name_key text not null,
          outcome text not null,
          primary key (job_id, source))
        """,
    ),
    db_rules.on_update("decision_is_final", "decision", "false"),
    db_rules.on_delete("decision_is_kept", "decision", "false"),

    // There's one for each alternative that was on offer, so none can be added later.
    db_rules.always(
      "job_has_its_decisions",
      "job",
      """
        (select array_agg(source order by source) from decision where job_id = job.id) = (
          select (select array_agg(key order by key) from jsonb_array_elements_text(
            jsonb_path_query_array(revision.offer, '$.pieces[*].choices[*].alternatives[*].key')) key)
          from revision where estimate_id = job.estimate_id and number = job.revision)
        """,
    ),

    // The report and the job agree on what the customer chose.
    db_rules.always(
      "job_has_what_was_chosen",
      "job",
      """
        (select array_agg(source order by source) from job_line
          where job_id = job.id and kind = 'alternative')
        = (select array_agg(source order by source) from decision
          where job_id = job.id and outcome = 'chosen')
        """,
    ),

    // An estimate's customer says who may see its job. Deleting the row would let another take its
    // id.
    db_rules.on_update(
      "estimate_keeps_its_customer",
      "estimate",
      "new.id = old.id and new.customer_id = old.customer_id",
    ),
    db_rules.on_delete("estimate_is_kept", "estimate", "false"),

    // The admin's only token is ADMIN_TOKEN, so changing that ends all access to the account.
    db.step(
      "admin_has_no_stored_token",
      """
        update account set token_hash = null where id = 1;
        alter table account
          add constraint admin_has_no_stored_token check (id <> 1 or token_hash is null)
        """,
    ).ignorable(),
  ]
}
