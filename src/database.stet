// The tables, and the rules that the database keeps.
import server/db
import server/db_rules
import server/idempotency_sql

pub type Migrations {}

// At startup the server runs any of these that it hasn't run before. To change a table, add a step
// at the end, and never edit one that has run.
pub Migrations is db.Schema {
  steps = [
    // Another app has another id, so neither starts on the other's database.
    db.app_id("c299fb9db7ea4891"),
    idempotency_sql.create_table,
    db.step(
      "create_account",
      """
        create table account (
          id bigserial primary key,
          name text not null,
          role text not null check (role in ('customer', 'estimator', 'manager')),
          token_hash bytea unique);
        insert into account (name, role) values ('admin', 'manager')
        """,
    ),
    db.step(
      "create_estimate",
      """
        create table estimate (
          id bigserial primary key,
          customer_id bigint not null references account,
          revision bigint not null);
        create index estimate_by_customer on estimate (customer_id, id);
        create table revision (
          estimate_id bigint not null references estimate,
          number bigint not null,
          title text not null,
          author_id bigint not null references account,
          created_at timestamptz not null default now(),
          offer jsonb not null,
          primary key (estimate_id, number))
        """,
    ),
    db_rules.on_update("revision_is_final", "revision", "false"),
    db_rules.on_delete("revision_is_kept", "revision", "false"),
  ]
}
