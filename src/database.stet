// The tables.
import server/db
import server/idempotency_sql

pub type Migrations {}

// At startup the server runs any of these that it hasn't run before. To change a table, add a step
// at the end, and never edit one that has run.
pub Migrations is db.Schema {
  steps = [
    // Another app has another id, so neither starts on the other's database.
    db.app_id("73ec64877033c9a2"),
    idempotency_sql.create_table,
    db.step(
      "create_clinic",
      """
        create table clinic (
          id bigserial primary key,
          name text not null unique,
          cold_space_cm3 bigint not null check (cold_space_cm3 >= 0))
        """,
    ),
    db.step(
      "create_account",
      """
        create table account (
          id bigserial primary key,
          name text not null,
          role text not null check (role in ('clinic', 'manager')),
          clinic_id bigint references clinic,
          token_hash bytea unique,
          check ((role = 'clinic') = (clinic_id is not null)));
        insert into account (name, role) values ('admin', 'manager')
        """,
    ),
    db.step(
      "create_vaccine",
      """
        create table vaccine (
          id bigserial primary key,
          name text not null unique,
          doses_per_vial bigint not null check (doses_per_vial > 0),
          vial_cm3 bigint not null check (vial_cm3 > 0),
          is_injected boolean not null,
          needs_mixing boolean not null)
        """,
    ),
  ]
}
