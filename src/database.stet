// The tables.
import server/db
import server/db_rules
import server/idempotency_sql

pub type Migrations {}

// At startup the server runs any of these that it hasn't run before. To change a table, add a step
// at the end, and never edit one that has run.
pub Migrations is db.Schema {
  steps = [
    // Another app has another id, so neither starts on the other's database.
    db.app_id("73ec64877033c9a2"),
    idempotency_sql.create_table,
    db.step(
      "create_clinic",
      """
        create table clinic (
          id bigserial primary key,
          name text not null unique,
          cold_space_cm3 bigint not null check (cold_space_cm3 >= 0))
        """,
    ),
    db.step(
      "create_account",
      """
        create table account (
          id bigserial primary key,
          name text not null,
          role text not null check (role in ('clinic', 'manager')),
          clinic_id bigint references clinic,
          token_hash bytea unique,
          check ((role = 'clinic') = (clinic_id is not null)));
        insert into account (name, role) values ('admin', 'manager')
        """,
    ),
    db.step(
      "create_vaccine",
      """
        create table vaccine (
          id bigserial primary key,
          name text not null unique,
          doses_per_vial bigint not null check (doses_per_vial > 0),
          vial_cm3 bigint not null check (vial_cm3 > 0),
          is_injected boolean not null,
          needs_mixing boolean not null)
        """,
    ),
    // A row with no clinic is the depot's.
    db.step(
      "create_stock",
      """
        create domain item_count as bigint not null check (value >= 0);
        create table stock (
          id bigserial primary key,
          clinic_id bigint references clinic,
          vaccine_id bigint not null references vaccine,
          vials item_count, syringes item_count, diluents item_count, mixing_syringes item_count,
          unique (clinic_id, vaccine_id));
        create unique index depot_stock on stock (vaccine_id) where clinic_id is null;
        create table entry (
          id bigserial primary key,
          clinic_id bigint references clinic,
          vaccine_id bigint not null references vaccine,
          kind text not null check (kind in ('received', 'lost')),
          vials item_count, syringes item_count, diluents item_count, mixing_syringes item_count,
          created_at timestamptz not null default now());
        create index entry_by_store on entry (clinic_id, created_at)
        """,
    ),
    db.step(
      "create_plan_and_report",
      """
        create table plan (
          clinic_id bigint not null references clinic,
          vaccine_id bigint not null references vaccine,
          day date not null,
          planned_doses bigint not null check (planned_doses > 0),
          primary key (clinic_id, vaccine_id, day));
        create index plan_by_vaccine on plan (vaccine_id, day);
        create table report (
          clinic_id bigint not null references clinic,
          vaccine_id bigint not null references vaccine,
          day date not null,
          vials_opened item_count,
          doses_given item_count,
          ran_out boolean not null,
          primary key (clinic_id, vaccine_id, day));
        create index report_by_vaccine on report (vaccine_id, day)
        """,
    ),
    // An allocation's goods are what it left at the depot. Its shares are a record of what was
    // decided, and never change.
    db.step(
      "create_allocation",
      """
        create table allocation (
          id bigserial primary key,
          vaccine_id bigint not null references vaccine,
          day date not null,
          cover_days bigint not null,
          vials item_count, syringes item_count, diluents item_count, mixing_syringes item_count);
        create table share (
          allocation_id bigint not null references allocation,
          clinic_id bigint not null references clinic,
          clinic_name text not null,
          planned_sessions item_count, planned_doses item_count, turnout_percent item_count,
          expected_doses item_count, doses_left_in_vials item_count, extra_loss_percent item_count,
          vials_needed item_count, free_cm3 item_count, usable_before item_count, usable_after item_count,
          vials item_count, syringes item_count, diluents item_count, mixing_syringes item_count,
          limited_by text[] not null,
          primary key (allocation_id, clinic_id));
        create table delivery (
          id bigserial primary key,
          allocation_id bigint not null references allocation,
          clinic_id bigint not null references clinic,
          vaccine_id bigint not null references vaccine,
          vials item_count, syringes item_count, diluents item_count, mixing_syringes item_count,
          status text not null default 'on_the_way'
            check (status in ('on_the_way', 'received', 'canceled')),
          unique (allocation_id, clinic_id));
        create index delivery_by_clinic on delivery (clinic_id, id);
        create index delivery_on_the_way on delivery (clinic_id) where status = 'on_the_way'
        """,
    ),
    db.step(
      "add_entry_delivery",
      """
        alter table entry add delivery_id bigint unique references delivery
        """,
    ),
    // The division is proved, but the statements that feed it aren't. So these check each delivery
    // against the books themselves. They're only about new deliveries, since a clinic has to be
    // able to report what has happened to it since.
    db_rules.on_insert(
      "delivery_fits",
      "delivery",
      """
        new.vials = 0 or (select cold_space_cm3 from clinic where id = new.clinic_id) >= (
          (select coalesce(sum(stock.vials * vaccine.vial_cm3), 0)
            from stock join vaccine on vaccine.id = stock.vaccine_id
            where stock.clinic_id = new.clinic_id)
          + (select sum(delivery.vials * vaccine.vial_cm3)
            from delivery join vaccine on vaccine.id = delivery.vaccine_id
            where delivery.clinic_id = new.clinic_id and delivery.status = 'on_the_way'))
        """,
    ),
    db_rules.on_insert(
      "delivery_has_supplies",
      "delivery",
      """
        new.vials = 0 or (
          select
            (not vaccine.is_injected or sum(held.syringes) >= sum(held.vials) * vaccine.doses_per_vial)
            and (not vaccine.needs_mixing
              or least(sum(held.diluents), sum(held.mixing_syringes)) >= sum(held.vials))
          from vaccine, (
            select vials, syringes, diluents, mixing_syringes from stock
            where clinic_id = new.clinic_id and vaccine_id = new.vaccine_id
            union all
            select vials, syringes, diluents, mixing_syringes from delivery
            where clinic_id = new.clinic_id and vaccine_id = new.vaccine_id
              and status = 'on_the_way') as held
          where vaccine.id = new.vaccine_id
          group by vaccine.id)
        """,
    ),
    // A later step drops this column.
    db.step(
      "add_report_is_inferred",
      """
        alter table report add ran_out_is_inferred boolean not null default false
        """,
    ).ignorable(),
    // A store's discrepancy is what its entries, reports and deliveries add up to, less its stock.
    // Triggers keep it, without the server's help, and the rule below has it be 0 at each commit. A
    // rule that added up the records itself would slow down as they grew, and would make every
    // clinic's receipts wait for the depot's books. The depot's store_id is 0.
    db.step(
      "create_discrepancy",
      """
        create table discrepancy (
          store_id bigint, vaccine_id bigint,
          vials bigint not null, syringes bigint not null,
          diluents bigint not null, mixing_syringes bigint not null,
          primary key (store_id, vaccine_id));

        create function effect(it stock) returns setof discrepancy language sql stable as $$
          select coalesce(it.clinic_id, 0), it.vaccine_id,
            -it.vials, -it.syringes, -it.diluents, -it.mixing_syringes $$;
        create function effect(it entry) returns setof discrepancy language sql stable as $$
          select coalesce(it.clinic_id, 0), it.vaccine_id,
            sign * it.vials, sign * it.syringes, sign * it.diluents, sign * it.mixing_syringes
          from (select case it.kind when 'received' then 1 when 'lost' then -1 end) as kind (sign) $$;
        create function effect(it report) returns setof discrepancy language sql stable as $$
          select it.clinic_id, it.vaccine_id, -it.vials_opened, -it.doses_given * is_injected::int,
            -it.vials_opened * needs_mixing::int, -it.vials_opened * needs_mixing::int
          from vaccine where id = it.vaccine_id $$;
        create function effect(it delivery) returns setof discrepancy language sql stable as $$
          select 0::bigint, it.vaccine_id, -it.vials, -it.syringes, -it.diluents, -it.mixing_syringes
          where it.status <> 'canceled' $$;

        create function track_discrepancy() returns trigger language plpgsql as $$
        begin
          insert into discrepancy
          select * from (
            select store_id, vaccine_id, sum(sign * vials) as vials, sum(sign * syringes) as syringes,
              sum(sign * diluents) as diluents, sum(sign * mixing_syringes) as mixing_syringes
            from (
              select 1 as sign, * from effect(new) where tg_op <> 'DELETE'
              union all
              select -1, * from effect(old) where tg_op <> 'INSERT') as effects
            group by store_id, vaccine_id) as net
          where (vials, syringes, diluents, mixing_syringes) <> (0, 0, 0, 0)
          on conflict (store_id, vaccine_id) do update
          set vials = discrepancy.vials + excluded.vials,
            syringes = discrepancy.syringes + excluded.syringes,
            diluents = discrepancy.diluents + excluded.diluents,
            mixing_syringes = discrepancy.mixing_syringes + excluded.mixing_syringes;
          return null;
        end $$;

        create trigger track_discrepancy after insert or update or delete on delivery
          for each row execute function track_discrepancy();
        create trigger track_discrepancy after insert or update or delete on stock
          for each row execute function track_discrepancy();
        create trigger track_discrepancy after insert or update or delete on entry
          for each row execute function track_discrepancy();
        create trigger track_discrepancy after insert or update or delete on report
          for each row execute function track_discrepancy();

        insert into discrepancy
        select store_id, vaccine_id, sum(vials), sum(syringes), sum(diluents), sum(mixing_syringes)
        from (
          select effect.* from stock, effect(stock)
          union all select effect.* from entry, effect(entry)
          union all select effect.* from report, effect(report)
          union all select effect.* from delivery, effect(delivery)) as effects
        group by store_id, vaccine_id
        """,
    ).ignorable(),
    db_rules.always(
      "stock_adds_up",
      "discrepancy",
      "vials = 0 and syringes = 0 and diluents = 0 and mixing_syringes = 0",
    ),
    // These two tie what leaves the depot's books to what enters a clinic's.
    db_rules.on_update("delivery_ends_once", "delivery", "old.status = 'on_the_way'"),
    db_rules.always(
      "delivery_matches_receipt",
      "delivery",
      """
        case when delivery.status = 'received' then exists (
          select 1 from entry
          where entry.delivery_id = delivery.id and entry.kind = 'received'
            and entry.clinic_id = delivery.clinic_id and entry.vaccine_id = delivery.vaccine_id
            and entry.vials <= delivery.vials and entry.syringes <= delivery.syringes
            and entry.diluents <= delivery.diluents
            and entry.mixing_syringes <= delivery.mixing_syringes)
        else not exists (select 1 from entry where entry.delivery_id = delivery.id) end
        """,
    ),
    // If vials were sent after a delivery, canceling it can't take away a supply that they lack.
    db_rules.on_update(
      "cancel_leaves_supplies",
      "delivery",
      """
        new.status <> 'canceled'
        or not exists (
          select 1 from delivery
          where clinic_id = new.clinic_id and vaccine_id = new.vaccine_id
            and id > new.id and vials > 0 and status <> 'canceled')
        or (
          select
            (not vaccine.is_injected or new.syringes <= new.vials * vaccine.doses_per_vial
              or sum(held.syringes) >= sum(held.vials) * vaccine.doses_per_vial)
            and (not vaccine.needs_mixing or new.diluents <= new.vials
              or sum(held.diluents) >= sum(held.vials))
            and (not vaccine.needs_mixing or new.mixing_syringes <= new.vials
              or sum(held.mixing_syringes) >= sum(held.vials))
          from vaccine, (
            select vials, syringes, diluents, mixing_syringes from stock
            where clinic_id = new.clinic_id and vaccine_id = new.vaccine_id
            union all
            select vials, syringes, diluents, mixing_syringes from delivery
            where clinic_id = new.clinic_id and vaccine_id = new.vaccine_id
              and status = 'on_the_way') as held
          where vaccine.id = new.vaccine_id
          group by vaccine.id)
        """,
    ),
    // The admin's token is a setting. If it had a stored one too, no route could end that.
    db.step(
      "admin_has_no_stored_token",
      """
        update account set token_hash = null where id = 1;
        alter table account add constraint admin_has_no_stored_token
          check (id <> 1 or token_hash is null)
        """,
    ).ignorable(),
    // Each report keeps the `ran_out` that it has. An older build needs this column to save one.
    db.step("drop_report_is_inferred", "alter table report drop ran_out_is_inferred")
      .block_rollback(),
    // An older build would ignore open vials, and so could overfill a refrigerator.
    db.step(
      "add_vaccine_keeps_open_days",
      """
        alter table vaccine
          add keeps_open_days bigint not null default 0 check (keeps_open_days between 0 and 28),
          add constraint mixed_is_not_kept check (keeps_open_days = 0 or not needs_mixing)
        """,
    ).block_rollback(),
    db.step("add_report_doses_kept", "alter table report add doses_kept item_count default 0")
      .block_rollback(),
    // What a clinic's latest report kept. It's only counted until open_use_by.
    db.step(
      "add_stock_open_vial",
      """
        alter table stock
          add open_doses item_count default 0,
          add open_use_by date,
          add constraint open_vial_has_date check ((open_doses > 0) = (open_use_by is not null))
        """,
    ).block_rollback(),
    // This replaces delivery_fits. It goes by the allocation's day, since the database's clock may
    // be on the other side of midnight.
    db_rules.on_insert(
      "delivery_fits_with_open_vials",
      "delivery",
      """
        new.vials = 0 or (select cold_space_cm3 from clinic where id = new.clinic_id) >= (
          (select coalesce(sum(vaccine.vial_cm3
              * (stock.vials + case when stock.open_use_by >= allocation.day then 1 else 0 end)), 0)
            from stock join vaccine on vaccine.id = stock.vaccine_id, allocation
            where stock.clinic_id = new.clinic_id and allocation.id = new.allocation_id)
          + (select sum(delivery.vials * vaccine.vial_cm3)
            from delivery join vaccine on vaccine.id = delivery.vaccine_id
            where delivery.clinic_id = new.clinic_id and delivery.status = 'on_the_way'))
        """,
    ),
    db_rules.drop("delivery_fits"),
    db.step(
      "add_share_open_doses_used",
      "alter table share add open_doses_used item_count default 0",
    ).block_rollback(),
    // These add an open vial's syringes to delivery_has_supplies and cancel_leaves_supplies.
    db_rules.on_insert(
      "delivery_has_open_syringes",
      "delivery",
      """
        new.vials = 0 or not exists (
          select 1 from stock join vaccine on vaccine.id = stock.vaccine_id
          where stock.clinic_id = new.clinic_id and stock.vaccine_id = new.vaccine_id
            and vaccine.is_injected
            and stock.open_use_by >= (select day from allocation where id = new.allocation_id)
            and stock.open_doses > stock.syringes - stock.vials * vaccine.doses_per_vial + (
              select coalesce(sum(syringes - vials * vaccine.doses_per_vial), 0) from delivery
              where clinic_id = new.clinic_id and vaccine_id = new.vaccine_id
                and status = 'on_the_way'))
        """,
    ),
    // It stops counting a vial an hour before its last day ends in Rwanda, so that it doesn't
    // overrule a server whose clock has just passed midnight.
    db_rules.on_update(
      "cancel_leaves_open_syringes",
      "delivery",
      """
        new.status <> 'canceled'
        or not exists (
          select 1 from delivery
          where clinic_id = new.clinic_id and vaccine_id = new.vaccine_id
            and id > new.id and vials > 0 and status <> 'canceled')
        or not exists (
          select 1 from stock join vaccine on vaccine.id = stock.vaccine_id
          where stock.clinic_id = new.clinic_id and stock.vaccine_id = new.vaccine_id
            and vaccine.is_injected and new.syringes > new.vials * vaccine.doses_per_vial
            and stock.open_use_by >= ((now() + interval '3 hours') at time zone 'UTC')::date
            and stock.open_doses > stock.syringes - stock.vials * vaccine.doses_per_vial + (
              select coalesce(sum(syringes - vials * vaccine.doses_per_vial), 0) from delivery
              where clinic_id = new.clinic_id and vaccine_id = new.vaccine_id
                and status = 'on_the_way'))
        """,
    ),
    db.step(
      "add_share_open_syringes_missing",
      "alter table share add open_syringes_missing item_count default 0",
    ).block_rollback(),
    // The last day of the vial that a report opened and kept. It can't be worked out from the
    // vaccine's keeps_open_days once that has changed.
    db.step(
      "add_report_use_by",
      """
        alter table report add use_by date;
        update report
        set use_by = day + (select keeps_open_days::int from vaccine where id = vaccine_id)
        where vials_opened > 0 and doses_kept > 0;
        alter table report add constraint kept_vial_has_date
          check ((vials_opened > 0 and doses_kept > 0) = (use_by is not null))
        """,
    ).block_rollback(),
    // It's null in the shares that are already saved. An older build would show a new share without
    // its count, and could say that its need is met.
    db.step(
      "add_share_unreported_sessions",
      "alter table share add unreported_sessions bigint check (unreported_sessions >= 0)",
    ).block_rollback(),
    db.step(
      "add_share_overdue_deliveries",
      "alter table share add overdue_deliveries bigint check (overdue_deliveries >= 0)",
    ).block_rollback(),
  ]
}
