// The tables, and the rules that the database keeps for every route.
import server/db
import server/db_rules
import server/idempotency_sql

pub type Migrations {}

// At startup the server runs any of these that it hasn't run before. To change a table, add a step
// at the end, and never edit one that has run.
pub Migrations is db.Schema {
  steps = [
    // Another app has another id, so neither starts on the other's database.
    db.app_id("454fd594c3f33542"),
    idempotency_sql.create_table,
    db.step(
      "create_account",
      """
        create table account (
          id bigserial primary key,
          name text not null,
          role text not null check (role in ('tenant', 'reader', 'manager')),
          token_hash bytea unique);
        insert into account (name, role) values ('admin', 'manager')
        """,
    ),
    db.step(
      "create_property",
      """
        create table owner (id bigserial primary key, name text not null);
        create table building (id bigserial primary key, name text not null);
        create table apartment (
          id bigserial primary key,
          building_id bigint not null references building,
          owner_id bigint not null references owner,
          label text not null,
          area numeric(7, 2) not null check (area between 1 and 10000),
          unique (building_id, label));
        create index on apartment (owner_id)
        """,
    ),
    // The exclusion compares ids as ranges, since a plain `=` there would need an extension.
    db.step(
      "create_tenancy",
      """
        create table tenancy (
          id bigserial primary key,
          apartment_id bigint not null references apartment,
          tenant_id bigint not null references account,
          first_day date not null,
          last_day date check (last_day >= first_day),
          constraint tenancies_never_overlap exclude using gist (
            int8range(apartment_id, apartment_id, '[]') with &&,
            daterange(first_day, last_day, '[]') with &&));
        create index on tenancy (apartment_id, first_day)
        """,
    ),
    db.step(
      "create_reading",
      """
        create table reading (
          apartment_id bigint not null references apartment,
          year integer not null,
          units numeric(10, 2) not null check (units between 0 and 10000000),
          read_by bigint not null references account,
          submitted_at timestamptz not null default now(),
          primary key (apartment_id, year))
        """,
    ),
    db.step(
      "create_bill",
      """
        create table bill (
          id bigserial primary key,
          building_id bigint not null references building,
          first_day date not null,
          last_day date not null check (last_day - first_day between 0 and 365),
          year integer not null generated always as (extract(year from last_day)::integer) stored,
          total_cents bigint not null check (total_cents >= 0),
          fixed_percent numeric(5, 2) not null check (fixed_percent between 0 and 100),
          estimate_cap_percent numeric(5, 2) not null check (estimate_cap_percent between 0 and 100),
          constraint one_bill_a_year unique (building_id, year),
          constraint bills_never_overlap exclude using gist (
            int8range(building_id, building_id, '[]') with &&,
            daterange(first_day, last_day, '[]') with &&))
        """,
    ),
    // A statement copies all that it shows, so that it stays as it was issued.
    db.step(
      "create_statement",
      """
        create table statement (
          id bigserial primary key,
          bill_id bigint not null references bill,
          issued_by bigint not null references account,
          issued_at timestamptz not null default now(),
          first_day date not null,
          last_day date not null,
          total_cents bigint not null,
          fixed_percent numeric(5, 2) not null,
          estimate_cap_percent numeric(5, 2) not null,
          fixed_cents bigint not null,
          variable_cents bigint not null,
          total_area numeric not null,
          estimated_area numeric not null,
          total_units numeric,
          area_only_reason text,
          explanation text,
          check (fixed_cents + variable_cents = total_cents),
          constraint issued_once unique (bill_id));
        create table statement_line (
          statement_id bigint not null references statement,
          apartment_id bigint not null references apartment,
          label text not null,
          area numeric(7, 2) not null,
          units numeric,
          is_estimated boolean not null,
          compared_with bigint[] not null,
          fixed_cents bigint not null,
          variable_cents bigint not null,
          primary key (statement_id, apartment_id));
        create index on statement_line (apartment_id);
        create table charge (
          id bigserial primary key,
          statement_id bigint not null references statement,
          apartment_id bigint not null,
          tenant_id bigint references account,
          owner_id bigint references owner,
          days integer not null check (days between 1 and 366),
          fixed_cents bigint not null check (fixed_cents >= 0),
          variable_cents bigint not null check (variable_cents >= 0),
          total_cents bigint not null check (total_cents = fixed_cents + variable_cents),
          check ((tenant_id is null) <> (owner_id is null)),
          foreign key (statement_id, apartment_id) references statement_line);
        create index on charge (statement_id, id);
        create index on charge (tenant_id, id) where tenant_id is not null;
        create index on charge (owner_id) where owner_id is not null
        """,
    ),
    db.step(
      "allow_withdrawal",
      """
        alter table statement add column withdrawn_at timestamptz;
        alter table statement drop constraint issued_once;
        create unique index issued_once on statement (bill_id) where withdrawn_at is null;
        create index on statement (bill_id, id)
        """,
    ),
    db_rules.always(
      "statement_adds_up",
      "statement",
      """
        fixed_cents = (select sum(charge.fixed_cents) from charge where statement_id = statement.id)
        and variable_cents
          = (select sum(charge.variable_cents) from charge where statement_id = statement.id)
        """,
    ),
    db_rules.always(
      "statement_matches_bill",
      "statement",
      """
        withdrawn_at is not null or exists (
          select 1 from bill where bill.id = statement.bill_id
            and bill.total_cents = statement.total_cents
            and bill.first_day = statement.first_day and bill.last_day = statement.last_day
            and bill.fixed_percent = statement.fixed_percent
            and bill.estimate_cap_percent = statement.estimate_cap_percent)
        """,
      message: "The bill has a statement in force. Withdraw that first.",
    ),
    db_rules.on_update(
      "statement_is_only_withdrawn",
      "statement",
      """
        old.withdrawn_at is null and (
          new.bill_id, new.issued_by, new.issued_at, new.first_day, new.last_day, new.total_cents,
          new.fixed_percent, new.estimate_cap_percent, new.fixed_cents, new.variable_cents,
          new.total_area, new.estimated_area, new.total_units, new.area_only_reason,
          new.explanation
        ) is not distinct from (
          old.bill_id, old.issued_by, old.issued_at, old.first_day, old.last_day, old.total_cents,
          old.fixed_percent, old.estimate_cap_percent, old.fixed_cents, old.variable_cents,
          old.total_area, old.estimated_area, old.total_units, old.area_only_reason,
          old.explanation)
        """,
    ),
    db_rules.on_update("line_is_final", "statement_line", "false"),
    db_rules.on_delete("line_is_kept", "statement_line", "false"),
    db_rules.on_update("charge_is_final", "charge", "false"),
    db_rules.on_delete("charge_is_kept", "charge", "false"),
    // Every line has some area and every charge has some days, so these two rules also stop
    // anything from being added to a statement later, even if it costs nothing.
    db_rules.always(
      "lines_make_up_statement",
      "statement",
      """
        (select sum(line.fixed_cents) = statement.fixed_cents
          and sum(line.variable_cents) = statement.variable_cents
          and sum(line.area) = statement.total_area and min(line.area) > 0
          and sum(case when line.is_estimated then line.area else 0 end) = statement.estimated_area
          and (statement.total_units is null or sum(line.units) = statement.total_units)
        from statement_line line where line.statement_id = statement.id)
        """,
    ),
    db_rules.always(
      "charges_make_up_lines",
      "statement",
      """
        array(
          select (charge.apartment_id, sum(charge.fixed_cents)::bigint,
            sum(charge.variable_cents)::bigint, sum(charge.days)::integer)
          from charge where charge.statement_id = statement.id
          group by charge.apartment_id order by charge.apartment_id
        ) = array(
          select (line.apartment_id, line.fixed_cents, line.variable_cents,
            statement.last_day - statement.first_day + 1)
          from statement_line line where line.statement_id = statement.id
          order by line.apartment_id)
        """,
    ),
    // The two above imply it, and each subquery on `charge` costs a trigger for every row saved.
    db_rules.drop("statement_adds_up"),
    // While a statement is in force, its building's readings for that year are frozen. This is a
    // plain trigger, since a step from db_rules that joins these tables makes every reading in the
    // database take turns.
    db.step(
      "freeze_readings",
      """
        create function refuse_frozen_reading() returns trigger language plpgsql as $$
        begin
          if exists (
            select 1 from apartment
            join bill on bill.building_id = apartment.building_id
            join statement on statement.bill_id = bill.id
            where statement.withdrawn_at is null
              and apartment.id in (old.apartment_id, new.apartment_id)
              and (apartment.id, bill.year)
                in ((old.apartment_id, old.year), (new.apartment_id, new.year))
          ) then
            raise check_violation using constraint = 'readings_are_frozen';
          end if;
          return null;
        end $$;
        create trigger readings_are_frozen after insert or update or delete on reading
          for each row execute function refuse_frozen_reading()
        """,
    ),
    db_rules.always(
      "cap_is_kept",
      "statement",
      """
        (estimated_area * 100 > estimate_cap_percent * total_area)
          = (area_only_reason is not distinct from 'estimates_over_cap')
        and (area_only_reason is null or (variable_cents = 0 and explanation is not null))
        """,
    ),
    // The admin signs in by ADMIN_TOKEN alone, so changing that shuts out whoever had the last one.
    db.step(
      "admin_has_no_stored_token",
      """
        update account set token_hash = null where id = 1;
        alter table account add constraint admin_has_no_stored_token
          check (id <> 1 or token_hash is null)
        """,
    ),
    // A building's readings and its new statements take turns, so the freeze can't miss a statement
    // that's being issued. They update its row, since only locking it wouldn't stop a transaction
    // whose snapshot is from before its turn. Triggers run in order of name, so the freeze is next.
    db.step(
      "take_turns_by_building",
      """
        create function take_turn_for_reading() returns trigger language plpgsql as $$
        begin
          update building set name = name where id in (
            select building_id from apartment where id in (old.apartment_id, new.apartment_id));
          return null;
        end $$;
        create trigger building_takes_turns after insert or update or delete on reading
          for each row execute function take_turn_for_reading();
        create function take_turn_for_statement() returns trigger language plpgsql as $$
        begin
          update building set name = name
          where id = (select building_id from bill where id = new.bill_id);
          return null;
        end $$;
        create trigger building_takes_turns after insert on statement
          for each row execute function take_turn_for_statement()
        """,
    ),
    // These take turns and are frozen just as the year's own readings are.
    db.step(
      "create_interim_reading",
      """
        create table interim_reading (
          apartment_id bigint not null references apartment,
          year integer not null,
          day date not null check (extract(year from day) in (year - 1, year)),
          units numeric(10, 2) not null check (units between 0 and 10000000),
          primary key (apartment_id, year, day));
        create trigger building_takes_turns after insert or update or delete on interim_reading
          for each row execute function take_turn_for_reading();
        create trigger readings_are_frozen after insert or update or delete on interim_reading
          for each row execute function refuse_frozen_reading()
        """,
    ),
    // By its name, this trigger runs once the write has its building's turn. So of two writes that
    // arrive at once, the second sees the first.
    db.step(
      "keep_readings_in_order",
      """
        create function refuse_falling_reading() returns trigger language plpgsql as $$
        begin
          if exists (
            select 1 from (
              select units, lag(units) over (order by day nulls last) as earlier
              from (
                select day, units from interim_reading
                where apartment_id = new.apartment_id and year = new.year
                union all
                select null, units from reading
                where apartment_id = new.apartment_id and year = new.year
              ) readings
            ) pairs where units < earlier
          ) then
            raise check_violation using constraint = 'readings_never_fall';
          end if;
          return null;
        end $$;
        create trigger readings_never_fall after insert or update on interim_reading
          for each row execute function refuse_falling_reading();
        create trigger readings_never_fall after insert or update on reading
          for each row execute function refuse_falling_reading()
        """,
    ),
    db.step(
      "add_bill_weights",
      """
        alter table bill add column month_weights integer[] check (
          cardinality(month_weights) = 12
          and 1 <= all(month_weights) and 1000 >= all(month_weights))
        """,
    ),
    db.step("add_statement_weights", "alter table statement add column month_weights integer[]"),
    db_rules.always(
      "statement_matches_bill_weights",
      "statement",
      """
        withdrawn_at is not null or exists (
          select 1 from bill where bill.id = statement.bill_id
            and bill.month_weights is not distinct from statement.month_weights)
        """,
      message: "The bill has a statement in force. Withdraw that first.",
    ),
    db_rules.on_update(
      "statement_weights_are_final",
      "statement",
      "new.month_weights is not distinct from old.month_weights",
    ),
    // Being in the charge's own row, they're as final as it is, and only its payer's to see.
    // Charges from before this step have none.
    db.step(
      "add_charge_stretches",
      "alter table charge add column stretches jsonb not null default '[]'",
    ),
    // Both are null for the readings from before this step, so neither has a default.
    db.step(
      "add_interim_sender",
      """
        alter table interim_reading
          add column read_by bigint references account, add column submitted_at timestamptz
        """,
    ),
  ]
}
