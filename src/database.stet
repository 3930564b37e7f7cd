// The tables. `stet test` checks every statement in the program against them.
//
// Every rule and constraint that's written out here holds today. Three that have been replaced are
// in dropped_rules.stet.
import server/db
import server/db_rules
import server/idempotency_sql
import server/jobs_sql
import ./dropped_rules

pub type Migrations {}

// At startup the server runs any of these that it hasn't run before. To change a table, add a step
// at the end, and never edit one that has run. For a rule that spans rows, such as a total, add a
// step from server/db_rules (`stet doc SQL-RULES.checked`).
pub Migrations is db.Schema {
  steps = [
    // Another app has another id, so neither starts on the other's database. Only change it if you
    // copy this project to begin a new app.
    db.app_id("984509eee5dce746"),
    idempotency_sql.create_table,
    db.step(
      "create_household",
      "create table household (id bigserial primary key, name text not null)",
    ),
    // A stay says which household a resident was in, and when.
    db.step(
      "create_resident",
      """
        create table resident (
          id bigserial primary key,
          name text not null,
          token_hash bytea unique);
        create table stay (
          id bigserial primary key,
          resident_id bigint not null references resident,
          household_id bigint not null references household,
          starts_on date not null,
          ends_before date check (ends_before >= starts_on));
        create unique index in_one_household on stay (resident_id) where ends_before is null;
        create index stay_by_resident on stay (resident_id);
        create index stay_by_household on stay (household_id, id)
        """,
    ),
    db.step(
      "create_circumstance",
      """
        create table circumstance (
          id bigserial primary key,
          resident_id bigint not null references resident,
          kind text not null,
          level text check ((level is not null) = (kind = 'priority')),
          detail text not null,
          starts_on date not null,
          ends_before date check (ends_before > starts_on),
          replaces bigint references circumstance,
          recorded_at timestamptz not null default now(),
          voided_at timestamptz);
        create index circumstance_by_resident on circumstance (resident_id, id)
        """,
    ),

    // Each row is one resident's wait. waits.stet says what its columns mean today.
    db.step(
      "create_application",
      """
        create table application (
          id bigserial primary key,
          resident_id bigint not null references resident,
          kind text not null,
          applied_on date not null,
          recorded_at timestamptz not null default now(),
          outcome text,
          closed_at timestamptz check ((closed_at is null) = (outcome is null)));
        create unique index waits_once on application (resident_id, kind) where outcome is null;
        create index application_by_resident on application (resident_id, recorded_at)
        """,
    ),
    db.step(
      "create_space",
      """
        create table space (
          id bigserial primary key,
          name text not null unique,
          kind text not null,
          held_by bigint references household);
        create index space_by_holder on space (held_by);
        create table vacancy (
          id bigserial primary key,
          space_id bigint not null references space,
          freed_on date not null,
          given_up_by bigint references household,
          is_open boolean not null default true);
        create unique index vacant_once on vacancy (space_id) where is_open
        """,
    ),
    jobs_sql.create_calls_table,

    // An offer has an entry for each household that was on the list when it was made.
    db.step(
      "create_offer",
      """
        create table offer (
          id bigserial primary key,
          vacancy_id bigint not null references vacancy,
          kind text not null,
          household_id bigint not null references household,
          made_on date not null,
          list_size bigint not null,
          status text not null default 'open');
        create unique index one_taker on offer (vacancy_id) where status in ('open', 'accepted');
        create unique index one_offer_each on offer (kind, household_id) where status = 'open';
        create index offer_by_vacancy on offer (vacancy_id);
        create table offer_entry (
          offer_id bigint not null references offer,
          place bigint not null,
          household_id bigint not null references household,
          points bigint not null,
          applied_on date not null,
          application_id bigint not null references application,
          bar text,
          history jsonb not null,
          primary key (offer_id, household_id))
        """,
    ),
    dropped_rules.offer_goes_to_first,
    dropped_rules.offer_is_final,
    db_rules.on_update("entry_is_final", "offer_entry", "false"),
    db_rules.on_delete("entry_is_kept", "offer_entry", "false"),
    db.step(
      "add_answers",
      "alter table offer add closed_at timestamptz, add closed_by_secretary boolean",
    ),
    db.step(
      "create_passed_over",
      """
        create table passed_over (
          offer_id bigint not null,
          made_on date not null,
          household_id bigint not null,
          cause text not null,
          points_counted bigint not null,
          points_due bigint not null,
          winner_id bigint not null references household,
          winners_points_due bigint not null,
          primary key (offer_id, household_id),
          foreign key (offer_id, household_id) references offer_entry)
        """,
    ),

    // A resident may change households on the day of an offer, so the new stay names the last offer
    // before it. A stay that names none goes by its date. An older build would show them offers
    // from before they joined, so it mustn't start.
    db.step("add_stay_after_offer", "alter table stay add after_offer_id bigint references offer")
      .block_rollback(),

    // These tie who holds a space to its vacancies and offers.
    db.step("index_vacancy_by_space", "create index vacancy_by_space on vacancy (space_id, id)"),
    db_rules.always(
      "space_is_held_or_vacant",
      "space",
      """
        not exists (select 1 from vacancy where space_id = space.id)
        or (held_by is null) = exists (select 1 from vacancy where space_id = space.id and is_open)
        """,
    ),
    db_rules.always(
      "offer_fits_its_vacancy",
      "offer",
      """
        exists (
          select 1 from vacancy join space on space.id = vacancy.space_id
          where vacancy.id = offer.vacancy_id and space.kind = offer.kind
            and (offer.status <> 'open' or vacancy.is_open)
            and (offer.status <> 'accepted' or not vacancy.is_open))
        """,
    ),
    db_rules.on_update(
      "vacancy_is_final",
      "vacancy",
      """
        old.is_open and (new.id, new.space_id, new.freed_on) = (old.id, old.space_id, old.freed_on)
        and new.given_up_by is not distinct from old.given_up_by
        """,
    ),
    db_rules.on_insert("offer_starts_unaccepted", "offer", "new.status <> 'accepted'"),
    db_rules.on_update(
      "accepting_gives_the_space",
      "offer",
      """
        new.status <> 'accepted' or exists (
          select 1 from vacancy join space on space.id = vacancy.space_id
          where vacancy.id = new.vacancy_id and space.held_by = new.household_id)
        """,
    ),
    dropped_rules.space_changes_hands_fairly,

    // An application is known by its first row, which each of the other residents' rows names.
    db.step(
      "add_shared_applications",
      """
        alter table application add shares_id bigint references application;
        alter table offer_entry add turn bigint not null default 0
        """,
    ),
    db_rules.drop("offer_goes_to_first"),
    db_rules.always(
      "offer_goes_to_the_first",
      "offer",
      """
        household_id = (
          select household_id from offer_entry where offer_id = offer.id and bar is null
          order by points desc, applied_on, application_id, turn limit 1)
        and list_size = (select count(*) from offer_entry where offer_id = offer.id)
        """,
    ),

    // A space is given up by its holder, is taken by accepting its latest vacancy, or goes with a
    // resident from their last household to their present one, in the transaction in which they go.
    // A row's `xmin` is the transaction that last wrote it.
    db_rules.drop("space_changes_hands_fairly"),
    db_rules.on_update(
      "space_passes_on_fairly",
      "space",
      """
        case
          when new.held_by is not distinct from old.held_by then true
          when new.held_by is null then exists (
            select 1 from vacancy where space_id = new.id and is_open and given_up_by = old.held_by)
          when old.held_by is null then exists (
            select 1 from offer where status = 'accepted' and household_id = new.held_by
              and vacancy_id = (select max(id) from vacancy where space_id = new.id))
          else exists (
            select 1 from stay where household_id = new.held_by and ends_before is null
              and stay.xmin = (select changed.xmin from space changed where changed.id = new.id)
              and old.held_by = (
                select earlier.household_id from stay earlier
                where earlier.resident_id = stay.resident_id and earlier.id < stay.id
                order by earlier.id desc limit 1))
        end
        """,
    ),

    // The row of a resident who has left the block names the row that now carries its days, and
    // counts for as long as that one is open. Any other row carries its own.
    db.step(
      "add_passed_waits",
      """
        alter table application add passed_to_id bigint references application,
          add constraint only_leavers_pass_on
            check (passed_to_id is null or outcome is not distinct from 'left');
        create index application_by_carrier on application (coalesce(passed_to_id, id))
        """,
    ),

    // The server dates the offers that are already open, since only it knows the block's time zone.
    // An older build would ignore deadlines, so it mustn't start.
    db.step("add_deadlines", "alter table offer add answer_by date").block_rollback(),

    // `closed_on` is the block's date, which `closed_at` doesn't give without a time zone.
    db.step(
      "add_closing_days",
      """
        alter table offer add closed_on date, add constraint closes_in_time check (
          case
            when answer_by is null then status <> 'lapsed'
            when status = 'open' then closed_on is null
            when status = 'lapsed' then closed_on is not distinct from answer_by + 1
            else (closed_on <= answer_by) is true
          end)
        """,
    ),

    // A refused offer names the application row of each resident who was in the household. So it
    // goes wherever that row's days go, and ends with them. Its day is the offer's `closed_on`.
    db.step(
      "create_refusal",
      """
        create table refusal (
          application_id bigint not null references application,
          offer_id bigint not null references offer,
          primary key (application_id, offer_id))
        """,
    ),

    // Excusing a refusal is the only change to a closed offer, and a deadline only moves later.
    db.step(
      "add_excuses",
      """
        alter table offer add is_excused boolean not null default false,
          add constraint only_refusals_are_excused
            check (not is_excused or status in ('declined', 'lapsed'))
        """,
    ),
    db_rules.drop("offer_is_final"),
    db_rules.on_update(
      "offer_closes_once",
      "offer",
      """
        (new.vacancy_id, new.kind, new.household_id, new.made_on, new.list_size)
          = (old.vacancy_id, old.kind, old.household_id, old.made_on, old.list_size)
        and case
          when old.status = 'open' then old.answer_by is null or new.answer_by >= old.answer_by
          else new.is_excused
            and (new.status, new.answer_by, new.closed_on, new.closed_at, new.closed_by_secretary)
              is not distinct from
              (old.status, old.answer_by, old.closed_on, old.closed_at, old.closed_by_secretary)
        end
        """,
    ),

    // An erased resident's row stays, since their stays and applications name it. An older build
    // would record new details for them, so it mustn't start.
    db.step(
      "add_erasure",
      """
        alter table resident add is_erased boolean not null default false,
          add constraint erased_has_no_name_or_token
            check (not is_erased or (name = '(erased)' and token_hash is null))
        """,
    ).block_rollback(),
    db_rules.on_update("erasure_is_final", "resident", "new.is_erased or not old.is_erased"),
    db_rules.always(
      "only_leavers_are_erased",
      "resident",
      """
        not is_erased
        or not exists (select 1 from stay where resident_id = resident.id and ends_before is null)
        """,
    ),

    // An erased resident's circumstances are deleted. The days that they counted for a household
    // are kept as its own, since its points are worked out from them.
    db.step(
      "create_kept_period",
      """
        create table kept_period (
          household_id bigint not null references household,
          kind text not null,
          level text check ((level is not null) = (kind = 'priority')),
          starts_on date not null,
          ends_before date not null check (ends_before > starts_on));
        create index circumstance_by_replaced on circumstance (replaces) where replaces is not null
        """,
    ).block_rollback(),
    db_rules.always(
      "erased_has_no_circumstances",
      "resident",
      "not is_erased or not exists (select 1 from circumstance where resident_id = resident.id)",
    ),
    db_rules.on_delete(
      "only_erasure_deletes",
      "circumstance",
      "exists (select 1 from resident where id = old.resident_id and is_erased)",
    ),

    // `made_on` is the application's date, which all of its rows share. A row's `applied_on` is
    // only when that resident's wait began. An older build would settle ties by that, so it mustn't
    // start.
    db.step(
      "add_application_dates",
      """
        alter table application add made_on date;
        update application set made_on = dated.made_on
        from (
          select id, min(applied_on) over (partition by coalesce(shares_id, id)) as made_on
          from application) dated
        where dated.id = application.id;
        alter table application alter made_on set not null, add unique (id, made_on);
        alter table application add constraint application_has_one_date
          foreign key (shares_id, made_on) references application (id, made_on)
        """,
    ).block_rollback(),

    // The deadline of an offer that a departure revoked, until that has been decided again.
    db.step(
      "create_kept_deadline",
      """
        create table kept_deadline (
          kind text not null,
          household_id bigint not null references household,
          answer_by date not null,
          primary key (kind, household_id))
        """,
    ),
  ]
}
