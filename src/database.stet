// The tables. `stet test` checks every statement in the program against them.
import server/db
import server/db_rules
import server/idempotency_sql

pub type Migrations {}

// At startup the server runs any of these that it hasn't run before. To change a table, add a step
// at the end, and never edit one that has run. For a rule that spans rows, such as a total, add a
// step from server/db_rules (`stet doc SQL-RULES.checked`).
pub Migrations is db.Schema {
  steps = [
    // Another app has another id, so neither starts on the other's database. Only change it if you
    // copy this project to begin a new app.
    db.app_id("64e38910ca094ab3"),
    idempotency_sql.create_table,
    db.step(
      "create_account",
      """
        create table account (
          id bigserial primary key,
          name text not null,
          role text not null,
          token_hash bytea unique);
        insert into account (name, role) values ('admin', 'coordinator')
        """,
    ),
    db.step(
      "create_donation",
      """
        create table donation (
          id bigserial primary key,
          kind text not null,
          size bigint not null,
          warmth bigint not null)
        """,
    ),
    db.step(
      "create_request",
      """
        create table request (
          id bigserial primary key,
          caseworker_id bigint not null references account,
          name text not null,
          wearer jsonb not null);
        create index request_by_caseworker on request (caseworker_id, id)
        """,
    ),
    // These keys keep a donation out of a second outfit, and give a request at most one.
    db.step(
      "create_outfit",
      """
        create table outfit (
          id bigserial primary key,
          request_id bigint not null unique references request,
          worn_with jsonb not null,
          is_packed boolean not null default false);
        create table outfit_item (
          donation_id bigint primary key references donation,
          outfit_id bigint not null references outfit on delete cascade,
          is_worn_under boolean not null);
        create index outfit_item_by_outfit on outfit_item (outfit_id)
        """,
    ),
    // An outfit was checked as a whole, so it can't outlast an item or the person's measurements.
    db_rules.on_delete(
      "outfit_stays_whole",
      "outfit_item",
      "not exists (select 1 from outfit where outfit.id = old.outfit_id)",
    ),
    db_rules.on_update(
      "outfit_keeps_its_wearer",
      "request",
      "new.wearer = old.wearer or not exists (select 1 from outfit where request_id = new.id)",
    ),
    db_rules.on_delete(
      "packed_outfit_is_final",
      "outfit",
      "not old.is_packed",
      message: "That outfit has already been packed.",
    ),
    db.step(
      "create_appeal",
      """
        create table appeal (round bigint primary key, as_of timestamptz not null, wanted jsonb not null);
        insert into appeal values (0, now(), '[]')
        """,
    ),
    // Older builds keep these rules too, so it's safe to go back to one.
    db_rules.on_update("packed_outfit_stays_packed", "outfit", "new.is_packed or not old.is_packed")
      .ignorable(),
    db_rules.on_update(
      "outfit_stays_as_checked",
      "outfit",
      "new.request_id = old.request_id and new.worn_with = old.worn_with",
    ).ignorable(),
    db_rules.on_update("item_stays_as_checked", "outfit_item", "false").ignorable(),
    db_rules.on_update(
      "donation_stays_as_checked",
      "donation",
      """
        (new.kind = old.kind and new.size = old.size and new.warmth = old.warmth)
        or not exists (select 1 from outfit_item where donation_id = new.id)
        """,
    ).ignorable(),
    db_rules.on_insert(
      "packed_outfit_gets_no_more",
      "outfit_item",
      "not exists (select 1 from outfit where outfit.id = new.outfit_id and is_packed)",
    ).ignorable(),
    // An older build leaves these as they were, which is harmless, since they're only proposals.
    db.step(
      "add_appeal_promises",
      "alter table appeal add column promises jsonb not null default '[]'",
    ).ignorable(),
    // The rule comes first, so that a build that's still serving can't issue a token in between.
    db_rules.on_update(
      "admin_has_no_token",
      "account",
      "new.id <> 1 or new.token_hash is null",
      message: "Account 1 signs in by ADMIN_TOKEN alone.",
    ).ignorable(),
    db.step("end_admin_token", "update account set token_hash = null where id = 1").ignorable(),
    // A closed account has no token, so not even an older build can sign it in.
    db.step(
      "add_account_is_closed",
      "alter table account add column is_closed boolean not null default false",
    ).ignorable(),
    db_rules.always(
      "closed_account_has_no_token",
      "account",
      "not is_closed or token_hash is null",
      message: "That account is closed.",
    ).ignorable(),
    db_rules.on_update(
      "closed_account_stays_closed",
      "account",
      "new.is_closed or not old.is_closed",
    ).ignorable(),
    db_rules.on_update(
      "admin_stays_open",
      "account",
      "new.id <> 1 or not new.is_closed",
      message: "Account 1 can't be closed.",
    ).ignorable(),
    db.step(
      "add_outfit_is_delivered",
      """
        alter table outfit add column is_delivered boolean not null default false,
          add constraint delivered_outfit_is_packed check (is_packed or not is_delivered)
        """,
    ),
    // A packed outfit still can't just be deleted. Its packing or delivery can be undone, but then
    // it has to end in the same transaction.
    db_rules.on_update(
      "undone_outfit_ends",
      "outfit",
      """
        ((new.is_packed or not old.is_packed) and (new.is_delivered or not old.is_delivered))
        or not exists (select 1 from outfit where id = new.id)
        """,
    ),
    db_rules.drop("packed_outfit_stays_packed"),
    // Who was given each garment. A row outlasts its outfit and its request. It outlasts a returned
    // donation too, or removing that during a round would look like a change to the request. An
    // older build would take what people have kept for stock, so it mustn't start.
    db.step(
      "create_delivery",
      """
        create table delivery (
          donation_id bigint not null,
          request_id bigint references request on delete set null,
          is_returned boolean not null default false,
          unique (donation_id, request_id));
        create unique index delivery_has_one_keeper on delivery (donation_id) where not is_returned;
        create index delivery_by_request on delivery (request_id)
        """,
    ).block_rollback(),
    db_rules.on_delete("delivery_is_kept", "delivery", "false"),
    db_rules.on_update(
      "delivery_stays_as_made",
      "delivery",
      """
        new.donation_id = old.donation_id and (new.is_returned or not old.is_returned)
        and (new.request_id is null or new.request_id is not distinct from old.request_id)
        """,
    ),
    db_rules.on_delete(
      "delivered_donation_stays",
      "donation",
      "not exists (select 1 from delivery where donation_id = old.id and not is_returned)",
      message: "That garment has been delivered.",
    ),
    // Until an outfit is packed, its donations can be corrected, which may change how it's worn.
    // An older build never does that, and its rounds notice a donation that has changed.
    // The first is a plain trigger, since a rule with a join has all of those tables' writers take
    // turns. So it relies on their being serializable.
    db.step(
      "donation_stays_as_packed",
      """
        create function donation_stays_as_packed() returns trigger language plpgsql as $$
        begin
          if exists (
              select 1 from outfit_item join outfit on outfit.id = outfit_id
              where donation_id = old.id and is_packed)
            or exists (select 1 from delivery where donation_id = old.id and not is_returned)
          then
            raise 'a packed or delivered donation was changed';
          end if;
          return null;
        end $$;
        create trigger donation_stays_as_packed after update on donation
          for each row when (new is distinct from old) execute function donation_stays_as_packed()
        """,
    ).ignorable(),
    db_rules.on_update(
      "item_stays_as_packed",
      "outfit_item",
      """
        new.donation_id = old.donation_id and new.outfit_id = old.outfit_id
        and not exists (select 1 from outfit where outfit.id = new.outfit_id and is_packed)
        """,
    ).ignorable(),
    db_rules.on_update(
      "outfit_stays_as_packed",
      "outfit",
      "new.request_id = old.request_id and (new.worn_with = old.worn_with or not old.is_packed)",
    ).ignorable(),
    db_rules.drop("donation_stays_as_checked").ignorable(),
    db_rules.drop("item_stays_as_checked").ignorable(),
    db_rules.drop("outfit_stays_as_checked").ignorable(),
    // A copy from before deliveries may still be serving, and its rounds know nothing of them. This
    // is a plain trigger too, so that it runs once for all of a round's items.
    db.step(
      "item_is_not_kept_or_returned",
      """
        create function item_is_not_kept_or_returned() returns trigger language plpgsql as $$
        begin
          if exists (
            select 1 from added join delivery using (donation_id)
            where not is_returned
              or delivery.request_id = (select request_id from outfit where id = added.outfit_id))
          then
            raise 'an outfit has a garment that someone has kept, or that its request returned';
          end if;
          return null;
        end $$;
        create trigger item_is_not_kept_or_returned after insert on outfit_item
          referencing new table as added
          for each statement execute function item_is_not_kept_or_returned()
        """,
    ).ignorable(),
    // A delivery can be undone, but only as a whole, and while its outfit lasts. These need joins,
    // so they're plain triggers, which are checked at the commit.
    db.step(
      "undelivered_outfit_is_not_kept",
      """
        create function undelivered_outfit_is_not_kept() returns trigger language plpgsql as $$
        begin
          if exists (
            select 1 from outfit_item join delivery using (donation_id)
            where outfit_id = old.id and not is_returned)
          then
            raise 'a delivery was undone, but someone still has one of its garments';
          end if;
          return null;
        end $$;
        create constraint trigger undelivered_outfit_is_not_kept after update on outfit
          deferrable initially deferred
          for each row when (old.is_delivered and not new.is_delivered)
          execute function undelivered_outfit_is_not_kept()
        """,
    ).ignorable(),
    db.step(
      "delivery_is_kept_unless_undone",
      """
        create function delivery_is_kept_unless_undone() returns trigger language plpgsql as $$
        begin
          if old.is_returned or not exists (
            select 1 from outfit_item join outfit on outfit.id = outfit_id
            where donation_id = old.donation_id and request_id = old.request_id
              and is_packed and not is_delivered)
          then
            raise 'a delivery was forgotten, but its garment is not packed again';
          end if;
          return null;
        end $$;
        create constraint trigger delivery_is_kept_unless_undone after delete on delivery
          deferrable initially deferred
          for each row execute function delivery_is_kept_unless_undone()
        """,
    ).ignorable(),
    db_rules.on_update(
      "unpacked_outfit_ends",
      "outfit",
      "new.is_packed or not old.is_packed or not exists (select 1 from outfit where id = new.id)",
    ).ignorable(),
    db_rules.drop("undone_outfit_ends").ignorable(),
    db_rules.drop("delivery_is_kept").ignorable(),
  ]
}
