// The tables and the rules that the database keeps today, and then the order in which they're
// added. `stet test` checks every statement in the program against them.
//
// Never edit a step that has run. To change a table, write a new step beside it, and list that in a
// new release at the end. For a rule that spans rows, such as a total, take a step from
// server/db_rules (`stet doc SQL-RULES.checked`). When a rule is dropped, move it to
// dropped_rules.stet. An older build can still start after a step that's `ignorable`.
import server/db
import server/db_rules
import server/idempotency_sql
import ./dropped_rules

// ## Accounts

const create_account = db.step(
  "create_account",
  """
    create table account (
      id bigserial primary key,
      name text not null,
      role text not null,
      token_hash bytea unique);
    insert into account (name, role) values ('admin', 'coordinator')
    """,
)

const add_account_is_closed = db.step(
  "add_account_is_closed",
  "alter table account add column is_closed boolean not null default false",
).ignorable()

const admin_has_no_token = db_rules.on_update(
  "admin_has_no_token",
  "account",
  "new.id <> 1 or new.token_hash is null",
  message: "Account 1 signs in by ADMIN_TOKEN alone.",
).ignorable()

// Earlier builds could issue account 1 a token.
const end_admin_token =
  db.step("end_admin_token", "update account set token_hash = null where id = 1").ignorable()

const admin_stays_open = db_rules.on_update(
  "admin_stays_open",
  "account",
  "new.id <> 1 or not new.is_closed",
  message: "Account 1 can't be closed.",
).ignorable()

// Without a token, not even an older build can sign it in.
const closed_account_has_no_token = db_rules.always(
  "closed_account_has_no_token",
  "account",
  "not is_closed or token_hash is null",
  message: "That account is closed.",
).ignorable()

const closed_account_stays_closed = db_rules.on_update(
  "closed_account_stays_closed",
  "account",
  "new.is_closed or not old.is_closed",
).ignorable()

// ## Donations

const create_donation = db.step(
  "create_donation",
  """
    create table donation (
      id bigserial primary key,
      kind text not null,
      size bigint not null,
      warmth bigint not null)
    """,
)

const delivered_donation_stays = db_rules.on_delete(
  "delivered_donation_stays",
  "donation",
  "not exists (select 1 from delivery where donation_id = old.id and not is_returned)",
  message: "That garment has been delivered.",
)

// A donation can be corrected until it's packed. This is a plain trigger, since a rule with a join
// has all of those tables' writers take turns. So it relies on their being serializable.
const donation_stays_as_packed = db.step(
  "donation_stays_as_packed",
  """
    create function donation_stays_as_packed() returns trigger language plpgsql as $$
    begin
      if exists (
          select 1 from outfit_item join outfit on outfit.id = outfit_id
          where donation_id = old.id and is_packed)
        or exists (select 1 from delivery where donation_id = old.id and not is_returned)
      then
        raise 'a packed or delivered donation was changed';
      end if;
      return null;
    end $$;
    create trigger donation_stays_as_packed after update on donation
      for each row when (new is distinct from old) execute function donation_stays_as_packed()
    """,
).ignorable()

// ## Requests

const create_request = db.step(
  "create_request",
  """
    create table request (
      id bigserial primary key,
      caseworker_id bigint not null references account,
      name text not null,
      wearer jsonb not null);
    create index request_by_caseworker on request (caseworker_id, id)
    """,
)

// An outfit was checked for these measurements, so it can't outlast them.
const outfit_keeps_its_wearer = db_rules.on_update(
  "outfit_keeps_its_wearer",
  "request",
  "new.wearer = old.wearer or not exists (select 1 from outfit where request_id = new.id)",
)

// ## Outfits

// These keys keep a donation out of a second outfit, and give a request at most one.
const create_outfit = db.step(
  "create_outfit",
  """
    create table outfit (
      id bigserial primary key,
      request_id bigint not null unique references request,
      worn_with jsonb not null,
      is_packed boolean not null default false);
    create table outfit_item (
      donation_id bigint primary key references donation,
      outfit_id bigint not null references outfit on delete cascade,
      is_worn_under boolean not null);
    create index outfit_item_by_outfit on outfit_item (outfit_id)
    """,
)

const add_outfit_is_delivered = db.step(
  "add_outfit_is_delivered",
  """
    alter table outfit add column is_delivered boolean not null default false,
      add constraint delivered_outfit_is_packed check (is_packed or not is_delivered)
    """,
)

// An outfit never moves to another request. Until it's packed, a correction may change how it's
// worn.
const outfit_stays_as_packed = db_rules.on_update(
  "outfit_stays_as_packed",
  "outfit",
  "new.request_id = old.request_id and (new.worn_with = old.worn_with or not old.is_packed)",
).ignorable()

// A packed outfit can't just be deleted. Its packing has to be undone first.
const packed_outfit_is_final = db_rules.on_delete(
  "packed_outfit_is_final",
  "outfit",
  "not old.is_packed",
  message: "That outfit has already been packed.",
)

// An outfit whose packing is undone has to end in the same transaction.
const unpacked_outfit_ends = db_rules.on_update(
  "unpacked_outfit_ends",
  "outfit",
  "new.is_packed or not old.is_packed or not exists (select 1 from outfit where id = new.id)",
).ignorable()

// ## An outfit's items

// An outfit was checked as a whole, so it can't outlast an item.
const outfit_stays_whole = db_rules.on_delete(
  "outfit_stays_whole",
  "outfit_item",
  "not exists (select 1 from outfit where outfit.id = old.outfit_id)",
)

// An item is never swapped or moved, and can change layers only until it's packed.
const item_stays_as_packed = db_rules.on_update(
  "item_stays_as_packed",
  "outfit_item",
  """
    new.donation_id = old.donation_id and new.outfit_id = old.outfit_id
    and not exists (select 1 from outfit where outfit.id = new.outfit_id and is_packed)
    """,
).ignorable()

const packed_outfit_gets_no_more = db_rules.on_insert(
  "packed_outfit_gets_no_more",
  "outfit_item",
  "not exists (select 1 from outfit where outfit.id = new.outfit_id and is_packed)",
).ignorable()

// A copy from before deliveries may still be serving, and its rounds know nothing of them. This is
// a plain trigger, so that it runs once for all of a round's items.
const item_is_not_kept_or_returned = db.step(
  "item_is_not_kept_or_returned",
  """
    create function item_is_not_kept_or_returned() returns trigger language plpgsql as $$
    begin
      if exists (
        select 1 from added join delivery using (donation_id)
        where not is_returned
          or delivery.request_id = (select request_id from outfit where id = added.outfit_id))
      then
        raise 'an outfit has a garment that someone has kept, or that its request returned';
      end if;
      return null;
    end $$;
    create trigger item_is_not_kept_or_returned after insert on outfit_item
      referencing new table as added
      for each statement execute function item_is_not_kept_or_returned()
    """,
).ignorable()

// ## Deliveries

// Who was given each garment. A row outlasts its outfit and its request. It outlasts a returned
// donation too, or removing that during a round would look like a change to the request. An older
// build would take what people have kept for stock, so it mustn't start.
const create_delivery = db.step(
  "create_delivery",
  """
    create table delivery (
      donation_id bigint not null,
      request_id bigint references request on delete set null,
      is_returned boolean not null default false,
      unique (donation_id, request_id));
    create unique index delivery_has_one_keeper on delivery (donation_id) where not is_returned;
    create index delivery_by_request on delivery (request_id)
    """,
).block_rollback()

const delivery_stays_as_made = db_rules.on_update(
  "delivery_stays_as_made",
  "delivery",
  """
    new.donation_id = old.donation_id and (new.is_returned or not old.is_returned)
    and (new.request_id is null or new.request_id is not distinct from old.request_id)
    """,
)

// A delivery can be undone, but only as a whole. This rule and the next need joins, so they're
// plain triggers, which are checked at the commit.
const undelivered_outfit_is_not_kept = db.step(
  "undelivered_outfit_is_not_kept",
  """
    create function undelivered_outfit_is_not_kept() returns trigger language plpgsql as $$
    begin
      if exists (
        select 1 from outfit_item join delivery using (donation_id)
        where outfit_id = old.id and not is_returned)
      then
        raise 'a delivery was undone, but someone still has one of its garments';
      end if;
      return null;
    end $$;
    create constraint trigger undelivered_outfit_is_not_kept after update on outfit
      deferrable initially deferred
      for each row when (old.is_delivered and not new.is_delivered)
      execute function undelivered_outfit_is_not_kept()
    """,
).ignorable()

// A delivery is forgotten only if that leaves its outfit packed, and a return never is.
const delivery_is_kept_unless_undone = db.step(
  "delivery_is_kept_unless_undone",
  """
    create function delivery_is_kept_unless_undone() returns trigger language plpgsql as $$
    begin
      if old.is_returned or not exists (
        select 1 from outfit_item join outfit on outfit.id = outfit_id
        where donation_id = old.donation_id and request_id = old.request_id
          and is_packed and not is_delivered)
      then
        raise 'a delivery was forgotten, but its garment is not packed again';
      end if;
      return null;
    end $$;
    create constraint trigger delivery_is_kept_unless_undone after delete on delivery
      deferrable initially deferred
      for each row execute function delivery_is_kept_unless_undone()
    """,
).ignorable()

// ## The appeal

const create_appeal = db.step(
  "create_appeal",
  """
    create table appeal (round bigint primary key, as_of timestamptz not null, wanted jsonb not null);
    insert into appeal values (0, now(), '[]')
    """,
)

// An older build leaves these as they were, which is harmless, since they're only proposals.
const add_appeal_promises = db.step(
  "add_appeal_promises",
  "alter table appeal add column promises jsonb not null default '[]'",
).ignorable()

// ## The order of the steps

// The releases that changed the database, oldest first. Each is named for what it brought.
pub type Release = first | promises | closed_accounts | deliveries | corrections | undone_deliveries

pub fn Release.steps(self) -> List<db.Step> {
  match self {
    :first => [
      // Another app has another id, so neither starts on the other's database. Only change it if
      // you copy this project to begin a new app.
      db.app_id("64e38910ca094ab3"),
      idempotency_sql.create_table,
      create_account,
      create_donation,
      create_request,
      create_outfit,
      outfit_stays_whole,
      outfit_keeps_its_wearer,
      packed_outfit_is_final,
      create_appeal,
    ]
    :promises => [
      dropped_rules.packed_outfit_stays_packed,
      dropped_rules.outfit_stays_as_checked,
      dropped_rules.item_stays_as_checked,
      dropped_rules.donation_stays_as_checked,
      packed_outfit_gets_no_more,
      add_appeal_promises,
    ]
    :closed_accounts => [
      // The rule comes first, so that a build that's still serving can't issue a token in between.
      admin_has_no_token,
      end_admin_token,
      add_account_is_closed,
      closed_account_has_no_token,
      closed_account_stays_closed,
      admin_stays_open,
    ]
    :deliveries => [
      add_outfit_is_delivered,
      dropped_rules.undone_outfit_ends,
      db_rules.drop("packed_outfit_stays_packed"),
      create_delivery,
      dropped_rules.delivery_is_kept,
      delivery_stays_as_made,
      delivered_donation_stays,
    ]
    :corrections => [
      donation_stays_as_packed,
      item_stays_as_packed,
      outfit_stays_as_packed,
      db_rules.drop("donation_stays_as_checked").ignorable(),
      db_rules.drop("item_stays_as_checked").ignorable(),
      db_rules.drop("outfit_stays_as_checked").ignorable(),
    ]
    :undone_deliveries => [
      item_is_not_kept_or_returned,
      undelivered_outfit_is_not_kept,
      delivery_is_kept_unless_undone,
      unpacked_outfit_ends,
      db_rules.drop("undone_outfit_ends").ignorable(),
      db_rules.drop("delivery_is_kept").ignorable(),
    ]
  }
}

pub type Migrations {}

// At startup the server runs any of these that it hasn't run before.
pub Migrations is db.Schema { steps = Release.all.flat_map(release => release.steps()) }
