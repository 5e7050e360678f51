// Who is calling, and which rows they may reach. A statement takes each table from one of these
// functions, and the library adds the owner's condition, so a handler can't forget it.

import error
import json { Json }
import keys
import sql { Row }
import server/auth
import server/db { Tx }
import server/http { SignedIn, Staff }
import server/row_ids
import server/tables
import server/verbs
import ./appeal as appeals
import ./clothing { Garment }
import ./plan { Request }
import ./wearer { Wearer }

// ## Callers
// A handler's first parameter is one of these. A coordinator may do all that the others may.

// The library knows a role by its number, and takes the highest for its staff.
pub type Role = volunteer | caseworker | coordinator
pub Role is Json
pub Role is Row

pub check Coordinator { staff: Staff<Text> }

pub Coordinator is verbs.Caller<Text> {
  checks = ["coordinator"]
  fn admit(take by: Staff<Text>, _given: (), edit tx: Tx) -> Coordinator {
    require_open(http.caller_of_staff(by), edit tx)
    Coordinator { staff: by }
  }
}

pub check Volunteer {}

pub Volunteer is verbs.Caller<Text> {
  checks = ["volunteer"]
  fn admit(take by: SignedIn<Text>, _given: (), edit tx: Tx) -> Volunteer {
    require_open(by, edit tx)
    require_role(by, :volunteer)
    Volunteer {}
  }
}

pub check Caseworker { pub readonly id: Int, pub readonly is_coordinator: Bool }

pub Caseworker is verbs.Caller<Text> {
  checks = ["caseworker"]
  fn admit(take by: SignedIn<Text>, _given: (), edit tx: Tx) -> Caseworker {
    // A volunteer is never let in, and nobody is taken for someone else or for a coordinator.
    claim succeeds
      == (require_open returned _
        and (by.role == Int(Role.caseworker) or by.role == Int(Role.coordinator)))
    claim if succeeds {
      by.id.to_int() == result.id and result.is_coordinator == (by.role == Int(Role.coordinator))
    }

    require_open(by, edit tx)
    require_role(by, :caseworker)
    Caseworker {
      id: by.id.to_int() else panic("sign_in names each caller by their account's id"),
      is_coordinator: by.role == Int(Role.coordinator),
    }
  }
}

// An account can be closed after its call has signed in, while the body arrives or a round runs. A
// change is admitted inside its own transaction, so this stops it from being saved.
fn require_open(caller: SignedIn<Text>, edit tx: Tx) {
  is_closed = tx.one<Bool>("select is_closed from {Accounts.readable(caller.owner())}")
  if is_closed != false { fail error.new(401, "sign in to do this") }
}

fn require_role(caller: SignedIn<Text>, role: Role) {
  if caller.role != Int(role) and caller.role != Int(Role.coordinator) { fail error.forbidden() }
}

// The first migration adds this account, which is a coordinator.
const admin_id: Str = "1"

data TokenOwner is Row { id: Int, role: Role }

// The admin's token is a setting. Every other is stored, as its hash.
pub fn sign_in(request: http.SignInRequest, admin_token: keys.Key) -> auth.SignIn<Text> {
  proof = auth.verify_key("ADMIN_TOKEN", request.bearer(), admin_token) catch e {
    return auth.key_unavailable(e)
  }

  if proof is not none {
    return auth.by_proof_lookup(proof, _ => :found(copy admin_id, Int(Role.coordinator)))
  }

  auth.by_hash(request.bearer(), hash => {
    owner = Accounts.whole().find_by_token<TokenOwner>("token_hash", hash) else return :unknown
    :found("{owner.id}", Int(owner.role))
  })
}

// ## Tables
// Each has a line that says whose its rows are.

pub type Accounts {}

Accounts is tables.OfMember {
  name = "account"
  member_column = "id"
}

pub fn Coordinator.accounts(self) -> sql.Writable<Accounts, sql.Everyone> {
  Accounts.whole().for_staff(@staff)
}

pub type Donations {}

Donations is tables.Shared {
  name = "donation"
  fixed = ["id"]
}

pub fn Volunteer.donations(self) -> sql.Writable<Donations, sql.Everyone> { Donations.rows() }

// A donation, and where it is.
pub data PlacedDonation is Row {
  id: Int,
  garment: Garment,
  outfit_id: Int?,
  is_delivered: Bool,
  is_in_stock: Bool,
}

// A donation is in stock unless it's in an outfit or someone has kept it. This tests the columns
// that are joined, so that Postgres can plan a round's stock as an anti-join.
fn placed() -> sql.Rows<PlacedDonation> {
  """
    select id, kind, size, warmth, outfit_id, delivery.donation_id is not null as is_delivered,
      outfit_item.donation_id is null and delivery.donation_id is null as is_in_stock
    from {Donations.rows()}
      left join {OutfitItems.rows()} on outfit_item.donation_id = donation.id
      left join {kept()} on delivery.donation_id = donation.id
    """
}

pub fn Volunteer.placed_donations(self) -> sql.Rows<PlacedDonation> { placed() }
pub fn Coordinator.stock(self) -> sql.Rows<PlacedDonation> { placed().where("is_in_stock") }

pub fn Caseworker.donations_in_outfits(self) -> sql.Rows<Donations> {
  Donations.rows()
    .where("id in (select outfit_item.donation_id from {@outfit_items()})")
    .read_only()
}

pub fn Caseworker.delivered_donations(self) -> sql.Writable<Donations, sql.Everyone> {
  Donations.rows()
    .where("exists (select 1 from {@deliveries()} where delivery.donation_id = donation.id)")
}

pub type Requests {}

Requests is tables.Shared {
  name = "request"
  fixed = ["caseworker_id"]
}

// This allows an `Id<Requests>`. A change that replies with a person's name needs one, so that the
// reply isn't repeated after the request has been withdrawn.
pub Requests is row_ids.Table {
  Key = Int
  fn column() -> row_ids.Column { Requests.whole().ids_in("id") }
}

pub fn Caseworker.requests(self) -> sql.Writable<Requests, sql.Everyone> {
  if @is_coordinator { return Requests.rows() }
  Requests.rows().restrict_to("caseworker_id = {@id}")
}

pub data NamelessRequest is Row {
  id: Int,
  wearer: json.AsText<Wearer>,
  received: json.AsText<List<Garment>>,
  returned: List<Int>,
}

pub fn NamelessRequest.request(self) -> Request {
  Request { id: @id, wearer: @wearer.value, received: @received.value, returned: @returned }
}

fn without_names(requests: sql.Rows<Requests>) -> sql.Rows<NamelessRequest> {
  """
    select id, wearer,
      (select coalesce(
          jsonb_agg(jsonb_build_object('kind', kind, 'size', size, 'warmth', warmth) order by donation_id), '[]')
        from {kept()} join {Donations.rows()} on donation.id = donation_id
        where delivery.request_id = request.id) as received,
      array(
        select donation_id from {Deliveries.rows()}
        where delivery.request_id = request.id and is_returned order by donation_id) as returned
    from {requests}
    """
}

// A round publishes what it works out, so it's given no names.
pub fn Coordinator.waiting_requests(self) -> sql.Rows<NamelessRequest> {
  without_names(
    Requests.rows()
      .where("not exists (select 1 from {@outfits()} where outfit.request_id = request.id)")
      .read_only()
  )
}

// These are for checking an outfit again when one of its donations is corrected.
pub fn Volunteer.nameless_requests(self) -> sql.Rows<NamelessRequest> {
  without_names(Requests.rows().read_only())
}

pub type Outfits {}

Outfits is tables.Shared {
  name = "outfit"
  fixed = ["request_id"]
}

pub fn Coordinator.outfits(self) -> sql.Writable<Outfits, sql.Everyone> { Outfits.rows() }
pub fn Volunteer.outfits(self) -> sql.Writable<Outfits, sql.Everyone> { Outfits.rows() }

pub fn Caseworker.outfits(self) -> sql.Writable<Outfits, sql.Everyone> {
  Outfits.rows().where("request_id in (select request.id from {@requests()})")
}

pub type OutfitItems {}

OutfitItems is tables.Shared {
  name = "outfit_item"
  fixed = ["donation_id", "outfit_id"]
}

pub fn Coordinator.new_outfit_items(self) -> sql.Writable<OutfitItems, sql.Everyone> {
  OutfitItems.rows()
}

pub fn Volunteer.items_to_layer(self) -> sql.Writable<OutfitItems, sql.Everyone> {
  OutfitItems.rows()
}

pub fn Volunteer.outfit_items(self) -> sql.Rows<OutfitItems> { OutfitItems.rows().read_only() }

pub fn Caseworker.outfit_items(self) -> sql.Rows<OutfitItems> {
  OutfitItems.rows().where("outfit_id in (select outfit.id from {@outfits()})").read_only()
}

pub type Deliveries {}

Deliveries is tables.Shared {
  name = "delivery"
  fixed = ["donation_id", "request_id"]
}

// The garments that people still have.
fn kept() -> sql.Rows<Deliveries> { Deliveries.rows().where("not is_returned").read_only() }

// The garments that people still had when their requests were withdrawn.
pub fn Volunteer.withdrawn_deliveries(self) -> sql.Writable<Deliveries, sql.Everyone> {
  Deliveries.rows().where("request_id is null and not is_returned")
}

pub fn Caseworker.deliveries(self) -> sql.Writable<Deliveries, sql.Everyone> {
  Deliveries.rows()
    .restrict_to("exists (select 1 from {@requests()} where request.id = delivery.request_id)")
}

pub data KeptGarment is Row { request_id: Int?, donation_id: Int, garment: Garment }

pub fn Caseworker.kept_garments(self) -> sql.Rows<KeptGarment> {
  """
    select request_id, donation_id, kind, size, warmth
    from {@deliveries()} join {Donations.rows()} on donation.id = donation_id where not is_returned
    """
}

// A large round takes seconds to save, and reads all of these tables, so it would conflict with
// other writes on every try. This has them wait until it commits, while reads carry on. A route
// that writes two of these has to take them in the same order.
pub fn Coordinator.hold_other_writes(self, edit tx: Tx) {
  tx.execute("lock table outfit, request, delivery, donation in share row exclusive mode")
}

// This table has one row, which anyone may read.
pub type Appeals {}

pub data PublishedAppeal is Row {
  round: Int,
  as_of: Moment,
  wanted: json.AsText<List<appeals.Group>>,
}

Appeals is tables.Unowned {
  name = "appeal"
  Public = PublishedAppeal
}

pub fn appeal() -> sql.Rows<PublishedAppeal> { Appeals.readable() }

pub fn Coordinator.appeal(self) -> sql.Writable<Appeals, sql.Everyone> {
  Appeals.whole().for_staff(@staff)
}
