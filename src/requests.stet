// Caseworkers ask for an outfit for each person whom they look after.
import error
import format { Flat }
import json { AsText, Json }
import sql { Row }
import server/db { Page, Tx }
import server/http { Created }
import server/owned
import server/row
import server/row_ids { Id }
import server/verbs { Verbs }
import ./access { Caseworker, Requests }
import ./clothing { Kind, Warmth }
import ./names { Name, PrivateName }
import ./wearer { Wearer }

pub fn add_routes(edit router: http.Router<Text>) {
  router.change("POST /requests", add_request)
  router.read("GET /requests", list_requests)
  router.query("GET /requests/:id", show_request)
  router.change("PUT /requests/:id", correct_request)
  router.change("DELETE /requests/:id", withdraw_request)
}

data Submitted is Json { name: Name, wearer: Flat<Wearer> }

pub type Status = waiting | assembled | packed | delivered

// A donation that was delivered to the person, and that they haven't returned.
pub data Received is Json { donation_id: Int, kind: Kind, size: Int, warmth: Warmth }

data Saved is Row {
  id: Id<Requests>,
  name: PrivateName,
  wearer: AsText<Wearer>,
  outfit_id: Int?,
  is_packed: Bool?,
  is_delivered: Bool?,
  received: AsText<List<Received>>,
}

pub data View is Json {
  id: Id<Requests>,
  name: Text,
  status: Status,
  outfit_id: Int?,
  wearer: Flat<Wearer>,
  received: List<Received>,
}

fn saved_requests(caseworker: Caseworker) -> sql.Rows<Saved> {
  """
    select request.id, caseworker_id, name, wearer, outfit.id as outfit_id, is_packed, is_delivered,
      (select coalesce(jsonb_agg(kept order by kept.donation_id), '[]') from (
        select donation_id, kind, size, warmth from {caseworker.kept_garments()}
        where request_id = request.id) kept) as received
    from {caseworker.requests()} left join {caseworker.outfits()} on request_id = request.id
    """
}

fn Saved.view(self, caseworker: Caseworker) -> View {
  claim if succeeds { result.name == @name.shown_to(caseworker) }

  status: Status = match @is_packed {
    none => :waiting
    some(false) => :assembled
    some(true) => if @is_delivered == true { :delivered } else { :packed }
  }

  View {
    id: @id,
    name: @name.shown_to(caseworker),
    status,
    outfit_id: @outfit_id,
    wearer: Flat { value: @wearer.value },
    received: @received.value,
  }
}

fn add_request(caseworker: Caseworker, edit tx: Tx, new: Submitted) -> Created<View> {
  id = row.required(tx.execute_one<Int>("""
    insert into {caseworker.requests()} (caseworker_id, name, wearer)
    values ({caseworker.id}, {new.name}, {AsText(new.wearer.value)}) returning id
    """))
  Created(show_request(caseworker, edit tx, id))
}

fn list_requests(caseworker: Caseworker, paging: owned.Wanted<500>) -> Page<View> {
  page = db.page<Saved>(saved_requests(caseworker), "id", paging.page())
  Page { items: page.items.map(saved => saved.view(caseworker)), next: page.next }
}

pub fn show_request(caseworker: Caseworker, edit tx: Tx, id: Int) -> View {
  error.found(tx.find<Saved>(saved_requests(caseworker), id)).view(caseworker)
}

// The request keeps its id, and so its place in the queue. Unless only the name has changed, its
// outfit goes back into stock.
fn correct_request(caseworker: Caseworker, edit tx: Tx, id: Int, new: Submitted) -> View {
  // A saved wearer may leave out defaults. Writing it again would add them, and the database would
  // refuse that as a change to an outfit's wearer.
  if show_request(caseworker, edit tx, id).wearer.value != new.wearer.value {
    take_outfit_apart(caseworker, edit tx, id)
    tx.must_change(
      "update {caseworker.requests()} set wearer = {AsText(new.wearer.value)} where id = {id}"
    )
  }

  tx.must_change("update {caseworker.requests()} set name = {new.name} where id = {id}")
  show_request(caseworker, edit tx, id)
}

fn withdraw_request(caseworker: Caseworker, edit tx: Tx, id: Int) {
  take_outfit_apart(caseworker, edit tx, id)
  tx.must_change("delete from {caseworker.requests()} where id = {id}")
}

// If the outfit has been packed, a rule in database.stet fails the transaction with 409.
fn take_outfit_apart(caseworker: Caseworker, edit tx: Tx, request_id: Int) {
  tx.execute("delete from {caseworker.outfits()} where request_id = {request_id}")
}
