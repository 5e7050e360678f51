// Helpers for the tests that run the real server beside an empty database.
import json
import keys { FakeKeys }
import sql { Sql, Statement }
import tasks
import server/db { Schema }
import server/scenarios { Reply, TestClient, anonymous, as_user, set_peer, start_command, wait_for }
import server/test_db
import ./access { Role }
import ./appeal { Group }
import ./clothing { Garment }
import ./database { Migrations, Release }
import ./main
import ./samples { bat, bats_clothes, describe }
import ./wearer { Wearer }

// ## The server and its accounts

const admin_token: Str = "the admin's token for tests"

// The test database accepts any client, so its password is empty.
pub fn test_keys() -> FakeKeys {
  FakeKeys.with_keys([("DATABASE_URL", "".bytes), ("ADMIN_TOKEN", admin_token.bytes)])
}

pub fn with_server(scene: fn()) { test_db.run(main.main, Migrations.steps, scene) }

// The server starts on these rows, as if an earlier release had saved them.
pub fn with_saved_rows(inserts: [Sql], scene: fn()) {
  test_db.run(main.main, Migrations.steps, inserts: inserts, scene)
}

// The server upgrades a database that this release made, and in which it saved these rows.
pub fn with_upgrade_from(release: Release, inserts: [Sql], scene: fn()) {
  steps = Release.all[..Int(release) + 1].flat_map(each => each.steps())
  test_db.run(main.main, steps, inserts: inserts, scene)
}

pub fn with_token(name: Str, token: Str) -> TestClient {
  as_user(name).with_header("authorization", "Bearer {token}")
}

pub fn admin() -> TestClient { with_token("admin", admin_token) }

pub fn join(name: Str, role: Role) -> TestClient {
  body = json.object().text("name", name).text("role", role.name).finish()
  id = admin().post("/accounts", body).int_at("id")
  with_token(name, admin().post("/accounts/{id}/token", "").text_at("token"))
}

// ## Steps of a drive

pub fn donate(garments: [Garment]) {
  for garment in garments {
    expect admin().post("/donations", json.encode(garment)).status() == 201
  }
}

pub fn request_body(wearer: Wearer, name: Str = "Bat") -> Text {
  "\{\"name\":{json.quote(name)},{json.encode(wearer)[1..]}"
}

// Returns the request's id.
pub fn submit(caseworker: TestClient, wearer: Wearer) -> Int {
  caseworker.post("/requests", request_body(wearer)).int_at("id")
}

pub fn run_round() -> Reply { admin().post("/rounds", "") }

// The admin takes each of these steps. They leave it to the test to say what the answer should be.
pub fn pack(outfit_id: Int) -> Int { post_status("/outfits/{outfit_id}/packed") }
pub fn unpack(outfit_id: Int) -> Int { post_status("/outfits/{outfit_id}/unpacked") }
pub fn deliver(request_id: Int) -> Int { post_status("/requests/{request_id}/delivered") }
pub fn undo_delivery(request_id: Int) -> Int { post_status("/requests/{request_id}/undelivered") }
pub fn restock(donation_id: Int) -> Int { post_status("/donations/{donation_id}/restocked") }

fn post_status(path: Str) -> Int { admin().post(path, "").status() }

pub fn send_back(request_id: Int, body: Str) -> Reply {
  admin().post("/requests/{request_id}/returns", body)
}

pub fn correct_donation(id: Int, to: Garment) -> Reply {
  admin().put("/donations/{id}", json.encode(to))
}

// Bat's request is 1, and its outfit 1 has donations 1 to 5. The scene gets Bat's caseworker.
pub fn with_outfit(scene: fn(TestClient)) {
  with_server(() => {
    oyun = join("oyun", :caseworker)
    _ = submit(oyun, bat)
    donate(bats_clothes)
    expect run_round().int_at("assembled") == 1
    scene(oyun)
  })
}

pub fn with_delivered_outfit(scene: fn(TestClient)) {
  with_outfit(oyun => {
    expect pack(1) == 204 and deliver(1) == 204
    scene(oyun)
  })
}

// ## What the server shows

pub fn status_of(request_id: Int) -> Text {
  admin().get("/requests/{request_id}").text_at("status")
}

// Each of these returns the ids of some donations.
pub fn donations_where(query: Str) -> List<Int> { ids_at("/donations?{query}", "items", "id") }
pub fn in_stock() -> List<Int> { donations_where("in_stock=true") }

pub fn to_pack(request_id: Int) -> List<Int> {
  ids_at("/requests/{request_id}/outfit", "items", "donation_id")
}

pub fn received(request_id: Int) -> List<Int> {
  ids_at("/requests/{request_id}", "received", "donation_id")
}

fn ids_at(path: Str, list: Str, field: Str) -> List<Int> {
  reply = admin().get(path)
  List.filled_by(reply.int_at("{list}.size"), at => reply.int_at("{list}.{at}.{field}"))
}

pub fn appeal_groups() -> List<Group> {
  json.decode<List<Group>>(anonymous().get("/appeal").json_at("wanted"))
}

pub fn asked_for() -> List<Text> { appeal_groups().flat_map(group => group.items.map(describe)) }

// This is for showing that a call has changed nothing in the drive.
pub fn every_list() -> List<Text> {
  ["/donations", "/outfits", "/requests", "/appeal"].map(path => admin().get(path).body)
}

// ## Straight to the database

// Sends the statements in one transaction, and returns the status of its failure.
pub fn refusal_of(statements: [Statement]) -> Int? {
  with db.Pool = db.new_pool(), db.Db = test_db.of_scene() {
    db.transaction(tx => for statement in statements { tx.execute(statement) }) catch e {
      return e.status
    }
  }

  none
}

// Saves an outfit as an older build's round does, with no thought for deliveries. Returns false if
// the database refuses it.
pub fn old_copy_saves(request_id: Int, donation_ids: [Int]) -> Bool {
  refusal_of([
    "insert into outfit (request_id, worn_with) values ({request_id}, '[]')",
    """
      insert into outfit_item select unnest({donation_ids}::bigint[]), id, false
      from outfit where request_id = {request_id}
      """,
  ]) is none
}

// ## During a round

// A transaction that's still open has read this table, which is the last that a round reads.
fn has_read_the_drive() -> Bool {
  not test_db.rows("""
    select mode from pg_locks join pg_database on pg_database.oid = database
    where datname = current_database() and relation = 'outfit_item'::regclass
      and mode = 'AccessShareLock'
    """)
    .is_empty()
}

// Makes the changes after the round has read the drive, and before it saves. The round runs in a
// second copy of the server, which is paused meanwhile. A slow database gives time to catch it.
pub fn run_round_during(changes: fn(), coordinator: TestClient = admin()) -> Reply {
  second = start_command("PORT=9000")
  wait_for(30s, () => second.stdout().contains("ready"))
  set_peer("sql", :slow(1s))
  (_, reply) = tasks.all(
    () => {
      wait_for(30s, has_read_the_drive)
      second.signal(:stop)
      set_peer("sql", :ok)
      changes()
      second.signal(:cont)
    },
    () => coordinator.with_port(9000).with_timeout(1m).post("/rounds", ""),
  )
  second.signal(:kill)
  reply
}
