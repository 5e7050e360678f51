// Helpers for the tests that run the real server beside an empty database.
import json
import keys { FakeKeys }
import sql { Sql, Statement }
import tasks
import server/db { Schema }
import server/scenarios { Reply, TestClient, as_user, set_peer, start_command, wait_for }
import server/test_db
import ./access { Role }
import ./clothing { Garment }
import ./database
import ./main
import ./wearer { Wearer }

const admin_token: Str = "the admin's token for tests"

// The test database accepts any client, so its password is empty.
pub fn test_keys() -> FakeKeys {
  FakeKeys.with_keys([("DATABASE_URL", "".bytes), ("ADMIN_TOKEN", admin_token.bytes)])
}

pub fn with_server(scene: fn()) { test_db.run(main.main, database.Migrations.steps, scene) }

// The server starts on these rows, as if an earlier release had saved them.
pub fn with_saved_rows(inserts: [Sql], scene: fn()) {
  test_db.run(main.main, database.Migrations.steps, inserts: inserts, scene)
}

pub fn with_token(name: Str, token: Str) -> TestClient {
  as_user(name).with_header("authorization", "Bearer {token}")
}

pub fn admin() -> TestClient { with_token("admin", admin_token) }

pub fn join(name: Str, role: Role) -> TestClient {
  body = json.object().text("name", name).text("role", role.name).finish()
  id = admin().post("/accounts", body).int_at("id")
  with_token(name, admin().post("/accounts/{id}/token", "").text_at("token"))
}

pub fn donate(garments: [Garment]) {
  for garment in garments {
    expect admin().post("/donations", json.encode(garment)).status() == 201
  }
}

pub fn request_body(wearer: Wearer, name: Str = "Bat") -> Text {
  "\{\"name\":{json.quote(name)},{json.encode(wearer)[1..]}"
}

// Returns the request's id.
pub fn submit(caseworker: TestClient, wearer: Wearer) -> Int {
  caseworker.post("/requests", request_body(wearer)).int_at("id")
}

pub fn run_round() -> Reply { admin().post("/rounds", "") }

// Sends the statements in one transaction, and returns the status of its failure.
pub fn refusal_of(statements: [Statement]) -> Int? {
  with db.Pool = db.new_pool(), db.Db = test_db.of_scene() {
    db.transaction(tx => for statement in statements { tx.execute(statement) }) catch e {
      return e.status
    }
  }

  none
}

// Saves an outfit as an older build's round does, with no thought for deliveries. Returns false if
// the database refuses it.
pub fn old_copy_saves(request_id: Int, donation_ids: [Int]) -> Bool {
  refusal_of([
    "insert into outfit (request_id, worn_with) values ({request_id}, '[]')",
    """
      insert into outfit_item select unnest({donation_ids}::bigint[]), id, false
      from outfit where request_id = {request_id}
      """,
  ]) is none
}

// A transaction that's still open has read this table, which is the last that a round reads.
fn has_read_the_drive() -> Bool {
  not test_db.rows("""
    select mode from pg_locks join pg_database on pg_database.oid = database
    where datname = current_database() and relation = 'outfit_item'::regclass
      and mode = 'AccessShareLock'
    """)
    .is_empty()
}

// Makes the changes after the round has read the drive, and before it saves. The round runs in a
// second copy of the server, which is paused meanwhile. A slow database gives time to catch it.
pub fn run_round_during(changes: fn(), coordinator: TestClient = admin()) -> Reply {
  second = start_command("PORT=9000")
  wait_for(30s, () => second.stdout().contains("ready"))
  set_peer("sql", :slow(1s))
  (_, reply) = tasks.all(
    () => {
      wait_for(30s, has_read_the_drive)
      second.signal(:stop)
      set_peer("sql", :ok)
      changes()
      second.signal(:cont)
    },
    () => coordinator.with_port(9000).with_timeout(1m).post("/rounds", ""),
  )
  second.signal(:kill)
  reply
}
