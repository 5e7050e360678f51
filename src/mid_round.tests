// Changes that are made after a round has read the drive, and before it saves.
import keys
import tasks
import server/scenarios { Reply, TestClient, anonymous, set_peer, wait }
import ./samples { bat, garment, outerwear_for }
import ./scenes {
  admin, donate, in_stock, request_body, run_round, run_round_during, status_of, submit, test_keys,
  with_server,
}
import ./wearer { Sizes, Wearer }

with scenarios
with Keys, keys.KeyChecks = test_keys()

const saraa = Wearer { sizes: Sizes { head: 48, torso: 92, legs: 92, hands: 1, feet: 24 } }

// Bat's request is 1, and fits donations 1 to 5. Saraa's is 2, and fits 6 to 10.
fn with_bat_and_saraa(scene: fn()) {
  with_server(() => {
    for (wearer, name) in [(bat, "Bat"), (saraa, "Saraa")] {
      expect admin().post("/requests", request_body(wearer, name)).status() == 201
      donate(outerwear_for(wearer))
    }

    scene()
  })
}

fn counts(round: Reply) -> (Int, Int, Int) {
  expect round.status() == 201
  (round.int_at("assembled"), round.int_at("most_possible"), round.int_at("still_waiting"))
}

fn remove(path: Str) { expect admin().delete(path).status() == 204 }

fn correct_request(id: Int, wearer: Wearer, name: Str) {
  expect admin().put("/requests/{id}", request_body(wearer, name)).status() == 200
}

fn outfit_count() -> Int { admin().get("/outfits").int_at("items.size") }

test "removing socks that fit nobody during a round costs no outfit" {
  with_bat_and_saraa(() => {
    donate([garment(:socks, 54, 5)])
    expect counts(run_round_during(() => remove("/donations/11"))) == (2, 2, 0)
  })
}

test "removing boots during a round costs only their outfit, and the next appeal asks for them" {
  with_bat_and_saraa(() => {
    expect counts(run_round_during(() => remove("/donations/5"))) == (1, 2, 1)
    expect status_of(1) == "waiting" and status_of(2) == "assembled" and in_stock().size == 4
    expect anonymous().get("/appeal").json_at("wanted") == "[]"

    expect counts(run_round()) == (0, 0, 1)
    asked = anonymous().get("/appeal")
    expect asked.int_at("wanted.size") == 1
    expect asked.json_at("wanted.0.items")
      == `[{"quantity":1,"kind":"boots","min_size":34,"max_size":36,`
        + `"size_unit":"EU shoe size","min_warmth":4}]`
  })
}

test "a new size during a round costs that outfit, and a new name doesn't" {
  with_bat_and_saraa(() => {
    round = run_round_during(() => {
      correct_request(1, Wearer { sizes: Sizes { ..bat.sizes, feet: 35 } }, "Bat")
      correct_request(2, saraa, "Sarangerel")
    })

    expect counts(round) == (1, 2, 1)
    expect status_of(1) == "waiting" and status_of(2) == "assembled" and in_stock().size == 5
    expect admin().get("/requests/2").text_at("name") == "Sarangerel"
  })
}

test "a round succeeds even if changes leave it no outfit" {
  with_bat_and_saraa(() => {
    round = run_round_during(() => {
      remove("/requests/1")
      remove("/donations/7")
    })

    expect counts(round) == (0, 2, 1)
    expect outfit_count() == 0 and in_stock().size == 9
  })
}

test "a round is stale if another ends first" {
  with_bat_and_saraa(() => {
    first = run_round_during(() => { expect counts(run_round()) == (2, 2, 0) })
    expect first.status() == 409 and first.text_at("code") == "stale_round"
    expect outfit_count() == 2
  })
}

fn with_key(key: Str) -> TestClient { admin().with_timeout(5m).with_header("idempotency-key", key) }

// Six people make changes, numbered from 0 to 179, from before a round starts until after it ends.
// The database is slow, so that each try at saving takes seconds, as it does for a large drive.
fn run_round_amid(change: concurrent fn(TestClient, Int) -> Reply) -> Reply {
  set_peer("sql", :slow(500ms))
  (round, _) = tasks.all(
    () => {
      wait(5s)
      with_key("round").post("/rounds", "")
    },
    () => tasks.map_index(
      6,
      person => for number in person..180 by 6 {
        wait(170ms * person)
        expect change(with_key("change-{number}"), number).status() is 200 | 204
      },
    ),
  )
  round
}

// A save that has waited for a change conflicts with it and starts again, and by then there's
// another to wait for.
test "a round is saved even if corrections to requests never let up" {
  set_time_limit(120s)
  with_bat_and_saraa(() => {
    for _ in 0..6 { _ = submit(admin(), bat) }
    round = run_round_amid((client, number) => {
      wearer = Wearer { sizes: Sizes { ..bat.sizes, torso: 180 + number / 6 } }
      client.put("/requests/{3 + number % 6}", request_body(wearer))
    })

    expect counts(round) == (2, 2, 6)
  })
}

type Work = removals | corrections | withdrawals | renames

test "no other steady work stops a round from being saved" {
  set_time_limit(120s)
  work = each(Work.all)
  with_bat_and_saraa(() => {
    adult = Wearer { sizes: Sizes { ..bat.sizes, torso: 180 } }
    for _ in 0..180 {
      if work is :removals | :corrections {
        donate([garment(:socks, 54, 1)])
      } else {
        _ = submit(admin(), adult)
      }
    }

    round = run_round_amid((client, number) => match work {
      :removals => client.delete("/donations/{11 + number}")
      :corrections =>
        client.put("/donations/{11 + number}", `{"kind":"socks","size":53,"warmth":1}`)
      :withdrawals => client.delete("/requests/{3 + number}")
      :renames => client.put("/requests/{3 + number}", request_body(adult, "Bold"))
    })

    expect counts(round).0 == 2
  })
}
