import keys
import server/scenarios { kill, start }
import ./samples { child, full_set, garment, lacking }
import ./scenes { admin, donate, join, run_round, submit, test_keys, with_server }

with scenarios
with Keys, keys.KeyChecks = test_keys()

// Request 1 gets outfit 1, which has donations 1 to 5.
fn assemble_one_outfit() {
  donate(full_set())
  _ = submit(admin(), child())
  expect run_round().int_at("assembled") == 1
}

test "a packing list says what to pack and how it's worn, even after a restart" {
  with_server(() => {
    donate([garment(:coat, 146, 3), garment(:coat, 140, 2)])
    _ = submit(admin(), lacking([:torso]))
    _ = run_round()
    kill()
    start([])

    list = join("saraa", :volunteer).get("/outfits/1")
    expect list.json_at("items.0")
      == `{"donation_id":1,"kind":"coat","size":146,"warmth":3,"is_worn_under":false}`
    expect list.json_at("items.1")
      == `{"donation_id":2,"kind":"coat","size":140,"warmth":2,"is_worn_under":true}`
    expect list.int_at("items.size") == 2 and not list.contains("Bat")
    expect list.json_at("worn_with") == json.encode(lacking([:torso]).owns)
  })
}

test "a packed outfit leaves the list of those to pack" {
  with_server(() => {
    assemble_one_outfit()
    expect admin().get("/outfits?is_packed=false").int_at("items.0.items.size") == 5
    expect admin().post("/outfits/1/packed", "").status() == 204
    expect admin().post("/outfits/2/packed", "").status() == 404
    expect admin().get("/outfits?is_packed=false").int_at("items.size") == 0
    expect admin().get("/outfits").json_at("items.0.is_packed") == "true"
  })
}
