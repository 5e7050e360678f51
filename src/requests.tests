import keys
import sql { Sql }
import server/scenarios
import ./samples { full_set, garment }
import ./scenes {
  admin, donate, every_list, join, run_round, test_keys, with_server, with_token, with_upgrade_from,
}

with scenarios
with Keys, keys.KeyChecks = test_keys()

const bat: Str = `{"name":"Бат","sizes":{"head":54,"torso":140,"legs":134,"hands":5,"feet":34}}`

fn bat_with(field: Str) -> Text { bat.replace(`"name"`, "{field},\"name\"") }

test "a request shows the warmth and the room that apply to it" {
  with_server(() => {
    reply = join("oyun", :caseworker).post("/requests", bat_with(`"warmth":{"torso":7}`))
    expect reply.status() == 201 and reply.text_at("name") == "Бат"
    expect reply.json_at("warmth") == `{"head":3,"torso":7,"legs":3,"hands":3,"feet":4}`
    expect reply.json_at("extra_room") == `{"head":4,"torso":18,"legs":12,"hands":2,"feet":2}`
  })
}

test "a caseworker may give no room at all, or far more than the defaults" {
  with_server(() => {
    room = each(
      `{"head":0,"torso":0,"legs":0,"hands":0,"feet":0}`,
      `{"head":200,"torso":200,"legs":200,"hands":200,"feet":4}`,
    )
    expect admin().post("/requests", bat_with("\"extra_room\":{room}")).json_at("extra_room")
      == room
  })
}

test "a request can't leave a part of the body out, or lift the limit on boots" {
  with_server(() => {
    for body in [
      bat.replace(`,"feet":34`, ""),
      bat.replace(`"torso":140`, `"torso":10`),
      bat_with(`"warmth":{"hands":0}`),
      bat_with(`"warmth":{"hands":11}`),
      bat_with(`"extra_room":{"feet":null}`),
      bat_with(`"extra_room":{"feet":5}`),
      bat_with(`"extra_room":{"torso":-1}`),
      bat_with(`"extra_room":{"torso":201}`),
      bat_with(`"extra_room":{"coat":12}`),
      bat_with(`"extra_room":null`),
      bat_with(`"owns":[{"kind":"boots","size":140,"warmth":3}]`),
    ] {
      expect admin().post("/requests", body).status() == 400
    }
  })
}

test "a person may own 50 garments, and no more" {
  (count, status) = each((50, 201), (51, 400))
  with_server(() => {
    hats = json.encode(List.filled(count, garment(:hat, 54, 5)))
    expect admin().post("/requests", bat_with("\"owns\":{hats}")).status() == status
  })
}

test "only its caseworker and the coordinators reach a request" {
  with_server(() => {
    (oyun, dorj) = (join("oyun", :caseworker), join("dorj", :caseworker))
    path = "/requests/{oyun.post("/requests", bat).int_at("id")}"
    expect join("saraa", :volunteer).get(path).status() == 403
    expect dorj.get("/requests").int_at("items.size") == 0
    expect dorj.get(path).status() == 404
    expect dorj.put(path, bat).status() == 404 and dorj.delete(path).status() == 404

    expect admin().put(path, bat.replace(`"feet":34`, `"feet":35`)).status() == 200
    expect oyun.get("/requests").int_at("items.0.sizes.feet") == 35
    expect oyun.delete(path).status() == 204 and admin().get(path).status() == 404
  })
}

// ## Names

fn named(name: Str) -> Text { bat.replace(`"Бат"`, json.quote(name)) }
fn account_named(name: Str) -> Text { "\{\"name\":{json.quote(name)},\"role\":\"volunteer\"}" }

test "a name may have 100 letters, and no more" {
  (count, status) = each((100, 201), (101, 400))
  with_server(() => {
    name = "Б".repeat(count)
    expect admin().post("/requests", named(name)).status() == status
    expect admin().post("/accounts", account_named(name)).status() == status
  })
}

test "a blank name is refused, and changes nothing" {
  with_server(() => {
    donate(full_set())
    expect admin().post("/requests", bat).status() == 201 and run_round().int_at("assembled") == 1
    (drive, accounts) = (every_list(), admin().get("/accounts").body)
    for name in ["", "   ", "\t", "\u{a0}"] {
      expect admin().post("/requests", named(name)).status() == 400
      expect admin().put("/requests/1", named(name).replace("54", "55")).status() == 400
      expect admin().post("/accounts", account_named(name)).status() == 400
    }

    expect every_list() == drive and admin().get("/accounts").body == accounts
    expect admin().post("/requests", named(" Bat ")).text_at("name") == " Bat "
  })
}

test "a blank name that's already saved goes on working, and its request can be renamed" {
  saved: List<Sql> = [
    "insert into account (name, role) values ('   ', 'caseworker')",
    `insert into request (caseworker_id, name, wearer) values (2, '   ', '{"sizes":{"head":54,"torso":140,"legs":134,"hands":5,"feet":34}}')`,
  ]
  with_upgrade_from(:corrections, saved, () => {
    expect admin().get("/accounts").text_at("items.1.name") == "   "
    owner = with_token("blank", admin().post("/accounts/2/token", "").text_at("token"))
    donate(full_set())
    expect run_round().int_at("assembled") == 1
    expect owner.get("/requests").text_at("items.0.name") == "   "

    renamed = owner.put("/requests/1", named("Saraa"))
    expect renamed.status() == 200 and renamed.text_at("name") == "Saraa"
    expect renamed.int_at("outfit_id") == 1
      and admin().post("/accounts/2/closed", "").status() == 204
  })
}

// The characters that Unicode's PropList.txt lists as White_Space.
const white_space: Str = "\t\n\u{b}\u{c}\r \u{85}\u{a0}\u{1680}\u{2000}\u{2001}\u{2002}\u{2003}"
  + "\u{2004}\u{2005}\u{2006}\u{2007}\u{2008}\u{2009}\u{200a}\u{2028}\u{2029}\u{202f}\u{205f}\u{3000}"

// Some of these can't be seen either, but they aren't white space.
const others: Str = "Б.\u{180e}\u{200b}\u{2060}\u{feff}"

type Padding = List<u8> where it.size <= 40

fn spaces(drawn: Padding) -> Text {
  all_spaces = white_space.char_list()
  drawn.map(at => "{all_spaces[at % all_spaces.size]}").join("")
}

test "every route refuses a name of only white space, and keeps any other as it's sent" (
  before: Padding,
  after: Padding,
) {
  set_time_limit(120s)
  with_server(() => {
    expect admin().post("/requests", bat).status() == 201
    for name in [spaces(before), spaces(after) + white_space] {
      expect admin().post("/requests", named(name)).status() == 400
      expect admin().put("/requests/1", named(name)).status() == 400
      expect admin().post("/accounts", account_named(name)).status() == 400
    }

    for other in others.chars {
      name = "{spaces(before)}{other}{spaces(after)}"
      expect admin().post("/requests", named(name)).text_at("name") == name
      expect admin().put("/requests/1", named(name)).text_at("name") == name
      id = admin().post("/accounts", account_named(name)).int_at("id")
      expect admin().get("/accounts").text_at("items.{id - 1}.name") == name
    }
  })
}
