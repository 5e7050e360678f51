import keys
import sql { Sql }
import server/db { Schema }
import server/scenarios
import server/test_db
import ./database { Migrations }
import ./main
import ./scenes { admin, test_keys, with_token }

with scenarios
with Keys, keys.KeyChecks = test_keys()

test "an upgrade ends account 1's token and no other, and it can't be issued another" {
  saved: List<Sql> = [
    "update account set token_hash = sha256('an old token of account 1')",
    """
      insert into account (name, role, token_hash)
      values ('oyun', 'caseworker', sha256('an old token of account 2'))
      """,
  ]
  test_db.run(main.main, Migrations.steps[..16], inserts: saved, () => {
    expect with_token("old", "an old token of account 1").get("/requests").status() == 401
    expect with_token("oyun", "an old token of account 2").get("/requests").status() == 200
    expect admin().post("/accounts/1/token", "").status() == 409
    expect admin().get("/requests").status() == 200
  })
}
