// These tests run the real server beside an empty database, on a simulated network and clock.
// The clock starts on Monday 2027-03-01.
import json
import keys { FakeKeys }
import server/db { Schema }
import server/scenarios { Reply, TestClient, anonymous, as_user }
import server/test_db

with scenarios

const organizer_token: Str = "the organizer's token for tests"

// The test database accepts any client, so its password is empty.
with Keys, KeyChecks =
  FakeKeys.with_keys([("DATABASE_URL", "".bytes), ("ORGANIZER_TOKEN", organizer_token.bytes)])

fn with_server(scene: fn()) { test_db.run(main, database.Migrations.steps, scene) }

fn with_token(name: Str, token: Str) -> TestClient {
  as_user(name).with_header("authorization", "Bearer {token}")
}

fn organizer() -> TestClient { with_token("organizer", organizer_token) }

// ## Divisions

fn add_division(name: Str, tier: Int) -> Reply {
  organizer().post("/divisions", json.object().put("name", name).put("tier", tier).finish())
}

test "divisions are listed from the strongest, and no two share a tier" {
  with_server(() => {
    social = add_division("Socail", 2).int_at("id")
    expect add_division("Premier", 1).status() == 201
    expect add_division("Elite", 1).status() == 409
    expect add_division("Elite", 0).status() == 400 and add_division(" ", 3).status() == 400
    expect organizer().put("/divisions/{social}", `{"name":"Social","tier":2}`).status() == 200

    listed = organizer().get("/divisions")
    expect listed.text_at("items.0.name") == "Premier"
    expect listed.text_at("items.1.name") == "Social"
    expect anonymous().get("/divisions").status() == 401
  })
}
