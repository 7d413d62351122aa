// These tests run the real server beside an empty database, on a simulated network and clock.
import json
import keys { FakeKeys }
import server/db { Schema }
import server/scenarios { TestClient, anonymous, as_user }
import server/test_db

with scenarios

const admin_token: Str = "the admin's token for tests"

// The test database accepts any client, so its password is empty.
with Keys, KeyChecks =
  FakeKeys.with_keys([("DATABASE_URL", "".bytes), ("ADMIN_TOKEN", admin_token.bytes)])

fn with_server(scene: fn()) { test_db.run(main, database.Migrations.steps, scene) }

fn with_token(name: Str, token: Str) -> TestClient {
  as_user(name).with_header("authorization", "Bearer {token}")
}

fn admin() -> TestClient { with_token("admin", admin_token) }

fn named(name: Str) -> Text { json.object().put("name", name).finish() }

data Person { id: Int, client: TestClient }

fn add_person(name: Str) -> Person {
  id = admin().post("/accounts", named(name)).int_at("id")
  Person { id, client: with_token(name, admin().post("/accounts/{id}/token", "").text_at("token")) }
}

fn join(farm_path: Str, name: Str, role: Str) -> Person {
  person = add_person("{name} {role}")
  body = json.object().put("role", role).finish()
  expect admin().put("{farm_path}/members/{person.id}", body).status() == 204
  person
}

data TestFarm { path: Text, farmer: TestClient, adjuster: TestClient, reviewer: TestClient }

fn add_farm(name: Str = "Coulee") -> TestFarm {
  path = "/farms/{admin().post("/farms", named(name)).int_at("id")}"
  TestFarm {
    path,
    farmer: join(path, name, "farmer").client,
    adjuster: join(path, name, "adjuster").client,
    reviewer: join(path, name, "reviewer").client,
  }
}

// ## Accounts and farms

test "the admin adds accounts" {
  with_server(() => {
    expect admin().post("/accounts", `{"name":"Ann"}`).int_at("id") == 2
    expect admin().post("/accounts", `{"name":" "}`).status() == 400
    expect anonymous().post("/accounts", `{"name":"Bo"}`).status() == 401
  })
}

test "only the admin hands out tokens, and a new token ends the last one" {
  with_server(() => {
    ann = add_person("ann")
    expect ann.client.get("/farms").status() == 200
    expect ann.client.post("/accounts/{ann.id}/token", "").status() == 403
    expect admin().post("/accounts/{ann.id}/token", "").status() == 201
    expect ann.client.get("/farms").status() == 401
    expect admin().post("/accounts/1/token", "").status() == 404
  })
}

test "people see a farm only while they're assigned to it" {
  with_server(() => {
    (farm, other) = (add_farm(), add_farm("Slough"))
    expect admin().get("/farms").int_at("items.size") == 2
    expect other.farmer.get("/farms").text_at("items.0.name") == "Slough"
    expect other.farmer.get("{farm.path}/members").status() == 404
    expect admin().get("/farms/north/members").status() == 404

    relief = join(farm.path, "relief", "adjuster")
    expect relief.client.get("{farm.path}/members").int_at("items.size") == 5
    expect admin().delete("{farm.path}/members/{relief.id}").status() == 204
    expect relief.client.get("{farm.path}/members").status() == 404
  })
}

test "only the admin assigns roles, and there's no second admin" {
  with_server(() => {
    farm = add_farm()
    expect farm.farmer.put("{farm.path}/members/2", `{"role":"adjuster"}`).status() == 403
    expect admin().put("{farm.path}/members/2", `{"role":"admin"}`).status() == 400
    expect admin().put("{farm.path}/members/99", `{"role":"farmer"}`).status() == 409
    expect admin().delete("{farm.path}/members/1").status() == 409
    expect admin().put("{farm.path}/members/2", `{"role":"reviewer"}`).status() == 204
    expect admin().get("{farm.path}/members").text_at("items.1.role") == "reviewer"
  })
}

// ## Bins and fields

fn TestFarm.add_bin(self, name: Str) -> Int {
  @farmer.post("{@path}/bins", named(name)).int_at("id")
}

// The body for 100 acres, insured for 900 kg each.
fn field_body(name: Str, year: Int = 2026, crop: Str = "wheat") -> Text {
  field = json.object().put("name", name).put("year", year).put("crop", crop)
  field.put("acres", 100).put("insured_kg_per_acre", 900).finish()
}

fn TestFarm.add_field(self, name: Str, year: Int = 2026, crop: Str = "wheat") -> Int {
  admin().post("{@path}/fields", field_body(name, year, crop)).int_at("id")
}

test "a bin can't be added twice under two spellings" {
  with_server(() => {
    farm = add_farm()
    _ = farm.add_bin("East")
    expect farm.adjuster.post("{farm.path}/bins", named(" east")).status() == 409
    expect farm.reviewer.post("{farm.path}/bins", named("West")).status() == 403
    expect farm.reviewer.get("{farm.path}/bins").int_at("items.size") == 1
  })
}

test "only the admin says what's insured" {
  with_server(() => {
    farm = add_farm()
    (fields, id) = ("{farm.path}/fields", farm.add_field("Home"))
    _ = farm.add_field("Home", year: 2025)
    expect admin().post(fields, field_body("HOME")).status() == 409
    expect admin().post(fields, field_body("Far", crop: "rice")).status() == 400
    expect farm.farmer.post(fields, field_body("Far")).status() == 403

    (path, coverage) = ("{fields}/{id}/coverage", `{"acres":80.5,"insured_kg_per_acre":950}`)
    expect farm.farmer.put(path, coverage).status() == 403
    expect admin().put(path, coverage.replace("80.5", "0")).status() == 400
    expect admin().put(path, coverage).status() == 200

    listed = farm.farmer.get("{fields}?year=2026")
    expect listed.int_at("items.size") == 1 and listed.json_at("items.0.acres") == "80.50"
  })
}
