// Sets up people and farms on a running server, and acts as their people do.
import json
import server/scenarios { Reply, TestClient, as_user }
import /src/entries { Kind }
import /src/main { admin_token }
import ./requests { NewRecord }

fn with_token(name: Str, token: Str) -> TestClient {
  as_user(name).with_header("authorization", "Bearer {token}")
}

pub fn admin() -> TestClient { with_token("admin", admin_token) }

pub fn named(name: Str) -> Text { json.object().put("name", name).finish() }

pub data Person { id: Int, client: TestClient }

pub fn add_person(name: Str) -> Person {
  id = admin().post("/accounts", named(name)).int_at("id")
  Person { id, client: with_token(name, admin().post("/accounts/{id}/token", "").text_at("token")) }
}

pub fn join(farm_path: Str, name: Str, role: Str) -> Person {
  person = add_person("{name} {role}")
  body = json.object().put("role", role).finish()
  expect admin().put("{farm_path}/members/{person.id}", body).status() == 204
  person
}

pub data TestFarm { path: Text, farmer: TestClient, adjuster: TestClient, reviewer: TestClient }

pub fn add_farm(name: Str = "Coulee") -> TestFarm {
  path = "/farms/{admin().post("/farms", named(name)).int_at("id")}"
  TestFarm {
    path,
    farmer: join(path, name, "farmer").client,
    adjuster: join(path, name, "adjuster").client,
    reviewer: join(path, name, "reviewer").client,
  }
}

// ## Bins and fields

pub fn TestFarm.add_bin(self, name: Str) -> Int {
  @farmer.post("{@path}/bins", named(name)).int_at("id")
}

pub fn TestFarm.add_three_bins(self) -> (Int, Int, Int) {
  (@add_bin("X"), @add_bin("Y"), @add_bin("Z"))
}

// The body for 100 acres, insured for 900 kg each.
pub fn field_body(name: Str, year: Int = 2026, crop: Str = "wheat") -> Text {
  field = json.object().put("name", name).put("year", year).put("crop", crop)
  field.put("acres", 100).put("insured_kg_per_acre", 900).finish()
}

pub fn TestFarm.add_field(self, name: Str, year: Int = 2026, crop: Str = "wheat") -> Int {
  admin().post("{@path}/fields", field_body(name, year, crop)).int_at("id")
}

// ## Records

pub fn TestFarm.author_of(self, kind: Kind) -> TestClient {
  match kind {
    :load | :transfer | :sale | :feeding => @farmer
    :measurement | :carryover | :crop_failure | :division => @adjuster
  }
}

// Sends a record as the farmer or the adjuster, by its kind.
pub fn TestFarm.enter(self, new: NewRecord) -> Reply {
  @author_of(new.kind).post("{@path}/{new.route()}", new.body)
}

pub fn TestFarm.void(self, by: TestClient, record: Int, reason: Str = "a slip") -> Reply {
  by.post("{@path}/records/{record}/void", json.object().put("reason", reason).finish())
}

// The same farm, whose farmer and adjuster send `key` with each request.
pub fn TestFarm.with_key(self, key: Str) -> TestFarm {
  TestFarm {
    ..copy self,
    farmer: @farmer.with_header("idempotency-key", key),
    adjuster: @adjuster.with_header("idempotency-key", key),
  }
}

pub fn TestFarm.record_count(self) -> Int { @reviewer.get("{@path}/records").int_at("items.size") }

// ## Reports

pub fn TestFarm.report(self, year: Int = 2026) -> Reply { @reviewer.get("{@path}/harvests/{year}") }

pub fn TestFarm.sheet(self, year: Int = 2026) -> Reply {
  @reviewer.get("{@path}/harvests/{year}/fields.csv")
}
