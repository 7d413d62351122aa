// What has to be there before any record: accounts, farms, bins and fields.
import keys
import server/scenarios { anonymous }
import /src/main { test_keys, with_server }
import ./helpers/clients { add_farm, add_person, admin, field_body, join, named }

with scenarios, Keys, keys.KeyChecks = test_keys()

// ## Accounts and farms

test "the admin adds accounts" {
  with_server(() => {
    expect admin().post("/accounts", `{"name":"Ann"}`).int_at("id") == 2
    expect admin().post("/accounts", `{"name":" "}`).status() == 400
    expect anonymous().post("/accounts", `{"name":"Bo"}`).status() == 401
  })
}

test "only the admin hands out tokens, and a new token ends the last one" {
  with_server(() => {
    ann = add_person("ann")
    expect ann.client.get("/farms").status() == 200
    expect ann.client.post("/accounts/{ann.id}/token", "").status() == 403
    expect admin().post("/accounts/{ann.id}/token", "").status() == 201
    expect ann.client.get("/farms").status() == 401
    expect admin().post("/accounts/1/token", "").status() == 404
  })
}

test "people see a farm only while they're assigned to it" {
  with_server(() => {
    (farm, other) = (add_farm(), add_farm("Slough"))
    expect admin().get("/farms").int_at("items.size") == 2
    expect other.farmer.get("/farms").text_at("items.0.name") == "Slough"
    expect other.farmer.get("{farm.path}/members").status() == 404
    expect admin().get("/farms/north/members").status() == 404

    relief = join(farm.path, "relief", "adjuster")
    expect relief.client.get("{farm.path}/members").int_at("items.size") == 4
    expect admin().delete("{farm.path}/members/{relief.id}").status() == 204
    expect relief.client.get("{farm.path}/members").status() == 404
  })
}

test "only the admin assigns roles, and there's no second admin" {
  with_server(() => {
    farm = add_farm()
    expect farm.farmer.put("{farm.path}/members/2", `{"role":"adjuster"}`).status() == 403
    expect admin().put("{farm.path}/members/2", `{"role":"admin"}`).status() == 400
    expect admin().put("{farm.path}/members/99", `{"role":"farmer"}`).status() == 409
    expect admin().delete("{farm.path}/members/1").status() == 409
    expect admin().put("{farm.path}/members/2", `{"role":"reviewer"}`).status() == 204
    expect admin().get("{farm.path}/members").text_at("items.0.role") == "reviewer"
  })
}

// ## Bins and fields

test "a bin can't be added twice under two spellings" {
  with_server(() => {
    farm = add_farm()
    _ = farm.add_bin("East")
    expect farm.adjuster.post("{farm.path}/bins", named(" east")).status() == 409
    expect farm.reviewer.post("{farm.path}/bins", named("West")).status() == 403
    expect farm.reviewer.get("{farm.path}/bins").int_at("items.size") == 1
  })
}

test "only the admin says what's insured" {
  with_server(() => {
    farm = add_farm()
    (fields, id) = ("{farm.path}/fields", farm.add_field("Home"))
    _ = farm.add_field("Home", year: 2025)
    expect admin().post(fields, field_body("HOME")).status() == 409
    expect admin().post(fields, field_body("Far", crop: "rice")).status() == 400
    expect farm.farmer.post(fields, field_body("Far")).status() == 403

    (path, coverage) = ("{fields}/{id}/coverage", `{"acres":80.5,"insured_kg_per_acre":950}`)
    expect farm.farmer.put(path, coverage).status() == 403
    expect admin().put(path, coverage.replace("80.5", "0")).status() == 400
    expect admin().put(path, coverage).status() == 200

    listed = farm.farmer.get("{fields}?year=2026")
    expect listed.int_at("items.size") == 1 and listed.json_at("items.0.acres") == "80.50"
  })
}
