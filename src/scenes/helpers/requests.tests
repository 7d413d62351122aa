// The request that enters each kind of record. Its JSON is written out here, as a client's would
// be. The grain is clean wheat at its standard moisture.
import json
import /src/entries { Kind, Origin }

// A scene's clock starts on 2027-03-01, in crop year 2026.
pub const cut_day: Str = "2026-09-01"
pub const visit_day: Str = "2026-10-15"

pub data NewRecord { kind: Kind, body: Text }

pub fn NewRecord.route(self) -> Text { "{@kind.name}s".replace("_", "-") }

pub fn NewRecord.replacing(self, text: Str, other: Str) -> NewRecord {
  expect @body.contains(text)
  NewRecord { kind: @kind, body: @body.replace(text, other) }
}

pub fn NewRecord.in_crop(self, crop: Str) -> NewRecord { @replacing("wheat", crop) }

pub fn NewRecord.with_sample(self, moisture_percent: Str, dockage_percent: Str) -> NewRecord {
  @replacing(
    standard_sample,
    "\"moisture_percent\":{moisture_percent},\"dockage_percent\":{dockage_percent}",
  )
}

const standard_sample: Str = `"moisture_percent":14.5`

// `when` is a whole timestamp, or a day, which stands for its noon.
fn dated(kind: Kind, when: Str, members: Str) -> NewRecord {
  at = if when.contains("T") { "{when}" } else { "{when}T12:00:00Z" }
  NewRecord { kind, body: "\{\"at\":\"{at}\",\"crop\":\"wheat\",{members}}" }
}

fn weight(kg: Int?) -> Text {
  if kg is some(n) { "\"weight\":\{\"kg\":{n},{standard_sample}}" } else { `"weight":null` }
}

fn origin(from: Origin) -> Text {
  match from {
    :bin(bin) => "\"from\":\{\"bin\":{bin}}"
    :fields(fields) => "\"from\":\{\"fields\":{json.encode(fields)}}"
  }
}

// ## The farmer's records

pub fn load(when: Str, fields: [Int], bin: Int, kg: Int?) -> NewRecord {
  dated(:load, when, "\"fields\":{json.encode(fields)},\"bin\":{bin},{weight(kg)}")
}

pub fn transfer(when: Str, from: Int, to: Int, kg: Int?) -> NewRecord {
  dated(:transfer, when, "\"from_bin\":{from},\"to_bin\":{to},{weight(kg)}")
}

pub fn sale(when: Str, from: Origin, kg: Int, receipt: Str) -> NewRecord {
  dated(:sale, when, "{origin(from)},\"buyer\":\"Mill\",\"receipt\":\"{receipt}\",{weight(kg)}")
}

pub fn feeding(when: Str, from: Origin, kg: Int) -> NewRecord {
  dated(:feeding, when, "{origin(from)},{weight(kg)}")
}

// ## The adjuster's records

// Each metre of depth on the flat floor is 10,000 kg.
const flat_floor: Str = `{"shape":"rectangular","length_m":5,"width_m":2.5}`
pub const round_floor: Str = `{"shape":"round","diameter_m":6}`

// `cones` are the members for any peak and hopper.
pub fn measurement(
  when: Str,
  bin: Int,
  depth_m: Str,
  cones: Str = "",
  floor: Str = flat_floor,
) -> NewRecord {
  heights = if cones.is_empty() { "\"depth_m\":{depth_m}" } else { "\"depth_m\":{depth_m},{cones}" }
  sample = "\"test_weight_kg_per_hl\":80,{standard_sample}"
  measurement_of(when, bin, "\{\"floor\":{floor},{heights},{sample}}")
}

pub fn measurement_of(when: Str, bin: Int, grain_json: Str) -> NewRecord {
  dated(:measurement, when, "\"bin\":{bin},\"grain\":{grain_json}")
}

pub fn carryover(year: Int, bin: Int, kg: Int) -> NewRecord {
  body = "\{\"year\":{year},\"crop\":\"wheat\",\"bin\":{bin},{weight(kg)}}"
  NewRecord { kind: :carryover, body }
}

pub fn crop_failure(when: Str, field: Int, cause: Str = "hail") -> NewRecord {
  dated(:crop_failure, when, "\"field\":{field},\"cause\":\"{cause}\"")
}

// Each part is a field and its kilograms.
pub fn division(record: Int, parts: [(Int, Int)]) -> NewRecord {
  listed = parts.map(((field, kg)) => "\{\"field\":{field},\"kg\":{kg}}").join(",")
  body = "\{\"record\":{record},\"parts\":[{listed}],\"reason\":\"the cart's scale\"}"
  NewRecord { kind: :division, body }
}
