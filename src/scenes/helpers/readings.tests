// Reads what a report says of its first crop.
import json
import server/scenarios { Reply }
import /src/harvest { PoolEvidence }
import /src/yields { Finding, Range }

pub data Totals {
  harvest_kg: Int,
  unexplained_kg: Int = 0,
  missing_kg: Int = 0,
  missing_in_harvest_kg: Int = 0,
}

pub fn totals(report: Reply) -> Totals {
  Totals {
    harvest_kg: report.int_at("crops.0.harvest_kg"),
    unexplained_kg: report.int_at("crops.0.unexplained_kg"),
    missing_kg: report.int_at("crops.0.missing_kg"),
    missing_in_harvest_kg: report.int_at("crops.0.missing_in_harvest_kg"),
  }
}

// One member of a result, as JSON.
pub fn result_at(report: Reply, position: Int, name: Str) -> Text {
  report.json_at("crops.0.results.{position}.{name}")
}

fn results(report: Reply) -> List<Finding> {
  json.decode<List<Finding>>(report.json_at("crops.0.results"))
}

pub fn harvests_kg(report: Reply) -> List<Int> { results(report).map(result => result.harvest_kg) }

// Each result's own yield in kilograms an acre, or else what it's waiting for.
pub fn outcomes(report: Reply) -> List<Text> {
  List.filled_by(results(report).size, at => {
    has_yield = result_at(report, at, "yield") != "null"
    result_at(report, at, if has_yield { "yield.kg_per_acre" } else { "waiting_for" })
  })
}

pub const needs_measurement: Str = `["measurement"]`
pub const needs_carryover: Str = `["carryover"]`
pub const needs_correction: Str = `["correction"]`
pub const needs_explanation: Str = `["explanation"]`

// The outcome of fields that are reported together, and wait for nothing.
pub const reported_together: Str = "[]"

pub fn has_lot_that_disagrees(report: Reply) -> Bool {
  report.contains(`"disagrees_with_loads":true`)
}

// How the first span of a bin opened, and with what.
pub fn opening(report: Reply, bin: Int) -> (Text, Int) {
  pools = json.decode<List<PoolEvidence>>(report.json_at("crops.0.pools"))
  spans = pools.flat_map(pool => copy pool.spans)
  span = spans.first_where(span => span.bin == bin) else panic("the bin is in the report")
  ("{span.opening_basis.name}", span.opening_kg)
}

// A result's ranges, each as its field, its least and most, and its least and most shortfall.
pub fn ranges(report: Reply, position: Int = 0) -> List<List<Int>> {
  json.decode<List<Range>>(result_at(report, position, "ranges")).map(range => {
    [range.field, range.least_kg, range.most_kg, range.least_shortfall_kg, range.most_shortfall_kg]
  })
}

// The least and the most of each field in the first result.
pub fn ends(report: Reply) -> List<(Int, Int)> { ranges(report).map(range => (range[1], range[2])) }
