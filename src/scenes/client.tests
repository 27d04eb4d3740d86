// How the scenes call the server and read its replies. A helper that isn't told otherwise is about
// the glacier "aletsch" and its stake P3.
import csv
import json
import server/scenarios { anonymous, as_user, power_loss, Reply, start, TestClient }
import ../state { Measured }
import ../water { Measurement }

pub fn team(name: Str = "alpine") -> TestClient {
  as_user(name).with_header("authorization", "Bearer token-of-the-{name}-team")
}

// Cuts the power, which loses whatever wasn't synced, and starts the server again.
pub fn lose_power() {
  power_loss()
  start([])
}

pub fn correct_glacier(patch: Str) -> Reply { team().patch("/glaciers/aletsch", patch) }

pub fn set_winter_end(month: Int, day_of_month: Int) -> Reply {
  end = json.object().put("month", month).put("day", day_of_month)
  correct_glacier(json.object().object("winter_end", end).finish())
}

pub fn shown_glacier() -> Reply { anonymous().get("/glaciers/aletsch") }

pub fn set_visit(year: Int, date: Str) -> Reply {
  team().put("/glaciers/aletsch/end-of-summer/{year}", json.object().put("date", date).finish())
}

pub fn add_stake(id: Str, area_m2: Int = 1_000_000) -> Reply {
  team()
    .post("/glaciers/aletsch/stakes", json.object().put("id", id).put("area_m2", area_m2).finish())
}

pub fn area_path(stake: Str, year: Int) -> Text { "/glaciers/aletsch/stakes/{stake}/areas/{year}" }

pub fn set_area(stake: Str, year: Int, area_m2: Int) -> Reply {
  team().put(area_path(stake, year), json.object().put("area_m2", area_m2).finish())
}

pub fn first_stakes_entries() -> Text {
  anonymous().get("/glaciers/aletsch/stakes").json_at("stakes.0.areas")
}

// The JSON members of a reading. Each is sent even if it's null, so that a PATCH replaces them all.
pub fn members(measured: Measured) -> Text {
  Measurement { stake_height_mm, snow_depth_mm, snow_density_kg_m3 } = measured.found
  reset = measured.reset.map(fresh => json.encode(fresh)) else "null"
  `"stake_height_mm":`
    + json.encode(stake_height_mm)
    + `,"snow_depth_mm":`
    + json.encode(snow_depth_mm)
    + `,"snow_density_kg_m3":`
    + json.encode(snow_density_kg_m3)
    + `,"reset":`
    + reset
}

// One of a batch's readings, as JSON.
pub fn reading(stake: Str, date: Str, found: Measurement, reset: Measurement? = none) -> Text {
  "\{\"stake\":\"{stake}\",\"date\":\"{date}\",{members(Measured { found, reset })}}"
}

pub fn distinct(sent: Str) -> Text { sent.replace(`{"stake"`, `{"distinct":true,"stake"`) }

pub fn submit(readings: [Text], by: Str = "alpine") -> Reply {
  team(by).post("/glaciers/aletsch/readings", `{"readings":[` + readings.join(",") + "]}")
}

pub fn add_readings(readings: [Text]) { expect submit(readings).status() == 200 }

pub fn reading_path(date: Str) -> Text { "/glaciers/aletsch/stakes/P3/readings/{date}" }

pub fn redate(from: Str, to: Str, by: Str = "alpine") -> Reply {
  team(by).patch(reading_path(from), json.object().put("date", to).finish())
}

pub fn saved_readings() -> Reply { anonymous().get("/glaciers/aletsch/stakes/P3/readings") }

// One field of each of P3's saved readings, without any quotes.
pub fn saved_column(field: Str) -> List<Text> {
  column(saved_readings(), field, list: "readings").map(value => value.replace("\"", ""))
}

pub fn history_of(stake: Str) -> Reply {
  anonymous().get("/glaciers/aletsch/stakes/{stake}/history")
}

pub fn glacier_history() -> Reply { anonymous().get("/glaciers/aletsch/history") }

pub fn estimate_of(stake: Str) -> Reply {
  anonymous().get("/glaciers/aletsch/stakes/{stake}/estimate")
}

pub fn glacier_estimate() -> Reply { anonymous().get("/glaciers/aletsch/estimate") }

// The history of P3, and of the glacier whose only stake it is.
pub fn both_histories() -> List<Reply> { [history_of("P3"), glacier_history()] }

pub fn both_estimates() -> List<Reply> { [estimate_of("P3"), glacier_estimate()] }

pub fn refusal_of(reply: Reply) -> Text {
  "{reply.status()} {reply.text_at("error")} {reply.text_at("field")}"
}

// One field of each of a reply's years, or of the items of another list, as JSON.
pub fn column(reply: Reply, field: Str, list: Str = "years") -> List<Text> {
  List.filled_by(reply.int_at("{list}.size"), i => reply.json_at("{list}.{i}.{field}"))
}

// Expects these balances, as in "-900 null 80". The floating years' are the same unless they're
// given.
pub fn expect_balances(histories: [Reply], fixed: Str, floating: Str? = none) {
  for history in histories {
    expect column(history, "fixed.balance_mm").join(" ") == fixed
    expect column(history, "floating.balance_mm").join(" ") == (floating else fixed)
  }
}

pub fn sheet_rows(path: Str) -> List<Text> {
  reply = anonymous().get("/glaciers/aletsch/{path}")
  expect reply.status() == 200 and reply.header("content-type") == "text/csv; charset=utf-8"
  csv.rows(reply.body, ',').map(cells => cells.join(","))
}

// Where the JSON has what a spreadsheet's column does, within a row.
fn field_for(column: Str) -> Text {
  for system in ["fixed", "floating"] {
    if column == "{system}_year" { return column }
    if column.strip_prefix("{system}_measured_") is some(name)
        and name is "area_m2" | "ice_area_m2" | "mean_mm" {
      return "measured.{system}.{name}"
    }

    if column.strip_prefix("{system}_") is some(name) { return "{system}.{name}" }
  }

  column
}

// Expects each cell of a download to be what the same history's JSON says.
pub fn expect_same_cells(path: Str, history: Reply, list: Str) {
  rows = csv.rows(anonymous().get(path).body, ',')
  expect rows.size == history.int_at("{list}.size") + 1
  for i, cells in rows[1..] {
    expected = rows[0].map(column => {
      value = history.json_at("{list}.{i}.{field_for(column)}")
      if value == "null" { "" } else { value.replace("\"", "") }
    })

    expect cells == expected
  }
}
