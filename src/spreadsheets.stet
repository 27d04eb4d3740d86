// Lays histories and estimates out as CSV. What wasn't measured is an empty cell, so it can't be
// taken for a zero.
import csv
import ./coverage { Coverage }
import ./history { GlacierHistory, StakeHistory }
import ./ledger { Balance, BalanceYear }
import ./seasons { EstimatedYear }

fn sheet_with(header: [Text]) -> csv.Writer {
  var sheet = csv.Writer.for_people(',')
  sheet.write_row(header)
  sheet
}

fn cell<T: Shown>(value: T?) -> Text {
  if value is some(known) { "{known}" } else { "" }
}

fn in_both_systems(columns: [Text]) -> List<Text> {
  columns.map(name => "fixed_{name}") + columns.map(name => "floating_{name}")
}

fn year_header() -> List<Text> {
  ["year", "end_of_summer_visit"]
    + in_both_systems([
      "first_day", "last_day", "measured_from", "measured_to", "balance_mm", "cumulative_mm",
    ])
    + ["carried_forward_mm"]
}

fn balance_cells(balance: Balance) -> List<Text> {
  [
    "{balance.first_day}",
    "{balance.last_day}",
    cell(balance.measured_from),
    cell(balance.measured_to),
    cell(balance.balance_mm),
    "{balance.cumulative_mm}",
  ]
}

fn year_cells(row: BalanceYear) -> List<Text> {
  ["{row.year}", cell(row.end_of_summer_visit)]
    + balance_cells(row.fixed)
    + balance_cells(row.floating)
    + ["{row.carried_forward_mm}"]
}

pub fn stake_years(stake: StakeHistory) -> csv.Writer {
  var sheet = sheet_with(year_header() + in_both_systems(["ice_measured"]))
  for year in stake.years {
    ice_measured = [cell(year.fixed.ice_measured), cell(year.floating.ice_measured)]
    sheet.write_row(year_cells(year.balances()) + ice_measured)
  }

  sheet
}

pub fn stake_changes(stake: StakeHistory) -> csv.Writer {
  var sheet = sheet_with(["from", "to", "change_mm", "fixed_year", "floating_year"])
  for change in stake.changes {
    sheet.write_row([
      "{change.from}",
      "{change.to}",
      "{change.change_mm}",
      "{change.fixed_year}",
      "{change.floating_year}",
    ])
  }

  sheet
}

fn coverage_cells(coverage: Coverage) -> List<Text> {
  ["{coverage.area_m2}", cell(coverage.mean_mm)]
}

pub fn glacier_years(glacier: GlacierHistory) -> csv.Writer {
  var sheet = sheet_with(
    year_header()
      + ["area_m2"]
      + in_both_systems(["measured_area_m2", "measured_mean_mm"])
      + in_both_systems(["measured_ice_area_m2"])
  )
  for year in glacier.years {
    measured = coverage_cells(year.measured.fixed) + coverage_cells(year.measured.floating)
    ice_areas = [year.measured.fixed, year.measured.floating].map(it => "{it.ice_area_m2}")
    sheet.write_row(year_cells(year.balances.value) + ["{year.area_m2}"] + measured + ice_areas)
  }

  sheet
}

pub fn estimated_years(years: [EstimatedYear]) -> csv.Writer {
  var sheet = sheet_with([
    "year", "first_day", "winter_last_day", "last_day", "winter_mm", "summer_mm", "estimate_mm",
    "cumulative_mm", "missing_days",
  ])

  for row in years {
    sheet.write_row([
      "{row.year}",
      "{row.first_day}",
      cell(row.winter_last_day),
      "{row.last_day}",
      cell(row.winter_mm),
      cell(row.summer_mm),
      cell(row.estimate_mm),
      "{row.cumulative_mm}",
      "{row.missing_days}",
    ])
  }

  sheet
}
