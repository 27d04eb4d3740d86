// Spreadsheets, and compressed replies.
import gzip
import server/scenarios { anonymous }
import ../helpers { bare }
import ../main { with_server }
import ./client { add_readings, add_stake, reading, set_winter_end, sheet_rows }
import ./samples { add_aletsch, add_late_visit, add_p3, add_two_years, add_upper_stake }

with scenarios

const year_columns = "year,end_of_summer_visit,"
  + "fixed_first_day,fixed_last_day,fixed_measured_from,fixed_measured_to,"
  + "fixed_balance_mm,fixed_cumulative_mm,"
  + "floating_first_day,floating_last_day,floating_measured_from,floating_measured_to,"
  + "floating_balance_mm,floating_cumulative_mm,carried_forward_mm"

test "a stake's years download as a spreadsheet, in which what wasn't measured is blank" {
  with_server(() => {
    add_two_years()
    add_readings([reading("P3", "2023-09-01", bare(4_500))])
    expect sheet_rows("stakes/P3/history.csv") == [
      year_columns + ",fixed_ice_measured,floating_ice_measured",
      "2020,2020-09-15,2019-10-01,2020-09-30,2019-09-30,2020-09-28,-1720,-1720,"
        + "2019-10-01,2020-09-15,2019-09-30,2020-09-15,-1800,-1800,80,true,true",
      "2021,,2020-10-01,2021-09-30,2020-09-28,2021-09-20,-980,-2700,"
        + "2020-09-16,2021-09-30,2020-09-15,2021-09-20,-900,-2700,0,true,true",
      "2022,,2021-10-01,2022-09-30,,,,-2700,2021-10-01,2022-09-30,,,,-2700,0,,",
      "2023,,2022-10-01,2023-09-30,2021-09-20,2023-09-01,-900,-3600,"
        + "2022-10-01,2023-09-30,2021-09-20,2023-09-01,-900,-3600,0,true,true",
    ]

    download = anonymous().get("/glaciers/aletsch/stakes/P3/history.csv")
    expect download.header("content-disposition").contains(`filename="aletsch-P3-history.csv"`)
  })
}

test "a stake's changes download as a spreadsheet" {
  with_server(() => {
    add_two_years()
    expect sheet_rows("stakes/P3/changes.csv") == [
      "from,to,change_mm,fixed_year,floating_year",
      "2019-09-30,2020-09-15,-1800,2020,2020",
      "2020-09-15,2020-09-28,80,2020,2021",
      "2020-09-28,2021-04-20,720,2021,2021",
      "2021-04-20,2021-09-20,-1700,2021,2021",
    ]
  })
}

test "the glacier-wide years download as a spreadsheet" {
  with_server(() => {
    add_two_years()
    add_upper_stake()
    expect sheet_rows("history.csv") == [
      year_columns
        + ",area_m2,fixed_measured_area_m2,fixed_measured_mean_mm,"
        + "floating_measured_area_m2,floating_measured_mean_mm,"
        + "fixed_measured_ice_area_m2,floating_measured_ice_area_m2",
      "2020,2020-09-15,2019-10-01,2020-09-30,2019-09-30,2020-09-28,-130,-130,"
        + "2019-10-01,2020-09-15,2019-09-30,2020-09-15,-150,-150,20,4000000,4000000,-130,4000000,-150"
        + ",4000000,4000000",
      "2021,,2020-10-01,2021-09-30,2020-09-28,2021-09-20,-245,-375,"
        + "2020-09-16,2021-09-30,2020-09-15,2021-09-20,-225,-375,0,4000000,1000000,-980,1000000,-900"
        + ",1000000,1000000",
    ]
  })
}

test "a download is named for its glacier and its stake" {
  with_server(() => {
    add_two_years()
    for (path, name) in [
      ("history.csv", "aletsch-history.csv"),
      ("stakes/P3/changes.csv", "aletsch-P3-changes.csv"),
    ] {
      download = anonymous().get("/glaciers/aletsch/{path}")
      expect download.header("content-disposition").contains("filename=\"{name}\"")
    }
  })
}

const estimate_columns = "year,first_day,winter_last_day,last_day,"
  + "winter_mm,summer_mm,estimate_mm,cumulative_mm,missing_days"

test "an estimate downloads as a spreadsheet, in which a null is blank" {
  with_server(() => {
    add_late_visit()
    (path, name) = each(("estimate.csv", "aletsch"), ("stakes/P3/estimate.csv", "aletsch-P3"))
    expect sheet_rows(path)[1] == "2020,2019-10-01,,2020-09-30,,,-1677,-1677,0"
    expect set_winter_end(4, 30).status() == 200
    expect sheet_rows(path) == [
      estimate_columns,
      "2020,2019-10-01,2020-04-30,2020-09-30,1000,-2677,-1677,-1677,0",
      "2021,2020-10-01,2021-04-30,2021-09-30,-123,,-123,-1800,358",
    ]

    download = anonymous().get("/glaciers/aletsch/{path}")
    expect download.header("content-disposition").contains("filename=\"{name}-estimate.csv\"")
  })
}

test "an estimate with no years downloads as a header alone" {
  with_server(() => {
    expect anonymous().get("/glaciers/aletsch/estimate.csv").status() == 404
    add_aletsch()
    expect sheet_rows("estimate.csv") == [estimate_columns]
    expect anonymous().get("/glaciers/aletsch/stakes/P3/estimate.csv").status() == 404
    expect add_stake("P3").status() == 201
    add_readings([reading("P3", "2020-09-15", bare(500))])
    expect sheet_rows("stakes/P3/estimate.csv") == [estimate_columns]
  })
}

test "a long history or estimate is compressed, but only for a client that accepts that" {
  with_server(() => {
    add_p3()
    add_readings(List.filled_by(50, i => reading("P3", "{1970 + i}-09-15", bare(700 * i))))
    for name in [
      "history", "history.csv", "stakes/P3/history", "stakes/P3/history.csv",
      "stakes/P3/changes.csv", "estimate", "estimate.csv", "stakes/P3/estimate",
      "stakes/P3/estimate.csv",
    ] {
      path = "/glaciers/aletsch/{name}"
      plain = anonymous().get(path)
      packed = anonymous().with_header("accept-encoding", "gzip").get(path)
      last_date = if name.contains("estimate") { "2019-09-30" } else { "2019-09-15" }
      expect plain.contains(last_date) and not plain.contains("content-encoding")
      expect packed.header("content-encoding") == "gzip"
        and packed.header("vary") == "accept-encoding"
      expect packed.bytes().size * 3 < plain.bytes().size
      expect gzip.decompress(packed.bytes(), max_output: 1 << 20) == plain.bytes()
    }
  })
}
