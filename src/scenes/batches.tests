// Submitting a batch of readings.
import tasks
import server/scenarios { Reply }
import ../helpers { bare, snow }
import ../main { with_server }
import ./client { add_readings, reading, refusal_of, saved_readings, submit, team }
import ./samples { add_aletsch, add_p3 }

with scenarios

test "readings are kept in order of date, as they were sent" {
  with_server(() => {
    add_p3()
    pit = `"date":"2020-04-20","snow_depth_mm":2000,"snow_density_kg_m3":410}`
    redrilled = `"date":"2020-09-15","stake_height_mm":4000,"snow_depth_mm":0,`
      + `"reset":{"stake_height_mm":100,"snow_depth_mm":0}}`
    expect submit([`{"stake":"P3",` + redrilled, `{"stake":"P3",` + pit]).int_at("added") == 2
    expect saved_readings().json_at("readings") == "[\{{pit},\{{redrilled}]"
    expect team().delete("/glaciers/aletsch/stakes/P3").status() == 409
  })
}

test "a reading that's sent again is kept once, and a different one is refused" {
  with_server(() => {
    add_p3()
    first = reading("P3", "2020-09-15", bare(500))
    expect submit([first, first]).body == `{"added":1,"unchanged":1}`
    refusal =
      submit([reading("P3", "2020-09-16", bare(500)), reading("P3", "2020-09-15", bare(501))])
    expect refusal.status() == 409 and refusal.text_at("field") == "readings[1]"
    expect saved_readings().int_at("readings.size") == 1
    expect saved_readings().int_at("readings.0.stake_height_mm") == 500
  })
}

test "one bad reading refuses its whole batch, and is named" {
  with_server(() => {
    add_p3()
    good = reading("P3", "2020-09-16", snow(10, 400, height: 500))
    for (bad, field) in [
      (reading("P4", "2020-09-16", bare(500)), "readings[1].stake"),
      (reading("P3", "2027-03-02", bare(500)), "readings[1].date"),
      (reading("P3", "2021-02-29", bare(500)), "readings[1].date"),
      (good.replace("500", "100001"), "readings[1].stake_height_mm"),
      (good.replace(`"snow_depth_mm":10`, `"snow_depth_mm":-1`), "readings[1].snow_depth_mm"),
      (good.replace("400", "0.4"), "readings[1].snow_density_kg_m3"),
      (good.replace(`,"snow_density_kg_m3":400`, ""), "readings[1]"),
      (good.replace("stake_height_mm", "height"), "readings[1].height"),
    ] {
      refusal = submit([reading("P3", "2020-09-15", bare(500)), bad])
      expect (refusal.status(), refusal.text_at("field")) == (400, field)
    }

    expect saved_readings().int_at("readings.size") == 0
  })
}

test "a batch is refused for its first bad reading, whose date is checked before its stake" {
  with_server(() => {
    add_p3()
    add_readings([reading("P3", "2019-09-30", bare(0))])
    expect refusal_of(submit([reading("P4", "2999-01-01", bare(0))]))
      == "400 future_date readings[0].date"
    differing = reading("P3", "2019-09-30", bare(5))
    unknown = reading("P4", "2019-09-30", bare(0))
    expect refusal_of(submit([differing, unknown])) == "409 reading_differs readings[0]"
    expect refusal_of(submit([unknown, differing])) == "400 unknown_stake readings[0].stake"
  })
}

test "a batch may have no readings, but it needs a glacier" {
  with_server(() => {
    expect submit([]).status() == 404
    add_aletsch()
    reply = submit([])
    expect reply.status() == 200 and reply.body == `{"added":0,"unchanged":0}`
  })
}

test "a batch has at most 10,000 readings" {
  set_time_limit(120s)
  with_server(() => {
    add_p3()
    same = reading("P3", "2020-09-15", bare(500))
    expect submit(List.filled(10_001, same)).text_at("field") == "readings"
    expect submit(List.filled(10_000, same)).body == `{"added":1,"unchanged":9999}`
  })
}

test "when two teams disagree at once, only one reading is accepted" {
  with_server(() => {
    add_p3()
    statuses = simulate(only: [], () => tasks.map_index(2, i => {
      submit([reading("P3", "2020-09-15", bare(i))], ["alpine", "polar"][i]).status()
    }))

    expect statuses.sorted() == [200, 409]
    expect statuses[saved_readings().int_at("readings.0.stake_height_mm")] == 200
  })
}

fn submit_year(year: Int) -> Reply {
  submit([
    reading("P3", "{year}-04-20", snow(400, 400, height: 100)),
    reading("P3", "{year}-09-15", bare(500)),
  ])
}

test "whatever fails, an accepted batch is kept whole, and a retry adds nothing twice" {
  with_server(() => {
    add_p3()
    replies = simulate(() => tasks.map_index(2, i => submit_year(2020 + i)))
    for i, reply in replies {
      added = submit_year(2020 + i).int_at("added")
      expect added == 0 or (added == 2 and reply.end is not :status(200))
    }

    expect saved_readings().int_at("readings.size") == 4
  })
}
