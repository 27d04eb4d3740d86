// Sending a batch again after one of its readings was moved to another date.
import tasks
import server/scenarios
import ../helpers { bare }
import ../main { with_server }
import ./client {
  add_readings, add_stake, distinct, history_of, lose_power, reading, reading_path, redate,
  refusal_of, saved_column, saved_readings, submit, team,
}
import ./samples { add_mistyped_redrilling, add_p3, mistyped_redrilling }

with scenarios

fn correct_redrilling_twice() {
  add_mistyped_redrilling()
  expect redate("2020-10-20", "2020-09-21").status() == 200
  expect redate("2020-09-21", "2020-09-20").status() == 200
  lose_power()
}

test "a batch that's sent again after a date was corrected is refused, and saves nothing" {
  with_server(() => {
    correct_redrilling_twice()
    again = submit(mistyped_redrilling() + [reading("P3", "2022-09-30", bare(2_500))])
    expect again.status() == 409 and refusal_of(again) == "409 reading_moved readings[1]"
    expect saved_column("date").size == 3 and history_of("P3").int_at("total_mm") == -3_600
    expect submit(mistyped_redrilling().map(sent => sent.replace("2020-10-20", "2020-09-20"))).body
      == `{"added":0,"unchanged":3}`
  })
}

test "a distinct reading may have a moved one's first date, which is kept until that's removed" {
  with_server(() => {
    correct_redrilling_twice()
    (other, moved) = (reading("P3", "2020-10-20", bare(600)), "409 reading_moved readings[0]")
    expect refusal_of(submit([other])) == moved
    expect refusal_of(submit([distinct(other).replace("true", "false")])) == moved
    expect submit([distinct(other)]).body == `{"added":1,"unchanged":0}`
    expect not saved_readings().contains("distinct")
    expect submit([other]).body == `{"added":0,"unchanged":1}`
    differing = reading("P3", "2020-10-20", bare(700))
    for sent in [distinct(differing), differing] {
      expect refusal_of(submit([sent])) == "409 reading_differs readings[0]"
    }

    expect submit([reading("P3", "2020-09-21", bare(510))]).int_at("added") == 1
    for date in ["2020-10-20", "2020-09-21"] {
      expect team().delete(reading_path(date)).status() == 204
    }

    expect refusal_of(submit([other])) == moved
    expect team().patch(reading_path("2020-09-20"), `{"reset":null}`).status() == 200
    expect refusal_of(submit([other])) == moved
    expect team().delete(reading_path("2020-09-20")).status() == 204
    expect submit(mistyped_redrilling()).body == `{"added":1,"unchanged":2}`
    expect history_of("P3").int_at("total_mm") == -3_600
  })
}

test "a first date is kept while any reading that had it is, and only binds its stake's batches" {
  with_server(() => {
    add_p3()
    first = reading("P3", "2020-10-20", bare(500))
    expect submit([first]).status() == 200 and redate("2020-10-20", "2020-09-20").status() == 200
    expect add_stake("P30").status() == 201
    add_readings([reading("P30", "2020-10-20", bare(500))])
    expect refusal_of(submit([first, distinct(first)])) == "409 reading_moved readings[0]"
    expect submit([distinct(first), first]).body == `{"added":1,"unchanged":1}`
    expect redate("2020-10-20", "2020-09-21").status() == 200
    (removed, kept) = each(("2020-09-20", "2020-09-21"), ("2020-09-21", "2020-09-20"))
    expect team().delete(reading_path(removed)).status() == 204
    expect submit([first]).text_at("error") == "reading_moved"
    expect redate(kept, "2020-10-20").status() == 200
    expect submit([first]).int_at("unchanged") == 1
  })
}

test "a batch that's sent again as its date is corrected adds nothing, whatever fails" {
  with_server(() => {
    add_mistyped_redrilling()
    _ = simulate(() => tasks.map_index(2, i => {
      if i == 0 {
        redate("2020-10-20", "2020-09-20")
      } else {
        submit(mistyped_redrilling(), "polar")
      }
    }))

    is_moved = saved_column("date").has("2020-09-20")
    expect submit(mistyped_redrilling()).status() == if is_moved { 409 } else { 200 }
    expect saved_column("date").size == 3
  })
}

type DayOfMonth = Int where 1 <= it <= 5

// A saved reading is picked by its place among them, so that a step seldom misses.
type Step =
  | send(DayOfMonth, DayOfMonth)
  | send_again(Size)
  | redate(Size, DayOfMonth)
  | correct_snow(Size)
  | remove(Size)
  | lose_power

type Steps = List<Step> where it.size <= 12

// No two readings are sent with the same height, so a height says which reading it is.
test "whatever is done in between, sending a batch again never doubles a reading" (steps: Steps) {
  with_server(() => {
    add_p3()
    var batches = List<List<Text>>()
    for step in [Step.send(1, 2)] + steps {
      dates = saved_column("date")
      match step {
        :send(a, b) => {
          height = 2 * batches.size
          batch = [
            reading("P3", "2020-09-0{a}", bare(height)),
            reading("P3", "2020-09-0{b}", bare(height + 1)),
          ]
          if submit(batch).status() == 200 { batches.push(batch) }
        }
        :send_again(n) => _ = submit(batches[n % batches.size])
        :lose_power => lose_power()
        _ if dates.is_empty() => {}
        :redate(n, to) => _ = redate(dates[n % dates.size], "2020-09-0{to}")
        :correct_snow(n) =>
          _ = team().patch(reading_path(dates[n % dates.size]), `{"snow_depth_mm":0}`)
        :remove(n) => _ = team().delete(reading_path(dates[n % dates.size]))
      }
    }

    for batch in batches { _ = submit(batch) }
    heights = saved_column("stake_height_mm")
    expect Set.of(heights).size == heights.size
  })
}
