// The routes for glaciers, and for the end-of-summer visits that end their floating years.
import error
import json { Json }
import time { Date }
import server/http { Anyone, Created, Reply, Request, Response, SignedIn }
import server/verbs { Verbs }
import ./calendar { Calendar, FieldDate, YearEnd }
import ./state { database, Glacier, Id, Name }

pub fn add_routes(edit router: http.Router<Text>) {
  router.read("GET /glaciers", list)
  router.write("POST /glaciers", add)
  router.read("GET /glaciers/:glacier_id", show)
  router.write("PATCH /glaciers/:glacier_id", correct)
  router.write("DELETE /glaciers/:glacier_id", remove)
  router.write("PUT /glaciers/:glacier_id/end-of-summer/:year", set_visit)
  router.write("DELETE /glaciers/:glacier_id/end-of-summer/:year", remove_visit)
}

data Listed is Json { id: Text, name: Text }
data GlacierList is Json { glaciers: List<Listed> }

fn list(_: Anyone, request: Request) -> GlacierList {
  database.read(request, state => {
    glaciers =
      state.glaciers.all().to_list().map(((id, glacier)) => Listed { id, name: glacier.name })
    GlacierList { glaciers }
  })
}

data Visit is Json { year: Int, date: Date }

data GlacierView {
  id: Text,
  name: Text,
  fixed_year_end: YearEnd,
  winter_end: YearEnd?,
  end_of_summer_visits: List<Visit>,
}

GlacierView is Json { writes_null = true }

fn view(id: Str, glacier: Glacier) -> GlacierView {
  GlacierView {
    id,
    name: glacier.name,
    fixed_year_end: glacier.calendar.year_end,
    winter_end: glacier.winter_end,
    end_of_summer_visits: glacier.calendar.visit_list().map(((year, date)) => Visit { year, date }),
  }
}

fn show(_: Anyone, request: Request, glacier_id: Str) -> GlacierView {
  database.read(request, state => view(glacier_id, state.glacier(glacier_id)))
}

data NewGlacier is Json {
  id: Id,
  name: Name,
  fixed_year_end: YearEnd = YearEnd { month: 9, day: 30 },
  winter_end: YearEnd?,
}

fn check_ends_differ(fixed_year_end: YearEnd, winter_end: YearEnd?) {
  if winter_end == fixed_year_end {
    fail error.with_field(
      error.bad_request("The winter can't end on the same day as the fixed year."),
      "winter_end",
    )
  }
}

fn add(team: SignedIn<Text>, request: Request, new: NewGlacier) -> Response {
  check_ends_differ(new.fixed_year_end, new.winter_end)
  database.write(request, team, (state, _) => {
    if state.glaciers.has(new.id) {
      fail error.conflict("There's already a glacier with this id.", code: "id_taken")
    }

    glacier = Glacier {
      name: new.name,
      calendar: Calendar(new.fixed_year_end),
      winter_end: new.winter_end,
    }

    state.glaciers.insert(new.id, glacier)
    Created(view(new.id, glacier)).respond()
  })
}

data Details is Json { name: Name, fixed_year_end: YearEnd, winter_end: YearEnd? }

fn correct(
  team: SignedIn<Text>,
  request: Request,
  glacier_id: Str,
  patch: http.Patch<Details>,
) -> Response {
  database.write(request, team, (state, _) => {
    was = state.glacier(glacier_id)
    details = patch.applied_to(Details {
      name: was.name,
      fixed_year_end: was.calendar.year_end,
      winter_end: was.winter_end,
    })

    check_ends_differ(details.fixed_year_end, details.winter_end)
    var corrected = was.calendar
    if not corrected.set_year_end(details.fixed_year_end) {
      fail error.conflict(
        "A visit would be too far from the end of its year.",
        code: "visit_out_of_season",
      )
    }

    glacier = Glacier { name: details.name, calendar: corrected, winter_end: details.winter_end }
    state.glaciers.put(glacier_id, glacier)
    http.json_of(200, view(glacier_id, glacier))
  })
}

// `State.rules` refuses this while the glacier has stakes.
fn remove(team: SignedIn<Text>, request: Request, glacier_id: Str) -> Response {
  database.write(request, team, (state, _) => {
    _ = state.glacier(glacier_id)
    state.glaciers.remove(glacier_id)
    http.empty(204)
  })
}

// Refuses a date that can only be a mistake. `field` says where it was in the request.
pub fn check_has_come(date: Date, now: Moment, field: Str) {
  if calendar.is_in_future(date, now) {
    fail error.with_field(
      error.bad_request("This date is in the future.", code: "future_date"),
      field,
    )
  }
}

data NewVisit is Json { date: FieldDate }

fn set_visit(
  team: SignedIn<Text>,
  request: Request,
  glacier_id: Str,
  year: Int,
  visit: NewVisit,
) -> Response {
  database.write(request, team, (state, tx) => {
    var glacier = state.glacier(glacier_id)
    check_has_come(visit.date, tx.now, "date")
    if not glacier.calendar.set_visit(year, visit.date) {
      fail error.conflict(
        "This date is too far from the end of the year {year}.",
        code: "visit_out_of_season",
      )
    }

    state.glaciers.put(glacier_id, glacier)
    http.json_of(200, Visit { year, date: visit.date })
  })
}

fn remove_visit(team: SignedIn<Text>, request: Request, glacier_id: Str, year: Int) -> Response {
  database.write(request, team, (state, _) => {
    var glacier = state.glacier(glacier_id)
    if not glacier.calendar.remove_visit(year) { fail error.not_found("That year has no visit.") }
    state.glaciers.put(glacier_id, glacier)
    http.empty(204)
  })
}
