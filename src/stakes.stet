// The routes for a glacier's stakes. A snow pit's site is a stake whose readings have no heights.
import error
import json { Json }
import server/http { Anyone, Created, Reply, Request, Response, SignedIn }
import server/verbs { Verbs }
import ./areas { Area, Entry, EntryArea, EntryYear }
import ./state { database, Id, Stake }
import ./water { Density }

pub fn add_routes(edit router: http.Router<Text>) {
  // With every entry, this is 22 MB, which takes about the usual limit to build and compress.
  router.with(
    http.Options { cpu: 2s },
    group => group.read("GET /glaciers/:glacier_id/stakes", list),
  )

  router.write("POST /glaciers/:glacier_id/stakes", add)
  router.write("PATCH /glaciers/:glacier_id/stakes/:stake_id", correct)
  router.write("DELETE /glaciers/:glacier_id/stakes/:stake_id", remove)
  router.write("PUT /glaciers/:glacier_id/stakes/:stake_id/areas/:year", set_area)
  router.write("DELETE /glaciers/:glacier_id/stakes/:stake_id/areas/:year", remove_area)
}

data StakeView is Json { id: Id, area_m2: Area, ice_density_kg_m3: Density, areas: List<Entry> }

fn view(id: Id, stake: Stake) -> StakeView {
  StakeView {
    id,
    area_m2: stake.area_m2,
    ice_density_kg_m3: stake.ice_density_kg_m3,
    areas: stake.areas.entries,
  }
}

data StakeList is Json { stakes: List<StakeView> }

fn list(_: Anyone, request: Request, glacier_id: Str) -> StakeList {
  database.read(request, state => {
    StakeList { stakes: state.stakes_of(glacier_id).map(((id, stake)) => view(id, stake)) }
  })
}

data NewStake is Json { id: Id, area_m2: Area, ice_density_kg_m3: Density = 900 }

fn add(team: SignedIn<Text>, request: Request, glacier_id: Str, new: NewStake) -> Response {
  database.write(request, team, (state, _) => {
    _ = state.glacier(glacier_id)
    if state.stakes.has((glacier_id, new.id)) {
      fail error.conflict("This glacier already has a stake with this id.", code: "id_taken")
    }

    stake = Stake { area_m2: new.area_m2, ice_density_kg_m3: new.ice_density_kg_m3 }
    state.stakes.insert((glacier_id, new.id), stake)
    Created(view(new.id, stake)).respond()
  })
}

data Details is Json { area_m2: Area, ice_density_kg_m3: Density }

fn correct(
  team: SignedIn<Text>,
  request: Request,
  glacier_id: Str,
  stake_id: Id,
  patch: http.Patch<Details>,
) -> Response {
  database.write(request, team, (state, _) => {
    Stake { area_m2, ice_density_kg_m3, areas } = state.stake(glacier_id, stake_id)
    details = patch.applied_to(Details { area_m2, ice_density_kg_m3 })
    stake = Stake { area_m2: details.area_m2, ice_density_kg_m3: details.ice_density_kg_m3, areas }
    state.stakes.put((glacier_id, stake_id), stake)
    http.json_of(200, view(stake_id, stake))
  })
}

// `State.rules` refuses this while the stake has readings.
fn remove(team: SignedIn<Text>, request: Request, glacier_id: Str, stake_id: Str) -> Response {
  database.write(request, team, (state, _) => {
    _ = state.stake(glacier_id, stake_id)
    state.stakes.remove((glacier_id, stake_id))
    http.empty(204)
  })
}

data NewArea is Json { area_m2: EntryArea }

fn set_area(
  team: SignedIn<Text>,
  request: Request,
  glacier_id: Str,
  stake_id: Id,
  year: Int,
  new: NewArea,
) -> Response {
  database.write(request, team, (state, _) => {
    var stake = state.stake(glacier_id, stake_id)
    from = EntryYear.of(year)
      else fail error.with_field(error.bad_request("The year must be 1800 to 2999."), "year")
    stake.areas.set(Entry { year: from, area_m2: new.area_m2 })
    state.stakes.put((glacier_id, stake_id), stake)
    http.json_of(200, view(stake_id, stake))
  })
}

fn remove_area(
  team: SignedIn<Text>,
  request: Request,
  glacier_id: Str,
  stake_id: Str,
  year: Int,
) -> Response {
  database.write(request, team, (state, _) => {
    var stake = state.stake(glacier_id, stake_id)
    if not stake.areas.remove(year) { fail error.not_found("That year has no entry.") }
    state.stakes.put((glacier_id, stake_id), stake)
    http.empty(204)
  })
}
