// The routes for a glacier's stakes. A snow pit's site is a stake whose readings have no heights.
import error
import json { Json }
import server/http { Anyone, Created, Reply, Request, Response, SignedIn }
import server/verbs { Verbs }
import ./state { database, Id, Stake }
import ./water { Density }
import ./weighting { Area }

pub fn add_routes(edit router: http.Router<Text>) {
  router.read("GET /glaciers/:glacier_id/stakes", list)
  router.write("POST /glaciers/:glacier_id/stakes", add)
  router.write("PATCH /glaciers/:glacier_id/stakes/:stake_id", correct)
  router.write("DELETE /glaciers/:glacier_id/stakes/:stake_id", remove)
}

data StakeWithId is Json { id: Id, area_m2: Area, ice_density_kg_m3: Density = 900 }

fn view(id: Id, stake: Stake) -> StakeWithId {
  StakeWithId { id, area_m2: stake.area_m2, ice_density_kg_m3: stake.ice_density_kg_m3 }
}

data StakeList is Json { stakes: List<StakeWithId> }

fn list(_: Anyone, request: Request, glacier_id: Str) -> StakeList {
  database.read(request, state => {
    StakeList { stakes: state.stakes_of(glacier_id).map(((id, stake)) => view(id, stake)) }
  })
}

fn add(team: SignedIn<Text>, request: Request, glacier_id: Str, new: StakeWithId) -> Response {
  database.write(request, team, (state, _) => {
    _ = state.glacier(glacier_id)
    if state.stakes.has((glacier_id, new.id)) {
      fail error.conflict("This glacier already has a stake with this id.", code: "id_taken")
    }

    stake = Stake { area_m2: new.area_m2, ice_density_kg_m3: new.ice_density_kg_m3 }
    state.stakes.insert((glacier_id, new.id), stake)
    Created(new).respond()
  })
}

data Details is Json { area_m2: Area, ice_density_kg_m3: Density }

fn correct(
  team: SignedIn<Text>,
  request: Request,
  glacier_id: Str,
  stake_id: Id,
  patch: http.Patch<Details>,
) -> Response {
  database.write(request, team, (state, _) => {
    Stake { area_m2, ice_density_kg_m3 } = state.stake(glacier_id, stake_id)
    details = patch.applied_to(Details { area_m2, ice_density_kg_m3 })
    stake = Stake { area_m2: details.area_m2, ice_density_kg_m3: details.ice_density_kg_m3 }
    state.stakes.put((glacier_id, stake_id), stake)
    http.json_of(200, view(stake_id, stake))
  })
}

// `State.rules` refuses this while the stake has readings.
fn remove(team: SignedIn<Text>, request: Request, glacier_id: Str, stake_id: Str) -> Response {
  database.write(request, team, (state, _) => {
    _ = state.stake(glacier_id, stake_id)
    state.stakes.remove((glacier_id, stake_id))
    http.empty(204)
  })
}
