// The routes for glaciers.
import error
import json { Json }
import server/http { Created, Reply, Request, Response, SignedIn }
import server/verbs { Verbs }
import ./state { database, Glacier, Id, Name }

pub fn add_routes(edit router: http.Router<Text>) { router.write("POST /glaciers", add) }

data GlacierView is Json { id: Text, name: Text }

fn view(id: Str, glacier: Glacier) -> GlacierView { GlacierView { id, name: glacier.name } }

data NewGlacier is Json { id: Id, name: Name }

fn add(team: SignedIn<Text>, request: Request, new: NewGlacier) -> Response {
  database.write(request, team, (state, _) => {
    if state.glaciers.has(new.id) {
      fail error.conflict("There's already a glacier with this id.", code: "id_taken")
    }

    glacier = Glacier { name: new.name }
    state.glaciers.insert(new.id, glacier)
    Created(view(new.id, glacier)).respond()
  })
}
