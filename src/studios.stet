// The routes for studios and their people.
import json { Json }
import server/http { Created, Reply, Request, Response, SignedIn }
import server/verbs { Verbs }
import ./state { database, Studio, Title }

pub fn add_routes(edit router: http.Router<Text>) { router.write("POST /studios", create) }

data NewStudio is Json { name: Title }
data StudioSummary is Json { id: Text, name: Text }

fn create(caller: SignedIn<Text>, request: Request, new: NewStudio) -> Response {
  database.write(request, caller, (state, tx) => {
    id = tx.new_id()
    state.studios.insert(id, Studio { name: new.name, owner: tx.user_id })
    Created(StudioSummary { id, name: new.name }).respond()
  })
}
