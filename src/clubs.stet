// The routes for clubs and their players.
import json { Json }
import server/http { Created, Reply, Request, Response, SignedIn }
import server/private_rows { Private }
import server/verbs { Verbs }
import ./state { Club, database, Title }

pub fn add_routes(edit router: http.Router<Text>) { router.write("POST /clubs", create) }

data NewClub is Json { name: Title }
data ClubView is Json { id: Text, name: Text }

fn create(caller: SignedIn<Text>, request: Request, new: NewClub) -> Response {
  database.write(request, caller, (state, tx) => {
    id = tx.new_id()
    state.clubs.insert(id, Private(id, Club { name: new.name, director: tx.user_id }))
    Created(ClubView { id, name: new.name }).respond()
  })
}
