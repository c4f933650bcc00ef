// The routes for clubs and their players.
import error
import json { Json }
import server/http { Created, Reply, Request, Response, SignedIn }
import server/private_rows { Private }
import server/verbs { Verbs }
import ./access { Viewer }
import ./spelling { NewTitle }
import ./state { Club, database, Seat, State }

pub fn add_routes(edit router: http.Router<Text>) {
  router.write("POST /clubs", create)
  router.read("GET /clubs", list)
  router.read("GET /clubs/:club", show)
  router.write("DELETE /clubs/:club", delete)
  router.write("POST /clubs/:club/players", add_player)
  router.write("DELETE /clubs/:club/players/:name", remove_player)
}

data ClubView is Json { id: Text, name: Text, you_direct: Bool, players: List<Text> }

fn club_view(state: State, viewer: Viewer) -> ClubView {
  ClubView {
    id: viewer.club(),
    name: access.club(state, viewer).name,
    you_direct: viewer.is_director,
    players: access.player_names(state, viewer),
  }
}

data NewClub is Json { name: NewTitle }

fn create(caller: SignedIn<Text>, request: Request, new: NewClub) -> Response {
  database.write(request, caller, (state, tx) => {
    club = tx.new_id()
    director = error.found(tx.members.get(tx.user_id))
    state.clubs.insert(club, Private(club, Club { name: new.name, director: tx.user_id }))
    state.seats.insert((club, tx.user_id), Private(club, Seat { name: director.name }))
    prove state.director_of(club) == tx.user_id
    Created(club_view(state, access.writer_for(state, tx, club))).respond()
  })
}

const page_size = 50

data Cursor is http.Query { from: Text = "" }
data ClubPage is Json { clubs: List<ClubView>, next: Text? }

fn list(caller: SignedIn<Text>, request: Request, cursor: Cursor) -> ClubPage {
  database.read(request, state => {
    seats = state.seats.all_with_key(it => it.member, caller.id)
    page = seats.page(cursor.from, page_size, ((club, _), _) => club)
    clubs = page.items.map(club => club_view(state, access.viewer_for(state, caller, club)))
    ClubPage { clubs, next: page.next }
  })
}

fn show(caller: SignedIn<Text>, request: Request, club: Str) -> ClubView {
  database.read(request, state => club_view(state, access.viewer_for(state, caller, club)))
}

fn delete(caller: SignedIn<Text>, request: Request, club: Str) -> Response {
  database.write(request, caller, (state, tx) => {
    access.writer_for(state, tx, club).permit_directing()
    state.remove_club(club)
    http.empty(204)
  })
}

data NewPlayer is Json { name: Text }

fn add_player(caller: SignedIn<Text>, request: Request, club: Str, new: NewPlayer) -> Response {
  database.write(request, caller, (state, tx) => {
    access.writer_for(state, tx, club).permit_directing()
    member = tx.members.any_by_name(new.name)
      else fail error.new(422, "Nobody has signed up with that name.", "no_such_account")
    state.seats.put((club, member.id), Private(club, Seat { name: member.name }))
    http.empty(204)
  })
}

fn remove_player(caller: SignedIn<Text>, request: Request, club: Str, name: Str) -> Response {
  database.write(request, caller, (state, tx) => {
    viewer = access.writer_for(state, tx, club)
    member = error.found(tx.members.any_by_name(name)).id
    if not state.seats.has((club, member)) { fail error.not_found() }
    viewer.permit_removing(member)
    state.seats.remove((club, member))
    http.empty(204)
  })
}
