// Who may do what. Handlers look inside rows only through these functions, and don't test the
// caller themselves.
import error
import unicode
import server/http { SignedIn }
import server/private_rows { Private, Reader }
import server/saved_state { Tx }
import ./game { Game, Notebook }
import ./ranking { Standing }
import ./state { Club, State }

// A member of one club. The fields are private, so that handlers can't read a row themselves.
pub check Viewer { reader: Reader, member: Text, pub readonly is_director: Bool }

// Someone else's club gets 404, as if it didn't exist.
pub fn viewer_for(state: State, caller: SignedIn<Text>, club: Str) -> Viewer {
  claim succeeds == state.seats.has((club, caller.id))
  claim if succeeds { result.reader.owner == club and result.member == caller.id }

  admit(state, caller.id, club)
}

// The same for whoever a change is made for, which is who `State.rules` and its proofs are about.
pub fn writer_for(state: State, tx: Tx, club: Str) -> Viewer {
  claim succeeds == state.seats.has((club, tx.user_id))
  claim if succeeds { result.reader.owner == club and result.member == tx.user_id }

  admit(state, tx.user_id, club)
}

fn admit(state: State, member: Str, club: Str) -> Viewer {
  if not state.seats.has((club, member)) { fail error.not_found() }
  Viewer { reader: private_rows.read_as(club), member, is_director: state.directs(member, club) }
}

pub fn Viewer.club(self) -> Str { @reader.owner }

fn Viewer.open<T: Copy>(self, stored: Private<T>) -> T {
  stored.read(@reader) else panic("a row under a club's key belongs to that club")
}

pub fn Viewer.permit_directing(self) {
  if not @is_director {
    fail error.forbidden("Only the director can do that.", "not_director")
  }
}

// A player may leave, and the director may remove anyone else.
pub fn Viewer.permit_removing(self, member: Str) {
  if member != @member { return @permit_directing() }
  if @is_director {
    fail error.conflict("A club can't lose its director.", "is_director")
  }
}

pub fn club(state: State, viewer: Viewer) -> Club {
  viewer.open(state.clubs.get(viewer.club()) else panic("a club's seats are removed with it"))
}

pub fn player_names(state: State, viewer: Viewer) -> List<Text> {
  names = state.seats.all().under(viewer.club()).values().map(stored => viewer.open(stored).name)
  names.sorted_by(name => unicode.name_key(name))
}

pub fn game(state: State, viewer: Viewer, id: Str) -> Game {
  viewer.open(error.found(state.games.get((viewer.club(), id))))
}

// The viewer's own notebook, which is empty until they've played.
pub fn notebook(state: State, viewer: Viewer, id: Str) -> Notebook {
  viewer.open(state.notebooks.get((viewer.club(), id, viewer.member)) else return Notebook())
}

pub fn save_notebook(edit state: State, viewer: Viewer, id: Str, take changed: Notebook) {
  state.notebooks.put((viewer.club(), id, viewer.member), Private(viewer.club(), changed))
}

// All that a member may know of the others' notebooks.
pub fn standings(state: State, viewer: Viewer, id: Str) -> List<Standing> {
  if not state.games.has((viewer.club(), id)) { fail error.not_found() }
  state.seats.all().under(viewer.club()).to_list().filter_map((((_, member), seat)) => {
    stored = try state.notebooks.get((viewer.club(), id, member))
    Standing(viewer.open(seat).name, viewer.open(stored))
  })
}
