// The stored data, and the rules that every change to it follows.
import server/private_rows { Private }
import server/saved_state { Tx }
import server/store
import ./game { Game, Notebook }
import ./spelling { Title }

const max_clubs_directed = 10
const max_players = 100
const max_games = 100

pub data Club { name: Title, director: Text }

// A member's place in a club. Its director has one too.
pub data Seat { name: Text }

pub data ClubIndexes { director: store.Index<Text> }

pub ClubIndexes is store.Indexes<Text, Private<Club>> {
  fn add_keys(edit self, _id: Text, stored: Private<Club>) {
    @director.add(stored.read_for_index(@director).director)
  }
}

pub data SeatIndexes { member: store.Index<Text> }

pub SeatIndexes is store.Indexes<(Text, Text), Private<Seat>> {
  fn add_keys(edit self, key: (Text, Text), _stored: Private<Seat>) { @member.add(key.1) }
}

pub type NotebookKey = (Text, Text, Text)  // A club, a game and a member.
pub data NotebookIndexes { member: store.Index<Text> }

pub NotebookIndexes is store.Indexes<NotebookKey, Private<Notebook>> {
  fn add_keys(edit self, key: NotebookKey, _stored: Private<Notebook>) { @member.add(key.2) }
}

// The owner of each Private row is its club.
pub type State {
  pub clubs: store.Table<Text, Private<Club>, store.InMemory, ClubIndexes> = store.Table(),
  // By club and member.
  pub seats: store.Table<(Text, Text), Private<Seat>, store.InMemory, SeatIndexes> = store.Table(),
  // By club and id.
  pub games: store.Table<(Text, Text), Private<Game>> = store.Table(),
  // A notebook outlasts its seat, so that leaving and coming back gains no questions.
  pub notebooks: store.Table<NotebookKey, Private<Notebook>, store.InMemory, NotebookIndexes> =
    store.Table(),
}

pub State is store.Tables

pub const database = saved_state.Database<State>.new()

// Who the club's own row names, which is what the index has to agree with.
pub spec fn State.director_of(self, club: Str) -> Text? {
  stored = try @clubs.row(club)
  (try stored.read(private_rows.read_as(stored.owner))).director
}

fn State.clubs_directed_by(self, member: Str) -> List<Text> {
  claim every id: Text { result.has(id) == (@director_of(id) == member) }
  claim every id: Text {
    result.has(id) == @clubs.rows_with(it => it.director, member).has(id)
  }

  @clubs.all_with_key(it => it.director, member).keys()
}

pub fn State.directs(self, member: Str, club: Str) -> Bool { @clubs_directed_by(member).has(club) }

pub fn State.remove_club(edit self, club: Str) {
  // A new table won't compile until it's listed here.
  State { clubs: _, seats: _, games: _, notebooks: _ } = self
  @clubs.remove(club)
  _ = @seats.remove_range(:under(club))
  _ = @games.remove_range(:under(club))
  _ = @notebooks.remove_range(:under(club))
}

pub fn State.remove_game(edit self, club: Str, id: Str) {
  @games.remove((club, id))
  _ = @notebooks.remove_range(:under((club, id)))
}

// Deletes a removed member's rows, and the clubs that they direct. The library calls it as that
// member.
pub fn State.remove_member(edit self, edit tx: Tx, _member_id: Str) {
  // A new table won't compile until it's listed here.
  State { clubs: _, seats: _, games: _, notebooks: _ } = self
  directed = @clubs_directed_by(tx.user_id)
  for club in directed {
    invariant every id: Text {
      directed.has(id) or identical(@clubs.row(id), (old self).clubs.row(id))
    }

    invariant every key: (Text, Text) {
      directed.has(key.0) or identical(@seats.row(key), (old self).seats.row(key))
    }

    invariant every key: (Text, Text) {
      directed.has(key.0) or identical(@games.row(key), (old self).games.row(key))
    }

    @remove_club(club)
  }

  for key in @seats.all_with_key(it => it.member, tx.user_id).keys() { @seats.remove(key) }
  for key in @notebooks.all_with_key(it => it.member, tx.user_id).keys() { @notebooks.remove(key) }
}

pub State is saved_state.Stored {
  keeps_members = true

  // To prove a rule of every route, keep its `proved require` here and make its function inline.
  fn rules(before: State, after: State, edit tx: Tx) {
    // A new table won't compile until it's listed here.
    State { clubs: _, seats: _, games: _, notebooks: _ } = after
    user = copy tx.user_id
    directed = before.clubs_directed_by(user) + after.clubs_directed_by(user)

    own_clubs = tx.keeps_rule(
      "a club is only founded or deleted, and by its director",
      only_own_clubs(before, after, directed),
    )
    proved require own_clubs

    own_seats = tx.keeps_rule(
      "only the director changes a club's players, unless one leaves",
      only_own_seats(before, after, user, directed),
    )
    proved require own_seats

    own_games = tx.keeps_rule(
      "only the director changes a club's mysteries",
      only_own_games(before, after, directed),
    )
    proved require own_games

    games_lengthen = tx.keeps_rule(
      "a saved mystery only gains days, and only until it closes",
      only_adds_days(before, after, tx.now),
    )
    proved require games_lengthen

    own_notebooks = tx.keeps_rule(
      "only its player changes a notebook, until its mystery goes",
      only_own_notebooks(before, after, user),
    )
    proved require own_notebooks

    notebooks_grow = tx.keeps_rule("a notebook only grows", only_adds_moves(before, after))
    proved require notebooks_grow

    tx.guard_rule(
      "a notebook lasts as long as its mystery and its player's account",
      keeps_notebooks(before, after, tx),
    )

    guard_limits(after, user, directed, edit tx)
  }
}

inline fn only_own_clubs(before: State, after: State, directed: List<Text>) -> Bool {
  after.clubs.all_changes(before.clubs, (club, old_row, new_row) => {
    directed.has(club) and (old_row is none or new_row is none)
  })
}

inline fn only_own_seats(before: State, after: State, user: Text, directed: List<Text>) -> Bool {
  after.seats.all_changes(before.seats, ((club, member), _, new_row) => {
    directed.has(club) or (member == user and new_row is none)
  })
}

inline fn only_own_games(before: State, after: State, directed: List<Text>) -> Bool {
  after.games.all_changes(before.games, ((club, _), _, _) => directed.has(club))
}

// The owners are compared too, since nothing but a game's days may change.
inline fn only_adds_days(before: State, after: State, now: Moment) -> Bool {
  after.games.all_changes(before.games, (_, old_row, new_row) => {
    (some(old_game), some(new_game)) = (old_row, new_row) else return true
    new_game.owner == old_game.owner
      and contents(old_game) is some(earlier)
      and contents(new_game) is some(later)
      and later.is_same_but_for_days(earlier)
      and later.schedule.days >= earlier.schedule.days
      and (later.schedule.days == earlier.schedule.days or now < earlier.schedule.closes_at())
  })
}

inline fn only_own_notebooks(before: State, after: State, user: Text) -> Bool {
  after.notebooks.all_changes(before.notebooks, ((club, id, member), _, new_row) => {
    if after.games.has((club, id)) { member == user } else { new_row is none }
  })
}

// A player who lost part of their notebook would get back questions, or lose failed accusations.
inline fn only_adds_moves(before: State, after: State) -> Bool {
  after.notebooks.all_changes(before.notebooks, (_, old_row, new_row) => {
    (some(old_notebook), some(new_notebook)) = (old_row, new_row) else return true
    contents(old_notebook) is some(earlier)
      and contents(new_notebook) is some(later)
      and later.continues(earlier)
  })
}

fn keeps_notebooks(before: State, after: State, tx: Tx) -> Bool {
  after.notebooks.all_changes(before.notebooks, ((club, id, member), _, new_row) => {
    new_row is not none or not after.games.has((club, id)) or tx.members.get(member) is none
  })
}

// An honest request can break these, so each has a message for its 409.
fn guard_limits(after: State, user: Text, directed: List<Text>, edit tx: Tx) {
  tx.guard_rule(
    "a member directs a limited number of clubs",
    after.clubs.count_by(it => it.director, user) <= max_clubs_directed,
    message: "You direct too many clubs.",
  )

  tx.guard_rule(
    "a club has a limited number of players",
    directed.all(club => after.seats.count_under(club) <= max_players),
    message: "This club is full.",
  )

  tx.guard_rule(
    "a club has a limited number of mysteries",
    directed.all(club => after.games.count_under(club) <= max_games),
    message: "This club has too many mysteries. Delete an old one.",
  )
}

// Opens a row as its own club, so that a rule can compare it with what it was.
fn contents<T>(stored: Private<T>) -> read T? { stored.read(private_rows.read_as(stored.owner)) }
