// The routes with which a director stages mysteries, and players read what everyone may know.
import error
import format
import json { Json }
import random
import server/http { Created, Reply, Request, Response, SignedIn }
import server/private_rows { Private }
import server/verbs { Verbs }
import ./access { Viewer }
import ./clock_time { ClockTime }
import ./closing
import ./game { Game }
import ./mystery { Mystery }
import ./refusals
import ./schedule { DailyQuestions, DayCount, Schedule }
import ./setting { Draft, Setting }
import ./spelling { Name, NewTitle }
import ./state { database, State }
import ./theater { Room }
import ./wording

pub fn add_routes(edit router: http.Router<Text>) {
  // A setting may list a walk and a sight line for every pair of its rooms.
  router.with(http.Options { max_body: 1 << 20 }, group => {
    group.write("POST /clubs/:club/mysteries", create)
  })

  router.read("GET /clubs/:club/mysteries", list)
  router.read("GET /clubs/:club/mysteries/:id", show)
  router.write("POST /clubs/:club/mysteries/:id/extension", extend)
  router.write("DELETE /clubs/:club/mysteries/:id", delete)
}

data NewMystery is Json {
  title: NewTitle,
  setting: Draft,
  opens_at: Moment? = none,
  days: DayCount = 7,
  questions_per_day: DailyQuestions? = none,
}

const longest_notice = 24h * 366

fn NewMystery.schedule(self, now: Moment) -> Schedule {
  opens_at = @opens_at else now
  if not now <= opens_at <= now + longest_notice {
    fail refusals.unusable("bad_opening", "A mystery must open within the coming year.")
  }

  // By default, it takes two days to hear every alibi.
  questions_per_day = @questions_per_day else max(3, @setting.characters.size.ceil_div(2))
  Schedule { opens_at, days: @days, questions_per_day }
}

fn NewMystery.invent(self, seed: Int) -> Mystery {
  setting = Setting(@setting) catch flaw {
    fail refusals.unusable("bad_setting", flaw.explanation())
  }

  var rng = random.new(seed)
  Mystery(edit rng, setting)
}

fn create(caller: SignedIn<Text>, request: Request, club: Str, new: NewMystery) -> Response {
  // Anyone else is refused before the work is done.
  database.read(request, state => access.viewer_for(state, caller, club).permit_directing())

  // The evening is saved, and not its seed, so a later release can't change anyone's story.
  seed = Random.below(Int.max_value())
  mystery = request.compute(() => new.invent(seed))
  database.write(request, caller, (state, tx) => {
    access.writer_for(state, tx, club).permit_directing()
    game = Game(new.title, new.schedule(tx.now), mystery)
    id = tx.new_id()
    response = Created(briefing(id, game, tx.now)).respond()
    state.games.insert((club, id), Private(club, game))
    response
  })
}

data Mysteries is Json { mysteries: List<Summary> }

fn list(caller: SignedIn<Text>, request: Request, club: Str) -> Mysteries {
  closing.read_status(
    request,
    (state, now) => read_list(state, access.viewer_for(state, caller, club), now),
    listed => listed.mysteries.map(each => each.closes_at),
  )
}

fn read_list(state: State, viewer: Viewer, now: Moment) -> Mysteries {
  keys = state.games.all().under(viewer.club()).reversed().keys()
  Mysteries { mysteries: keys.map(((_, id)) => summary(id, access.game(state, viewer, id), now)) }
}

fn show(caller: SignedIn<Text>, request: Request, club: Str, id: Str) -> Briefing {
  closing.read_status(
    request,
    (state, now) => read_briefing(state, access.viewer_for(state, caller, club), id, now),
    told => [told.summary.value.closes_at],
  )
}

pub fn read_briefing(state: State, viewer: Viewer, id: Str, now: Moment) -> Briefing {
  briefing(id, access.game(state, viewer, id), now)
}

// The new total, counted from the opening.
data Extension is Json { days: DayCount }

fn extend(
  caller: SignedIn<Text>,
  request: Request,
  club: Str,
  id: Str,
  new: Extension,
) -> Response {
  database.write(request, caller, (state, tx) => {
    viewer = access.writer_for(state, tx, club)
    http.json_of(200, give_days(edit state, viewer, id, new.days, tx.now))
  })
}

pub fn give_days(
  edit state: State,
  viewer: Viewer,
  id: Str,
  days: DayCount,
  now: Moment,
) -> Briefing {
  claim if fails { identical(state, old state) }
  claim if succeeds { access.game(state, viewer, id).schedule.days == days }

  viewer.permit_directing()
  game = access.game(state, viewer, id)
  extended = game.extended_to(days, now) catch refusal { fail refusals.of_extension(refusal) }
  if days != game.schedule.days {
    state.games.put((viewer.club(), id), Private(viewer.club(), extended))
  }

  briefing(id, extended, now)
}

fn delete(caller: SignedIn<Text>, request: Request, club: Str, id: Str) -> Response {
  database.write(request, caller, (state, tx) => {
    access.writer_for(state, tx, club).permit_directing()
    if not state.games.has((club, id)) { fail error.not_found() }
    state.remove_game(club, id)
    http.empty(204)
  })
}

type Status = upcoming | open | closed

data Summary is Json {
  id: Text,
  title: Text,
  status: Status,
  day: Int?,
  days: Int,
  questions_per_day: Int,
  opens_at: Moment,
  closes_at: Moment,
}

fn summary(id: Str, game: Game, now: Moment) -> Summary {
  Schedule { opens_at, days, questions_per_day } = game.schedule
  phase = game.schedule.phase(now)
  Summary {
    id,
    title: game.title,
    status: match phase {
      :upcoming => :upcoming
      :open(_) => :open
      :closed => :closed
    },
    day: if phase is :open(day) { day } else { none },
    days,
    questions_per_day,
    opens_at,
    closes_at: game.schedule.closes_at(),
  }
}

data Crime { room: Text, from: ClockTime, to: ClockTime, text: Text }
data RoomView { name: Text, sees: List<Name>, minutes_to: Map<Text, Int> }

pub data Briefing is Json {
  summary: format.Flat<Summary>,
  crime: Crime,
  characters: List<Name>,
  props: List<Name>,
  rooms: List<RoomView>,
}

fn briefing(id: Str, game: Game, now: Moment) -> Briefing {
  setting = game.setting()
  room = setting.rooms[setting.crown_room]
  (from, to) = (ClockTime(game.window().first), ClockTime(game.window().last))
  place = wording.location(setting, setting.crown_room)
  text = "Between {from} and {to}, someone took the crown from its closed box {place}."
  Briefing {
    summary: format.Flat { value: summary(id, game, now) },
    crime: Crime { room, from, to, text },
    characters: setting.characters,
    props: setting.props,
    rooms: setting.theater.rooms.map(each => room_view(setting, each)),
  }
}

fn room_view(setting: Setting, room: Room) -> RoomView {
  Setting { theater, rooms: names, .. } = setting
  others = theater.rooms.filter(other => other != room)
  RoomView {
    name: names[room],
    sees: others.filter(other => theater.sees(room, other)).map(other => names[other]),
    minutes_to: Map.of(others, other => (Text(names[other]), theater.walk(room, other))),
  }
}
