// The routes that draw the evening as a timeline: from a player's notebook, and as it really was.
import json { Json }
import server/http { Request, SignedIn }
import server/verbs { Verbs }
import ./access { Viewer }
import ./citation { Citation }
import ./clock_time { ClockTime }
import ./closing
import ./evening { evening_minutes, Span }
import ./names
import ./refusals
import ./setting { Setting }
import ./snapshot { Source }
import ./spelling { Name }
import ./state { database, State }
import ./timeline { Snapshots, Stretch, Subject }
import ./views { prop_name }

pub fn add_routes(edit router: http.Router<Text>) {
  router.stream("GET /clubs/:club/mysteries/:id/timeline", show_timeline)

  // It saves nothing, and closing.stet says why it's a write.
  router.write_stream("GET HEAD /clubs/:club/mysteries/:id/solution/timeline", show_real_evening)
}

pub data Choice {
  about: Text? = none,
  from: ClockTime = ClockTime { minute: 0 },
  to: ClockTime = ClockTime { minute: evening_minutes - 1 },
}

// An empty `about` names nothing, so it's refused as any other unknown name is.
pub Choice is http.Query { null_is_none = false }

fn Choice.span(self) -> Span {
  if @from.minute > @to.minute {
    fail refusals.unusable("bad_span", "{@from} is after {@to}.")
  }

  Span { first: @from.minute, last: @to.minute }
}

fn Choice.subjects(self, setting: Setting) -> List<Subject> {
  name = @about else return setting.cast().map(person => Subject.person(person))
  subject = names.find_subject(setting, name) else fail refusals.unusable(
    "unknown_topic",
    "A timeline is about a character, a prop or a room.",
  )
  [subject]
}

data Row { subject: Subject, stretches: List<Stretch> }

// All that a reply is written from.
pub type Timeline { setting: Setting, rows: List<Row> }

fn Choice.draw(self, setting: Setting, snapshots: Snapshots) -> Timeline {
  span = @span()
  rows = @subjects(setting).map(subject => {
    Row { subject, stretches: timeline.stretches(setting, snapshots, subject, span) }
  })

  Timeline { setting, rows }
}

fn show_timeline(
  caller: SignedIn<Text>,
  edit out: http.Stream,
  request: Request,
  club: Str,
  id: Str,
  choice: Choice,
) {
  now = Clock.now()
  drawn = database.read(request, state => {
    read_timeline(state, access.viewer_for(state, caller, club), id, choice, now)
  })

  drawn.send(edit out)
}

pub fn read_timeline(
  state: State,
  viewer: Viewer,
  id: Str,
  choice: Choice,
  now: Moment,
) -> Timeline {
  played = access.game(state, viewer, id)
  heard = played.heard(access.notebook(state, viewer, id), now)
  snapshots = List.filled_by(evening_minutes, minute => {
    snapshot.of_statements(played.setting(), heard, minute)
  })

  choice.draw(played.setting(), snapshots)
}

fn show_real_evening(
  caller: SignedIn<Text>,
  edit out: http.Stream,
  request: Request,
  club: Str,
  id: Str,
  choice: Choice,
) {
  drawn = closing.unseal(caller, request, (state, now) => {
    read_real_evening(state, access.viewer_for(state, caller, club), id, choice, now)
  })

  drawn.send(edit out)
}

pub fn read_real_evening(
  state: State,
  viewer: Viewer,
  id: Str,
  choice: Choice,
  now: Moment,
) -> Timeline {
  played = access.game(state, viewer, id)
  solution = played.solution(now) else fail refusals.sealed()
  snapshots = List.filled_by(evening_minutes, minute => {
    snapshot.of_evening(played.setting(), solution.evening, minute)
  })

  choice.draw(played.setting(), snapshots)
}

data SourceView { id: Citation, speaker: Name }

// In the corridors, it has no room and says nothing of a prop.
data PlacedView { character: Name, room: Name?, carrying: Name?, statements: List<SourceView> }
data AbsentView { name: Name, room: Name, statements: List<SourceView> }

data StretchView is Json {
  from: ClockTime,
  to: ClockTime,
  placed: List<PlacedView>,
  absent: List<AbsentView>,
  witnesses: List<Name>,
}

// Every entry repeats its names, so a full notebook's reply can be over 150 MB, which is too much
// to build at once. This writes a stretch at a time.
fn Timeline.send(self, edit out: http.Stream) {
  out.send_with(http.json(200, ""), to => {
    var body = json.Encoder.new()
    body.open_object()
    body.add_name("rows")
    body.open_list()
    for row in @rows {
      body.open_object()
      body.add_name("name")
      body.add_text(names.of_subject(@setting, row.subject))
      body.add_name("stretches")
      body.open_list()
      for stretch in row.stretches {
        body.add_value(stretch_view(@setting, stretch), json.encode_to<StretchView>)
        to.add(body.take_written())
      }

      body.close_list()
      body.close_object()
    }

    body.close_list()
    body.close_object()
    to.add(body.finish())
  })
}

fn stretch_view(setting: Setting, stretch: Stretch) -> StretchView {
  Stretch { span, picture } = stretch
  StretchView {
    from: ClockTime(span.first),
    to: ClockTime(span.last),
    placed: picture.placed.map(entry => PlacedView {
      character: setting.characters[entry.fact.person],
      room: entry.fact.spot.map(spot => setting.rooms[spot.room]),
      carrying: if entry.fact.spot is some(spot) { prop_name(setting, spot) } else { none },
      statements: source_views(setting, entry.sources),
    }),
    absent: picture.absent.map(entry => AbsentView {
      name: names.of_traveler(setting, entry.fact.traveler),
      room: setting.rooms[entry.fact.room],
      statements: source_views(setting, entry.sources),
    }),
    witnesses: picture.witnesses.map(person => setting.characters[person]),
  }
}

fn source_views(setting: Setting, sources: [Source]) -> List<SourceView> {
  sources.map(source => SourceView { id: source.id, speaker: setting.characters[source.speaker] })
}
