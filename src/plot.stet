// Invents a theft, and the alibi that covers it.
//
// The thief slips out of one room, takes the crown while nobody can see, and goes on to a second
// room. They claim to have stayed in the first and then walked straight to the second. One witness
// has a view of the first room during the theft, and another sees them reach the second too soon.
import random { Rng }
import ./evening { Evening, evening_minutes, Span, Spot }
import ./setting { Person, Prop, Setting }
import ./simulation { Stay }
import ./theater { max_walk }

pub const window_minutes = 30

const false_prop_chance = 0.35

pub data Plot {
  thief: Person,
  theft: Span,   // When the thief was in the crown's room.
  window: Span,  // What the players are told of that. It also holds both witnesses' evidence.
  truth: Evening,
  cover: Evening,  // The evening as the thief tells it.
}

// The thief's stays. They really left `alibi` for `theft`, and got to `refuge` at `real_arrival`.
data Caper { alibi: Stay, theft: Stay, refuge: Stay, real_arrival: Int }

pub fn invent(edit rng: Rng, setting: Setting) -> Plot {
  var cast = setting.cast()
  rng.shuffle(edit cast)
  thief = cast[0]
  caper = plan_caper(edit rng, setting, thief)

  var stays = simulation.wander(edit rng, setting.theater, [caper.alibi, caper.refuge])
  lies_about_prop = rng.chance(false_prop_chance)
  if lies_about_prop { empty_hands_around(caper.alibi, edit stays) }
  for stay in place_innocents(edit rng, setting, caper, cast[1..]) {
    stays += simulation.wander(edit rng, setting.theater, [stay])
  }

  var cover = simulation.act_out(edit rng, setting, stays)
  truth = with_detour(cover, setting, caper)
  if lies_about_prop { claim_false_prop(edit rng, setting, caper, edit cover) }

  evidence_ends = max(caper.alibi.last, caper.real_arrival)
  opens = rng.between(evidence_ends - window_minutes + 1, caper.theft.first)
  window = Span { first: opens, last: opens + window_minutes - 1 }
  theft = Span { first: caper.theft.first, last: caper.theft.last }
  plot = Plot { thief, theft, window, truth, cover }
  if rng.chance(0.5) { plot.backward() } else { plot }
}

fn plan_caper(edit rng: Rng, setting: Setting, person: Person) -> Caper {
  (theater, crown_room) = (setting.theater, setting.crown_room)
  [alibi_room, refuge_room] = rng.sample(theater.rooms_blind_to(crown_room), 2)
    else panic("a setting has two rooms with no view of the crown")

  first = rng.between(evening_minutes / 4, evening_minutes * 3 / 4)
  theft = Stay { person, room: crown_room, first, last: first + rng.between(1, 3) }
  real_departure = theft.first - theater.walk(alibi_room, crown_room)
  real_arrival = theft.last + theater.walk(crown_room, refuge_room)

  // The alibi covers the theft, and leaves too little time to be in the refuge when they were.
  direct_walk = theater.walk(alibi_room, refuge_room)
  departure = rng.between(max(theft.last, real_arrival - direct_walk + 1), real_arrival)
  arrival = departure + direct_walk
  Caper {
    alibi: Stay { person, room: alibi_room, first: real_departure - rng.below(6), last: departure },
    theft,
    refuge: Stay { person, room: refuge_room, first: arrival, last: arrival + rng.between(3, 20) },
    real_arrival,
  }
}

// Keeps everyone out of sight of the theft, and makes the first two the witnesses.
fn place_innocents(
  edit rng: Rng,
  setting: Setting,
  caper: Caper,
  innocents: [Person],
) -> List<Stay> {
  theater = setting.theater
  blind = theater.rooms_blind_to(setting.crown_room)
  var stays = List<Stay>()
  for at, person in innocents {
    (rooms, until) = match at {
      0 => (blind.filter(room => theater.sees(room, caper.alibi.room)), caper.theft.last)
      1 => (blind.filter(room => theater.sees(room, caper.refuge.room)), caper.real_arrival)
      else => (copy blind, caper.theft.last)
    }

    room = rng.choice(rooms) else panic("both of the thief's rooms are blind, and see themselves")
    stays.push(Stay {
      person,
      room,
      first: caper.theft.first - rng.below(9),
      last: until + rng.below(9),
    })
  }

  stays
}

// Returns the evening with the thief going by way of the crown.
fn with_detour(take evening: Evening, setting: Setting, caper: Caper) -> Evening {
  Caper { alibi, theft, refuge, real_arrival } = caper
  edit track = evening.tracks[theft.person]
  real_departure = theft.first - setting.theater.walk(alibi.room, theft.room)
  Spot { prop, .. } = track[real_departure] else panic("the thief sets out from the alibi's room")
  for minute in real_departure + 1..real_arrival { track[minute] = none }
  for minute in theft.first..=theft.last { track[minute] = Spot { room: theft.room, prop } }
  for minute in real_arrival..refuge.first { track[minute] = Spot { room: refuge.room, prop } }
  evening
}

// No innocent goes straight from one prop to another, so a false one has to come between empty
// hands. `stays` are the thief's, in order.
fn empty_hands_around(alibi: Stay, edit stays: List<Stay>) {
  at = stays.find(alibi) else panic("the alibi is one of the thief's stays")
  stays[at - 1].needs_empty_hands = true
  stays[at + 1].needs_empty_hands = true
}

// Embroiders the alibi with a prop that someone else really had, if there's one that fits the rest
// of the thief's story.
fn claim_false_prop(edit rng: Rng, setting: Setting, caper: Caper, edit cover: Evening) {
  alibi = caper.alibi
  in_use = cover.tracks.filter_map(track => (try track[caper.theft.first]).prop)
  prop =
    rng.choice(in_use.filter(each => not comes_into_view(setting, cover, alibi, each))) else return
  for minute in alibi.first..=alibi.last {
    cover.tracks[alibi.person][minute] = Spot { room: alibi.room, prop }
  }
}

// Whether the stay's person holds or sees the prop during it, or within a walk's time of it.
fn comes_into_view(setting: Setting, evening: Evening, stay: Stay, prop: Prop) -> Bool {
  for minute in stay.first - max_walk..=stay.last + max_walk {
    own = evening.tracks[stay.person][minute] else continue
    for track in evening.tracks {
      spot = track[minute] else continue
      if spot.prop == prop and setting.theater.sees(own.room, spot.room) { return true }
    }
  }

  false
}

// The laws hold just as well with time reversed. That gives a second kind of lie, in which the
// thief claims to have arrived early.
fn Plot.backward(take self) -> Plot {
  for edit track in @truth.tracks { track.reverse() }
  for edit track in @cover.tracks { track.reverse() }
  Plot { ..self, theft: mirrored(@theft), window: mirrored(@window) }
}

fn mirrored(span: Span) -> Span {
  Span { first: evening_minutes - 1 - span.last, last: evening_minutes - 1 - span.first }
}
