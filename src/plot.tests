import ./evening { Track }
import ./fixtures { any_valid_draft, playhouse }
import ./model { Building }
import ./testimony { Question, testify }

test "the theft could really happen, in the window, and nobody sees it" (seed: Int) {
  var rng = random.new(seed)
  draft = any_valid_draft(edit rng)
  setting = Setting(draft)
  Plot { thief, theft, window, truth, .. } = invent(edit rng, setting)
  expect Building(draft).could_happen(truth)
  expect window.first <= theft.first and theft.last <= window.last
  for minute in theft.first..=theft.last {
    expect truth.tracks[thief][minute]?.room == setting.crown_room
    rooms = truth.tracks.filter_map(track => track[minute]?.room)
    expect rooms.count(room => setting.theater.sees(room, setting.crown_room)) == 1
  }
}

test "the cover story changes only the thief's own evening, and denies the theft" (seed: Int) {
  var rng = random.new(seed)
  draft = any_valid_draft(edit rng)
  setting = Setting(draft)
  Plot { thief, theft, truth, cover, .. } = invent(edit rng, setting)
  expect truth.tracks.size == setting.characters.size and cover.tracks.size == truth.tracks.size
  for person in setting.cast() {
    expect (truth.tracks[person] == cover.tracks[person]) == (person != thief)
  }

  expect Building(draft).could_happen(Evening { tracks: [cover.tracks[thief]] })
  for minute in theft.first..=theft.last {
    expect cover.tracks[thief][minute] is some(spot) and spot.room != setting.crown_room
  }
}

test "anyone may be the thief, and some thieves lie about a prop" {
  var rng = random.new(7)
  setting = playhouse()
  plots = List.filled_by(300, _ => invent(edit rng, setting))
  for person in setting.cast() { expect 25 < plots.count(plot => plot.thief == person) < 75 }
  false_props = plots.count(plot => {
    plot.truth.spot(plot.thief, plot.theft.first)?.prop
      != plot.cover.spot(plot.thief, plot.theft.first)?.prop
  })

  expect 20 < false_props < 120
}

// What a character says that they carried, in each statement of their whereabouts in the window.
fn Plot.claimed_props(self, setting: Setting, speaker: Person) -> List<Prop?> {
  story = if speaker == @thief { @cover } else { @truth }
  answer = testify(setting, story, Question { speaker, topic: :whereabouts, from: @window.first })
  answer.filter_map(said => said.scene).map(scene => scene.spot.prop)
}

// Whether the thief claims a prop for a minute when they were really in a room without it.
fn Plot.has_false_prop(self) -> Bool {
  for minute, told in @cover.tracks[@thief] {
    (some(claimed), some(real)) = (told, @truth.tracks[@thief][minute]) else continue
    if claimed.prop is not none and claimed.prop != real.prop { return true }
  }

  false
}

test "going straight from one prop to another doesn't mark the thief, who still lies about props" {
  var rng = random.new(1), swappers = 0, thieves = 0
  setting = playhouse()
  plots = List.filled_by(1_000, _ => invent(edit rng, setting))
  for plot in plots {
    for speaker in setting.cast() {
      props = plot.claimed_props(setting, speaker)
      for at in 1..props.size {
        if (props[at - 1], props[at]) is (some(one), some(next)) and one != next {
          swappers += 1
          if speaker == plot.thief { thieves += 1 }
          break
        }
      }
    }
  }

  expect thieves * 3 <= swappers
  expect 120 <= plots.count(plot => plot.has_false_prop()) <= 200
}

// What's carried in each run of three stays. "1-2" is a prop, then nothing, and then another prop.
fn habits(track: Track) -> List<Text> {
  var stays = track.filter_map(spot => spot)
  stays.dedup()
  List.filled_by(stays.size - 2, first => {
    var props = List<Prop>(), habit = ""
    for stay in stays[first..first + 3] {
      if stay.prop is some(prop) { props.push_unique(prop) }
      habit += if props.find_where(prop => prop == stay.prop) is some(at) {
        "{at + 1}"
      } else {
        "-"
      }
    }

    habit
  })
}

test "in any setting, a thief only claims to handle props in ways that innocents do" (seed: Int) {
  var rng = random.new(1), innocent_habits = Set<Text>()
  sample = playhouse()
  for _ in 0..100 {
    Plot { thief, truth, .. } = invent(edit rng, sample)
    for person, track in truth.tracks {
      if person != thief { innocent_habits.extend(habits(track)) }
    }
  }

  rng = random.new(seed)
  setting = Setting(any_valid_draft(edit rng))
  for _ in 0..50 {
    Plot { thief, cover, .. } = invent(edit rng, setting)
    for habit in habits(cover.tracks[thief]) { expect innocent_habits.has(habit) }
  }
}
