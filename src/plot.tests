import ./evening { Track }
import ./fixtures { any_valid_draft, playhouse }
import ./model { Building }
import ./testimony { Question, testify }

test "the theft could really happen, in the window, and nobody sees it" (seed: Int) {
  var rng = random.new(seed)
  draft = any_valid_draft(edit rng)
  setting = Setting(draft)
  Plot { thief, theft, window, truth, .. } = invent(edit rng, setting)
  expect Building(draft).could_happen(truth)
  expect window.first <= theft.first and theft.last <= window.last
  for minute in theft.first..=theft.last {
    expect truth.tracks[thief][minute]?.room == setting.crown_room
    rooms = truth.tracks.filter_map(track => track[minute]?.room)
    expect rooms.count(room => setting.theater.sees(room, setting.crown_room)) == 1
  }
}

test "the cover story changes only the thief's own evening, and denies the theft" (seed: Int) {
  var rng = random.new(seed)
  draft = any_valid_draft(edit rng)
  setting = Setting(draft)
  Plot { thief, theft, truth, cover, .. } = invent(edit rng, setting)
  expect truth.tracks.size == setting.characters.size and cover.tracks.size == truth.tracks.size
  for person in setting.cast() {
    expect (truth.tracks[person] == cover.tracks[person]) == (person != thief)
  }

  expect Building(draft).could_happen(Evening { tracks: [cover.tracks[thief]] })
  for minute in theft.first..=theft.last {
    expect cover.tracks[thief][minute] is some(spot) and spot.room != setting.crown_room
  }
}

fn sample_plots(seed: Int, count: Size) -> List<Plot> {
  var rng = random.new(seed)
  setting = playhouse()
  List.filled_by(count, _ => invent(edit rng, setting))
}

test "anyone may be the thief" {
  plots = sample_plots(seed: 7, count: 300)
  for person in playhouse().cast() { expect 25 < plots.count(plot => plot.thief == person) < 75 }
}

// Whether the thief claims a prop for a minute when they were really in a room without it.
fn Plot.has_false_prop(self) -> Bool {
  for minute, told in @cover.tracks[@thief] {
    (some(claimed), some(real)) = (told, @truth.tracks[@thief][minute]) else continue
    if claimed.prop is not none and claimed.prop != real.prop { return true }
  }

  false
}

test "some thieves lie about a prop, and the lie covers the theft" {
  liars = sample_plots(seed: 1, count: 1_000).filter(plot => plot.has_false_prop())
  expect 120 <= liars.size <= 200
  for Plot { thief, theft, truth, cover, .. } in liars {
    expect cover.spot(thief, theft.first)?.prop != truth.spot(thief, theft.first)?.prop
  }
}

// What a character says that they carried, in each statement of their whereabouts in the window.
fn Plot.claimed_props(self, setting: Setting, speaker: Person) -> List<Prop?> {
  story = if speaker == @thief { @cover } else { @truth }
  answer = testify(setting, story, Question { speaker, topic: :whereabouts, from: @window.first })
  answer.filter_map(said => said.scene).map(scene => scene.spot.prop)
}

test "nobody says that they went straight from one prop to another" {
  setting = playhouse()
  for plot in sample_plots(seed: 1, count: 1_000) {
    for speaker in setting.cast() {
      props = plot.claimed_props(setting, speaker)
      for at in 1..props.size {
        if (props[at - 1], props[at]) is (some(one), some(next)) { expect one == next }
      }
    }
  }
}

// What's carried in each run of three stays. "1-2" is a prop, then nothing, and then another prop.
fn habits(track: Track) -> List<Text> {
  var stays = track.filter_map(spot => spot)
  stays.dedup()
  List.filled_by(stays.size - 2, first => {
    var props = List<Prop>(), habit = ""
    for stay in stays[first..first + 3] {
      if stay.prop is some(prop) { props.push_unique(prop) }
      habit += if props.find_where(prop => prop == stay.prop) is some(at) {
        "{at + 1}"
      } else {
        "-"
      }
    }

    habit
  })
}

test "in any setting, a thief only claims to handle props in ways that innocents do" (seed: Int) {
  var innocent_habits = Set<Text>()
  for Plot { thief, truth, .. } in sample_plots(seed: 1, count: 100) {
    for person, track in truth.tracks {
      if person != thief { innocent_habits.extend(habits(track)) }
    }
  }

  var rng = random.new(seed)
  setting = Setting(any_valid_draft(edit rng))
  for _ in 0..50 {
    Plot { thief, cover, .. } = invent(edit rng, setting)
    for habit in habits(cover.tracks[thief]) { expect innocent_habits.has(habit) }
  }
}
