import ./fixtures { any_valid_draft, playhouse }
import ./model { Building }

test "the theft could really happen, in the window, and nobody sees it" (seed: Int) {
  var rng = random.new(seed)
  draft = any_valid_draft(edit rng)
  setting = Setting(draft)
  Plot { thief, theft, window, truth, .. } = invent(edit rng, setting)
  expect Building(draft).could_happen(truth)
  expect window.first <= theft.first and theft.last <= window.last
  for minute in theft.first..=theft.last {
    expect truth.tracks[thief][minute]?.room == setting.crown_room
    rooms = truth.tracks.filter_map(track => track[minute]?.room)
    expect rooms.count(room => setting.theater.sees(room, setting.crown_room)) == 1
  }
}

test "the cover story changes only the thief's own evening, and denies the theft" (seed: Int) {
  var rng = random.new(seed)
  draft = any_valid_draft(edit rng)
  setting = Setting(draft)
  Plot { thief, theft, truth, cover, .. } = invent(edit rng, setting)
  expect truth.tracks.size == setting.characters.size and cover.tracks.size == truth.tracks.size
  for person in setting.cast() {
    expect (truth.tracks[person] == cover.tracks[person]) == (person != thief)
  }

  expect Building(draft).could_happen(Evening { tracks: [cover.tracks[thief]] })
  for minute in theft.first..=theft.last {
    expect cover.tracks[thief][minute] is some(spot) and spot.room != setting.crown_room
  }
}

test "anyone may be the thief, and some thieves lie about a prop" {
  var rng = random.new(7)
  setting = playhouse()
  plots = List.filled_by(300, _ => invent(edit rng, setting))
  for person in setting.cast() { expect 25 < plots.count(plot => plot.thief == person) < 75 }
  false_props = plots.count(plot => {
    plot.truth.spot(plot.thief, plot.theft.first)?.prop
      != plot.cover.spot(plot.thief, plot.theft.first)?.prop
  })

  expect 20 < false_props < 120
}
