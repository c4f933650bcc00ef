import ./fixtures { any_valid_draft, playhouse }
import ./model { Building }

fn ordinary_evening(edit rng: Rng, setting: Setting) -> Evening {
  stays = setting.cast().flat_map(person => {
    wander(edit rng, setting.theater, [Stay { person, room: 0, first: 90, last: 95 }])
  })

  act_out(edit rng, setting, stays)
}

test "an evening obeys the laws, keeps its appointments and runs from start to end" (seed: Int) {
  var rng = random.new(seed)
  draft = any_valid_draft(edit rng)
  setting = Setting(draft)
  evening = ordinary_evening(edit rng, setting)
  expect Building(draft).could_happen(evening)
  for track in evening.tracks {
    expect track[90..96].all(spot => spot?.room == 0)
    expect track.chunks(15).all(quarter => quarter.any(spot => spot is not none))
  }
}

test "props change hands" {
  var rng = random.new(1)
  evening = ordinary_evening(edit rng, playhouse())
  expect evening.tracks.count(track => track.any(spot => spot?.prop == fixtures.lantern)) > 1
}
