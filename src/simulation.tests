import ./fixtures { any_valid_draft, playhouse }
import ./model { Building }

fn ordinary_evening(edit rng: Rng, setting: Setting) -> Evening {
  stays = setting.cast().flat_map(person => {
    wander(edit rng, setting.theater, [Stay { person, room: 0, first: 90, last: 95 }])
  })

  act_out(edit rng, setting, stays)
}

test "an evening obeys the laws, keeps its appointments and runs from start to end" (seed: Int) {
  var rng = random.new(seed)
  draft = any_valid_draft(edit rng)
  setting = Setting(draft)
  evening = ordinary_evening(edit rng, setting)
  expect Building(draft).could_happen(evening)
  for track in evening.tracks {
    expect track[90..96].all(spot => spot?.room == 0)
    expect track.chunks(15).all(quarter => quarter.any(spot => spot is not none))
  }
}

test "the check of an evening agrees with the model, however it's tampered with" (seed: Int) {
  var rng = random.new(seed)
  draft = any_valid_draft(edit rng)
  (setting, building) = (Setting(draft), Building(draft))
  evening = ordinary_evening(edit rng, setting)
  expect evening.obeys_laws(setting.theater)
  for _ in 0..5 {
    // Someone takes a spot that they or another person had at about that time.
    (person, other) = (rng.below(evening.tracks.size), rng.below(evening.tracks.size))
    minute = rng.below(evening_minutes)
    nearby = (minute + rng.between(-2, 2)).clamp(0, evening_minutes - 1)
    var tampered = copy evening
    if rng.chance(0.5) { tampered.tracks[person] = [none; evening_minutes] }
    tampered.tracks[person][minute] = evening.tracks[other][nearby]
    if building.could_happen(tampered) {
      expect tampered.obeys_laws(setting.theater)
    } else {
      expect not tampered.obeys_laws(setting.theater)
    }
  }
}

test "props change hands" {
  var rng = random.new(1)
  evening = ordinary_evening(edit rng, playhouse())
  expect evening.tracks.count(track => track.any(spot => spot?.prop == fixtures.lantern)) > 1
}
