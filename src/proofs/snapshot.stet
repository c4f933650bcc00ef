// The terms in which a snapshot's claims say what a statement gives, and what's true of an evening.
part of snapshot

spec fn Placement.is_true(self, evening: Evening, minute: Minute) -> Bool {
  evening.spot(@person, minute) == @spot
}

spec fn Absence.is_true(self, evening: Evening, minute: Minute) -> Bool {
  every person: Person {
    if evening.spot(person, minute) is some(spot) and spot.room == @room {
      @traveler != :person(person) and (if spot.prop is some(prop) { @traveler != :prop(prop) })
    }
  }
}

spec fn Placement.is_stated(self, said: Statement, minute: Minute) -> Bool {
  said.span.has(minute) and @is_given_by(said)
}

spec fn Placement.is_given_by(self, said: Statement) -> Bool {
  spot = @spot else return @person == said.speaker and said.scene is none
  said.scene is some(scene)
    and ((@person == said.speaker and spot == scene.spot)
      or scene.seen.has(Sighting { person: @person, spot }))
}

spec fn Absence.is_stated(self, theater: Theater, said: Statement, minute: Minute) -> Bool {
  said.span.has(minute) and @is_given_by(theater, said)
}

spec fn Absence.is_given_by(self, theater: Theater, said: Statement) -> Bool {
  said.scene is some(scene)
    and theater.sees(scene.spot.room, @room)
    and (if @traveler is :person(person) { scene.unseen.has(person) })
    and (if @traveler is :prop(prop) { scene.unseen_prop == prop })
}

spec fn Absence.is_in(self, setting: Setting) -> Bool {
  setting.theater.rooms.has(@room) and setting.lists(@traveler)
}

spec fn Source.cites(self, heard: Heard) -> Bool {
  @id == heard.id and @speaker == heard.said.speaker
}
