// Proves that the rules of inference are the right ones. The other claims take it that a pair is
// settled by a chain of answers. These look only at how things could really be, given the answers.
// None of this is ever run.

part of sameplace

// One way of giving the records places. A place is just a number, and a record that isn't listed
// has its own id as its place.
pub spec data World { places: SpecMap<RecordId, RecordId> }

spec fn World.place(self, record: RecordId) -> RecordId { @places.get(record) else record }

spec fn World.is_one_place(self, a: RecordId, b: RecordId) -> Bool { @place(a) == @place(b) }

// Every answer is true in this world.
spec fn World.fits(self, answers: Answers) -> Bool {
  every _, answer in answers {
    match answer.reply {
      :same => @is_one_place(answer.first, answer.second)
      :different => not @is_one_place(answer.first, answer.second)
      :unsure => true
    }
  }
}

// If the researcher's answers are right, so is everything that's inferred from them.
pub proof fn inferences_are_true(survey: Survey, world: World, a: RecordId, b: RecordId) {
  require world.fits(survey.standing())
  claim if survey.relation(a, b) is :same { world.is_one_place(a, b) }
  claim if survey.relation(a, b) is :different { not world.is_one_place(a, b) }

  prove every x: RecordId, y: RecordId {
    if are_joined(survey.standing(), x, y) { world.is_one_place(x, y) }
  } by {
    joining.joined_stay_inside(survey.standing(), record => world.is_one_place(x, record), x, y)
  }
}

// Nothing more could be inferred, since an unknown pair could really be one place or two.
pub proof fn unknown_could_be_either(survey: Survey, a: RecordId, b: RecordId) {
  require survey.relation(a, b) is :unknown
  claim any world: World { world.fits(survey.standing()) and world.is_one_place(a, b) }
  claim any world: World {
    world.fits(survey.standing()) and not world.is_one_place(a, b)
  }

  // In one world each group is a place. The other is the same, but a's group is at b's place.
  groups = survey.knowledge.groups
  joining.groups_are_exact(groups, survey.standing())
  apart = World { places: groups.leader_map() }
  prove every record: RecordId { apart.place(record) == groups.leader(record) }
  together = apart.with_moved(groups.members(a), apart.place(b))
  prove apart.fits(survey.standing()) and not apart.is_one_place(a, b)
  prove together.fits(survey.standing()) and together.is_one_place(a, b)
}

spec fn World.with_moved(self, records: [RecordId], to: RecordId) -> World {
  claim every record: RecordId {
    result.place(record) == if records.has(record) { to } else { @place(record) }
  }

  last = records.last() else return self
  World { places: @with_moved(records[..records.size - 1], to).places.with_entry(last, to) }
}
