// A session, with a database and a model that each action keeps in step with it.

import random
import unitofwork { Record, Session }

import ../support/database { Database }
import ./judge { expect_alike }
import ./model { Model }
import ./outcomes { Outcome }

pub data World {
  rng: random.Rng,
  session: Session,
  db: Database,
  model: Model,
  outcomes: List<Outcome> = [],
}

pub fn World.one_in(edit self, n: Int) -> Bool { @rng.below(n) == 0 }

pub fn World.one_of<T: Copy>(edit self, choices: [T]) -> T {
  @rng.choice(choices) else panic("there's a choice")
}

pub fn World.record(self, at: Int) -> Record {
  @model.things[at].record else panic("the session has returned it")
}

pub fn World.is_meant_by_rows(edit self, at: Int) -> Bool {
  @model.id_of(at) is some(id) and @model.thing_with_id(id, :row) == at
}

pub fn World.expect_all_alike(edit self) {
  for at in 0..@model.things.size { expect_alike(edit @model, @session, at) }
}
