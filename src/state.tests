// These tests break each rule in `State.rules` on purpose. The routes never do, so nothing else
// would notice if a rule were weakened or removed.
import ./samples { history_of, reading_on }

// Returns whether the rules let someone who isn't staff make this edit.
fn is_allowed(make_edit: fn(edit State)) -> Bool { is_allowed_to(0, make_edit) }

fn is_allowed_to(role: Int, make_edit: fn(edit State)) -> Bool {
  var before = State {}
  before.customers.put("acme", Customer { name: "Acme" })
  before.customers.put("bolt", Customer { name: "Bolt" })
  add(edit before, "acme", Equipment { kind: :pool, name: "tank" })
  add(edit before, "acme", Equipment { kind: :volume, name: "mail", pool_id: "tank" })
  var after = copy before, tx = saved_state.fake_tx("ann", Moment.epoch(), role)
  make_edit(edit after)
  saved_state.run_rules(before, after, edit tx)
  tx.broken_rule is none
}

// The item's name is its id too.
fn add(edit state: State, customer: Str, item: Equipment) {
  state.equipment.put(item.name, Private(customer, item))
  state.histories.put(item.name, Private(customer, Past {}))
}

fn remove(edit state: State, ids: [Str]) {
  for id in ids {
    state.equipment.remove(id)
    state.histories.remove(id)
  }
}

test "only staff change customers and their people" {
  expect is_allowed(_ => {})
  expect not is_allowed(state => state.customers.remove("bolt"))
  expect not is_allowed(state => state.memberships.put("ann", "acme"))
  expect not is_allowed(state => state.customers.put("core", Customer { name: "Core" }))
}

test "equipment stays with one customer" {
  expect is_allowed(state => add(edit state, "bolt", Equipment { kind: :volume, name: "web" }))
  expect not is_allowed(state => add(edit state, "nobody", Equipment {
    kind: :volume,
    name: "web",
  }))

  expect not is_allowed(state => add(edit state, "bolt", Equipment { kind: :volume, name: "mail" }))
}

test "equipment and its history belong to the same customer" {
  expect not is_allowed(state => state.histories.put("mail", Private("bolt", Past {})))
  expect not is_allowed(state => state.equipment.remove("mail"))
}

test "a customer outlasts its equipment" {
  expect is_allowed_to(technician_role, state => state.customers.remove("bolt"))
  expect not is_allowed_to(technician_role, state => state.customers.remove("acme"))
}

fn may_add(customer: Str, kind: Kind, pool_id: Str) -> Bool {
  is_allowed(state => add(edit state, customer, Equipment { kind, name: "web", pool_id }))
}

test "only a volume is in a pool, and that's a pool of its customer's" {
  expect may_add("acme", :volume, "tank")
  expect not may_add("acme", :volume, "nothing")
  expect not may_add("acme", :volume, "mail")
  expect not may_add("bolt", :volume, "tank")
  expect not may_add("acme", :pool, "tank")

  // The same goes for a volume that moves.
  (owner, is_fair) = each(("acme", true), ("bolt", false))
  expect is_fair == is_allowed(state => {
    add(edit state, owner, Equipment { kind: :pool, name: "vault" })
    add(edit state, "acme", Equipment { kind: :volume, name: "mail", pool_id: "vault" })
  })
}

test "a volume stays a volume, and a pool a pool" {
  expect is_allowed(state => add(edit state, "acme", Equipment { kind: :volume, name: "mail" }))
  expect not is_allowed(state => add(edit state, "acme", Equipment { kind: :volume, name: "tank" }))
  expect not is_allowed(state => add(edit state, "acme", Equipment { kind: :pool, name: "mail" }))
}

test "a pool outlasts its volumes" {
  expect is_allowed(state => remove(edit state, ["tank", "mail"]))
  expect not is_allowed(state => remove(edit state, ["tank"]))
}

// A disk of 1000 bytes, with a reading and a forecast on each day.
fn lived(days: Size, used: fn(Int) -> Int) -> Past {
  var past = Past {}
  for day in 0..days {
    past.history.record(reading_on(day, used(day), 1000))
    past.track.note(forecast.make(past.history), past.history)
  }

  past
}

fn may_become(earlier: Past, later: Past, role: Int = 0) -> Bool {
  var before = State {}
  before.customers.put("acme", Customer { name: "Acme" })
  add(edit before, "acme", Equipment { kind: :volume, name: "mail" })
  before.histories.put("mail", Private("acme", earlier))
  var after = copy before, tx = saved_state.fake_tx("ann", Moment.epoch(), role)
  after.histories.put("mail", Private("acme", later))
  saved_state.run_rules(before, after, edit tx)
  tx.broken_rule is none
}

fn with_readings(readings: [history.Reading]) -> Past { Past { history: history_of(readings) } }

test "no reading is lost until it's 182 days old" {
  full = history.Reading { ..reading_on(0, 9, 9), at: Moment.epoch() + 1h }
  earlier = with_readings([full])
  expect may_become(earlier, with_readings([full, reading_on(1, 5, 9)]))
  expect may_become(earlier, with_readings([reading_on(182, 5, 9)]))
  expect not may_become(earlier, with_readings([reading_on(181, 9, 9)]))
  expect not may_become(earlier, Past {})

  changed = each(
    history.Reading { ..full, used_bytes: 8, capacity_bytes: 8 },
    history.Reading { ..full, capacity_bytes: 10 },
    history.Reading { ..full, at: Moment.epoch() },
  )
  expect not may_become(earlier, with_readings([changed]))
}

test "only staff withdraw a day, and nobody undoes that or drops another day with it" {
  earlier = lived(3, _ => 5)
  var later = copy earlier
  later.history.withdraw(1)
  expect may_become(earlier, later, technician_role) and not may_become(earlier, later)
  expect not may_become(later, earlier, technician_role)

  var without_first = with_readings([1, 2].map(day => reading_on(day, 5, 1000)))
  without_first.history.withdraw(1)
  expect not may_become(earlier, without_first, technician_role)

  var outlived = copy later
  outlived.history.record(reading_on(each(182, 183), 5, 1000))
  expect may_become(later, outlived)
}

test "a past forecast isn't changed, dropped or made with hindsight" {
  earlier = lived(30, day => 500 + day)
  expect may_become(earlier, lived(each(40, 220), day => 500 + day))

  (forgotten, revised) = (TrackRecord(), lived(30, day => 500 + 2 * day).track)
  expect not may_become(earlier, Past { ..earlier, track: revised })
  expect not may_become(earlier, Past { ..earlier, track: forgotten })
  expect not may_become(Past { ..earlier, track: forgotten }, earlier)
}

test "a volume that was saved without the time of its placing isn't moved by an old report" {
  item = Equipment {
    kind: :volume,
    name: "mail",
    forecast: forecast.make(lived(3, _ => 5).history),
  }

  newest = Moment.epoch() + 48h
  expect item.is_placed_since(newest) and not item.is_placed_since(newest + 1ms)
}
