// Takes in agents' readings. Forecasts are made again in the same change, so none is ever stale.
part readings_terms

import error
import json { Json }
import server/http { Request, Response, SignedIn }
import server/private_rows { Private }
import server/saved_state { Tx }
import server/verbs { Verbs }
import ./access { Agent }
import ./accuracy
import ./forecast
import ./history { History, Reading, Withdrawal }
import ./state { database, Equipment, Kind, Name, Past, State }

// Other writers wait while a report's forecasts are made, so this bounds how many it needs.
const entries_per_report = 250
const equipment_per_customer = 20_000

// How fast an agent's clock may be. A reading from far ahead would push out the real history.
const clock_allowance = 1h

pub fn add_routes(edit router: http.Router<Text>) {
  options = http.Options { caller_kinds: ["team_key"], max_body: 1 << 20, cpu: 2s }
  router.with(options, group => group.write("POST /readings", post))
}

type Readings = List<Reading> where it.size >= 1

// A `pool` that's left out stays as it was, and null takes the volume out of its pool.
data VolumeEntry { name: Name, pool: Name??, readings: Readings }
data PoolEntry { name: Name, readings: Readings }
data Report is Json { volumes: List<VolumeEntry> = [], pools: List<PoolEntry> = [] }

// The `ignored` readings were taken for withdrawn ones.
data Receipt is Json { accepted: Int, ignored: Int, too_old: Int }

fn Receipt.add(edit self, other: Receipt) {
  @accepted += other.accepted
  @ignored += other.ignored
  @too_old += other.too_old
}

fn post(caller: SignedIn<Text>, request: Request, report: Report) -> Response {
  error.check(
    report.volumes.size + report.pools.size <= entries_per_report,
    "a report can have at most 250 volumes and pools",
    code: "too_many_entries",
  )

  database.write(request, caller, (state, tx) => {
    agent = access.agent_for(tx.members, caller)
    if not state.customers.has(agent.customer()) { panic("a key belongs to a customer") }
    http.json_of(200, take_in(edit state, edit tx, agent, report))
  })
}

fn take_in(edit state: State, edit tx: Tx, agent: Agent, report: Report) -> Receipt {
  // Rule 6.
  claim if succeeds {
    result.accepted + result.too_old <= count_kept(state, agent, report.pools, report.volumes)
  }

  claim if succeeds { has_report(state, agent, report) }
  claim if has_report(old state, agent, report) { identical(state, old state) }
  claim if succeeds { repeats_stay_repeats(old state, state, agent) }
  claim if succeeds { kept_readings_stay_kept(old state, state, agent) }

  // Rules 4 and 12, and what State.rules needs.
  claim if succeeds { stays_in_bounds(old state, state, agent) }
  claim if succeeds { withdraws_nothing(old state, state, agent) }

  // Each reading is counted once.
  claim if succeeds { result.total() == count_sent(report.pools, report.volumes) }

  var receipt = Receipt { accepted: 0, ignored: 0, too_old: 0 }
  for at, pool in report.pools {
    invariant every done in report.pools[..at] {
      has_entry(state, agent, :pool, done.name, done.readings)
    }

    invariant receipt.total() == count_sent(report.pools[..at], [])
    invariant receipt.accepted + receipt.too_old <= count_kept(state, agent, report.pools[..at], [])

    spec before = state
    receipt.add(record(edit state, edit tx, agent, :pool, pool.name, pool.readings))
    proof no_fewer_are_kept(before, state, agent, report.pools[..at], [])
  }

  for at, volume in report.volumes {
    invariant every done in report.pools {
      has_entry(state, agent, :pool, done.name, done.readings)
    }

    invariant every done in report.volumes[..at] {
      has_entry(state, agent, :volume, done.name, done.readings) and has_placing(state, agent, done)
    }

    invariant receipt.accepted + receipt.too_old
      <= count_kept(state, agent, report.pools, report.volumes[..at])

    spec before = state
    place(edit state, edit tx, agent, volume)
    receipt.add(record(edit state, edit tx, agent, :volume, volume.name, volume.readings))
    proof no_fewer_are_kept(before, state, agent, report.pools, report.volumes[..at])
  }

  receipt
}

// Returns the id of the customer's volume or pool that has this name.
fn find_or_add(edit state: State, edit tx: Tx, agent: Agent, kind: Kind, name: Name) -> Text {
  claim if succeeds { is_named(state, agent, result, kind, name) }
  claim if succeeds { stays_in_bounds(old state, state, agent) }
  claim if succeeds { withdraws_nothing(old state, state, agent) }
  claim every id: Text {
    if is_named(old state, agent, id, kind, name) {
      succeeds and result == id and identical(state, old state)
    }
  }

  claim if succeeds {
    every id: Text {
      if (old state).equipment.row(id) is not none {
        identical(state.equipment.row(id), (old state).equipment.row(id))
      }
    }
  }

  claim if succeeds {
    every id: Text {
      if (old state).histories.row(id) is not none {
        identical(state.histories.row(id), (old state).histories.row(id))
      }
    }
  }

  customer = agent.customer()
  if state.equipment.find(it => it.name, (customer, kind.name, name)) is some((known, _)) {
    return known
  }

  if state.equipment.count_by(it => it.customer, customer) >= equipment_per_customer {
    fail error.conflict(
      "a customer can have at most 20,000 volumes and pools",
      code: "too_much_equipment",
    )
  }

  id = tx.new_id()
  state.equipment.insert(id, Private(customer, Equipment { kind, name, placed: :not_yet }))
  state.histories.insert(id, Private(customer, Past {}))
  id
}

// Moves a volume to the pool that its entry names, unless a later entry has already said where it
// is.
fn place(edit state: State, edit tx: Tx, agent: Agent, volume: VolumeEntry) {
  // Rule 2 starts here.
  claim if succeeds and not has_placing(old state, agent, volume) {
    is_in_named_pool(state, agent, volume)
  }

  claim if succeeds { has_placing(state, agent, volume) }
  claim if has_placing(old state, agent, volume) { identical(state, old state) }
  claim if succeeds { repeats_stay_repeats(old state, state, agent) }
  claim if succeeds { kept_readings_stay_kept(old state, state, agent) }
  claim if succeeds { stays_in_bounds(old state, state, agent) }
  claim if succeeds { withdraws_nothing(old state, state, agent) }

  pool = volume.pool else return
  newest = volume.readings.max_by(reading => reading.at) else panic("an entry has readings")
  id = find_or_add(edit state, edit tx, agent, :volume, volume.name)
  if agent.read(state.equipment.get(id)).is_placed_since(newest.at) { return }

  pool_id = pool.map(name => find_or_add(edit state, edit tx, agent, :pool, name))
  set_pool(edit state, agent, id, pool_id, newest.at)
}

fn set_pool(edit state: State, agent: Agent, id: Text, pool_id: Text?, at: Moment) {
  claim state.equipment.differs_only_at((old state).equipment, id)
  claim state.histories.row(id)?.owner == agent.customer()
  claim agent.try_read((old state).equipment.row(id)) is some(was)
    and agent.try_read(state.equipment.row(id)) is some(item)
    and item.kind == was.kind
    and item.name == was.name
    and item.pool_id == pool_id
    and item.placed == :at(at)

  if state.histories.get(id)?.owner != agent.customer() { panic("equipment has a history") }
  item = Equipment { ..agent.read(state.equipment.get(id)), pool_id, placed: :at(at) }
  state.equipment.put(id, Private(agent.customer(), item))
}

fn record(
  edit state: State,
  edit tx: Tx,
  agent: Agent,
  kind: Kind,
  name: Name,
  readings: [Reading],
) -> Receipt {
  claim if succeeds { result.total() == readings.size }
  claim if succeeds {
    result.accepted + result.too_old <= count_kept_for(state, agent, kind, name, readings)
  }

  claim if succeeds { has_entry(state, agent, kind, name, readings) }
  claim if has_entry(old state, agent, kind, name, readings) { identical(state, old state) }
  claim if succeeds { repeats_stay_repeats(old state, state, agent) }
  claim if succeeds { kept_readings_stay_kept(old state, state, agent) }
  claim if succeeds { stays_in_bounds(old state, state, agent) }
  claim if succeeds { withdraws_nothing(old state, state, agent) }

  error.check(
    readings.all(reading => reading.at <= tx.now + clock_allowance),
    "a reading is more than an hour in the future",
    code: "future_reading",
  )

  id = find_or_add(edit state, edit tx, agent, kind, name)
  var history = copy agent.read(state.histories.get(id)).history
  if history.record_all(readings) { save(edit state, agent, id, history) }
  prove every reading in readings {
    if history.has_kept(reading) { is_kept_for(state, agent, kind, name, reading) }
  }

  receipt_for(readings, history)
}

// `history` has been given the readings.
fn receipt_for(readings: [Reading], history: History) -> Receipt {
  claim result.total() == readings.size
  claim result.too_old == readings.count(reading => history.is_too_old(reading))
  claim if every reading in readings { history.has_kept_or_withdrawn(reading) } {
    result.accepted + result.too_old == readings.count(reading => history.has_kept(reading))
  }

  var receipt = Receipt { accepted: 0, ignored: 0, too_old: 0 }
  for reading in readings {
    if history.is_too_old(reading) {
      receipt.too_old += 1
    } else if history.has_withdrawn(reading) {
      receipt.ignored += 1
    } else {
      receipt.accepted += 1
    }
  }

  receipt
}

// Stores a history that has changed, along with all that follows from it.
fn save(edit state: State, agent: Agent, id: Text, history: History) {
  claim state.equipment.differs_only_at((old state).equipment, id)
  claim state.histories.differs_only_at((old state).histories, id)
  claim agent.try_read((old state).histories.row(id)) is not none
  claim agent.try_read(state.histories.row(id)) is some(past) and identical(past.history, history)
  claim agent.try_read((old state).equipment.row(id)) is some(was)
    and agent.try_read(state.equipment.row(id)) is some(item)
    and item.kind == was.kind
    and item.name == was.name
    and item.pool_id == was.pool_id
    and item.last_placed() == was.last_placed()
    and identical(item.forecast, forecast.make(history))

  var item = copy agent.read(state.equipment.get(id))
  var track = copy agent.read(state.histories.get(id)).track

  made = forecast.make(history)
  item.placed = item.last_placed()  // so that the new reading doesn't make it seem later
  item.forecast = made

  track.note(made, history)
  item.accuracy = accuracy.summarize(track.judge(history))
  state.equipment.put(id, Private(agent.customer(), item))
  state.histories.put(id, Private(agent.customer(), Past { history, track }))
}
