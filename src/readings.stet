// Takes in agents' readings. Forecasts are made again in the same change, so none is ever stale.
import error
import json { Json }
import server/http { Request, Response, SignedIn }
import server/private_rows { Private }
import server/saved_state { Tx }
import server/verbs { Verbs }
import ./access { Agent }
import ./accuracy
import ./forecast
import ./history { Reading }
import ./state { database, Equipment, Kind, Name, Past, State }

// Other writers wait while a report's forecasts are made, so this bounds how many it needs.
const entries_per_report = 250
const equipment_per_customer = 20_000

// How fast an agent's clock may be. A reading from far ahead would push out the real history.
const clock_allowance = 1h

pub fn add_routes(edit router: http.Router<Text>) {
  options = http.Options { caller_kinds: ["team_key"], max_body: 1 << 20, cpu: 2s }
  router.with(options, group => group.write("POST /readings", post))
}

type Readings = List<Reading> where it.size >= 1

// A `pool` that's left out stays as it was, and null takes the volume out of its pool.
data VolumeEntry { name: Name, pool: Name??, readings: Readings }
data PoolEntry { name: Name, readings: Readings }
data Report is Json { volumes: List<VolumeEntry> = [], pools: List<PoolEntry> = [] }
data Receipt is Json { accepted: Int, too_old: Int }

fn post(caller: SignedIn<Text>, request: Request, report: Report) -> Response {
  error.check(
    report.volumes.size + report.pools.size <= entries_per_report,
    "a report can have at most 250 volumes and pools",
    code: "too_many_entries",
  )

  database.write(request, caller, (state, tx) => {
    agent = access.agent_for(tx.members, caller)
    var accepted = 0
    for pool in report.pools {
      id = find_or_add(edit state, edit tx, agent, :pool, pool.name)
      accepted += record(edit state, tx.now, agent, id, pool.readings, none)
    }

    for volume in report.volumes {
      id = find_or_add(edit state, edit tx, agent, :volume, volume.name)
      pool_id = volume.pool.map(
        given => given.map(name => find_or_add(edit state, edit tx, agent, :pool, name))
      )
      accepted += record(edit state, tx.now, agent, id, volume.readings, pool_id)
    }

    sent = report.pools.sum(pool => pool.readings.size)
      + report.volumes.sum(volume => volume.readings.size)
    http.json_of(200, Receipt { accepted, too_old: sent - accepted })
  })
}

// Returns the id of the customer's volume or pool that has this name.
fn find_or_add(edit state: State, edit tx: Tx, agent: Agent, kind: Kind, name: Name) -> Text {
  customer = agent.customer()
  if state.equipment.find(it => it.name, (customer, kind.name, name)) is some((known, _)) {
    return known
  }

  if state.equipment.count_by(it => it.customer, customer) >= equipment_per_customer {
    fail error.conflict(
      "a customer can have at most 20,000 volumes and pools",
      code: "too_much_equipment",
    )
  }

  id = tx.new_id()
  state.equipment.insert(id, Private(customer, Equipment { kind, name }))
  state.histories.insert(id, Private(customer, Past {}))
  id
}

// Returns how many of the readings weren't too old.
fn record(
  edit state: State,
  now: Moment,
  agent: Agent,
  id: Str,
  readings: [Reading],
  pool_id: Text??,
) -> Int {
  error.check(
    readings.all(reading => reading.at <= now + clock_allowance),
    "a reading is more than an hour in the future",
    code: "future_reading",
  )

  var item = copy agent.read(state.equipment.get(id))
  var past = copy agent.read(state.histories.get(id))
  for reading in readings { past.history.record(reading) }
  accepted = readings.count(reading => not past.history.is_too_old(reading))

  // A report that comes late mustn't move a volume back to a pool that it has left.
  made = forecast.make(past.history)
  if pool_id is some(given) and made.newest != item.forecast.newest { item.pool_id = given }
  item.forecast = made

  past.track.note(made)
  item.accuracy = accuracy.summarize(past.track.judge(past.history))
  state.equipment.put(id, Private(agent.customer(), item))
  state.histories.put(id, Private(agent.customer(), past))
  accepted
}
