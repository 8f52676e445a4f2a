// The terms in which src/readings.stet claims what a report does to the stored data.
part of readings

spec fn is_named(state: State, agent: Agent, id: Text, kind: Kind, name: Name) -> Bool {
  agent.try_read(state.equipment.row(id)) is some(item) and item.kind == kind and item.name == name
}

// A reading that's kept counts toward its day, or is too old to. A reply may acknowledge only
// these.
spec fn is_kept(state: State, agent: Agent, id: Text, reading: Reading) -> Bool {
  agent.try_read(state.histories.row(id)) is some(past) and past.history.has_kept(reading)
}

// Either way it's a repeat, and sending it changes nothing.
spec fn is_kept_or_withdrawn(state: State, agent: Agent, id: Text, reading: Reading) -> Bool {
  agent.try_read(state.histories.row(id)) is some(past)
    and past.history.has_kept_or_withdrawn(reading)
}

spec fn has_entry(state: State, agent: Agent, kind: Kind, name: Name, readings: [Reading]) -> Bool {
  any id: Text {
    is_named(state, agent, id, kind, name)
      and every reading in readings { is_kept_or_withdrawn(state, agent, id, reading) }
  }
}

spec fn is_kept_for(state: State, agent: Agent, kind: Kind, name: Name, reading: Reading) -> Bool {
  any id: Text {
    is_named(state, agent, id, kind, name) and is_kept(state, agent, id, reading)
  }
}

spec fn count_kept_for(
  state: State,
  agent: Agent,
  kind: Kind,
  name: Name,
  readings: [Reading],
) -> Int {
  readings.count(reading => is_kept_for(state, agent, kind, name, reading))
}

// How many of these entries' readings count toward their days, or are too old to.
spec fn count_kept(state: State, agent: Agent, pools: [PoolEntry], volumes: [VolumeEntry]) -> Int {
  pools.sum(pool => count_kept_for(state, agent, :pool, pool.name, pool.readings))
    + volumes.sum(volume => count_kept_for(state, agent, :volume, volume.name, volume.readings))
}

// None is lost or becomes withdrawn, though `repeats_stay_repeats` would allow the second.
spec fn kept_readings_stay_kept(before: State, after: State, agent: Agent) -> Bool {
  every id: Text {
    every reading: Reading {
      if is_kept(before, agent, id, reading) { is_kept(after, agent, id, reading) }
    }
  }
}

proof fn no_fewer_are_kept(
  before: State,
  after: State,
  agent: Agent,
  pools: [PoolEntry],
  volumes: [VolumeEntry],
) {
  require repeats_stay_repeats(before, after, agent), kept_readings_stay_kept(before, after, agent)
  claim count_kept(before, agent, pools, volumes) <= count_kept(after, agent, pools, volumes)

  prove every pool in pools {
    count_kept_for(before, agent, :pool, pool.name, pool.readings)
      <= count_kept_for(after, agent, :pool, pool.name, pool.readings)
  }

  prove every volume in volumes {
    count_kept_for(before, agent, :volume, volume.name, volume.readings)
      <= count_kept_for(after, agent, :volume, volume.name, volume.readings)
  }
}

spec fn Receipt.total(self) -> Int { @accepted + @ignored + @too_old }

spec fn count_sent(pools: [PoolEntry], volumes: [VolumeEntry]) -> Int {
  pools.sum(pool => pool.readings.size) + volumes.sum(volume => volume.readings.size)
}

spec fn is_placed_since(state: State, agent: Agent, id: Text, moment: Moment) -> Bool {
  agent.try_read(state.equipment.row(id)) is some(item) and item.is_placed_since(moment)
}

// The entry says nothing of a pool, or one that's at least as recent has.
spec fn has_placing(state: State, agent: Agent, volume: VolumeEntry) -> Bool {
  volume.pool is none or any id: Text {
    is_named(state, agent, id, :volume, volume.name)
      and every reading in volume.readings { is_placed_since(state, agent, id, reading.at) }
  }
}

spec fn is_in_named_pool(state: State, agent: Agent, volume: VolumeEntry) -> Bool {
  any id: Text {
    is_named(state, agent, id, :volume, volume.name)
      and agent.try_read(state.equipment.row(id)) is some(item)
      and if volume.pool is some(some(name)) {
        item.pool_id is some(pool_id) and is_named(state, agent, pool_id, :pool, name)
      } else {
        item.pool_id is none
      }
  }
}

spec fn has_report(state: State, agent: Agent, report: Report) -> Bool {
  (every pool in report.pools { has_entry(state, agent, :pool, pool.name, pool.readings) })
    and every volume in report.volumes {
      has_entry(state, agent, :volume, volume.name, volume.readings)
        and has_placing(state, agent, volume)
    }
}

// An entry that would have changed nothing still wouldn't. The agent's customer has all of its
// equipment, no volume's pool goes back to an earlier entry's, and no reading becomes new again.
spec fn repeats_stay_repeats(before: State, after: State, agent: Agent) -> Bool {
  (every id: Text {
    if agent.try_read(before.equipment.row(id)) is some(was) {
      is_named(after, agent, id, was.kind, was.name)
    }
  })
    and (every id: Text {
      every moment: Moment {
        if is_placed_since(before, agent, id, moment) { is_placed_since(after, agent, id, moment) }
      }
    })
    and every id: Text {
      every reading: Reading {
        if is_kept_or_withdrawn(before, agent, id, reading) {
          is_kept_or_withdrawn(after, agent, id, reading)
        }
      }
    }
}

spec fn is_withdrawn(state: State, agent: Agent, id: Text, withdrawal: Withdrawal) -> Bool {
  agent.try_read(state.histories.row(id)) is some(past) and past.history.withdrawals.has(withdrawal)
}

spec fn withdraws_nothing(before: State, after: State, agent: Agent) -> Bool {
  every id: Text {
    every withdrawal: Withdrawal {
      if is_withdrawn(after, agent, id, withdrawal) { is_withdrawn(before, agent, id, withdrawal) }
    }
  }
}

// Each row is as it was, or else is the agent's customer's, and is of the kind that it was. If it's
// been given a pool, it's a volume and that's a pool of theirs.
spec fn stays_in_bounds(before: State, after: State, agent: Agent) -> Bool {
  every id: Text {
    (identical(after.equipment.row(id), before.equipment.row(id))
        and identical(after.histories.row(id), before.histories.row(id)))
      or is_fair_edit(before, after, agent, id)
  }
}

spec fn is_fair_edit(before: State, after: State, agent: Agent, id: Text) -> Bool {
  was = agent.try_read(before.equipment.row(id))
  item = agent.try_read(after.equipment.row(id)) else return false
  after.histories.row(id)?.owner == agent.customer()
    and (before.histories.row(id) is none or before.histories.row(id)?.owner == agent.customer())
    and (before.equipment.row(id) is none or was?.kind == item.kind)
    and (item.pool_id == was?.pool_id or may_join(after, agent, item.kind, item.pool_id))
}

spec fn may_join(state: State, agent: Agent, kind: Kind, pool_id: Text?) -> Bool {
  id = pool_id else return true
  kind is :volume and agent.try_read(state.equipment.row(id))?.kind == :pool
}
