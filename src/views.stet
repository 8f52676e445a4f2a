// A volume's or a pool's forecast as people are shown it: counted from today, and limited by its
// pool.
import error
import json { Json }
import time { Date }
import ./access { Viewer }
import ./accuracy { Accuracy }
import ./forecast { Evidence, Status }
import ./history { Reading }
import ./outlook { Outlook }
import ./ranking
import ./state { Equipment, Kind, State }
import ./surge { Surge }

const stale_after = 48h

pub data FullOn { earliest: Date?, likely: Date?, latest: Date? }
pub FullOn is Json { writes_null = true }

// What one volume's or pool's own history says.
pub data Basis {
  status: Status,
  days_remaining: Int?,
  newest: Reading?,
  is_stale: Bool,
  surge: Surge?,
  evidence: Evidence,
  accuracy: Accuracy,
}

pub Basis is Json { writes_null = true }

pub data PoolView { id: Text, name: Text, own: Basis }

pub data ForecastView {
  id: Text,
  customer: Text,
  customer_name: Text,
  kind: Kind,
  name: Text,
  days_remaining: Int?,
  full_on: FullOn,
  limited_by_pool: Bool,
  own: Basis,
  pool: PoolView?,
}

pub ForecastView is Json { writes_null = true }

pub spec fn stored_item(state: State, viewer: Viewer, id: Str) -> Equipment? {
  viewer.read(try state.equipment.row(id))
}

spec fn is_no_later_than(shown: FullOn, due: Outlook) -> Bool {
  outlook.is_no_later(shown.earliest?.day_number(), due.earliest)
    and outlook.is_no_later(shown.likely?.day_number(), due.likely)
    and outlook.is_no_later(shown.latest?.day_number(), due.latest)
}

// The days until the first of it and its pool is likely to fill, by their stored forecasts.
pub spec fn days_left(state: State, viewer: Viewer, id: Str, now: Moment) -> Int? {
  item = try stored_item(state, viewer, id)
  own = item.forecast.outlook_at(now).likely
  of_pool = if item.pool_id is some(pool_id) {
    stored_item(state, viewer, pool_id)?.forecast.outlook_at(now).likely
  } else {
    none
  }

  day = try if outlook.is_no_later(own, of_pool) { own } else { of_pool }
  max(day - history.day_of(now), 0)
}

spec fn is_due_at_once(state: State, viewer: Viewer, id: Str) -> Bool {
  stored_item(state, viewer, id) is some(item) and item.forecast.is_due_at_once()
}

// It or its pool has a surge in its stored forecast.
pub spec fn is_surging(state: State, viewer: Viewer, id: Str) -> Bool {
  item = stored_item(state, viewer, id) else return false
  item.forecast.surge is not none
    or (item.pool_id is some(pool_id)
      and stored_item(state, viewer, pool_id)?.forecast.surge is not none)
}

// Neither its likely or earliest day, nor its days remaining, go past the day of that surge.
spec fn is_due_by(shown: ForecastView, found: Surge?, now: Moment) -> Bool {
  full_at = found?.full_at else return true
  day = history.day_of(full_at)
  outlook.is_no_later(shown.full_on.likely?.day_number(), day)
    and outlook.is_no_later(shown.full_on.earliest?.day_number(), day)
    and (shown.days_remaining is some(days) and days <= max(day - history.day_of(now), 0))
}

pub fn describe(state: State, viewer: Viewer, id: Str, now: Moment) -> ForecastView {
  claim succeeds == (stored_item(state, viewer, id) is not none)
  claim if succeeds {
    result.id == id and result.days_remaining == days_left(state, viewer, id, now)
  }

  // Rule 2. A volume that's stored with a pool is shown with it, and no day is later than the
  // pool's.
  claim if succeeds and stored_item(state, viewer, id)?.pool_id is some(pool_id) {
    result.pool?.id == pool_id
      and stored_item(state, viewer, pool_id) is some(stored_pool)
      and is_no_later_than(result.full_on, stored_pool.forecast.outlook)
  }

  claim if succeeds and result.pool is some(shown) {
    outlook.is_no_later(result.days_remaining, shown.own.days_remaining)
  }

  claim if succeeds {
    outlook.is_no_later(result.days_remaining, result.own.days_remaining)
  }

  // Rule 9. Its own surge and its pool's are shown, and it's due no later than either.
  claim if succeeds and stored_item(state, viewer, id) is some(shown_item) {
    result.own.surge == shown_item.forecast.surge
      and is_due_by(result, result.own.surge, now)
      and if shown_item.pool_id is some(pool_id) {
        result.pool?.own.surge == stored_item(state, viewer, pool_id)?.forecast.surge
          and is_due_by(result, result.pool?.own.surge, now)
      } else {
        true
      }
  }

  // Rule 9. What was due when it was read has no days left, whatever its agent's clock said, and
  // nor has a volume in it.
  claim if succeeds and is_due_at_once(state, viewer, id) { result.days_remaining == 0 }
  claim if succeeds
      and stored_item(state, viewer, id)?.pool_id is some(pool_id)
      and is_due_at_once(state, viewer, pool_id) {
    result.days_remaining == 0
  }

  // Rule 4.
  claim if succeeds {
    viewer.sees(result.customer) and state.equipment.get(id)?.owner == result.customer
  }

  stored = error.found(state.equipment.get(id))
  item = error.found(viewer.read(stored))
  pool = pool_of(state, viewer, item)
  due = outlook_of(item, pool, now)
  ForecastView {
    id,
    customer: stored.owner,
    customer_name: state.customers.get(stored.owner)?.name else panic("equipment has a customer"),
    kind: item.kind,
    name: item.name,
    days_remaining: days_remaining(due, now),
    full_on: FullOn {
      earliest: due.earliest.map(forecast.date_of),
      likely: due.likely.map(forecast.date_of),
      latest: due.latest.map(forecast.date_of),
    },
    limited_by_pool: outlook.is_sooner(due.likely, item.forecast.outlook_at(now).likely),
    own: basis_of(item, now),
    pool: pool.map(found => PoolView {
      id: found.id,
      name: found.item.name,
      own: basis_of(found.item, now),
    }),
  }
}

// Rule 2, as someone sees it who looks up a volume and then its pool.
pub fn volume_is_never_later(state: State, viewer: Viewer, id: Str, now: Moment) -> ProofOnly<Bool>
    fails nothing {
  claim result

  volume = describe(state, viewer, id, now) catch _ { return proof_only(true) }
  pool_id = volume.pool?.id else return proof_only(true)
  pool = describe(state, viewer, pool_id, now) catch _ { return proof_only(false) }

  // State.rules keeps pools out of pools.
  proof_only(
    pool.pool is not none
      or (outlook.is_no_later(volume.days_remaining, pool.days_remaining)
        and outlook.is_no_later(
          volume.full_on.earliest?.day_number(),
          pool.full_on.earliest?.day_number(),
        )
        and outlook.is_no_later(
          volume.full_on.likely?.day_number(),
          pool.full_on.likely?.day_number(),
        )
        and outlook.is_no_later(
          volume.full_on.latest?.day_number(),
          pool.full_on.latest?.day_number(),
        ))
  )
}

type Outcome = shown(ForecastView) | refused(error.Error)

fn outcome_of(state: State, viewer: Viewer, id: Str, now: Moment) -> Outcome {
  :shown(describe(state, viewer, id, now) catch refusal { return :refused(refusal) })
}

// Rule 4. Whatever forecast is asked for, neither it nor its refusal tells whether someone else's
// equipment exists, or what's in it.
pub fn hides_others(
  edit state: State,
  viewer: Viewer,
  asked_id: Str,
  hidden_id: Str,
  now: Moment,
) -> ProofOnly<Bool> fails nothing {
  claim result

  owner = state.equipment.get(hidden_id)?.owner else return proof_only(true)
  if viewer.sees(owner) { return proof_only(true) }
  with_it = outcome_of(state, viewer, asked_id, now)
  state.equipment.remove(hidden_id)
  without_it = outcome_of(state, viewer, asked_id, now)
  proof_only(identical(with_it, without_it))
}

pub fn ranking_entry(state: State, viewer: Viewer, id: Str, now: Moment) -> ranking.Entry {
  // Rule 5. It's ranked by the days that `describe` shows.
  claim if succeeds {
    result.id == id and result.days_remaining == days_left(state, viewer, id, now)
  }

  claim if succeeds { result.kind == stored_item(state, viewer, id)?.kind }
  claim if succeeds {
    (result.surge_full_at is not none) == is_surging(state, viewer, id)
  }

  item = error.found(viewer.read(error.found(state.equipment.get(id))))
  pool = pool_of(state, viewer, item)
  ranking.Entry {
    id,
    kind: item.kind,
    days_remaining: days_remaining(outlook_of(item, pool, now), now),
    is_full: item.forecast.status is :full or pool?.item.forecast.status == :full,
    surge_full_at: sooner_full_at(item.forecast.surge, pool?.item.forecast.surge),
    thousandths_used: item.forecast.newest.map(
      reading => reading.used_bytes * 1000 / reading.capacity_bytes
    ) else 0,
  }
}

fn sooner_full_at(own: Surge?, of_pool: Surge?) -> Moment? {
  full_at = own?.full_at else return of_pool?.full_at
  min(full_at, of_pool?.full_at else full_at)
}

data Pool { id: Text, item: Equipment }

fn pool_of(state: State, viewer: Viewer, volume: Equipment) -> Pool? {
  claim result?.id == volume.pool_id

  id = try volume.pool_id
  stored = state.equipment.get(id) else panic("a pool outlasts its volumes")
  Pool { id, item: viewer.read(stored) else panic("a pool belongs to its volumes' customer") }
}

fn outlook_of(item: Equipment, pool: Pool?, now: Moment) -> Outlook {
  item.forecast.outlook_at(now).limited_by(pool?.item.forecast.outlook_at(now) else Outlook {})
}

// It's 0 once the day has come or gone.
fn days_remaining(due: Outlook, now: Moment) -> Int? {
  due.likely.map(day => max(day - history.day_of(now), 0))
}

fn basis_of(item: Equipment, now: Moment) -> Basis {
  made = item.forecast
  Basis {
    status: made.status,
    days_remaining: days_remaining(made.outlook_at(now), now),
    newest: made.newest,
    is_stale: made.newest is some(reading) and now - reading.at > stale_after,
    surge: made.surge,
    evidence: made.evidence,
    accuracy: item.accuracy,
  }
}
