// The stored data, and the rules that every change to it follows.
import json { Json }
import server/private_rows { Private }
import server/saved_state { Tx }
import server/store
import ./accuracy { Accuracy, TrackRecord }
import ./forecast { Forecast }
import ./history { History }

pub const technician_role = 1
pub const admin_role = 2

pub type Name = Text where 1 <= it.size <= 255

pub data Customer { name: Name }

pub type Kind = volume | pool
pub Kind is Json

// The time of the entry that last named a volume's pool or null. Rows that were saved before this
// was kept have it `unrecorded`.
pub type Placed = not_yet | at(Moment) | unrecorded

// `forecast` comes from its own history alone. The pool's is applied as it's shown, so that a
// pool's reading reaches all of its volumes at once.
pub data Equipment {
  kind: Kind,
  name: Name,
  pool_id: Text? = none,
  forecast: Forecast = Forecast {},
  accuracy: Accuracy = Accuracy {},
  placed: Placed = :unrecorded,
}

// If it's unrecorded, it may have been as late as the newest reading.
pub fn Equipment.last_placed(self) -> Placed {
  if @placed is not :unrecorded { return @placed }
  if @forecast.newest is some(reading) { :at(reading.at) } else { :not_yet }
}

pub fn Equipment.is_placed_since(self, moment: Moment) -> Bool {
  @last_placed() is :at(placed_at) and placed_at >= moment
}

pub data Past { history: History = History.new(), track: TrackRecord = TrackRecord.new() }

fn Past.newest_day(self) -> Int? { @history.days.last()?.number }

fn Past.has_outlived(self, day: Int) -> Bool {
  @newest_day() is some(newest) and newest - day >= history.days_kept
}

fn Past.keeps_readings_of(self, earlier: Past) -> Bool {
  earlier.history.days.all(was => {
    at = @history.days.partition_point(day => day.number < was.number)
    day = @history.days.get(at) else return false
    @has_outlived(was.number)
      or (day.number == was.number
        and day.peak >= was.peak
        and day.lowest <= was.lowest
        and day.last.at >= was.last.at
        and (day.is_marked_full() or not was.is_marked_full()))
      or @history.withdrawals.any(withdrawal => withdrawal.day == was)
  })
}

fn Past.keeps_withdrawals_of(self, earlier: Past) -> Bool {
  earlier.history.withdrawals.all(
    was => @history.withdrawals.has(was) or @has_outlived(was.day.number)
  )
}

// A new forecast can't be dated before readings that were already known.
fn Past.keeps_forecasts_of(self, earlier: Past) -> Bool {
  (were, are) = (earlier.track.predictions[..], @track.predictions[..])
  were.all(was => are.has(was) or @has_outlived(was.made_on))
    and are.all(kept => were.has(kept) or kept.made_on >= (earlier.newest_day() else kept.made_on))
}

pub data EquipmentIndexes {
  customer: store.Index<Text>,
  name: store.Index<(Text, Text, Text)>,  // by customer, kind and name
  pool: store.Index<Text>,
}

pub EquipmentIndexes is store.Indexes<Text, Private<Equipment>> {
  fn add_keys(edit self, _id: Text, stored: Private<Equipment>) {
    item = stored.read_for_index(@name)
    @customer.add(stored.owner)
    @name.add_unique((stored.owner, item.kind.name, item.name))
    if item.pool_id is some(pool_id) { @pool.add(pool_id) }
  }
}

pub type State {
  pub customers: store.Table<Text, Customer> = store.Table(),
  // Each user's customer. Staff have none.
  pub memberships: store.Table<Text, Text> = store.Table(),
  pub equipment: store.Table<Text, Private<Equipment>, store.InMemory, EquipmentIndexes> =
    store.Table(),
  // By equipment id. These are kept apart because they're large, and a list doesn't need them.
  pub histories: store.Table<Text, Private<Past>> = store.Table(),
}

pub State is store.Tables

pub const database = saved_state.Database<State>.new()

pub State is saved_state.Stored {
  keeps_members = true

  fn rules(before: State, after: State, edit tx: Tx) {
    // A new table won't compile until it's listed here.
    State { customers, memberships, equipment, histories } = after

    by_staff = customers.all_changes(before.customers, (_, _, _) => tx.role >= technician_role)
      and memberships.all_changes(before.memberships, (_, _, _) => tx.role >= technician_role)
    kept_by_staff = tx.keeps_rule("only staff change customers and their people", by_staff)
    proved require kept_by_staff

    same_customer = equipment.all_changes(before.equipment, (_, was, now) => {
      owner = now?.owner else return true
      customers.has(owner) and (was is none or was?.owner == owner)
    })

    kept_same_customer = tx.keeps_rule("equipment stays with one customer", same_customer)
    proved require kept_same_customer

    none_orphaned = customers.all_changes(
      before.customers,
      (id, _, now) => now is not none or equipment.count_by(it => it.customer, id) == 0,
    )
    kept_none_orphaned = tx.keeps_rule("a customer outlasts its equipment", none_orphaned)
    proved require kept_none_orphaned

    paired = equipment.all_changes(
      before.equipment,
      (id, _, now) => histories.get(id)?.owner == now?.owner,
    )
      and histories.all_changes(
        before.histories,
        (id, _, now) => equipment.get(id)?.owner == now?.owner,
      )
    kept_paired = tx.keeps_rule("equipment and its history belong to the same customer", paired)
    proved require kept_paired

    // A volume's pool can go wrong at either end, so this takes the next two rules as well.
    in_own_pool = equipment.all_changes(before.equipment, (_, was, now) => {
      stored = now else return true
      reader = private_rows.read_as(stored.owner)
      pool_id = stored.read(reader)?.pool_id else return true
      if was?.read(reader)?.pool_id == pool_id { return true }
      stored.read(reader)?.kind == :volume and equipment.get(pool_id)?.read(reader)?.kind == :pool
    })

    kept_in_own_pool =
      tx.keeps_rule("only a volume is in a pool, and that's a pool of its customer's", in_own_pool)
    proved require kept_in_own_pool

    same_kind = equipment.all_changes(before.equipment, (_, was, now) => {
      reader = private_rows.read_as(was?.owner else return true)
      now is none or was?.read(reader)?.kind == now?.read(reader)?.kind
    })

    kept_same_kind = tx.keeps_rule("a volume stays a volume, and a pool a pool", same_kind)
    proved require kept_same_kind

    // Rules 6 and 7. Only retiring its equipment removes a history.
    builds_on_past = histories.all_changes(before.histories, (_, was, now) => {
      reader = private_rows.read_as(was?.owner else return true)
      earlier = was?.read(reader) else return true
      later = now?.read(reader) else return true
      later.keeps_readings_of(earlier)
        and later.keeps_withdrawals_of(earlier)
        and later.keeps_forecasts_of(earlier)
    })

    tx.guard_rule(
      "no reading or withdrawal is lost, and no past forecast is rewritten",
      builds_on_past,
    )

    // Rule 12.
    withdrawn_by_staff = histories.all_changes(before.histories, (_, was, now) => {
      reader = private_rows.read_as(was?.owner else return true)
      earlier = was?.read(reader) else return true
      later = now?.read(reader) else return true
      tx.role >= technician_role or later.history.withdraws_no_more_than(earlier.history)
    })

    kept_withdrawn_by_staff = tx.keeps_rule("only staff withdraw a day", withdrawn_by_staff)
    proved require kept_withdrawn_by_staff

    none_stranded = equipment.all_changes(
      before.equipment,
      (id, _, now) => now is not none or equipment.count_by(it => it.pool, id) == 0,
    )
    tx.guard_rule(
      "a pool outlasts its volumes",
      none_stranded,
      message: "Volumes still depend on this pool.",
    )
  }
}
