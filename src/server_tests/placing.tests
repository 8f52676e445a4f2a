// Which pool each volume is in, whatever order its reports come in.
import server/scenarios { Reply, wait }
import ../history { Reading }
import ./helpers { add_client, log_in, names, reading_now, with_server }

test "a report that's sent again doesn't bring back the pool that its volume left" with scenarios {
  with_server(() => {
    boss = log_in("boss")
    acme = add_client(boss, "acme")
    first = reading_now(100)
    _ = acme.post_volume("mail", first, some(some("tank")))
    wait(1m)
    _ = acme.post_volume("mail", reading_now(100), some(none))
    tank = boss.get("/forecasts?kind=pool").text_at("items.0.id")
    expect boss.delete("/equipment/{tank}").status() == 204

    before = boss.get("/forecasts").body
    expect acme.post_volume("mail", first, some(some("tank"))).int_at("accepted") == 1
    expect boss.get("/forecasts").body == before
  })
}

test "a volume joins its pool even if the report that names it comes late" with scenarios {
  with_server(() => {
    acme = add_client(log_in("boss"), "acme")
    _ = acme.post_pool("tank", reading_now(1000))
    delayed = reading_now(100)
    wait(each(0s, 1m, 24h))
    _ = acme.post_volume("mail", reading_now(100))
    expect acme.post_volume("mail", delayed, some(some("tank"))).int_at("accepted") == 1
    expect names(acme.user.get("/forecasts?within_days=0")) == ["tank", "mail"]
  })
}

type Disk = mail | web
type Tank = east | west
type Placing = left_out | in_none | in_pool(Tank)
type Age = Int where 0 <= it <= 2

// A reading is taken `Age` days before the scene began, so many come late.
type Action =
  | post_volume(Disk, Age, Placing)
  | post_pool(Tank, Age, Bool)
  | retire_pool(Tank)
  | crash

type Actions = List<Action> where it.size <= 12

data ModelVolume { placed_age: Int? = none, pool: Tank? = none }
data ModelPool { age: Int?, is_full: Bool }

// What the rules in NOTES.md say of one customer's equipment.
data Model { volumes: Map<Disk, ModelVolume> = Map(), pools: Map<Tank, ModelPool> = Map() }

fn Model.post_volume(edit self, disk: Disk, age: Int, placing: Placing) {
  edit volume = @volumes.get_or_insert(disk, ModelVolume {})
  if placing is :left_out or (volume.placed_age is some(known) and known <= age) { return }

  volume.placed_age = age
  volume.pool = none
  if placing is :in_pool(tank) {
    volume.pool = tank
    _ = @pools.get_or_insert(tank, ModelPool { age: none, is_full: false })
  }
}

fn Model.expect_to_match(self, listed: Reply) {
  expect listed.int_at("items.size") == @volumes.size + @pools.size
  for i, name in names(listed) {
    volume = Disk.from_name(name).map(disk => @volumes.get(disk) else panic("an unknown volume"))
    if volume?.pool is some(tank) {
      expect listed.text_at("items.{i}.pool.name") == tank.name
    } else {
      expect listed.json_at("items.{i}.pool") == "null"
    }

    is_due =
      (volume?.pool else Tank.from_name(name)) is some(tank) and @pools.get(tank)?.is_full == true
    expect listed.json_at("items.{i}.days_remaining") == if is_due { "0" } else { "null" }
  }
}

fn expect_to_follow_model(actions: [Action]) {
  with_server(() => {
    boss = log_in("boss")
    (acme, began) = (add_client(boss, "acme"), Clock.now())
    var model = Model {}
    for action in actions {
      match action {
        :post_volume(disk, age, placing) => {
          sent: List<Reading> = [
            Reading { at: began - 24h * age, used_bytes: 5, capacity_bytes: 9 },
          ]
          pool: Text?? = match placing {
            :left_out => none
            :in_none => some(none)
            :in_pool(tank) => some(some(tank.name))
          }

          expect acme.post_volume(disk.name, sent, pool).int_at("accepted") == 1
          model.post_volume(disk, age, placing)
        }
        :post_pool(tank, age, is_full) => {
          used_bytes = if is_full { 9 } else { 5 }
          sent: List<Reading> = [Reading { at: began - 24h * age, used_bytes, capacity_bytes: 9 }]
          expect acme.post_pool(tank.name, sent).int_at("accepted") == 1
          known_age = model.pools.get(tank)?.age else age + 1
          if age < known_age or (age == known_age and is_full) {
            model.pools[tank] = ModelPool { age, is_full }
          }
        }
        :retire_pool(tank) => {
          pools = boss.get("/forecasts?kind=pool")
          at = names(pools).find_where(name => name == tank.name) else continue
          is_used = model.volumes.any((_, volume) => volume.pool == tank)
          reply = boss.delete("/equipment/{pools.text_at("items.{at}.id")}")
          expect reply.status() == if is_used { 409 } else { 204 }
          if not is_used { _ = model.pools.swap_remove(tank) }
        }
        :crash => {
          scenarios.power_loss()
          scenarios.start([])
        }
      }

      model.expect_to_match(acme.user.get("/forecasts"))
    }
  })
}

test "volumes follow their pools as a plain model says" (actions: Actions) with scenarios {
  set_time_limit(120s)
  expect_to_follow_model(actions)
}

test "a pool that's reported as full and as not at one time is full" with scenarios {
  is_full = each(false, true)
  expect_to_follow_model([:post_pool(:east, 0, is_full), :post_pool(:east, 0, not is_full)])
}

test "a second report moves a volume only if it's newer and names a pool or none" with scenarios {
  set_time_limit(120s)
  placing = each(Placing.left_out, :in_none, :in_pool(:east), :in_pool(:west))
  expect_to_follow_model([
    :post_pool(:east, 0, true),
    :post_volume(:mail, 1, :in_pool(:east)),
    :post_volume(:mail, each(0, 1, 2), placing),
    :crash,
    :retire_pool(:east),
  ])
}

test "a volume is in the pool that was named last, whichever report arrives first" with scenarios {
  set_time_limit(120s)
  with_server(() => {
    (acme, began) = (add_client(log_in("boss"), "acme"), Clock.now())
    pools: List<Text??> = [none, some(none), some(some("east")), some(some("west"))]
    spacing = each(1m, 24h)
    order = each([0, 1, 2], [0, 2, 1], [1, 0, 2], [1, 2, 0], [2, 0, 1], [2, 1, 0])
    for n in 0..64 {
      said: List<Text??> = [pools[n % 4], pools[n / 4 % 4], pools[n / 16]]  // oldest first
      for i in order {
        taken = Reading { at: began - spacing * (2 - i), used_bytes: 5, capacity_bytes: 9 }
        _ = acme.post_volume("disk-{n}", [taken], said[i])
      }

      listed = acme.user.get("/forecasts?kind=volume&from={n}")
      if said.filter_map(pool => pool).last() is some(some(name)) {
        expect listed.text_at("items.0.pool.name") == name
      } else {
        expect listed.json_at("items.0.pool") == "null"
      }
    }
  })
}
