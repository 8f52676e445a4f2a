// Runs the built server at its real size: 5,000 volumes with half a year of history each, the
// largest reports, a customer at their quota and a disk whose every finished day is withdrawn.
// Tests of behavior go in src/main.tests.
import exec
import json { Json }
import settings
import time
import web

const volume_count = 5000
const days = 182
const gb = 1_000_000_000
const login = `{"name":"boss","password":"a long password"}`

data Reading { at: Moment, used_bytes: Int, capacity_bytes: Int }
data Volume { name: Text, readings: List<Reading> }
data Report is Json { volumes: List<Volume> }
data Session is Json { token: Text }
data Customer is Json { id: Text }
data AgentKey is Json { key: Text }
data Listed { name: Text, days_remaining: Int? }
data Listing is Json { items: List<Listed> }
data Named { id: Text, name: Text }
data Names is Json { items: List<Named> }
data Day { on: time.Date }
data Detail is Json { days: List<Day> }

// Every volume fills and empties each week, and every hundredth also grows by 1 GB a day.
fn volume(number: Int, now: Moment) -> Volume {
  readings = List.filled_by(days, day => {
    grown = if number % 100 == 0 { day } else { 0 }
    Reading {
      at: now - 24h * (days - 1 - day),
      used_bytes: (400 + grown + (day + number) % 7 * 50) * gb,
      capacity_bytes: (1000 + number / 100) * gb,
    }
  })

  Volume { name: "disk-{number}", readings }
}

// Noise without a cycle is a lot of work, since every day is a peak to fit. A jump adds the search
// for a monthly cycle.
fn noisy_volume(number: Int, count: Size, now: Moment) -> Volume {
  readings = List.filled_by(count, ago => Reading {
    at: now - 24h * ago,
    used_bytes: (if ago < 90 { 500 } else { 800 }) * gb + Random.below(20 * gb),
    capacity_bytes: 9000 * gb,
  })

  Volume { name: "noisy-{number}", readings }
}

// A calendar cycle is the most work when it has a stray and a recent jump, since every likely
// schedule is then fitted twice and rejected.
fn monthly_volume(number: Int, count: Size, now: Moment) -> Volume {
  readings = List.filled_by(count, ago => {
    at = now - 24h * ago
    extra = if ago == 100 { 500 } else if ago < 10 { 100 } else { 0 }
    Reading {
      at,
      used_bytes: (500 + 10 * time.date(at).day + extra) * gb + Random.below(gb),
      capacity_bytes: 90_000 * gb,
    }
  })

  Volume { name: "monthly-{number}", readings }
}

// It has risen by 100 GB a day for two days. Unless it `surges`, it had a noisy 60-day cycle before
// that, which went higher.
fn runaway_volume(number: Int, surges: Bool, hours_ago: [Int], now: Moment) -> Volume {
  readings = hours_ago.map(ago => {
    cycle = if not surges and ago / 24 % 60 == 59 { 300 } else { 0 }
    Reading {
      at: now - 1h * ago,
      used_bytes: (400 + cycle) * gb + max(48 - ago, 0) * 100 * gb / 24 + Random.below(gb),
      capacity_bytes: 1000 * gb,
    }
  })

  Volume { name: "runaway-{number}", readings }
}

// Starts the server, and waits until it says that it's ready.
fn start() -> exec.Child {
  program = settings.program("PROGRAM") else panic("PROGRAM isn't set")
  options = exec.Start {
    output: :pipe,
    env: [
      exec.Variable { name: "ADMIN_NAME", value: "boss" },
      exec.Variable { name: "ADMIN_PASSWORD", value: "a long password" },
    ],
    overrides: exec.any_environment(),
  }

  :started(server) = exec.start(program, options) else panic("the server didn't start")
  if Exec.stream(server, :output)?.next() is none { panic("the server didn't start") }
  server
}

fn post(agent: web.Client, count: Size, make: fn(Int) -> Volume) {
  _ = agent.post("/readings", :json(json.encode(Report { volumes: List.filled_by(count, make) })))
}

fn timed<E>(what: Str, work: fn() fails E) {
  began = Clock.monotonic()
  work()
  Console.print("{what}: {Clock.monotonic() - began}")
}

// The growing volumes' peaks are at 881 GB.
fn check_ranking(staff: web.Client, posted_at: Moment) {
  passed = time.days_between(time.date(posted_at), time.date(Clock.now()))
  expected = List.filled_by(volume_count / 100, i => Listed {
    name: "disk-{100 * i}",
    days_remaining: 119 + i - passed,
  })

  listed = staff.get_json<Listing>("/forecasts?within_days=365&surging=false").items
  if listed != expected { panic("the ranking is wrong") }

  // The surges come before them all.
  surging = staff.get_json<Listing>("/forecasts?surging=true&limit=500").items
  due = staff.get_json<Listing>("/forecasts?within_days=365&limit=500").items
  names = List.filled_by(125, i => "runaway-{2 * i}")
  if surging.map(it => it.name).sorted() != names.sorted() { panic("the surges are wrong") }
  if due != surging + expected { panic("the surges' ranking is wrong") }
}

// Withdraws every finished day of one volume, and then sends its whole history again.
fn check_withdrawals(staff: web.Client, agent: web.Client, posted_at: Moment) {
  first = staff.get_json<Names>("/forecasts?surging=false&limit=1").items[0]
  if first.name != "disk-0" { panic("the ranking is wrong") }
  for day in staff.get_json<Detail>("/equipment/{first.id}").days[..days - 1] {
    _ = staff.request("/equipment/{first.id}/days/{day.on}", web.Request { method: "DELETE" })
  }

  post(agent, 1, _ => volume(0, posted_at))
  left = staff.get_json<Detail>("/equipment/{first.id}").days
  if left != [Day { on: time.date(posted_at) }] { panic("a withdrawn day is still there") }
}

fn main() {
  url = settings.url("URL") else panic("URL isn't set")
  var staff = web.Client { site: web.site(url) }, server = start()
  staff.auth = web.bearer_from_secret(staff.post_json<Session>("/login", login).token, url)
  customer = staff.post_json<Customer>("/customers", `{"name":"Acme"}`).id
  key = staff.post_json<AgentKey>("/customers/{customer}/keys", `{"label":"all"}`).key
  agent = web.Client { site: web.site(url), auth: web.bearer_from_secret(copy key, url) }

  now = Clock.now()
  timed("5,000 histories", () => {
    for first in 0..volume_count by 50 { post(agent, 50, i => volume(first + i, now)) }
  })

  for first in 0..250 by 50 { post(agent, 50, i => noisy_volume(first + i, days, now)) }
  for first in 0..250 by 50 { post(agent, 50, i => monthly_volume(first + i, days, now)) }

  // nearly 1 MiB each
  timed("a noisy report", () => post(agent, 250, i => noisy_volume(i, 42, now)))
  timed("a monthly report", () => post(agent, 250, i => monthly_volume(i, 42, now)))

  every_day = List.filled_by(days - 2, day => 24 * (day + 2))
  for first in 0..250 by 50 {
    post(agent, 50, i => runaway_volume(first + i, i % 2 == 0, every_day, now))
  }

  every_hour = List.filled_by(42, ago => 41 - ago)
  timed(
    "a surging report",
    () => post(agent, 250, i => runaway_volume(i, i % 2 == 0, every_hour, now)),
  )

  for first in 750..20_000 - volume_count by 250 {
    post(agent, 250, i => noisy_volume(first + i, 1, now))
  }

  one_more = json.encode(Report { volumes: [noisy_volume(-1, 1, now)] })
  refusal = agent.send("/readings", web.Request { method: "POST", body: :json(one_more) })
  if refusal.status() != 409 { panic("the quota wasn't kept") }
  timed("ranking 20,000", () => check_ranking(staff, now))

  _ = exec.stop(server, :kill, 0s)
  timed("a restart", () => server = start())
  check_ranking(staff, now)
  timed("181 withdrawals", () => check_withdrawals(staff, agent, now))
  if exec.stop(server, :term, 30s) is not :exited(0) { panic("the server didn't stop cleanly") }
}
