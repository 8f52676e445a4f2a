// This folder's tests run the real server on a simulated network, disk and clock, a subject to a
// file. These helpers start it, sign people in, and make and post readings.
import json
import time
import server/scenarios { anonymous, as_user, Reply, TestClient }
import ../history { Reading }
import ../main
import ../samples { gb, reading_in_gb }

pub fn with_server(scene: fn()) {
  scenarios.run(main.main, settings: ["ADMIN_NAME=boss", "ADMIN_PASSWORD=boss password"], scene)
}

pub fn log_in(name: Str) -> TestClient {
  as_user(name)
    .with_login(anonymous().post("/login", "name={name}&password={name}+password", :form))
}

pub fn account(name: Str) -> Text {
  json.object().put("name", name).put("password", "{name} password").finish()
}

// A customer, with an agent, and one user who is named after it.
pub data Client { id: Text, user_id: Text, user: TestClient, key_id: Text, agent: TestClient }

pub fn add_client(staff: TestClient, name: Str) -> Client {
  id = staff.post("/customers", json.object().put("name", name).finish()).text_at("id")
  user_id = staff.post("/customers/{id}/users", account(name)).text_at("id")
  key = staff.post("/customers/{id}/keys", json.object().put("label", name).finish())
  agent = as_user("{name}-agent").with_header("authorization", "Bearer {key.text_at("key")}")
  Client { id, user_id, user: log_in(name), key_id: key.text_at("id"), agent }
}

pub fn add_technician() -> TestClient {
  _ = log_in("boss").post("/technicians", account("tess"))
  log_in("tess")
}

// Moves the clock to this time of the day after the scene began.
pub fn go_to(time_of_day: Duration) {
  scenarios.move_clock(Clock.now().round_up(24h) + time_of_day - Clock.now())
}

pub fn midnight(days_ahead: Int = 0) -> Moment { Clock.now().round_down(24h) + 24h * days_ahead }

pub fn days_ago(count: Int) -> time.Date { time.date(midnight(-count)) }

// One reading a day, the last of them now. `used` is given 0 for the first day.
pub fn daily_readings(count: Size, capacity_bytes: Int, used: fn(Int) -> Int) -> List<Reading> {
  now = Clock.now()
  List.filled_by(count, day => Reading {
    at: now - 24h * (count - 1 - day),
    used_bytes: used(day),
    capacity_bytes,
  })
}

pub fn reading_now(used_bytes: Int, capacity_bytes: Int = 1000) -> List<Reading> {
  daily_readings(1, capacity_bytes, _ => used_bytes)
}

// Readings at midnight, in GB, dated so that day `today` is the clock's.
pub fn until_today(today: Int, used: fn(Int) -> Int) -> List<Reading> {
  samples.at_midnights(today, used, start: midnight(-today))
}

// A reading on each hour, from 30 days before today. `used` is given 0 for today's midnight.
pub fn on_the_hour(last_hour: Int, used: fn(Int) -> Int) -> List<Reading> {
  List.filled_by(721 + last_hour, i => reading_in_gb(midnight(-30) + 1h * i, used(i - 720)))
}

pub fn morning_runaway(hour: Int) -> Int { 400 + 50 * max(hour - 9, 0) }

pub data Entry is json.Json { name: Text, readings: List<Reading>, pool: Text?? = none }

pub fn Client.post_volume(self, name: Str, sent: List<Reading>, pool: Text?? = none) -> Reply {
  entries: List<Entry> = [Entry { name, readings: sent, pool }]
  @agent.post("/readings", json.object().put("volumes", entries).finish())
}

pub fn Client.post_pool(self, name: Str, sent: List<Reading>) -> Reply {
  entries: List<Entry> = [Entry { name, readings: sent }]
  @agent.post("/readings", json.object().put("pools", entries).finish())
}

pub fn Client.post_mail(self, sent: List<Reading>) {
  expect @post_volume("mail", sent).status() == 200
}

// Returns the reply's status.
pub fn withdraw(caller: TestClient, equipment_path: Str, on: time.Date) -> Int {
  caller.delete("{equipment_path}/days/{on}").status()
}

pub fn names(page: Reply) -> List<Text> {
  List.filled_by(page.int_at("items.size"), i => page.text_at("items.{i}.name"))
}

// The path of the first of that kind in the list.
pub fn Client.first_path(self, kind: Str = "volume") -> Text {
  "/equipment/{@user.get("/forecasts?kind={kind}").text_at("items.0.id")}"
}

pub fn surge_json(gb_per_day: Int, since: Moment, full_at: Moment) -> Text {
  `{"bytes_per_day":` + "{gb_per_day * gb},\"since\":\"{since}\",\"full_at\":\"{full_at}\"}"
}

// What's shown of the first in the list.
pub fn Client.expect_first(self, status: Str, days_remaining: Int?, surge: Str = "null") {
  listed = @user.get("/forecasts")
  expect listed.text_at("items.0.own.status") == status
  expect listed.json_at("items.0.own.surge") == surge
  for field in ["days_remaining", "own.days_remaining"] {
    expect listed.json_at("items.0.{field}") == json.encode(days_remaining)
  }
}
