// What the server takes from a report, and what it makes of it.
import json
import tasks
import time
import server/scenarios { Reply }
import ../history { Reading }
import ../samples { reading_in_gb }
import ./helpers {
  add_client, Client, daily_readings, Entry, log_in, midnight, names, reading_now, until_today,
  with_server,
}

// Posts one reading as it's written, since a `Reading` is always valid and in UTC.
fn Client.post_raw(self, fields: Str) -> Reply {
  @agent.post("/readings", `{"volumes":[{"name":"mail","readings":[{` + fields + `}]}]}`)
}

test "impossible readings are refused, and those too old to keep are counted" with scenarios {
  with_server(() => {
    acme = add_client(log_in("boss"), "acme")
    for fields in [
      `"at":"2027-03-01T11:00:00Z","used_bytes":1,"capacity_bytes":9`,
      `"at":"2027-03-01T09:00:00Z","used_bytes":-1,"capacity_bytes":9`,
      `"at":"2027-03-01T09:00:00Z","used_bytes":1,"capacity_bytes":0`,
    ] {
      expect acme.post_raw(fields).status() == 400
    }

    expect acme.post_volume("mail", []).status() == 400
    crowd = List.filled(251, Entry { name: "mail", readings: reading_now(5) })
    expect acme.agent.post("/readings", json.object().put("volumes", crowd).finish())
      .contains("too_many_entries")

    sent = daily_readings(200, 1000, _ => 5)
    for receipt in [acme.post_volume("mail", sent.reversed()), acme.post_volume("web", sent)] {
      expect receipt.int_at("accepted") == 182 and receipt.int_at("too_old") == 18
    }
  })
}

test "a report with a reading from the future is refused whole, and an empty one is taken"
    with scenarios {
  with_server(() => {
    acme = add_client(log_in("boss"), "acme")
    pools: List<Entry> = [Entry { name: "tank", readings: until_today(0, _ => 100) }]
    volumes: List<Entry> = [
      Entry { name: "mail", readings: until_today(0, _ => 100) },
      Entry { name: "web", readings: [reading_in_gb(midnight(2), 100)] },
    ]

    report = json.object().put("pools", pools).put("volumes", volumes).finish()
    refusal = acme.agent.post("/readings", report)
    expect refusal.status() == 400 and refusal.contains("future_reading")
    expect names(acme.user.get("/forecasts")).is_empty()

    receipt = acme.agent.post("/readings", `{}`)
    expect receipt.status() == 200 and receipt.body == `{"accepted":0,"ignored":0,"too_old":0}`
  })
}

test "a name takes 1 to 255 bytes, and a capacity is under 2^53" with scenarios {
  with_server(() => {
    acme = add_client(log_in("boss"), "acme")
    expect acme.post_volume("n".repeat(255), reading_now(5)).int_at("accepted") == 1
    for name in ["", "n".repeat(256), "é".repeat(128)] {
      expect acme.post_volume(name, reading_now(5)).status() == 400
    }

    fields = `"at":"2027-03-01T09:00:00Z","used_bytes":1,"capacity_bytes":`
    expect acme.post_raw("{fields}{(1 << 53) - 1}").int_at("accepted") == 1
    expect acme.post_raw("{fields}{1 << 53}").status() == 400
  })
}

test "a reading from another time zone is dated and shown in UTC" with scenarios {
  with_server(() => {
    acme = add_client(log_in("boss"), "acme")
    _ = acme.post_raw(`"at":"2027-01-05T23:30:00-02:00","used_bytes":1,"capacity_bytes":9`)
    detail = acme.user.get(acme.first_path())
    expect detail.int_at("days.size") == 1 and detail.text_at("days.0.on") == "2027-01-06"
    expect detail.text_at("forecast.own.newest.at") == "2027-01-06T01:30:00.000Z"
  })
}

test "the oldest times and the largest sizes can be shown" with scenarios {
  with_server(() => {
    acme = add_client(log_in("boss"), "acme")
    largest = (1 << 53) - 1
    sent = List.filled_by(182, day => Reading {
      at: Moment.from_ms(time.min_millis) + 24h * day,
      used_bytes: largest / 181 * day,
      capacity_bytes: if day % 2 == 0 { 1 } else { largest },
    })

    for part in sent.chunks(20) { expect acme.post_volume("old", part).status() == 200 }
    detail = acme.user.get("/equipment/{acme.user.get("/forecasts").text_at("items.0.id")}")
    expect detail.text_at("days.0.on") == "0000-01-01"
    expect detail.text_at("forecast.own.status") == "full"
    expect detail.int_at("forecast.own.evidence.growth.bytes_per_day") == largest / 181
  })
}

test "a disk with a thousandth free isn't full, and one with a byte less is" with scenarios {
  with_server(() => {
    acme = add_client(log_in("boss"), "acme")
    extra = each(0, 1)
    acme.post_mail(until_today(30, _ => 999)
      .map(it => Reading { ..it, used_bytes: it.used_bytes + extra }))
    if extra == 0 { acme.expect_first("steady", none) } else { acme.expect_first("full", 0) }
  })
}

test "past forecasts are judged as readings come in" with scenarios {
  with_server(() => {
    acme = add_client(log_in("boss"), "acme")
    for ten_days in daily_readings(51, 1000, day => 500 + 10 * day).chunks(10) {
      _ = acme.post_volume("mail", ten_days)
    }

    listed = acme.user.get("/forecasts")
    expect listed.json_at("items.0.own.accuracy")
      == `{"right":4,"filled_sooner":0,"false_alarms":0,"mean_peak_error_percent":0}`
    detail = acme.user.get("/equipment/{listed.text_at("items.0.id")}")
    expect detail.text_at("past_forecasts.0.made_on") == "2027-01-29"
    expect detail.text_at("past_forecasts.0.predicted_full_on") == "2027-03-01"
  })
}

fn Client.post_three_at_once(self, sent: List<Reading>) -> List<Reply> {
  tasks.map_index(3, i => @post_volume("disk-{i}", sent, some(some("tank"))))
}

test "agents that name a new pool at the same time share one pool" with scenarios {
  with_server(() => {
    acme = add_client(log_in("boss"), "acme")
    replies = simulate(only: [], () => acme.post_three_at_once(reading_now(5)))
    expect replies.all(reply => reply.status() == 200)
    pools = acme.user.get("/forecasts?kind=pool")
    expect names(pools) == ["tank"]
    expect acme.user.get("/equipment/{pools.text_at("items.0.id")}").int_at("volumes.size") == 3
  })
}

test "whatever fails, acknowledged readings are kept and a retry adds nothing" with scenarios {
  set_time_limit(5m)
  with_server(() => {
    acme = add_client(log_in("boss"), "acme")
    sent = daily_readings(2, 1000, _ => 5)
    replies = simulate(() => acme.post_three_at_once(sent))
    saved = names(acme.user.get("/forecasts"))
    for i, reply in replies {
      if reply.end is :status(200) { expect saved.has("disk-{i}") }
    }

    expect acme.post_three_at_once(sent).all(reply => reply.status() == 200)
    listed = acme.user.get("/forecasts?kind=volume")
    expect listed.int_at("items.size") == 3
    for i in 0..3 {
      expect listed.int_at("items.{i}.own.evidence.days_observed") == 2
    }
  })
}
