// Surges, as they're shown while readings come in.
import server/scenarios
import ../samples { reading_in_gb, runaway }
import ./helpers {
  add_client, go_to, log_in, midnight, morning_runaway, on_the_hour, surge_json, until_today,
  with_server,
}

test "a runaway is surging from its second rise until the disk is full" with scenarios {
  with_server(() => {
    acme = add_client(log_in("boss"), "acme")
    acme.post_mail(until_today(61, runaway))
    acme.expect_first("steady", none)
    for t in 62..=65 {
      scenarios.move_clock(24h)
      acme.post_mail(until_today(t, runaway))
      acme.expect_first("surging", 66 - t, surge_json(100, midnight(-2), midnight(66 - t)))
      listed = acme.user.get("/forecasts")
      expect listed.text_at("items.0.full_on.earliest") == "2027-03-06"
      expect listed.text_at("items.0.full_on.likely") == "2027-03-06"
      if t == 62 { expect listed.json_at("items.0.full_on.latest") == "null" }
    }

    scenarios.move_clock(24h)
    acme.post_mail(until_today(66, runaway))
    acme.expect_first("full", 0)
  })
}

test "a new disk can surge while it's learning" with scenarios {
  with_server(() => {
    acme = add_client(log_in("boss"), "acme")
    full_at = midnight(12) + 20h + 34m + 18s
    for t in 0..=12 {
      acme.post_mail(until_today(t, day => 100 + 70 * day))
      if t < 2 {
        acme.expect_first("learning", none)
      } else {
        acme.expect_first("surging", 12 - t, surge_json(70, midnight(-2), full_at))
      }

      scenarios.move_clock(24h)
    }
  })
}

test "two hours' rises are a surge, in any order and after a restart, until they stop"
    with scenarios {
  with_server(() => {
    go_to(12h)
    acme = add_client(log_in("boss"), "acme")
    sent = on_the_hour(11, morning_runaway)
    acme.post_mail(sent[..sent.size - 3])
    for late in each([9, 10, 11], [11, 10, 9], [11, 9, 11, 10, 10]) {
      acme.post_mail([sent[720 + late]])
      if acme.user.get("/forecasts").text_at("items.0.own.newest.at") == "{midnight() + 10h}" {
        acme.expect_first("steady", none)
      }
    }

    surge = surge_json(1200, midnight() + 9h, midnight() + 21h)
    acme.expect_first("surging", 0, surge)
    scenarios.power_loss()
    scenarios.start([])
    acme.expect_first("surging", 0, surge)
    acme.post_mail(sent.reversed())
    acme.expect_first("surging", 0, surge)
    acme.post_mail([reading_in_gb(midnight() + 12h, 500)])
    acme.expect_first("steady", none)
  })
}

test "a nightly backup surges only once it has passed its usual peak" with scenarios {
  with_server(() => {
    acme = add_client(log_in("boss"), "acme")
    for now in 0..=4 {
      sent = on_the_hour(now, hour => [400, 500, 600, 700, 800].get(hour.floor_mod(24)) else 400)
      acme.post_mail(sent)
      acme.expect_first("steady", none)
    }

    acme.post_mail([reading_in_gb(midnight() + 5h, 900)])
    acme.expect_first("surging", 0, surge_json(2400, midnight() + 3h, midnight() + 6h))
  })
}

test "enlarging a surging disk puts its day off, or ends the surge" with scenarios {
  with_server(() => {
    acme = add_client(log_in("boss"), "acme")
    capacity = each(1500, 3000)
    acme.post_mail(until_today(63, runaway)[..63] + [reading_in_gb(midnight(), 700, capacity)])
    if capacity == 1500 {
      acme.expect_first("surging", 8, surge_json(100, midnight(-2), midnight(8)))
    } else {
      acme.expect_first("steady", none)
    }
  })
}

test "a silent agent's surge stays, and counts down to 0" with scenarios {
  with_server(() => {
    acme = add_client(log_in("boss"), "acme")
    surge = surge_json(100, midnight(-2), midnight(4))
    acme.post_mail(until_today(62, runaway))
    for days_remaining in [2, 0, 0] {
      scenarios.move_clock(48h)
      acme.expect_first("surging", days_remaining, surge)
    }
  })
}
