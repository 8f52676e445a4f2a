// The proof that more capacity never brings a surge's day forward.
part of surge

pub spec fn is_no_later(one: Surge?, other: Surge?) -> Bool {
  later = other else return true
  one is some(sooner) and sooner.full_at <= later.full_at
}

// Rule 1. Whatever surges with more room would also have with less, and would have filled no later,
// unless it was already full.
pub proof fn more_room_is_never_sooner(small: History, large: History) {
  require usage_of(small) == usage_of(large)
  require small.days.last()?.last is some(was)
    and large.days.last()?.last is some(now)
    and outlook.is_enlarged(was, now)
    and not was.is_full()
  claim is_no_later(find(small), find(large))

  usage = usage_of(small)
  was = small.days.last()?.last else return
  now = large.days.last()?.last else return
  prove not now.is_full()  // More capacity leaves a larger share of it free.
  is_alarming_with_less_room(usage, was, now, :hours)
  is_alarming_with_less_room(usage, was, now, :days)
  fast = faster(alarming_climb(usage, was, :hours), alarming_climb(usage, was, :days)) else return
  slow = faster(alarming_climb(usage, now, :hours), alarming_climb(usage, now, :days)) else return
  fills_no_later(fast.pace, slow.pace, was, now)
}

proof fn is_alarming_with_less_room(usage: Usage, was: Reading, now: Reading, scale: Scale) {
  require outlook.is_enlarged(was, now), not was.is_full()
  claim if alarming_climb(usage, now, scale) is some(climb) {
    alarming_climb(usage, was, scale) == climb
  }
}

proof fn fills_no_later(fast: Pace, slow: Pace, was: Reading, now: Reading) {
  require outlook.is_enlarged(was, now), not was.is_full(), not slow.exceeds(fast)
  require fast.fills_within(was, 14 * 24h), slow.fills_within(now, 14 * 24h)
  claim full_at(fast, was) <= full_at(slow, now)

  (sooner, later) = (time_to_fill(fast, was).micros(), time_to_fill(slow, now).micros())
  prove (sooner - 1) * fast.bytes < room_of(was) * fast.micros
  prove room_of(now) * slow.micros <= later * slow.bytes
  prove room_of(was) * fast.micros * slow.bytes <= room_of(now) * slow.micros * fast.bytes
  prove (sooner - 1) * fast.bytes * slow.bytes < later * slow.bytes * fast.bytes
}
