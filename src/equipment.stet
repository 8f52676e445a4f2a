// The routes that show forecasts, retire equipment and withdraw a day of its readings.
import error
import json { Json }
import time { Date }
import server/http { Request, Response, SignedIn, Staff }
import server/private_rows { Private }
import server/verbs { Verbs }
import ./access { Viewer }
import ./accuracy { Judged }
import ./analysis
import ./forecast { date_of }
import ./history { Reading }
import ./outlook
import ./paging { Page, PageSize }
import ./ranking
import ./series
import ./state { Equipment, database, Kind, Past, State }
import ./views { ForecastView }

pub fn add_routes(edit router: http.Router<Text>) {
  router.read("GET /forecasts", list)
  router.read("GET /equipment/:id", show)
  router.write("DELETE /equipment/:id", retire)
  router.write("DELETE /equipment/:id/days/:on", withdraw)
}

// A Bool would take words such as "on" and "1" too.
type TrueOrFalse = Text where it == "true" or it == "false", "it has to be true or false"

data Wanted is http.Query {
  customer: Text?,
  kind: Kind?,
  within_days: Size?,
  surging: TrueOrFalse??,  // It's `some(none)` if it's empty.
  from: Size = 0,
  limit: PageSize = 100,
}

fn Wanted.wants_surging(self) -> Bool? {
  if @surging is some(some(word)) { word == "true" } else { none }
}

fn list(caller: SignedIn<Text>, request: Request, wanted: Wanted) -> Page<ForecastView> {
  if wanted.surging is some(word) {
    _ = error.check_field("surging", word, "it has to be true or false")
  }

  now = Clock.now()
  database.read(request, state => ranked_page(state, access.viewer_for(state, caller), wanted, now))
}

// The viewer may see it, and it passes all of the filters.
spec fn is_wanted(state: State, viewer: Viewer, wanted: Wanted, id: Text, now: Moment) -> Bool {
  viewer.lists(state, wanted.customer, id)
    and (wanted.kind is none or views.stored_item(state, viewer, id)?.kind == wanted.kind)
    and outlook.is_no_later(views.days_left(state, viewer, id, now), wanted.within_days)
    and (wanted.wants_surging() is none
      or wanted.wants_surging() == views.is_surging(state, viewer, id))
}

fn ranked_page(state: State, viewer: Viewer, wanted: Wanted, now: Moment) -> Page<ForecastView> {
  // Rule 5. A page is in order of the days that it shows.
  claim if succeeds {
    every i in 1..result.items.size {
      outlook.is_no_later(result.items[i - 1].days_remaining, result.items[i].days_remaining)
    }
  }

  // Whatever is wanted and isn't on the first page fills no sooner than the last that is.
  claim if succeeds and wanted.from == 0 {
    every id: Text {
      if is_wanted(state, viewer, wanted, id, now) {
        (any shown in result.items { shown.id == id })
          or (result.next is not none
            and result.items.size == wanted.limit
            and outlook.is_no_later(
              result.items[wanted.limit - 1].days_remaining,
              views.days_left(state, viewer, id, now),
            ))
      }
    }
  }

  ranked = ranking.rank(wanted_entries(state, viewer, wanted, now))

  rest = ranked[min(wanted.from, ranked.size)..]
  var items = List<ForecastView>()
  for at, entry in rest.first_items(wanted.limit) {
    invariant items.size == at
    invariant every i in 0..at {
      items[i].id == rest[i].id and items[i].days_remaining == rest[i].days_remaining
    }

    items.push(views.describe(state, viewer, entry.id, now))
  }

  Page { items, next: if rest.size > wanted.limit { "{wanted.from + wanted.limit}" } else { none } }
}

fn wanted_entries(
  state: State,
  viewer: Viewer,
  wanted: Wanted,
  now: Moment,
) -> List<ranking.Entry> {
  claim if succeeds {
    every entry in result {
      entry.days_remaining == views.days_left(state, viewer, entry.id, now)
    }
  }

  claim if succeeds {
    every id: Text {
      is_wanted(state, viewer, wanted, id, now) == any entry in result { entry.id == id }
    }
  }

  viewer.equipment_ids(state, wanted.customer).filter_map(id => {
    entry = views.ranking_entry(state, viewer, id, now)
    if wanted.kind is some(kind) and entry.kind != kind { return none }
    if wanted.within_days is some(days) and (try entry.days_remaining) > days { return none }
    is_surging = entry.surge_full_at is not none
    if wanted.wants_surging() is some(surging) and is_surging != surging { return none }
    entry
  })
}

data DayView { on: Date, peak_bytes: Int, capacity_bytes: Int }
data PeakView { on: Date, bytes: Int }

data Detail {
  forecast: ForecastView,
  volumes: List<Text>,
  fitted_peaks: List<PeakView>,
  past_forecasts: List<Judged>,
  days: List<DayView>,
}

Detail is Json { writes_null = true }

fn show(caller: SignedIn<Text>, request: Request, id: Str) -> Detail {
  now = Clock.now()
  database.read(request, state => {
    viewer = access.viewer_for(state, caller)
    past = error.found(viewer.read(error.found(state.histories.get(id))))
    fitted = analysis.analyze(past.history.peaks())?.peaks else []
    Detail {
      forecast: views.describe(state, viewer, id, now),
      volumes: state.equipment.all_with_key(it => it.pool, id).keys(),
      fitted_peaks: fitted.map(peak => PeakView {
        on: date_of(peak.day),
        bytes: series.rounded(peak.bytes),
      }),
      past_forecasts: past.track.judge(past.history),
      days: past.history.days.map(day => DayView {
        on: date_of(day.number),
        peak_bytes: day.peak,
        capacity_bytes: day.last.capacity_bytes,
      }),
    }
  })
}

// `State.rules` refuses this for a pool that still has volumes.
fn retire(staff: Staff<Text>, request: Request, id: Str) -> Response {
  database.write(request, staff, (state, _) => {
    _ = error.found(state.equipment.get(id))
    state.equipment.remove(id)
    state.histories.remove(id)
    http.empty(204)
  })
}

// `on` isn't taken as a Date, since a path that doesn't fit its type gets 404.
fn withdraw(staff: Staff<Text>, request: Request, id: Str, on: Str) -> Response {
  date = error.check_field("on", Date.parse(on), "it has to be a date, such as 2027-01-05")
  database.write(request, staff, (state, _) => {
    viewer = access.viewer_for(state, http.caller_of_staff(staff))
    withdraw_day(edit state, viewer, id, date)
    http.empty(204)
  })
}

spec fn stored_past(state: State, viewer: Viewer, id: Str) -> Past? {
  viewer.read(try state.histories.row(id))
}

// Past forecasts are judged again, but stay as they were made (rule 7).
fn withdraw_day(edit state: State, viewer: Viewer, id: Text, on: Date) {
  // Rule 12.
  claim if fails { identical(state, old state) }
  claim state.equipment.differs_only_at((old state).equipment, id)
  claim state.histories.differs_only_at((old state).histories, id)

  // What State.rules needs.
  claim if succeeds {
    (old state).equipment.row(id)?.owner is some(owner)
      and state.customers.has(owner)
      and state.equipment.row(id)?.owner == owner
      and state.histories.row(id)?.owner == owner
  }

  // Any finished day can go.
  claim succeeds
    == (views.stored_item(old state, viewer, id) is not none
      and stored_past(old state, viewer, id) is some(found)
      and found.history.has_finished(on.day_number()))

  // Only that day goes, and sending its readings again won't bring it back.
  claim if succeeds {
    stored_past(old state, viewer, id) is some(earlier)
      and stored_past(state, viewer, id) is some(later)
      and later.history.lacks_only(on.day_number(), earlier.history)
      and identical(later.track, earlier.track)
      and every reading: Reading {
        later.history.has_kept_or_withdrawn(reading)
          == earlier.history.has_kept_or_withdrawn(reading)
      }
  }

  // The forecast and the accuracy are those of what's left, and nothing else about it changes.
  claim if succeeds {
    views.stored_item(old state, viewer, id) is some(was)
      and views.stored_item(state, viewer, id) is some(now)
      and stored_past(state, viewer, id) is some(left)
      and identical(now, Equipment {
        ..was,
        forecast: forecast.make(left.history),
        accuracy: accuracy.summarize(left.track.judge(left.history)),
      })
  }

  stored = error.found(state.equipment.get(id))
  if not state.customers.has(stored.owner) { panic("equipment has a customer") }

  var item = error.found(viewer.read(stored))
  var past = error.found(viewer.read(error.found(state.histories.get(id))))
  past.history.withdraw(on.day_number()) catch refusal {
    fail match refusal {
      :no_such_day => error.not_found()
      :newest_day => error.conflict("the newest reading's day isn't finished", code: "newest_day")
    }
  }

  item.forecast = forecast.make(past.history)
  item.accuracy = accuracy.summarize(past.track.judge(past.history))
  spec new_item = item
  spec new_past = past
  state.equipment.put(id, Private(stored.owner, item))
  state.histories.put(id, Private(stored.owner, past))
  prove identical(views.stored_item(state, viewer, id), some(new_item))
  prove identical(stored_past(state, viewer, id), some(new_past))
}
