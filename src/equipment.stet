// The routes that show forecasts, and that retire equipment.
import error
import json { Json }
import time { Date }
import server/http { Request, Response, SignedIn, Staff }
import server/verbs { Verbs }
import ./access
import ./accuracy { Judged }
import ./analysis
import ./forecast { date_of }
import ./paging { Page, PageSize }
import ./ranking
import ./series
import ./state { database, Kind }
import ./views { ForecastView }

pub fn add_routes(edit router: http.Router<Text>) {
  router.read("GET /forecasts", list)
  router.read("GET /equipment/:id", show)
  router.write("DELETE /equipment/:id", retire)
}

data Wanted is http.Query {
  customer: Text?,
  kind: Kind?,
  within_days: Size?,
  from: Size = 0,
  limit: PageSize = 100,
}

fn list(caller: SignedIn<Text>, request: Request, wanted: Wanted) -> Page<ForecastView> {
  now = Clock.now()
  database.read(request, state => {
    viewer = access.viewer_for(state, caller)
    ranked = ranking.rank(viewer.equipment_ids(state, wanted.customer).filter_map(id => {
      entry = views.ranking_entry(state, viewer, id, now)
      if wanted.kind is some(kind) and entry.kind != kind { return none }
      if wanted.within_days is some(days) and (try entry.days_remaining) > days { return none }
      entry
    }))

    rest = ranked[min(wanted.from, ranked.size)..]
    Page {
      items: rest.first_items(wanted.limit)
        .map(entry => views.describe(state, viewer, entry.id, now)),
      next: if rest.size > wanted.limit { "{wanted.from + wanted.limit}" } else { none },
    }
  })
}

data DayView { on: Date, peak_bytes: Int, capacity_bytes: Int }
data PeakView { on: Date, bytes: Int }

data Detail {
  forecast: ForecastView,
  volumes: List<Text>,
  fitted_peaks: List<PeakView>,
  past_forecasts: List<Judged>,
  days: List<DayView>,
}

Detail is Json { writes_null = true }

fn show(caller: SignedIn<Text>, request: Request, id: Str) -> Detail {
  now = Clock.now()
  database.read(request, state => {
    viewer = access.viewer_for(state, caller)
    past = error.found(viewer.read(error.found(state.histories.get(id))))
    fitted = analysis.analyze(past.history.peaks())?.peaks else []
    Detail {
      forecast: views.describe(state, viewer, id, now),
      volumes: state.equipment.all_with_key(it => it.pool, id).keys(),
      fitted_peaks: fitted.map(peak => PeakView {
        on: date_of(peak.day),
        bytes: series.rounded(peak.bytes),
      }),
      past_forecasts: past.track.judge(past.history),
      days: past.history.days.map(day => DayView {
        on: date_of(day.number),
        peak_bytes: day.peak,
        capacity_bytes: day.last.capacity_bytes,
      }),
    }
  })
}

// `State.rules` refuses this for a pool that still has volumes.
fn retire(staff: Staff<Text>, request: Request, id: Str) -> Response {
  database.write(request, staff, (state, _) => {
    _ = error.found(state.equipment.get(id))
    state.equipment.remove(id)
    state.histories.remove(id)
    http.empty(204)
  })
}
