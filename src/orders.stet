// What the technician has ordered. Only a leader writes the journal, so these are kept beside it.
import json { Json }
import zone { Zone }
import ./calendar { moment_text }
import ./stamp { Stamp }

// If the tank was being fed, `under_way` is the stamp of that feeding, which is left to finish.
pub data Order { id: Text, tank: Text, action: Action, at: Stamp, under_way: Stamp? = none }
pub Order is Json { is_saved = true }

pub type Action = fast(Period) | resume(Resume)
pub Action is Json { tag = :member("type") }

// It includes its start, and excludes its end.
pub data Period { from: Moment, until: Moment }

// It names the orders that it ends, so that no clock has to say which came first.
pub data Resume { fasts: List<Text> }

// A fast as it stands after any `resume`.
pub data Fast { id: Text, from: Moment, until: Moment, under_way: Stamp? = none } where from < until

// Whether it's in force at any time from `first` to `last`, including both.
pub fn Fast.overlaps(self, first: Moment, last: Moment) -> Bool { @from <= last and first < @until }

pub fn Fast.text(self, zone: Zone) -> Text {
  "from {moment_text(@from, zone)} until {moment_text(@until, zone)}"
}

// What the orders add up to, in whatever sequence they came.
pub type Orders { pub readonly fasts: Map<Text, List<Fast>> = Map() }

pub fn Orders.of(orders: [Order]) -> Orders {
  var resumed = Map<Text, Moment>()
  for order in orders {
    :resume(resume) = order.action else continue
    for id in resume.fasts {
      edit ended = resumed.get_or_insert(id, order.at.wall)
      ended = min(ended, order.at.wall)
    }
  }

  var total = Orders {}
  for order in orders {
    match order.action {
      :fast(period) => {
        until = min(period.until, resumed.get(order.id) else period.until)
        if until <= period.from { continue }
        fast = Fast { id: order.id, from: period.from, until, under_way: order.under_way }
        total.fasts.get_or_insert(order.tank, []).push(fast)
      }
      :resume(_) => {}
    }
  }

  total
}

pub fn Orders.fasts_of(self, tank: Str) -> [Fast] { @fasts.get(tank) else return [] }

// Those that are in force or to come, in order.
pub fn Orders.fasts_left(self, tank: Str, now: Moment) -> List<Fast> {
  @fasts_of(tank).filter(fast => now < fast.until).sorted_by(fast => (fast.from, fast.until))
}

pub fn Orders.has_fast_during(self, tank: Str, first: Moment, last: Moment) -> Bool {
  @fasts_of(tank).any(fast => fast.overlaps(first, last))
}
