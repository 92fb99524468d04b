// What the technician has ordered. Only a leader writes the journal, so these are kept beside it.
import json { Json }
import time { Date }
import zone { LocalTime, Zone }
import ./calendar { moment_text }
import ./schedule { Grams }
import ./stamp { Stamp }
import ./timetable { Timetable }

// If the tank was being fed, `under_way` is the stamp of that feeding, which is left to finish.
pub data Order { id: Text, tank: Text, action: Action, at: Stamp, under_way: Stamp? = none }
pub Order is Json { is_saved = true }

pub type Action = fast(Period) | resume(Resume) | fed(Fed) | serve(Serve)
pub Action is Json { tag = :member("type") }

// It includes its start, and excludes its end.
pub data Period { from: Moment, until: Moment }

// It names the orders that it ends, so that no clock has to say which came first.
pub data Resume { fasts: List<Text> }

// `day` is the day whose ration it counts against.
pub data Fed { grams: Grams, time: Moment, day: Date, replaces: Replaced? }

// The schedule's times are kept, so that the meal is still known if it's moved.
pub data Replaced { meal: LocalTime, times: Timetable }

// It names the meal, so that it can't come to mean another, however long it waits for a leader.
pub data Serve { meal: LocalTime }

// A meal that was asked for ahead of its time, and when that was.
pub data Request { meal: LocalTime, at: Moment }

pub data HandFeeding {
  id: Text,
  grams: Grams,
  at: Stamp,
  is_backdated: Bool,
  day: Date,
  under_way: Stamp?,
}

pub fn HandFeeding.new(fed: Fed, order: Order) -> HandFeeding {
  at = order.at.moved_to(fed.time)
  is_backdated = fed.time != order.at.wall
  HandFeeding {
    id: order.id,
    grams: fed.grams,
    at,
    is_backdated,
    day: fed.day,
    under_way: order.under_way,
  }
}

// Two times that the technician gave are as far apart as she said, even if the clock has been set.
pub fn HandFeeding.distance(self, other: HandFeeding, now: Stamp) -> Duration {
  if @is_backdated and other.is_backdated { return (@at.wall - other.at.wall).abs() }
  @at.distance(other.at, now)
}

// A fast as it stands after any `resume`.
pub data Fast { id: Text, from: Moment, until: Moment, under_way: Stamp? = none } where from < until

// Whether it's in force at any time from `first` to `last`, including both.
pub fn Fast.overlaps(self, first: Moment, last: Moment) -> Bool { @from <= last and first < @until }

pub fn Fast.text(self, zone: Zone) -> Text {
  "from {moment_text(@from, zone)} until {moment_text(@until, zone)}"
}

// One tank's hand feedings, and what the rules look up about them.
type ByHand {
  feedings: List<HandFeeding> = [],
  grams_by_day: Map<Date, Int> = Map(),
  meals: Set<LocalTime> = Set(),
  timetables: Map<Date, List<Timetable>> = Map(),
}
  claim every day: Date {
    (@grams_by_day.get(day) else 0)
      == @feedings.sum(fed => if fed.day == day { fed.grams } else { 0 })
  }

fn ByHand.add(edit self, fed: Fed, order: Order) {
  @feedings.push(HandFeeding(fed, order))
  @grams_by_day.get_or_insert(fed.day, 0) += fed.grams
  if fed.replaces is some(replaced) {
    @meals.add(replaced.meal)
    @timetables.get_or_insert(replaced.meal.date, []).push_unique(replaced.times)
  }
}

// What the orders add up to, in whatever sequence they came.
pub type Orders {
  fasts: Map<Text, List<Fast>> = Map(),
  by_hand: Map<Text, ByHand> = Map(),
  requests: Map<Text, List<Request>> = Map(),
}

// When each fast was first resumed, by its id.
fn resume_times(orders: [Order]) -> Map<Text, Moment> {
  var resumed = Map<Text, Moment>()
  for order in orders {
    :resume(resume) = order.action else continue
    for id in resume.fasts {
      edit ended = resumed.get_or_insert(id, order.at.wall)
      ended = min(ended, order.at.wall)
    }
  }

  resumed
}

pub fn Orders.of(orders: [Order]) -> Orders {
  resumed = resume_times(orders)
  var total = Orders {}
  for order in orders {
    match order.action {
      :fast(period) => {
        until = min(period.until, resumed.get(order.id) else period.until)
        if until <= period.from { continue }
        fast = Fast { id: order.id, from: period.from, until, under_way: order.under_way }
        total.fasts.get_or_insert(order.tank, []).push(fast)
      }
      :resume(_) => {}
      :fed(fed) => total.by_hand.get_or_insert(order.tank, ByHand {}).add(fed, order)
      :serve(serve) => {
        request = Request { meal: serve.meal, at: order.at.wall }
        total.requests.get_or_insert(order.tank, []).push(request)
      }
    }
  }

  total
}

// Some may have left the schedule.
pub fn Orders.tanks(self) -> List<Text> { Set.of(@fasts.keys() + @by_hand.keys()).keys().sorted() }

pub fn Orders.fasts_of(self, tank: Str) -> [Fast] { @fasts.get(tank) else return [] }

// Those that are in force or to come, in order.
pub fn Orders.fasts_left(self, tank: Str, now: Moment) -> List<Fast> {
  @fasts_of(tank).filter(fast => now < fast.until).sorted_by(fast => (fast.from, fast.until))
}

pub fn Orders.is_fasting(self, tank: Str, moment: Moment) -> Bool {
  @has_fast_during(tank, moment, moment)
}

// Both ends are included.
pub fn Orders.has_fast_during(self, tank: Str, first: Moment, last: Moment) -> Bool {
  @fasts_of(tank).any(fast => fast.overlaps(first, last))
}

pub fn Orders.requests_of(self, tank: Str) -> [Request] { @requests.get(tank) else return [] }

pub fn Orders.hand_feedings(self, tank: Str) -> [HandFeeding] {
  (@by_hand.get(tank) else return []).feedings
}

pub fn Orders.grams_on(self, tank: Str, day: Date) -> Int {
  claim result == @hand_feedings(tank).sum(fed => if fed.day == day { fed.grams } else { 0 })

  by_hand = @by_hand.get(tank) else return 0
  by_hand.grams_by_day.get(day) else 0
}

pub fn Orders.has_replaced(self, tank: Str, meal: LocalTime) -> Bool {
  @by_hand.get(tank) is some(by_hand) and by_hand.meals.has(meal)
}

// The times that the tank's schedule had, whenever one of that date's meals was fed by hand.
pub fn Orders.timetables_on(self, tank: Str, date: Date) -> [Timetable] {
  by_hand = @by_hand.get(tank) else return []
  by_hand.timetables.get(date) else return []
}
