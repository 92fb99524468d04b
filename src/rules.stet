// Decides which meals are served, and which are dropped.
import zone { LocalTime, Zone }
import ./calendar { Meal }
import ./entries { DropReason, Dropped, Event, Feeding, Missed, Schedule }
import ./ledger { Ledger }
import ./orders { Fed, HandFeeding, Replaced }
import ./schedule { DailyMeal, Grams, Plan }
import ./stamp { Stamp }

// What the technician relies on for every feeding. It's worded apart from the rules below.
pub spec fn is_safe(feeding: Feeding, ledger: Ledger, now: Stamp) -> Bool {
  ledger.open is none
    and not ledger.is_settled(feeding.tank, feeding.meal)
    and not ledger.orders.has_replaced(feeding.tank, feeding.meal)
    and not is_fasting(feeding.tank, ledger, now.wall)
    and any plan in ledger.plans { keeps_to(plan, feeding, ledger, now) }
}

pub spec fn is_fasting(tank: Str, ledger: Ledger, moment: Moment) -> Bool {
  any fast in ledger.orders.fasts_of(tank) { fast.from <= moment < fast.until }
}

// The meal's time fell in a fast, or one has started since.
pub spec fn was_fasted(tank: Str, meal: LocalTime, ledger: Ledger, zone: Zone, now: Stamp) -> Bool {
  due = min(calendar.moment_of(meal, zone), now.wall)
  is_fasting(tank, ledger, due)
    or any fast in ledger.orders.fasts_of(tank) { due < fast.from <= now.wall }
}

pub spec fn keeps_to(plan: Plan, feeding: Feeding, ledger: Ledger, now: Stamp) -> Bool {
  plan.tank == feeding.tank
    and calendar.is_scheduled(Meal { due: feeding.meal, grams: feeding.grams }, plan)
    and not ledger.had_before_move(plan, feeding.meal)
    and ledger.grams_on(feeding.tank, feeding.day) + feeding.grams <= plan.ration
    and if ledger.last_dispensed(feeding.tank) is some(fed) { now.since(fed) >= plan.gap }
    and every fed in ledger.orders.hand_feedings(feeding.tank) { now.since(fed.at) >= plan.gap }
}

// The feeding is for its tank's latest meal, or else the one that was brought forward. It can be
// served now, and counts against today.
pub spec fn is_due(feeding: Feeding, ledger: Ledger, zone: Zone, now: Stamp) -> Bool {
  local = zone.to_local(now.wall)
  meal = Meal { due: feeding.meal, grams: feeding.grams }
  feeding.day == local.date and any plan in ledger.plans {
    plan.tank == feeding.tank
      and (calendar.is_latest(meal, plan, local)
        or is_brought_forward(meal, plan, ledger, zone, now))
      and can_fit(meal, plan, ledger, zone, now)
      and wait_for_gap(plan, ledger, now) == 0s
  }
}

// It's the tank's next meal today, the one before it is settled, and it has been asked for.
pub spec fn is_brought_forward(
  meal: Meal,
  plan: Plan,
  ledger: Ledger,
  zone: Zone,
  now: Stamp,
) -> Bool {
  local = zone.to_local(now.wall)
  calendar.is_next(meal, plan, local)
    and meal.due.date == local.date
    and ledger.is_settled(plan.tank, calendar.latest_meal(plan, local).due)
    and is_requested(plan.tank, meal.due, ledger, now.wall)
}

// `serve` has named this meal, and no fast has been in force since.
pub spec fn is_requested(tank: Str, meal: LocalTime, ledger: Ledger, now: Moment) -> Bool {
  any request in ledger.orders.requests_of(tank) {
    request.meal == meal
      and request.at <= now
      and every fast in ledger.orders.fasts_of(tank) { fast.until <= request.at or now < fast.from }
  }
}

// README.md's conditions for a meal, once the gap after the last feeding is over.
pub spec fn can_fit(meal: Meal, plan: Plan, ledger: Ledger, zone: Zone, now: Stamp) -> Bool {
  local = zone.to_local(now.wall)
  after = if calendar.precedes(local, meal.due) { meal.due } else { local }
  next = calendar.moment_of(calendar.next_meal(plan, after).due, zone)
  later = plan.meals.filter(daily => is_still_owed(daily, plan, ledger, zone, after))
  not ledger.had_before_move(plan, meal.due)
    and not was_fasted(plan.tank, meal.due, ledger, zone, now)
    and wait_for_gap(plan, ledger, now) + plan.gap <= next - now.wall
    and meal.grams <= room_beside(later, plan.ration - ledger.grams_on(plan.tank, local.date))
}

// What remains of `left` once each of these meals, from the last, has kept its grams if they fit.
pub spec fn room_beside(meals: [DailyMeal], left: Int) -> Int {
  claim min(left, 0) <= result <= left

  first = meals.first() else return left
  room = room_beside(meals[1..], left)
  if first.grams <= room { room - first.grams } else { room }
}

// Serving a meal from the remainder leaves as much kept for the later ones, so they still fit.
pub proof fn kept_room_lasts(meals: [DailyMeal], left: Int, grams: Grams) {
  require grams <= room_beside(meals, left)
  claim room_beside(meals, left - grams) == room_beside(meals, left) - grams

  if not meals.is_empty() { kept_room_lasts(meals[1..], left, grams) }
}

// Only a meal that's still to be served today can keep room in the ration.
pub spec fn is_still_owed(
  daily: DailyMeal,
  plan: Plan,
  ledger: Ledger,
  zone: Zone,
  now: LocalTime,
) -> Bool {
  due = LocalTime { date: now.date, time: daily.time }
  now.time < due.time
    and not ledger.is_settled(plan.tank, due)
    and not ledger.had_before_move(plan, due)
    and not is_fasting(plan.tank, ledger, calendar.moment_of(due, zone))
}

pub spec fn wait_for_gap(plan: Plan, ledger: Ledger, now: Stamp) -> Duration {
  fed = ledger.last_fed(plan.tank, now) else return 0s
  max(plan.gap - now.since(fed), 0s)
}

spec fn can_rest(plan: Plan, ledger: Ledger, zone: Zone, now: Stamp) -> Bool {
  meal = calendar.latest_meal(plan, zone.to_local(now.wall))
  next = calendar.next_meal(plan, zone.to_local(now.wall))
  must_wait = wait_for_gap(plan, ledger, now) > 0s
  if not ledger.is_settled(plan.tank, meal.due) {
    can_fit(meal, plan, ledger, zone, now) and must_wait
  } else if is_brought_forward(next, plan, ledger, zone, now) {
    ledger.is_settled(plan.tank, next.due)
      or not can_fit(next, plan, ledger, zone, now)
      or must_wait
  } else {
    true
  }
}

// What's known about a meal that's due and unserved.
data Situation {
  was_fasted: Bool,  // at any time since it fell due
  was_moved: Bool,   // from a time at which the tank may have had it
  gap: Duration,
  gap_left: Duration,    // until the gap after the last feeding is over, which is 0s if it is
  until_next: Duration,  // until the tank's next meal is due
  grams: Int,
  spare_grams: Int,  // today's ration, less what was given and what's kept for later meals
}

type Verdict = serve | wait | drop(DropReason)

// The same rule covers a meal that's on time and one that's late. A late meal never takes the place
// of a later one, either in time or in the ration.
fn verdict(meal: Situation) -> Verdict {
  spec fits_ration = meal.grams <= meal.spare_grams
  spec fits_gaps = meal.gap_left + meal.gap <= meal.until_next
  spec is_ruled_out = meal.was_fasted or meal.was_moved
  claim (result is :serve)
    == (not is_ruled_out and fits_ration and fits_gaps and meal.gap_left <= 0s)
  claim (result is :drop(_)) == (is_ruled_out or not (fits_ration and fits_gaps))

  if meal.was_fasted { return :drop(:fasting) }
  if meal.was_moved { return :drop(:moved) }
  if meal.gap_left + meal.gap > meal.until_next { return :drop(:gap) }
  if meal.grams > meal.spare_grams { return :drop(:ration) }
  if meal.gap_left > 0s { :wait } else { :serve }
}

// Returns the next thing for the leader to record, or none if there's nothing to do now.
pub fn next_event(ledger: Ledger, zone: Zone, now: Stamp) -> Event? {
  claim if result is some(:started(feeding)) { is_safe(feeding, ledger, now) }
  claim if result is some(:started(feeding)) { is_due(feeding, ledger, zone, now) }

  // No meal goes out before its time unless `serve` named that very meal.
  claim if result is some(:started(feeding))
      and calendar.precedes(zone.to_local(now.wall), feeding.meal) {
    any request in ledger.orders.requests_of(feeding.tank) { request.meal == feeding.meal }
  }

  // A meal is only dropped if it's due and unserved, and can't be served.
  claim if result is some(:dropped(dropped)) {
    not ledger.is_settled(dropped.tank, dropped.meal) and any plan in ledger.plans {
      meal = calendar.latest_meal(plan, zone.to_local(now.wall))
      plan.tank == dropped.tank
        and meal.due == dropped.meal
        and not can_fit(meal, plan, ledger, zone, now)
    }
  }

  // The leader only rests if every meal that's still owed is waiting for its gap, or is early and
  // can't be served yet.
  claim if result is none and ledger.open is none {
    every plan in ledger.plans { can_rest(plan, ledger, zone, now) }
  }

  claim if result is some(event) {
    ledger.open is none and event is :started(_) | :dropped(_) | :missed(_)
  }

  if ledger.open is not none { return none }

  // One tank is fed at a time, so the meal that's nearest to being dropped goes first.
  local = zone.to_local(now.wall)
  var chosen: Event? = none, least_slack = forever
  for at, plan in ledger.plans {
    invariant if chosen is none {
      every done in ledger.plans[..at] { can_rest(done, ledger, zone, now) }
    }

    invariant if chosen is some(:started(feeding)) { is_due(feeding, ledger, zone, now) }

    latest = calendar.latest_meal(plan, local)
    is_early = ledger.is_settled(plan.tank, latest.due)
    meal = if is_early { early_meal(plan, ledger, zone, now.wall) else continue } else { latest }
    if ledger.is_settled(plan.tank, meal.due) { continue }
    if missed_before(meal.due, plan, ledger) is some(missed) { return :missed(missed) }

    situation = situation_of(meal, plan, ledger, zone, now, is_early)
    prove situation.gap_left == wait_for_gap(plan, ledger, now)
    prove (verdict(situation) is :drop(_)) == not can_fit(meal, plan, ledger, zone, now)
    slack = situation.until_next - situation.gap
    match verdict(situation) {
      :drop(_) if is_early => {}  // It has another chance at its own time.
      :drop(reason) => return :dropped(Dropped { tank: plan.tank, meal: meal.due, reason })
      :wait => {}
      :serve => if chosen is none or slack < least_slack {
        feeding = Feeding { tank: plan.tank, meal: meal.due, grams: meal.grams, day: local.date }
        prove is_due(feeding, ledger, zone, now)
        (chosen, least_slack) = (:started(feeding), slack)
      }
    }
  }

  chosen
}

// The tank's next meal, if `serve` has brought it forward. A fast cancels the request.
pub fn early_meal(plan: Plan, ledger: Ledger, zone: Zone, now: Moment) -> Meal? {
  requests = ledger.orders.requests_of(plan.tank)
  if requests.is_empty() { return none }

  local = zone.to_local(now)
  meal = calendar.next_meal(plan, local)
  is_wanted = meal.due.date == local.date and requests.any(request => {
    request.meal == meal.due
      and request.at <= now
      and not ledger.orders.has_fast_during(plan.tank, request.at, now)
  })

  if is_wanted and not ledger.moved_times(plan, local.date).has(meal.due.time) {
    meal
  } else {
    none
  }
}

fn situation_of(
  meal: Meal,
  plan: Plan,
  ledger: Ledger,
  zone: Zone,
  now: Stamp,
  is_early: Bool,
) -> Situation {
  local = zone.to_local(now.wall)

  // An early meal leaves a gap and room for the meals after its own time, and not for itself.
  later_than = if is_early { meal.due } else { local }
  left = plan.ration - ledger.grams_on(plan.tank, local.date)
  Situation {
    was_fasted: is_stopped_by_fast(plan.tank, meal.due, ledger, zone, now.wall),
    was_moved: ledger.moved_times(plan, meal.due.date).has(meal.due.time),
    gap: plan.gap,
    gap_left: gap_left(plan, ledger, now),
    until_next: calendar.moment_of(calendar.next_meal(plan, later_than).due, zone) - now.wall,
    grams: meal.grams,
    spare_grams: spare_grams(meals_still_owed(plan, ledger, zone, later_than), left),
  }
}

// Whether a fast stops a meal that's still unserved at that moment. Any fast since the meal's time
// does, and if its time hasn't come, one that's in force.
pub fn is_stopped_by_fast(
  tank: Str,
  meal: LocalTime,
  ledger: Ledger,
  zone: Zone,
  at: Moment,
) -> Bool {
  ledger.orders.has_fast_during(tank, min(calendar.moment_of(meal, zone), at), at)
}

// Whether a feeding that was chosen at one time may have its dispenser started at another.
// `counted` is the hand feedings that were known then. If they've changed, the meal has to be
// decided again.
pub fn still_stands(
  feeding: Feeding,
  chosen: Stamp,
  counted: [HandFeeding],
  ledger: Ledger,
  zone: Zone,
  now: Moment,
) -> Bool {
  claim every fast in ledger.orders.fasts_of(feeding.tank) {
    if result and fast.from <= now < fast.until { fast.under_way == chosen }
  }

  claim every fed in ledger.orders.hand_feedings(feeding.tank) {
    if result { counted.has(fed) or fed.under_way == chosen }
  }

  binding = ledger.orders.hand_feedings(feeding.tank).filter(fed => fed.under_way != chosen)
  if binding != counted.filter(fed => fed.under_way != chosen) { return false }

  // An early meal was due by the time that it was chosen.
  due = min(calendar.moment_of(feeding.meal, zone), min(chosen.wall, now))
  ledger.orders.fasts_of(feeding.tank)
    .all(fast => fast.under_way == chosen or not fast.overlaps(due, now))
}

// Why a tank's next meal can't be brought forward.
pub type Obstacle =
  | no_meal_left
  | under_way(LocalTime)
  | still_due(LocalTime)
  | settled(LocalTime)
  | ruled_out(LocalTime, DropReason)
  | too_soon(gap_ends: Moment)

// The meal for `serve` to ask for, or why a leader couldn't serve it now.
pub fn meal_to_serve(plan: Plan, ledger: Ledger, zone: Zone, now: Stamp) -> Meal fails Obstacle {
  claim if succeeds {
    calendar.is_next(result, plan, zone.to_local(now.wall))
      and result.due.date == zone.to_local(now.wall).date
      and not ledger.is_settled(plan.tank, result.due)
      and can_fit(result, plan, ledger, zone, now)
      and wait_for_gap(plan, ledger, now) == 0s
  }

  local = zone.to_local(now.wall)
  (latest, meal) = (calendar.latest_meal(plan, local).due, calendar.next_meal(plan, local))
  if meal.due.date != local.date { fail Obstacle.no_meal_left }

  // Its gap hasn't begun, however long ago its leader was lost.
  if ledger.open is some(open) and open.feeding.tank == plan.tank {
    fail Obstacle.under_way(open.feeding.meal)
  }

  if not ledger.is_settled(plan.tank, latest)
      and not has_lapsed(latest, plan, ledger, zone, now.wall) {
    fail Obstacle.still_due(latest)
  }

  if ledger.is_settled(plan.tank, meal.due) { fail Obstacle.settled(meal.due) }
  if early_meal(plan, ledger, zone, now.wall) is not none { fail Obstacle.still_due(meal.due) }

  situation = situation_of(meal, plan, ledger, zone, now, is_early: true)
  match verdict(situation) {
    :serve => meal
    :wait => fail Obstacle.too_soon(now.wall + situation.gap_left)
    :drop(reason) => fail Obstacle.ruled_out(meal.due, reason)
  }
}

// Whether a move or a fast had dropped the meal by then, though no leader may have recorded that.
fn has_lapsed(meal: LocalTime, plan: Plan, ledger: Ledger, zone: Zone, at: Moment) -> Bool {
  ledger.moved_times(plan, meal.date).has(meal.time)
    or is_stopped_by_fast(plan.tank, meal, ledger, zone, at)
}

// What to record for feed that was given by hand.
pub fn hand_feeding(grams: Grams, at: Moment, plan: Plan, ledger: Ledger, zone: Zone) -> Fed {
  local = zone.to_local(at)
  meal = (early_meal(plan, ledger, zone, at) else calendar.latest_meal(plan, local)).due

  // A feeding that's under way may yet be withdrawn, and another by hand deleted as a mistake.
  is_open = ledger.fate(plan.tank, meal) is none | some(:feeding | :by_hand)
    and not has_lapsed(meal, plan, ledger, zone, at)
  replaces = if is_open { Replaced { meal, times: plan.timetable() } } else { none }
  Fed { grams, time: at, day: local.date, replaces }
}

// How long a meal that's due is left to wait for its gap. That's 0s if it's served or dropped now.
pub fn time_to_wait(meal: Meal, plan: Plan, ledger: Ledger, zone: Zone, now: Stamp) -> Duration {
  wait = gap_left(plan, ledger, now)
  if wait == 0s { return 0s }
  situation = situation_of(meal, plan, ledger, zone, now, is_early: false)
  if verdict(situation) is :wait { wait } else { 0s }
}

fn gap_left(plan: Plan, ledger: Ledger, now: Stamp) -> Duration {
  since_fed = ledger.last_fed(plan.tank, now).map(fed => now.since(fed)) else plan.gap
  if since_fed < plan.gap { plan.gap - since_fed } else { 0s }
}

// That date's meals after this time. One may have been had already, if it was moved or the clock
// was set back.
fn meals_still_owed(plan: Plan, ledger: Ledger, zone: Zone, after: LocalTime) -> List<DailyMeal> {
  claim result == plan.meals.filter(daily => is_still_owed(daily, plan, ledger, zone, after))

  moved = Set.of(ledger.moved_times(plan, after.date))
  plan.meals.filter(daily => {
    due = LocalTime { date: after.date, time: daily.time }
    daily.time > after.time
      and not ledger.is_settled(plan.tank, due)
      and not moved.has(daily.time)
      and not ledger.orders.is_fasting(plan.tank, calendar.moment_of(due, zone))
  })
}

fn spare_grams(later: [DailyMeal], left: Int) -> Int {
  claim result == room_beside(later, left)

  var spare = left
  for meal in reverse later {
    if meal.grams <= spare { spare -= meal.grams }
  }

  spare
}

// The meals since the tank's last entry that `current` has overtaken. Serving one now would leave
// no gap before `current`.
fn missed_before(current: LocalTime, plan: Plan, ledger: Ledger) -> Missed? {
  since = try ledger.last_meal(plan.tank)
  var first: LocalTime? = none, last = since, count = 0
  for days in 0..current.date.day_number() - since.date.day_number() + 1 {
    date = since.date.plus_days(days) else panic("it's between two dates")
    for daily in plan.meals {
      due = LocalTime { date, time: daily.time }
      is_between = calendar.is_before(since, due) and calendar.is_before(due, current)
      if is_between and not ledger.is_settled(plan.tank, due) {
        (first, last, count) = (first else due, due, count + 1)
      }
    }
  }

  Missed { tank: plan.tank, first: try first, last, count }
}

// What a leader records if its schedule isn't the journal's. A meal whose time has already passed
// isn't owed unless the old schedule owed it too, since the tank may have been fed some other way.
pub fn adoption(plans: [Plan], ledger: Ledger, local: LocalTime) -> List<Event> {
  claim every event in result { event is :dropped(_) | :scheduled(_) }
  claim if plans != ledger.plans {
    result.last() is some(:scheduled(new)) and new.plans == plans
  }

  var events = List<Event>()
  if plans == ledger.plans { return events }

  old_meals = Map.of(ledger.plans, plan => (plan.tank, calendar.latest_meal(plan, local).due))
  for plan in plans {
    meal = calendar.latest_meal(plan, local).due
    if old_meals.get(plan.tank) != meal and not ledger.is_settled(plan.tank, meal) {
      events.push(:dropped(Dropped { tank: plan.tank, meal, reason: :not_scheduled }))
    }
  }

  // This comes last, so that a crash can't leave the new schedule without those entries.
  events.push(:scheduled(Schedule { plans: copy plans }))
  events
}
