// Compares the rules with a slow model of README.md's "Which meals are served", over two tanks,
// outages, restarts, a clock that's set, schedules that change and the technician's orders. The
// model counts in minutes, knows its meals as breakfast, lunch and dinner, and shares no code with
// the rules.
import zone { Zone }
import ./entries { Entry, Event }
import ./examples { at }
import ./ledger { Ledger }
import ./orders { Action, Order, Orders, Period, Resume, Serve }
import ./rules
import ./schedule
import ./stamp { Stamp }

const day = 24 * 60

type Tank = a | b
type Course = breakfast | lunch | dinner

table Gap | minutes: Int {
  short   | 0
  medium  | 120
  long    | 240
}

// One tank's line in the schedule. Each course has an early and a late time.
data Line { gap: Gap, is_late: [Bool; 3], has_spare_ration: Bool, has_big_lunch: Bool }

table usual_time(course: Course, is_late: Bool) -> Int {
  :breakfast | false => 6 * 60
  :breakfast | true  => 7 * 60 + 30
  :lunch     | false => 12 * 60
  :lunch     | true  => 13 * 60
  :dinner    | false => 18 * 60
  :dinner    | true  => 23 * 60 + 30
}

fn Line.time(self, course: Course) -> Int { usual_time(course, @is_late[Int(course)]) }

fn Line.grams(self, course: Course) -> Int {
  if course is :lunch and @has_big_lunch { 200 } else { 90 + Int(course) }
}

fn Line.ration(self) -> Int {
  Course.all.sum(course => @grams(course)) + if @has_spare_ration { 100 } else { 0 }
}

fn Line.text(self, tank: Tank) -> Text {
  meals = Course.all.map(course => {
    "{(@time(course) / 60).zero_pad(2)}:{(@time(course) % 60).zero_pad(2)}={@grams(course)}"
  })

  "{tank.name} gap={@gap.minutes}m ration={@ration()} {meals.join(" ")}\n"
}

data Meal { course: Course, date: Int, due: Int }

// The meals of yesterday, today and tomorrow, in order.
fn Line.meals_around(self, now: Int) -> List<Meal> {
  [-1, 0, 1].flat_map(offset => {
    date = now.floor_div(day) + offset
    Course.all.map(course => Meal { course, date, due: date * day + @time(course) })
  })
}

fn Line.latest(self, now: Int) -> Meal {
  @meals_around(now).last_where(meal => meal.due <= now) else panic("yesterday had meals")
}

fn Line.next_today(self, now: Int) -> Meal? {
  @meals_around(now).first_where(meal => meal.due > now and meal.date == now.floor_div(day))
}

data Clocks { wall: Int = 0, boot: Int = 0, uptime: Int = 0 }

fn Clocks.stamp(self) -> Stamp {
  Stamp { wall: at("00:00").wall + 1m * @wall, boot: "{@boot}", uptime: 1m * @uptime }
}

data Given { tank: Tank, meal: Meal, line: Line, began: Clocks, ended: Clocks }

data HandFeeding { tank: Tank, grams: Int, at: Clocks }
data Fast { tank: Tank, from: Int, until: Int }
data Request { tank: Tank, due: Int, asked: Int }

type Model {
  lines: [Line; 2],
  now: Clocks = Clocks {},
  given: List<Given> = [],
  dropped: List<(Tank, Int)> = [],
  fasts: List<Fast> = [],
  by_hand: List<HandFeeding> = [],
  replaced: List<Given> = [],
  requests: List<Request> = [],
}

fn Model.is_fasting(self, tank: Tank, minute: Int) -> Bool {
  @fasts.any(fast => fast.tank == tank and fast.from <= minute < fast.until)
}

fn Model.was_fasted(self, tank: Tank, meal: Meal, now: Int) -> Bool {
  @is_fasting(tank, min(meal.due, now))
    or @fasts.any(fast => fast.tank == tank and meal.due <= fast.from <= now)
}

fn Model.given_to(self, tank: Tank) -> List<Given> { @given.filter(given => given.tank == tank) }

fn Model.had_by(self, tank: Tank) -> List<Given> {
  (@given + @replaced).filter(had => had.tank == tank)
}

fn Model.gap_left(self, tank: Tank) -> Int {
  var feedings = @by_hand.filter(fed => fed.tank == tank).map(fed => fed.at)
  if @given_to(tank).last() is some(given) { feedings.push(given.ended) }
  ages = feedings.map(fed => if fed.boot == @now.boot {
    @now.uptime - fed.uptime
  } else {
    max(@now.wall - fed.wall, @now.uptime)
  })

  max(@lines[Int(tank)].gap.minutes - (ages.min() else return 0), 0)
}

fn Model.grams_today(self, tank: Tank) -> Int {
  by_hand = @by_hand.filter(
    fed => fed.tank == tank and fed.at.wall.floor_div(day) == @now.wall.floor_div(day)
  )
  by_hand.sum(fed => fed.grams)
    + @given_to(tank)
      .filter(given => given.began.wall.floor_div(day) == @now.wall.floor_div(day))
      .sum(given => given.line.grams(given.meal.course))
}

// The meal's time has changed, and so has that of a meal, no earlier, that the tank had that day.
fn Model.was_moved(self, tank: Tank, meal: Meal) -> Bool {
  line = @lines[Int(tank)]
  that_day = @had_by(tank).filter(given => given.meal.date == meal.date)
  that_day.any(earlier => {
    earlier.line.time(meal.course) != line.time(meal.course) and that_day.any(had => {
      time = had.line.time(had.meal.course)
      Int(had.meal.course) >= Int(meal.course)
        and time == earlier.line.time(had.meal.course)
        and time != line.time(had.meal.course)
    })
  })
}

fn Model.is_decided(self, tank: Tank, meal: Meal) -> Bool {
  @dropped.has((tank, meal.due)) or @had_by(tank).any(given => given.meal.due == meal.due)
}

// The next meal, if it had been asked for by then, with no fast since.
fn Model.asked_for(self, tank: Tank, now: Int) -> Meal? {
  meal = try @lines[Int(tank)].next_today(now)
  is_asked = @requests.any(request => {
    request.tank == tank
      and request.due == meal.due
      and request.asked <= now
      and not @was_fasted(tank, Meal { ..meal, due: request.asked }, now)
  })

  if is_asked and not @was_moved(tank, meal) { meal } else { none }
}

// Whether the meal can be served once the gap is over.
fn Model.can_serve(self, tank: Tank, meal: Meal) -> Bool {
  (line, now) = (@lines[Int(tank)], @now.wall)
  to_come = line.meals_around(now).filter(other => other.due > now and other != meal)
  rest_of_today = to_come.filter(other => {
    other.date == now.floor_div(day)
      and not @is_decided(tank, other)
      and not @was_moved(tank, other)
      and not @is_fasting(tank, other.due)
  })

  var kept = 0
  for other in rest_of_today.reversed() {
    if @grams_today(tank) + kept + line.grams(other.course) <= line.ration() {
      kept += line.grams(other.course)
    }
  }

  needed = line.grams(meal.course) + kept
  not (@was_moved(tank, meal)
    or @was_fasted(tank, meal, now)
    or now + @gap_left(tank) + line.gap.minutes > to_come[0].due
    or @grams_today(tank) + needed > line.ration())
}

// Serves or drops the tank's latest meal, or else serves the one that was asked for. It says what
// it did, if anything.
fn Model.decide(edit self, tank: Tank) -> Text? {
  (line, now) = (@lines[Int(tank)], @now.wall)
  meal = if @is_decided(tank, line.latest(now)) {
    try @asked_for(tank, now)
  } else {
    line.latest(now)
  }

  if @is_decided(tank, meal) { return none }

  if not @can_serve(tank, meal) {
    if meal.due > now { return none }
    @dropped.push((tank, meal.due))
    return "{tank.name} {meal.due}: dropped, fasting {@was_fasted(tank, meal, now)}"
  }

  if @gap_left(tank) > 0 { return none }
  @given.push(Given { tank, meal, line, began: @now, ended: @now })
  "{tank.name} {meal.due}: {line.grams(meal.course)} g"
}

// The real rules and ledger, beside the model.
type Farm {
  model: Model,
  ledger: Ledger = Ledger.new(),
  ordered: List<Order> = [],
  leaders_lost: Int = 0,
}

fn Farm.new(lines: [Line; 2]) -> Farm {
  var farm = Farm { model: Model { lines } }
  for tank in Tank.all {
    farm.model.dropped.push((tank, lines[Int(tank)].latest(0).due))
  }

  farm.adopt()
  farm
}

fn Farm.record(edit self, event: Event) { @ledger.apply(Entry { event, at: @model.now.stamp() }) }

fn Farm.adopt(edit self) {
  plans = schedule.parse(Tank.all.map(tank => @model.lines[Int(tank)].text(tank)).join(""))
  local = Zone.new_utc().to_local(@model.now.stamp().wall)
  for event in rules.adoption(plans, @ledger, local) { @record(event) }
}

fn Farm.change(edit self, tank: Tank, line: Line) {
  due = line.latest(@model.now.wall).due
  if due != @model.lines[Int(tank)].latest(@model.now.wall).due { @model.dropped.push((tank, due)) }
  @model.lines[Int(tank)] = line
  @adopt()
}

fn Farm.order(edit self, tank: Tank, action: Action) {
  @ordered.push(Order { id: "{@ordered.size}", tank: tank.name, action, at: @model.now.stamp() })
  @ledger.set_orders(Orders.of(@ordered))
}

fn moment_at(minute: Int) -> Moment { at("00:00").wall + 1m * minute }

fn Farm.fast(edit self, tank: Tank, from: Int, until: Int) {
  @model.fasts.push(Fast { tank, from, until })
  @order(tank, :fast(Period { from: moment_at(from), until: moment_at(until) }))
}

fn Farm.resume(edit self, tank: Tank) {
  now = @model.now.wall
  for edit fast in @model.fasts {
    if fast.tank == tank { fast.until = min(fast.until, now) }
  }

  @model.fasts.retain(fast => fast.from < fast.until)
  fasts = @ledger.orders.fasts_left(tank.name, moment_at(now)).map(fast => copy fast.id)
  @order(tank, :resume(Resume { fasts }))
}

fn Farm.feed_by_hand(edit self, tank: Tank, grams: schedule.Grams, minutes_ago: Int) {
  (line, now) = (@model.lines[Int(tank)], @model.now)
  then = Clocks { ..now, wall: now.wall - minutes_ago, uptime: now.uptime - minutes_ago }
  meal = @model.asked_for(tank, then.wall) else line.latest(then.wall)
  @model.by_hand.push(HandFeeding { tank, grams, at: then })
  if not (@model.is_decided(tank, meal)
      or @model.was_moved(tank, meal)
      or @model.was_fasted(tank, meal, then.wall)) {
    @model.replaced.push(Given { tank, meal, line, began: then, ended: then })
  }

  plan = @ledger.plans[Int(tank)]
  @order(tank, :fed(rules.hand_feeding(grams, moment_at(then.wall), plan, @ledger, Zone.new_utc())))
}

fn Farm.ask(edit self, tank: Tank) {
  now = @model.now.wall
  meal = @model.lines[Int(tank)].next_today(now) else return
  @model.requests.push(Request { tank, due: meal.due, asked: now })
  @order(tank, :serve(Serve { meal: Zone.new_utc().to_local(moment_at(meal.due)) }))
}

fn Farm.pass(edit self, minutes: Int) {
  @model.now.wall += minutes
  @model.now.uptime += minutes
}

// Does all that there is to do now. The last feeding is left open.
fn Farm.lead(edit self) {
  var expected = List<Text>(), done = List<Text>()
  for tank in Tank.all {
    while @model.decide(tank) is some(decision) { expected.push(decision) }
  }

  while done.size < expected.size {
    @end_feeding(:given)
    event = @next_decision() else break
    @record(event)
    match event {
      :started(feeding) => done.push("{feeding.tank} {minute_of(feeding.meal)}: {feeding.grams} g")
      :dropped(dropped) => done.push(
        "{dropped.tank} {minute_of(dropped.meal)}: dropped, fasting {dropped.reason is :fasting}"
      )
      else => panic("unexpected event")
    }
  }

  expect done.sorted() == expected.sorted() and @next_decision() is none
}

fn minute_of(meal: zone.LocalTime) -> Int { (meal.date.at(meal.time) - at("00:00").wall) / 1m }

// The model has no record of the meals that a later one overtook, so those are noted and skipped.
fn Farm.next_decision(edit self) -> Event? {
  loop {
    event = try rules.next_event(@ledger, Zone.new_utc(), @model.now.stamp())
    if event is not :missed(_) { return event }
    @record(event)
  }
}

fn Farm.end_feeding(edit self, outcome: entries.Outcome) {
  feeding = copy @ledger.open?.feeding else return
  @record(feeding.ending(outcome))
  if outcome is :leader_lost { @leaders_lost += 1 }
  edit given = @model.given.last_where(each => each.tank.name == feeding.tank) else panic("no such")
  given.ended = @model.now
}

type HalfHours = Int where 0 <= it <= 12
type Hours = Int where -30 <= it <= 30

type Step =
  | wait(HalfHours)
  | wait_for_meal(Tank)
  | outage_hours(u8)
  | lose_leader(HalfHours)  // during a feeding, if one has just begun
  | restart_machine(HalfHours)
  | set_clock(Hours)
  | change(Tank, Line)
  | fast(Tank, delay: HalfHours, length: HalfHours)
  | resume(Tank)
  | feed_by_hand(Tank, grams: u8, outage: HalfHours, ago: HalfHours)
  | ask(Tank, is_leading: Bool)  // for its next meal, whether or not that can be served

fn Farm.take_step(edit self, step: Step) {
  if step is not :lose_leader(_) | :restart_machine(_) { @end_feeding(:given) }
  match step {
    :wait(half_hours) | :lose_leader(half_hours) => @pass(30 * half_hours)
    :wait_for_meal(tank) => {
      now = @model.now.wall
      @pass(@model.lines[Int(tank)].meals_around(now).filter(meal => meal.due > now)[0].due - now)
    }
    :outage_hours(hours) => @pass(60 * Int(hours))
    :restart_machine(half_hours) => {
      @model.now = Clocks { wall: @model.now.wall + 30 * half_hours, boot: @model.now.boot + 1 }
    }
    :set_clock(hours) => @model.now.wall += 60 * hours
    :change(tank, line) => @change(tank, line)
    :fast(tank, delay, length) => {
      from = @model.now.wall + 30 * delay
      @fast(tank, from, from + 30 + 90 * length)
    }
    :resume(tank) => @resume(tank)
    :feed_by_hand(tank, grams, outage, ago) => {
      @pass(30 * outage)
      @feed_by_hand(tank, 1 + Int(grams), 30 * ago)
    }
    :ask(tank, is_leading) => {
      @ask(tank)
      if not is_leading { return }
    }
  }

  @end_feeding(:leader_lost)
  @lead()
}

test "the rules serve and drop just the meals that the model does" (
  lines: [Line; 2],
  steps: List<Step>,
) {
  var farm = Farm(lines)
  for step in steps { farm.take_step(step) }
  expect farm.ledger.flags().size == farm.leaders_lost

  // Whatever the rule for a moved meal says, no tank has two breakfasts, lunches or dinners a day.
  meals = farm.model.given.map(given => (given.tank, given.meal.date, given.meal.course))
  expect Set.of(meals).size == meals.size
  expect not farm.model.replaced.any(had => meals.has((had.tank, had.meal.date, had.meal.course)))
}

test "however the clock is set within a day, a tank that's in time for each meal gets them all" (
  line: Line,
) {
  var farm = Farm([line, line])
  var courses: List<Course> = [:breakfast, :lunch, :dinner]
  while not courses.is_empty() {
    course = courses.remove(each(0..courses.size))
    farm.model.now.uptime += day
    farm.model.now.wall = line.time(course)
    farm.lead()
    farm.end_feeding(:given)
  }

  expect farm.model.given.size == 2 * 3
}

test "with nothing going wrong, each tank gets every meal at its time" (lines: [Line; 2]) {
  var farm = Farm(lines)
  for _ in 0..3 * 48 - 1 { farm.take_step(:wait(1)) }
  expect farm.model.given.size == 3 * 2 * 3
  expect farm.model.given.all(given => given.began.wall == given.meal.due)
}
