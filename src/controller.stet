// One controller. It stands by until it gets the lock, and then leads.
import cli
import file_details
import io
import net
import sockets
import system
import unix
import zone { Zone }
import ./alarm { Alarm }
import ./dispenser { IfUnseen, Watch }
import ./dispenser_log
import ./entries { Entry, Event, Feeding }
import ./flags { Occasion, Reminder }
import ./journal { Journal }
import ./orders { HandFeeding }
import ./presence { Presence, Silence }
import ./rules
import ./schedule { Plan }
import ./stamp

pub data Options {
  folder: Path,
  plans: List<Plan>,
  zone: Zone,
  dispense: cli.Setting,
  time_limit: Duration,
  alarm: cli.Setting,
  freeze_after: Duration,
  freeze_at: DrillPoint?,
}

// Where the drill can have a leader freeze itself.
pub type DrillPoint = before_start | after_start | after_spawn | dispensing | before_end | after_end

// How often a standby tries the lock, and a leader looks at its dispenser.
const quick_poll = 50ms

// How often an idle leader looks for a meal that's due.
const idle_poll = 250ms

// How long a leader that has handed over leaves the lock for a standby to take.
const handover_time = 2s

// The same, for a leader that has given up because something failed.
const retry_time = 5s

type Request = hand_over | stop

type Controller {
  options: Options,
  boot: Text,
  presence: Presence,
  mark: Text,
  journal: Journal,
  alarm: Alarm,
  reminder: Reminder,
  signals: read sockets.SignalQueue,
  request: Request? = none,
}

// Runs until SIGTERM, SIGINT or SIGHUP. SIGUSR1 asks a leader to hand over.
pub fn run(options: Options) {
  // These wait for a reader.
  claim never uses Console
  claim never uses Stdout
  claim never uses Stderr

  io.make_folders(options.folder)
  boot = stamp.read_boot_id()
  sockets.receive_signals([:usr1, :term, :int, :hup], signals => {
    var controller = Controller {
      options,
      boot,
      presence: presence.own(boot, options.freeze_after, options.plans),
      mark: folder_id(options.folder),
      journal: Journal(options.folder),
      alarm: Alarm(options.alarm, options.folder),
      reminder: Reminder(options.folder),
      signals,
    }

    controller.take_turns()
  })

  Log.line("stopped")
}

// This is the same for both controllers, however each spells the folder's path.
fn folder_id(folder: Path) -> Text {
  id_of(file_details.metadata(folder, true) else fail io.error(folder, :missing))
}

fn id_of(details: unix.Metadata) -> Text { "{details.device}:{details.inode}" }

// A controller that can't do its work calls for help and keeps trying, so that feeding goes on as
// soon as the cause is gone. Meanwhile the other controller may do better.
fn Controller.take_turns(edit self) {
  var hold_back = 0s
  while @request is not :stop {
    {
      @lead(@stand_by(hold_back) else return)
      hold_back = handover_time
    } catch e {
      @report_trouble("{e}")
      Log.line("trying again in {retry_time}: {e}")
      hold_back = retry_time
    }
  }
}

fn Controller.report_trouble(edit self, cause: Str) {
  @alarm.sound(:trouble, "controller {Process.pid()} can't feed: {cause}")
}

// A leader calls this wherever it loops, so that no wait or run of meals holds the alarm up.
fn Controller.report_flags(edit self, occasion: Occasion) {
  // That's reported as trouble, and a feeding may only seem flagged for want of the line.
  if @journal.has_skipped_a_line() { return }

  if @reminder.update(@journal.ledger, occasion) { @alarm.clear(:flagged) }
  if @reminder.message is some(message) { @alarm.sound(:flagged, message) }
}

// Follows the journal until it gets the lock, which it doesn't try for at first if it's to hold
// back. Returns none if it's asked to stop.
fn Controller.stand_by(edit self, hold_back: Duration) -> io.Lock? {
  presence.join_standbys(@options.folder, @presence.renewed()) catch e {
    Log.line("the status view won't show this standby: {e}")
  }

  Log.line("standing by")
  began = Clock.monotonic()
  var silence = Silence(began)
  loop {
    @journal.follow() catch e { @report_trouble("{e}") }
    @journal.follow_orders(:routine) catch e { @report_trouble("{e}") }
    is_trying = Clock.monotonic() - began >= hold_back
    lock = if is_trying { @try_lock() } else { none }
    if is_trying and lock is none { @listen_to_leader(edit silence) }

    // A handover that was sent to both controllers is only for the one that was leading then.
    @pause(if lock is none { quick_poll } else { 0s })
    if @request is :stop { return none }
    @request = none
    if lock is not none { return lock }
  }
}

// The lock is on the folder itself, so there's no lock file that someone could delete to get two
// leaders. The system releases it however the leader dies.
fn Controller.try_lock(self) -> io.Lock? {
  io.lock("{@options.folder}/", 0s) catch io.Error { reason: :busy, .. } { none }
}

// The lock doesn't cover a folder that's put in this one's place.
fn Controller.check_lock(self, lock: io.Lock) {
  if folder_id(@options.folder) != id_of(file_details.metadata_of(lock.file)) {
    fail io.error(@options.folder, :changed)
  }
}

// A frozen leader keeps the lock, since it may wake in the middle of a feeding.
fn Controller.listen_to_leader(edit self, edit silence: Silence) {
  silence.observe(presence.last_beat(@options.folder), Clock.monotonic())
  if silence.length < @options.freeze_after { return @alarm.clear(:frozen) }

  // The alarm command may kill this process, so it's only named if it's surely the leader.
  var pid: Int? = none
  if silence.beat is some(leader) and leader.pid != Process.pid() and leader.is_alive(@boot) {
    pid = leader.pid
  }

  @alarm.sound(:frozen, "the leader has been silent for {silence.length.seconds()}s", pid)
}

// Feeds the tanks until there's a request. The caller then drops the lock.
fn Controller.lead(edit self, lock: io.Lock) {
  // Nothing is fed until the journal has been read to its end, and the last dispenser has gone.
  claim before Controller.feed(_, _, _, _) {
    Journal.recover returned _ and last Controller.see_out returned true
  }

  // By whatever route an ending is written, it only says "given" on a watched dispenser's word.
  claim before Journal.record(_, entry) {
    if entry.event is :ended(ending) and ending.outcome is :given {
      last Watch.outcome returned :given
    }
  }

  @alarm.clear(:frozen)
  @beat()
  presence.leave_standbys(@options.folder, @boot) catch e {
    Log.line("the status view will show this leader as a standby: {e}")
  }

  Log.line("leading")
  @take_over()
  while @request is none {
    invariant if @request is none {
      Journal.recover returned _ and last Controller.see_out returned true
    }

    @check_lock(lock)
    @beat()
    @report_flags(:routine)

    // The clock is read first, so that no order from before `now` is missed if this is held up.
    now = stamp.now(@boot)
    @journal.follow_orders(:routine)
    match rules.next_event(@journal.ledger, @options.zone, now) {
      some(:started(feeding)) => @feed(feeding, now, lock)
      some(event) => @record(Entry { event, at: now })
      none => @pause(idle_poll)
    }
  }
}

fn Controller.take_over(edit self) {
  // The last leader may have recorded a dispenser since this one last read the journal.
  claim before dispenser.adopt(_, _, _, _) { Journal.follow called }
  claim before Journal.recover(_) { Journal.follow returned _ }

  // An earlier leader's feeding is always flagged, and only ends when its dispenser has gone.
  claim before Controller.record_ending(_, _, outcome) {
    outcome is not :given and last Controller.see_out returned true
  }

  claim if succeeds and @request is none {
    Journal.recover returned _ and last Controller.see_out returned true
  }

  // A leftover dispenser is stopped even if the journal is unusable. Nothing is fed on this turn,
  // even if that's mended meanwhile, so there's no need to wait for one that can't be seen.
  @journal.follow() catch e {
    _ = @see_out_leftover(if_unseen: :move_on) else return
    fail e
  }

  @report_flags(:takeover)
  leftover = @see_out_leftover(if_unseen: :wait_out_limit) else return
  if @journal.recover() {
    Log.line("removed a half-written entry from the end of the journal")
  }

  if @journal.ledger.open is some(unfinished) {
    @record_ending(unfinished.feeding, leftover.outcome())
  }

  now = stamp.now(@boot)
  for event in rules.adoption(@options.plans, @journal.ledger, @options.zone.to_local(now.wall)) {
    invariant @journal.ledger.open is none

    @record(Entry { event, at: now })
  }
}

// Waits until nothing of an earlier leader's dispenser is running. Returns none if it gave that up
// for a request.
fn Controller.see_out_leftover(edit self, if_unseen: IfUnseen) -> Watch? {
  open = if @journal.ledger.open?.at.boot == @boot { @journal.ledger.open } else { none }
  var leftover = dispenser.adopt(open, @mark, @options.time_limit, if_unseen)
  if leftover.check() is :running and leftover.found.first() is some(process) {
    Log.line("an earlier leader's dispenser is still running, as pid {process.pid}")
  } else if leftover.may_be_unseen {
    Log.line("waiting {@options.time_limit}, as a dispenser may be running unseen")
  }

  if @see_out(edit leftover) { leftover } else { none }
}

// Taking the Lock keeps a standby's code from calling this.
fn Controller.feed(edit self, feeding: Feeding, now: stamp.Stamp, lock: io.Lock) {
  proved require rules.is_safe(feeding, @journal.ledger, now)
  proved require rules.is_due(feeding, @journal.ledger, @options.zone, now)

  // The dispenser starts at most once, and only after its entry is on the disk.
  claim dispenser.start.calls.size <= 1
  claim before dispenser.start(_, dispensed, _, _, _) {
    dispensed == feeding
      and last Journal.record(_, entry) returned _
      and entry.event == :started(feeding)
  }

  // Nor does it start unless the orders were read after that, and still allow it.
  claim before Journal.follow_orders(_, _) { Journal.record returned _ }
  claim before rules.still_stands(_, _, known, _, _, _) {
    known == (old self).journal.ledger.orders.hand_feedings(feeding.tank)
      and Journal.follow_orders(_, :thorough) returned _
  }

  claim before dispenser.start(_, _, _, _, _) {
    last rules.still_stands(feeding, now, _, _, _, _) returned true
  }

  // Nor unless the folder was then still the one that's locked.
  claim before dispenser.start(_, _, _, _, _) {
    after Journal.follow_orders(_, _) returned _ { Controller.check_lock returned _ }
  }

  // A feeding that may have happened is never withdrawn.
  claim before Journal.record(_, entry) {
    if entry.event is :withdrawn(_) { dispenser.start never called }
  }

  // The feeding only ends when its dispenser has gone, and is flagged unless that was seen to
  // succeed.
  claim before Controller.record_ending(_, ended, outcome) {
    ended == feeding
      and (if dispenser.start returned some(_) { last Controller.see_out returned true })
      and if outcome is :given { last Watch.outcome returned :given }
  }

  // It only leaves a dispenser running for a request, which ends this leader's turn.
  claim if succeeds and @request is none and Controller.see_out called {
    last Controller.see_out returned true
  }

  // A command that's missing mustn't use up the meal.
  dispenser.check_exists(@options.dispense.setting())
  log = dispenser_log.open(@options.folder)
  counted = copy @journal.ledger.orders.hand_feedings(feeding.tank)
  @reach(:before_start)

  // The journal is opened by its path. If the folder has been replaced, this entry would go into
  // the new leader's, and use up a meal that the last checks then keep this one from dispensing.
  @check_lock(lock)
  @record(Entry { event: :started(feeding), at: now })
  @reach(:after_start)
  match @make_last_checks(feeding, now, counted, lock) {
    :passed => @dispense(feeding, log)
    :overtaken => @withdraw(feeding)
    :past_midnight => @record_ending(feeding, :held_up)
  }
}

type LastChecks = passed | overtaken | past_midnight

// Looks for what may have changed since the feeding was chosen: the orders, the folder and the
// date.
fn Controller.make_last_checks(
  edit self,
  feeding: Feeding,
  chosen: stamp.Stamp,
  counted: [HandFeeding],
  lock: io.Lock,
) -> LastChecks {
  proved require @journal.ledger.open?.feeding == feeding

  // A command saves its order and then reads the journal, and this does the reverse. So either the
  // order is seen here, or the command reports this feeding as under way.
  @journal.follow_orders(:thorough) catch e {
    @withdraw(feeding)
    fail e
  }

  // Nothing that can wait for the disk belongs between here and the dispenser's start. If the
  // folder has been replaced, its journal is another leader's, so the feeding isn't withdrawn.
  @check_lock(lock)
  wall = Clock.now()
  if not rules.still_stands(feeding, chosen, counted, @journal.ledger, @options.zone, wall) {
    return :overtaken
  }

  // A flush can hang for hours, and the meal was only checked against one day's ration.
  if @options.zone.to_local(wall).date == feeding.day { :passed } else { :past_midnight }
}

// Starts the dispenser, and watches it to its end.
fn Controller.dispense(edit self, feeding: Feeding, log: net.Conn?) {
  proved require @journal.ledger.open?.feeding == feeding

  program = @options.dispense.setting()
  var watch = dispenser.start(program, feeding, log?.id(), @mark, @options.time_limit) else {
    @record_ending(feeding, :not_started)
    fail dispenser.NotStarted {}
  }

  @reach(:after_spawn)
  if watch.recorded is some(process) {
    // The dispenser has to be watched to its end even if this can't be recorded.
    @record(Entry { event: :running(process), at: stamp.now(@boot) }) catch e {
      Log.line("couldn't record the dispenser's pid: {e}")
    }
  }

  @reach(:dispensing)
  if @see_out(edit watch) { @record_ending(feeding, watch.outcome()) }
}

// Waits until nothing of the dispenser is running. Returns false if it gave that up for a request,
// and left the feeding for the next leader to end.
fn Controller.see_out(edit self, edit watch: Watch) -> Bool {
  claim if succeeds {
    if result { last Watch.check returned :gone } else { @request is not none }
  }

  loop {
    @beat()
    @report_flags(:routine)
    progress = watch.check()
    @presence.is_stuck = progress is :unkillable
    match progress {
      :gone => {
        @alarm.clear(:stuck)
        return true
      }
      // Only this process can learn how its own child ends, so that's worth waiting for.
      :running => if @request is not none and not watch.is_own_child() { return false }
      :unkillable => {
        message = "a dispenser can't be killed, and no tank is fed until it's gone"
        @alarm.sound(:stuck, message, watch.found.first()?.pid)
        if @request is not none { return false }
      }
    }

    @pause(quick_poll)
  }
}

fn Controller.record_ending(edit self, feeding: Feeding, outcome: entries.Outcome) {
  proved require @journal.ledger.open?.feeding == feeding
  claim if succeeds {
    @journal.ledger.open is none
      and @journal.ledger.fate(feeding.tank, feeding.meal) == :ended(outcome)
  }

  @reach(:before_end)
  @record(Entry { event: feeding.ending(outcome), at: stamp.now(@boot) })
  @reach(:after_end)
  if outcome is not :given { @report_flags(:new_flag) }
}

fn Controller.withdraw(edit self, feeding: Feeding) {
  proved require @journal.ledger.open?.feeding == feeding

  @record(Entry { event: :withdrawn(feeding), at: stamp.now(@boot) })
}

fn Controller.record(edit self, entry: Entry) {
  proved require if entry.event is :started(feeding) {
    rules.is_safe(feeding, @journal.ledger, entry.at)
  }

  proved require if @journal.ledger.open is some(open) { entry.event.continues(open.feeding) }
  claim if succeeds {
    @journal.ledger.reflects(entry.event)
  } else {
    identical(@journal.ledger, old @journal.ledger)
  }

  @beat()
  @journal.record(entry)
  Log.line("{system.unquoted_line(entry.event.description())}")
}

// The leader beats from the task that does its work, so the beat stops whatever holds that up.
fn Controller.beat(self) {
  // If this keeps failing, the standby sounds the alarm. That's no reason to stop feeding.
  presence.beat(@options.folder, @presence.renewed()) catch _ {}
}

fn Controller.reach(self, point: DrillPoint) {
  if @options.freeze_at == point { _ = ProcessControl.signal(Process.pid(), :stop) }
}

// Every wait goes through here, so that signals are noticed.
fn Controller.pause(edit self, time: Duration) {
  @alarm.reap()
  var wait = time
  while @signals.next(wait) is some(signal) {
    if @request is not :stop {
      @request = if signal is :usr1 { :hand_over } else { :stop }
    }

    wait = 0s
  }
}
