# Notes

## Open questions about the spec
None.

## Rules that must always hold
1. No tank gets a meal twice, even if its time is changed within the date. A feeding that may have
   happened counts as given, and is flagged unless its leader saw it succeed within the time limit.
2. No controller feeds a tank sooner than its minimum gap, or more than its daily ration.
3. A missed meal is served late if the gap and the ration allow it, and is otherwise dropped. No meal
   is dropped to keep room in the ration for one that won't fit.
4. Only the controller that holds the lock dispenses, and never while another dispenser is running.
5. When the leader dies, the standby takes over, even if the last journal entry is half written or a
   dispenser is stuck.
6. When the leader freezes, the standby runs the alarm command.
7. A paused terminal or an unread pipe never keeps a tank from being fed, or an alarm from sounding.
   Nor does anything at the name of the dispenser's log keep a tank from being fed.
8. A last line of the journal that has its newline and no zero byte is never cut off.
9. While a leader runs, no flag stays unacknowledged without the alarm being sounded.
10. Once `fast` has succeeded, no dispenser starts for that tank during the fast, except for a feeding
    that it reported as under way.
11. Once `fed` has succeeded, with the same exception, every later feeding counts that one toward its
    gap and ration, and the meal that it replaced is never dispensed.
12. `fast`, `resume`, `fed` and `serve` exit with 0 only once their order would survive a power cut. An
    order counts in full or not at all, and the command waits for nobody and holds nobody up.
13. `serve` brings forward only the one meal that it names, and never changes its grams.

## Other rules
### The schedule
- Grams are whole numbers. A meal's time may have seconds. A tank's name has ASCII letters, digits, `-`,
  `_` and `.`, and begins with a letter or a digit.
- Times that have gone from a tank's line are paired in order with the new ones. A new time is dropped
  for that date if the tank has had that meal, even by hand, or a later one of those that have gone. If
  meals were added or removed too, every new time that could be that meal is dropped.

### Meals
- A late meal is only chosen while a whole gap is left before the next, so a tank makes up only its
  latest missed meal. It can still delay the next or have it dropped in two ways: by the time that its
  dispenser takes, and if its leader is held up after choosing it.
- A later meal that was moved, has been had, falls in a fast or won't fit takes no room in the ration.
  It still counts as the next meal, so a late one isn't served within a gap of it.
- The ration is for the local calendar day on which a feeding starts.
- When several meals are due, the one that's nearest to being dropped goes first.
- A meal in an hour that the clocks skip is due at the jump. One in a repeated hour is served once.

### Dispensers
- A missing dispensing command uses up no meal. One that's there but won't start does, with a flag. So
  does a leader that's held up past midnight before it can dispense.
- A dispenser is every process that has been seen with the farm's `FEEDER_FARM` variable, or is in a
  session that one of those leads or that the journal names. One that drops the variable and leaves
  the session before it's seen is overlooked.
- Each new leader waits afresh for an unseen dispenser, and for at least a second. One that can't use
  the journal doesn't wait until that's mended.
- If /proc hides a dispenser, its time limit runs from the leader's last look at the clock before it.
- A dispenser that's suspended at its time limit is resumed, so that it can act on SIGTERM.

### The controllers
- The lock is an flock on the folder. Both controllers have to run as the same user, and see the same
  /proc. If the folder is replaced, the new folder's lock decides. A feeding that the old leader had
  only recorded isn't dispensed, and is flagged if the new journal has it unfinished.
- A standby never kills a frozen leader, nor stops its dispenser. The alarm command may.
- A standby ignores SIGUSR1. A leader that hands over becomes a standby, and leads again if nobody
  has taken the lock in 2 seconds. SIGINT and SIGHUP act as SIGTERM does.
- A leader that's in trouble gives up the lock, and tries again in 5 seconds.

### The journal
- A half-written `started` entry isn't a feeding, since the dispenser only starts after the flush.
- A feeding whose leader was lost, or whose `ended` or `withdrawn` line was deleted, is flagged, even if
  it was about to be withdrawn. Its gap runs from the journal's next entry, which a new leader writes
  once it has seen that the feeding is over.
- If a `dropped` line is deleted, that meal is decided again. If the latest `scheduled` line is, the
  schedule counts as new.
- A controller that has seen the journal lose more than one entry feeds again once it's restarted or
  the entries are back. It allows for one, which may have been taken back as its flush failed.

### Alarms
- Any alarm is repeated every 10 minutes while its cause lasts. A new cause is a new alarm. So is a
  trouble with another message, or one that has been gone for a minute.
- A controller's `flagged` alarm covers the flags that it adds while that cause lasts. So on leading
  again, it only rings at once for another leader's.
- If a leader can't read what has been acknowledged, it feeds on, and rings by what it last read.
- A controller that has found a damaged line only sounds `flagged` once that's mended.

### Fasts and hand feedings
- A fast goes by the wall clock. `resume` ends the fasts that it could read, and no later one.
- A meal that's waiting for its gap isn't dropped until a fast starts, since `resume` may come first.
- A fasted meal that an outage overtook is in the journal's `missed` entry, and `status` gives its
  reason as `fasting`. So it does for a meal that was both moved and fasted.
- `fed --at` takes the place of the meal that was due at that time by the latest schedule, even if that
  has changed since. It doesn't if a fast had dropped the meal by then, or the journal has a `dropped`
  entry for it. A `missed` entry doesn't stop it.
- `fed` warns of the gap if another feeding is less than a gap from it, whether before or after. Two
  times that were given by `--at` are compared as given. For others, it allows for a clock that was set
  in between by a second or more.

### Early meals
- A request to serve early goes by the wall clock, and holds from when it was made. `serve` is then
  refused for that tank until the meal's own time has come.
- `serve` refuses a tank whose feeding hasn't ended, even if its leader has been lost.
- If the gap or the ration stops an early meal after `serve` has succeeded, it stays due, and is served
  as soon as they allow. It's never dropped before its own time.
- If the schedule changes before an early meal is served, it waits for any meal that's been put before
  it. If its own time is changed or removed, the request lapses.
