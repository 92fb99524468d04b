# Twin Fish Feeders
This program feeds a fish farm's tanks on a schedule, from one Linux computer. You run two copies of
it, which are called controllers. One holds a lock and leads: it runs your dispensing program for each
meal, and records that in a journal. The other stands by, and takes over the moment the leader dies.

It's built so that no tank gets a meal twice, since excess feed fouls the water. So a feeding that may
have happened is counted as given, and is flagged for you to check.

The main rules for choosing and giving a meal are [proved](#whats-proved). The lock, the alarms and the
reading of files are [only tested](#whats-only-tested). Read the [limits](#limits-and-known-faults)
before you change the clock, the schedule or the farm's files.

## Running it
Build the program, and write a schedule. That has a line for each tank, with its minimum gap between
feedings, its daily ration in grams, and its meals in local time. The meals have to fit the ration, and
be further apart than the gap.

    stet release -o out/feeder
    cat > ~/tanks <<'END'
    # tank  gap     ration      meals
    fry-1   gap=2h  ration=300  08:00=100 12:00=100 17:30=80
    smolt   gap=5h  ration=900  07:00=450 19:00=450
    END

Start two controllers in the same way, and look at the farm. Here `echo` stands in for your own
[dispenser and alarm](#your-dispenser-and-alarm).

    for copy in 1 2; do
      nohup out/feeder run --folder ~/farm --schedule ~/tanks --dispense echo --alarm echo \
        >> ~/feeder.log 2>&1 &
    done
    sleep 1
    out/feeder status --folder ~/farm

They now give each meal as its time comes. A meal whose time had passed when it was first scheduled
isn't owed. Whenever you start them:
- **Use `nohup`.** Otherwise closing the terminal stops both, with no alarm.
- **Give `--folder` an absolute path,** as `~/farm` is. A mistyped folder, or a relative one from another
  directory, makes a second farm, and every meal is then given twice with no alarm.
- **Use one time zone for both controllers and for every command.** Nothing checks that, and a standby
  in another zone serves meals at the wrong times once it takes over.

## Looking after it
**Look at `status` regularly, since no alarm sounds when a controller dies.** It shows the controllers,
the fasts, today's meals and hand feedings, and the flags. It exits with 1 if a controller is missing or
suspended, the leader is frozen, the schedules differ, a dispenser can't be killed or a feeding is flagged.

| To | Run |
|-|-|
| Clear the flags, once you've checked those tanks | `out/feeder ack --folder ~/farm` |
| Fast a tank, from now or from `--from TIME` | `out/feeder fast --folder ~/farm --tank smolt --until "$(date -d tomorrow +%F)T06:00"` |
| End a tank's fasts, and cancel those to come | `out/feeder resume --folder ~/farm --tank smolt` |
| Record feed that you gave, now or `--at TIME` | `out/feeder fed --folder ~/farm --tank smolt --grams 450` |
| Serve a tank's next meal now, if it has one left today | `out/feeder serve --folder ~/farm --tank fry-1` |
| Hand over, after any feeding that's under way | `kill -USR1 PID`, with the leader's pid from `status` |
| Stop a controller, after any feeding that's under way | `kill PID` |
| Have the standby take over from a frozen leader | `kill -9 PID` |
| Kill leaders at 13 awkward moments, on a pretend farm in a new folder | `out/feeder drill --folder ~/drill-1` |

**Use `kill -9` for a frozen leader.** It can't act on a plain `kill`, so it would keep the lock, and no
tank would be fed.

Every command exits with 2 for an error. An option that's given twice is one, and changes nothing. The
drill exits with 1 if a round fails. It takes under a minute, and needs `sh` and `flock`.

A controller reads the schedule when it starts. To change it, restart the standby, hand over, and restart
the other. The leader's schedule is the one in force.

**When you install a new release, restart both controllers with it before you use it.** An older one
may feed on regardless of a fast or a hand feeding, and takes new kinds of journal entry or order for
damage. If it finds an order from `serve` that it doesn't know, it feeds no tank until that's deleted.

## Your dispenser and alarm
**Try both programs first, since a script that can't start passes the check at startup.** That can be
one with no `#!` line, or with Windows line endings. Such a dispenser uses up every meal, and such an
alarm never sounds. A shell may run a script that a controller can't, so try them with two controllers
on a spare folder. Schedule a small meal, and then suspend the leader with `kill -STOP` to sound the alarm.

**The dispenser** is run as `PROGRAM TANK GRAMS`, for one tank at a time, and exits with 0 once the
meal is given. Its output goes to dispenser.log in the farm's folder. If it, or anything that it started,
is still running after `--time-limit` (2m), that gets SIGTERM, and SIGKILL 3 seconds later. Have it stop
the motor on SIGTERM. It outlives a dead leader, and the next one waits for it under the same limit.

A feeding is flagged unless its leader saw the dispenser succeed within that limit, counted from the
dispenser's start. It still counts as given, and is never tried again.

**The alarm** is run as `PROGRAM REASON MESSAGE [PID]`. Its message and its output go to alarm.log in
the farm's folder. If it fails, it's tried again in 30 seconds with its output discarded.

| Reason | What's wrong | PID |
|-|-|-|
| `frozen` | The leader has been silent for `--freeze-after` (10s). Kill it with `kill -9`, and the standby takes over | The leader's, if it's known |
| `stuck` | A dispenser can't be killed, and no tank is fed until it's gone | The dispenser's |
| `trouble` | A controller can't use the journal or an order, or run the dispenser, or its folder was replaced. It keeps trying | |
| `flagged` | Feedings are flagged and unacknowledged. The message counts them, and gives the tank, meal and doubt of the latest | |

Only the leader sounds `flagged`, and it feeds on. All unacknowledged flags are one alarm, which is
repeated every 10 minutes until `ack` has cleared them. The first flag after that rings at once. So
does a controller that takes over and finds flags that it hasn't rung for.

## Which meals are served
A meal is served as soon after its time as all of these hold, and is dropped once they can't:
- The minimum gap has passed since the tank's last feeding ended.
- There's at least that gap before its next meal.
- Today's ration has room for this meal, beside the room that's kept for later ones.
- No fast has been in force since its time.

Room is kept from what's left of the ration, going backward from the day's last meal. Each meal that's
still to be served keeps its grams if they fit in what's still left, and otherwise keeps none. No meal
is ever cut down.

If you change the time of a meal that the tank has already had today, its new time begins tomorrow.
There are [two exceptions](#meals-and-schedules).

## Fasts and hand feedings
A time is local, is written as 2027-01-08T06:00, and may have seconds. A fast includes its start and
excludes its end. A meal that falls in one, or is still unserved when one starts, is dropped and isn't
made up.

A hand feeding counts toward its date's ration and the gap. It takes the place of the tank's latest
meal at that time, or of one that `serve` had brought forward by then, unless that was given or
dropped. It's recorded even if it broke the gap, the ration or a fast, with a warning for each on
standard error.

`fast`, `resume` and `fed` each save an *order*, as a file in the folder's orders/, and print its name.
They exit with 0 once that's on the disk, and wait for no controller. If they say that a feeding is under
way, it's left to finish, unless the leader hadn't started its dispenser and finds that it shouldn't.
`status` shows which.

**To correct a mistyped hand feeding,** run `fed` again with the right tank, grams and `--at`, and then
delete the wrong one's file. Both count until you do, so expect warnings. The controllers can keep
running, but a meal that they've dropped meanwhile stays dropped. To find the file again:

    grep '"grams":4500,' ~/farm/orders/fed-*

## Serving a meal early
`serve` takes the first of the tank's meals today whose time hasn't come, and prints its time and grams.
It saves an order as `fast` does, and an idle leader starts the dispenser within two seconds. If there's
no leader, the meal is served when there is one, and `status` shows it as `due` meanwhile. Once its own
time has come, it's like any other meal. No other meal moves, and nor does that one tomorrow.

It says why, exits with 2 and changes nothing if:
- The tank has no meal left today, a meal is still due, or its feeding hasn't ended.
- That meal has been asked for or had already. So running it twice doesn't bring two meals forward.
- The minimum gap hasn't passed, the tank is fasting, or the ration lacks room for this meal beside the
  room that's kept for later ones.

A fast that starts before the meal is served cancels your request, and the meal goes back to its own
time. A fast that hasn't started doesn't stop it, even one that covers the meal's own time.

## What's proved
The compiler proves the statements below for every input. They go by the journal, the orders and the
clocks as a controller or a command has read them. They assume that the calendar doesn't panic, as it
would at the ends of the years 0 to 9999. "The four conditions" are those under "Which meals are served".

**Choosing a meal.** These hold at the moment when the leader chooses it. They don't allow for a leader
that's then held up, or for the time that dispensing takes.

- The leader only chooses a tank's latest meal whose time has come, or one that's brought forward,
  with its scheduled grams. The tank hasn't had it, no other feeding is unfinished, and the four
  conditions hold.
- No more room is kept for later meals than the ration has left, and serving a meal takes none of it.
- Hand feedings count toward the gap and the ration, and a meal that one replaced is never chosen.
- A meal is only brought forward if `serve` named it, with no fast in force since. It has to be the
  tank's next meal today, and the one before it has to have been given, fed by hand or dropped.
- If you move a meal that the tank has had, and no other time has left its line, no new time is served
  on that date.
- Setting the clock doesn't shorten a gap, unless the machine restarted during it.
- A meal is only dropped once its time has come, and it can't meet the four conditions or may be one
  that was moved. This leaves out the meals that a later one overtakes, or that a new schedule drops.
- When the leader looks for a meal and no feeding is unfinished, it never rests while one can be served.

**Feeding it**
- A dispenser only starts once its feeding's `started` entry is on the disk, and at most once for it.
- In between, the leader reads the orders again and makes a last check. A fast that's in force or a new
  hand feeding stops the meal, unless its command found this feeding under way. No dispenser starts
  unless a check of the folder has passed since that reading. What it checks is only tested.
- A feeding counts as given from its first entry, unless it's withdrawn. It's never withdrawn once the
  leader has tried to start its dispenser.
- A feeding only ends once a search finds nothing of its dispenser running, or if none was started.
  Until it ends or is withdrawn, the leader records nothing about any other meal.
- A feeding is flagged when it ends, unless the leader that started its dispenser saw that exit with 0,
  without having had to stop it, and the times that it noted for the start and the end are within the
  time limit. Noting those is only tested. A flag needs attention until it's acknowledged.

**Taking over**
- A new leader tries to read the journal's last entries before it searches for a leftover dispenser.
  It feeds nothing until it has read them, that search finds none, and it has recovered the journal.

**The commands**
- `fast`, `fed` and `serve` only succeed once their order is on the disk. `fast` and `fed` then try to
  read the journal again, to look for a feeding that's under way.
- `serve` saves one order, for the tank's next meal today, and only if that's unserved and meets the
  four conditions now.

## What's only tested
Everything else is only tested, and that includes what the proofs start from.
- **Reading.** Tests cover reading the schedule, the journal and the orders, adding the orders up, and
  telling a damaged last line from a half-written one.
- **Meals.** Tests show that the leader keeps looking for a meal, which tank goes first, and when a meal
  in a skipped hour is due. They also show which meals an outage overtook, and which are owed after a
  schedule changes or several times are moved.
- **Feeding.** Tests show that the last check is given the orders just read and the current time. They
  cover the dispenser's arguments and its log, the search in /proc, and the wait for an unseen dispenser.
- **The controllers.** Tests cover the lock, a replaced folder, takeovers, signals, alarms and output that
  nobody reads.
- **The commands.** Tests show that a `fast` or `fed` order has the tank, times and grams that you gave,
  which meal a hand feeding replaces, and that `serve` succeeds whenever it should, within its two
  seconds. They cover all of `resume`, and all that's printed: `fed`'s warnings, the refusals, and the
  status view and its exit code.

src/model.tests compares the rules with a slow model, over outages, restarts, a clock that's set,
schedules that change, fasts, hand feedings and early meals. The tests in src/scenes run both controllers
on a simulated machine, with kills, power cuts, a failing disk and deleted lines. src/commands.tests races
the commands against a leader there. The scripts in test/ run the drill and real processes.

A controller checks as it runs that each line's checksum is right, that the journal still ends with
the entry that it last read before it adds one, and that neither the date nor the folder has changed
before it dispenses.

## Limits and known faults
### A leader that's frozen or held up
- If it's held up after choosing a meal, it doesn't check all the conditions again. So it can serve that
  meal after the next one is due, which is then delayed or dropped, with no flag.
- It can't tell when its dispenser ended, so it can flag one that ended in time, with the doubt that it
  may have overrun.
- A feeding that `fast` or `fed` reports as under way may not have started its dispenser. If its leader is
  frozen, that starts when it wakes, even hours into the fast or just after your hand feeding.
- Its last look at the orders and the clock is just before it starts a dispenser. If it's held up in that
  instant, until a fast with a later `--from` has begun, it still feeds.

### A folder that's replaced
**Stop both controllers before you replace the folder,** with `kill -9` for a frozen one. If it's replaced
under a leader, as by a copy, that one sounds `trouble` and stands by on the new folder, even if it was
frozen meanwhile. But two things can still go wrong:
- Its last look at the folder is just before it starts a dispenser. If it's held up in that instant, it
  still starts that one, which may repeat a meal or run beside another, with no flag.
- If the folder is replaced while it's frozen in a feeding, it may stop the new leader's dispenser when it
  wakes. If that exits with 0, the short meal isn't flagged.

### Meals and schedules
- The rules don't allow for the time that dispensing takes. So a meal that's served at nearly its last
  moment can delay the next one, or have it dropped, with no alarm.
- A meal that you move across midnight is another meal. If 23:30 is given and you then change it to
  00:30, the tank is fed again as soon as its gap and the new day's ration allow.
- A meal that you move onto another's old time is taken for that one. If `08:00=140` is given and you then
  change `08:00=140 12:00=60` to `12:00=140 16:00=60`, the tank gets 140 g again, and the 60 g is dropped.

### The clock
- The clock's date is trusted. If it's set to a date with no feedings, such as 1970, that date's meals and
  ration are owed, though the gap is kept.
- A fast goes by the clock too. If the machine restarts with its clock at 1970, a fast that was in force
  seems yet to come, and the tank is fed with no alarm.
- If the clock is a day ahead, even for seconds, a meal of tomorrow's can be given today, beyond today's
  ration. Tomorrow the tank goes without it, though `status` counts it as given.
- After a power cut during a feeding, "Last fed" shows when a controller next started, even days later.
  The gap runs from then too, so the next meal may wait, and `fed` may warn of the gap wrongly.
- In the hour that the clocks repeat, `serve` can refuse wrongly, naming a meal that was given the first
  time round.

### Dispensers, logs and alarms
- A dispenser that hides its environment, as under `env -i` or sudo, can't be found if its leader died
  before recording the pid. So if an unfinished feeding from this boot has no pid, and the new leader
  finds no dispenser, it feeds nothing until the time limit has passed since it took the lock. Then it
  flags that feeding and goes on. Nothing stops an unseen dispenser that outlasts this wait, and the next
  tank is then fed beside it.
- dispenser.log has to be missing, or an ordinary file that can be opened within half a second. Otherwise,
  as for a symbolic link, a pipe or a hard link to another of the farm's files, the output is discarded,
  the controller's log says so, and the tank is fed as usual. Once the file is open, it's the dispenser
  that meets any error in writing it, such as a full disk.
- An alarm's message and output are discarded if alarm.log can't be written within half a second.
- If alarm.log is a link to the journal, an alarm damages the journal, and feeding stops.
- A controller's log goes to its standard error. What a paused terminal or a full pipe has no room for is
  lost, and holds nothing up.
- `ack` clears every flag, even one that came after you ran `status` and hasn't rung. So read the list that
  it prints.

### Orders
- If `fed` can't write its output, as to a full disk, it exits with 101, though it has recorded the
  feeding. Look at `status` before you run it again, or the feeding will count twice.
- If `serve`'s last flush fails, it exits with 2, though the meal may have started. `status` shows that.
- `serve` exits with 0 on a farm that damage has stopped, and doesn't say that no tank is being fed. The
  meal goes out once that's mended, when you may not be watching. If the damaged file was the tank's
  fast, it accepts the fasting tank.
- If the journal's latest `scheduled` line is damaged, `serve` can print an older schedule's grams, with no
  warning. The leader dispenses its own schedule's.
- If the schedule changes while an early meal waits for a leader, that meal has the new schedule's grams,
  and not those that `serve` printed.
- `serve` can give a meal that `status` shows as "dropped (fasting)", if that fast hasn't started. It
  doesn't mention the fast.
- An order whose file is deleted is forgotten, with no alarm, so deleting a fast's file ends the fast. Back
  up orders/ with the journal.

**If an order's file is damaged,** the controllers name it in a `trouble` alarm and feed no tank, and
`status` exits with 2. Its name has the command and the date on which you ran it. Run that command again
if it still matters, with `--at` for a `fed`. Then delete the damaged file, and feeding goes on within
seconds. A `resume` that's run again ends its fasts only then, so the meal that's due may be dropped.

### The journal
The file `journal` in the farm's folder has a line for each entry: a CRC-32 and some JSON. A feeding has
three, each flushed to the disk: `started` before the dispenser runs, `running` with its pid, and `ended`.
A new leader cuts off a half-written last line, and flags a feeding that has no `ended`. If an order stops
a feeding after `started`, the next entry is `withdrawn`: nothing was dispensed, and it doesn't count.

An unreadable last line is taken to be half written if it lacks its newline or has a zero byte, unless
two entries begin in it, or it begins as a feeding's line and is too long for one. So **some damage
still passes for half written**: a last line that's cut short, loses its newline or gets a zero byte,
and several last lines that are wiped like that with no legible start of a feeding's line. A meal
that loses all its lines that way may be given again, with no flag.

A controller that finds any other line damaged names it in the alarm, and won't feed. A leader that
read the line earlier feeds on, so **stop both controllers before you open the journal**. Then check
the tank that the line was about, mend or delete the line, and start them again. A feeding still
counts so long as one of its lines is left, and is flagged if its `ended` is gone.

A feeding that loses all its lines is forgotten, and may be given again. That happens if you delete
the last of them, restore an older journal, or the disk loses the journal's end. A long damaged line
may hold several feedings. A controller that was running then won't feed if more than one entry is
lost, but one that starts later can't tell. So before you start one, take each such meal out of the
schedule until the tank's next one has been given.

A journal that you restore while no controller runs is trusted, and your earlier `ack`s still hold. So if
a meal whose flag you had acknowledged is given again and fails again, it shows as "in doubt", but no
alarm sounds and `status` can exit with 0.

The journal isn't trimmed. A year of 50 tanks with 12 meals a day is 145 MB, which a controller reads
in under a second and keeps in 45 MB. Nor are the orders, and 20,000 add less than a second to a command.
