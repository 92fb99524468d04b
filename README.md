# Twin Fish Feeders
Two copies of this controller feed a fish farm's tanks from one Linux computer. One holds a lock and
leads. The other follows its journal, and takes over when it dies, without repeating a meal.

## Running it
`stet release -o out/feeder` builds it. A schedule has a line for each tank, with its minimum gap,
its daily ration in grams, and its meals in local time. The meals have to fit the ration, and be
further apart than the gap.

    cat > tanks <<'END'
    # tank  gap     ration      meals
    fry-1   gap=2h  ration=300  08:00=100 12:00=100 17:30=80
    smolt   gap=5h  ration=900  07:00=450 19:00=450
    END

Start it twice in the same way, with your own programs in place of `echo`:

    out/feeder run --folder farm --schedule tanks --dispense echo --alarm echo &
    out/feeder run --folder farm --schedule tanks --dispense echo --alarm echo &

| To | Run |
|-|-|
| See the controllers, the fasts, today's meals and hand feedings, and the flags | `out/feeder status --folder farm` |
| Clear the flags, once you've checked those tanks | `out/feeder ack --folder farm` |
| Fast a tank, from now or from `--from TIME` | `out/feeder fast --folder farm --tank smolt --until 2027-01-08T06:00` |
| End a tank's fasts, and cancel those to come | `out/feeder resume --folder farm --tank smolt` |
| Record feed that you gave, now or `--at TIME` | `out/feeder fed --folder farm --tank smolt --grams 450` |
| Serve a tank's next meal now, ahead of its time | `out/feeder serve --folder farm --tank smolt` |
| Hand over, after any feeding that's under way | `kill -USR1 PID`, with the leader's pid from `status` |
| Stop a controller, after any feeding that's under way | `kill PID` |
| Kill leaders at 13 awkward moments, on a pretend farm in a new folder | `out/feeder drill --folder drill-1` |

`status` exits with 1 if a controller is missing or suspended, the leader is frozen, the schedules
differ, a dispenser can't be killed or a feeding is flagged. `drill` does if a round fails. An error
is 2, and so is an option that's given twice, which changes nothing. The drill takes under a minute,
and needs `sh` and `flock`.

**The dispenser** is run as `PROGRAM TANK GRAMS`, for one tank at a time, and exits with 0 once the
meal is given. If it, or anything that it started, is still running after `--time-limit` (2m), that
gets SIGTERM, and SIGKILL 3 seconds later. Have it stop the motor on SIGTERM. It outlives a dead
leader, and the next one waits for it under the same limit.

A feeding is flagged unless its leader saw the dispenser succeed within that limit, counted from the
dispenser's start. A leader that's held up can't tell when it ended, so **this can flag one that ended
in time**, with the doubt that it may have overrun. Restart both controllers with this release, since an
earlier one takes such an entry in the journal for damage.

Its output goes to farm/dispenser.log, if that's missing or is an ordinary file that can be opened
within half a second. Otherwise, as for a symbolic link, a pipe or a hard link to another of the farm's
files, the output is discarded, the controller's log says so, and the tank is fed as usual. Once the
file is open, it's the dispenser that meets any error in writing it, such as a full disk.

A dispenser that hides its environment, as under `env -i` or sudo, can't be found if its leader died
before recording the pid. So if an unfinished feeding from this boot has no pid, and the new leader
finds no dispenser, it feeds nothing until the time limit has passed since it took the lock. Then it
flags that feeding and goes on. Nothing stops **an unseen dispenser, which can outlast this wait**,
and the next tank is then fed beside it.

**If the folder is replaced,** as by a copy, the leader sounds `trouble` and stands by on the new one,
even if it was frozen meanwhile. Its last look at the folder is just before it starts a dispenser. **If
it's held up in that instant, it still starts that one,** which may repeat a meal or run beside another,
with no flag. So stop both controllers before you replace the folder, with `kill -9` for a frozen one.

**A controller's log** goes to its standard error. What a paused terminal or a full pipe has no room
for is lost, and holds nothing up.

**The alarm** is run as `PROGRAM REASON MESSAGE [PID]`. Its message and its output go to
farm/alarm.log, or are discarded if that can't be written within half a second. If it fails, it's
tried again in 30 seconds with its output discarded.

| Reason | What's wrong | PID |
|-|-|-|
| `frozen` | The leader has been silent for `--freeze-after` (10s). Kill it, and the standby takes over | The leader's, if it's known |
| `stuck` | A dispenser can't be killed, and no tank is fed until it's gone | The dispenser's |
| `trouble` | A controller can't use the journal or an order, or run the dispenser, or its folder was replaced. It keeps trying | |
| `flagged` | Feedings are flagged and unacknowledged. The message counts them, and gives the tank, meal and doubt of the latest | |

Only the leader sounds `flagged`, and it feeds on. All unacknowledged flags are one alarm, which is
repeated every 10 minutes until `ack` has cleared them. The first flag after that rings at once. So
does a controller that takes over and finds flags that it hasn't rung for.

## Which meals are served
A meal is served as soon after its time as all of these hold, and is dropped once they can't:
- The minimum gap has passed since the tank's last feeding ended.
- There's at least that gap before its next meal.
- Today's ration has room for this meal, beside the room that's kept for later ones.
- No fast has been in force since its time.

Room is kept from what's left of the ration, going backward from the day's last meal. Each meal that's
still to be served keeps its grams if they fit in what's still left, and otherwise keeps none. No meal
is ever cut down.

A feeding that may have happened is counted as given and flagged, and is never tried again. If you
change the time of a meal that the tank has already had today, its new time begins tomorrow.

That only holds within a date. If 23:30 is given and you then change it to 00:30, that's another meal,
and the tank is fed again as soon as its gap and the new day's ration allow.

The clock's date is trusted. If it's set to a date with no feedings, such as 1970, that date's meals
and ration are owed, though the gap is kept. A journal that you restore while no controller runs is
trusted too, so a meal that it lacks may be given again.

## Fasts and hand feedings
**Restart both controllers with this release before you use these commands.** An earlier one feeds on
regardless, and takes the journal's new kinds of entry for damage.

A time is local, and may have seconds. A fast includes its start and excludes its end. A meal that
falls in one, or is still unserved when one starts, is dropped and isn't made up.

A hand feeding counts toward its date's ration and the gap. It takes the place of the tank's latest
meal at that time, or of one that `serve` had brought forward by then, unless that was given or
dropped. It's recorded even if it broke the gap, the ration or a fast, with a warning for each on
standard error.

`fast`, `resume` and `fed` each save an *order*, as a file in farm/orders, and print its name. They
exit with 0 once that's on the disk, and wait for no controller. If they say that a feeding is under
way, it's left to finish, unless the leader hadn't started its dispenser and finds that it shouldn't.
`status` shows which. The leader's last look at the orders and the clock is just before it starts a
dispenser. If it's held up in that instant, until a fast with a later `--from` has begun, it still feeds.

**To correct a mistyped hand feeding,** run `fed` again with the right tank, grams and `--at`, and then
delete the wrong one's file. Both count until you do, so expect warnings. The controllers can keep
running, but a meal that they've dropped meanwhile stays dropped. To find the file again:

    grep '"grams":4500,' farm/orders/fed-*

**If an order's file is damaged,** the controllers name it in a `trouble` alarm and feed no tank, and
`status` exits with 2. Its name has the command and the date on which you ran it. Run that command again
if it still matters, with `--at` for a `fed`. Then delete the damaged file, and feeding goes on within
seconds. A `resume` that's run again ends its fasts only then, so the meal that's due may be dropped.
An order whose file is deleted is forgotten, with no alarm, so back up farm/orders with the journal.

## Serving a meal early
**Restart both controllers with this release before you use `serve`.** An earlier one takes its order
for a damaged one, and feeds no tank until that file is deleted.

`serve` takes the first of the tank's meals today whose time hasn't come, and prints its time and grams.
It saves an order as `fast` does, and an idle leader starts the dispenser within two seconds. If there's
no leader, the meal is served when there is one, and `status` shows it as `due` meanwhile. Once its own
time has come, it's like any other meal. No other meal moves, and nor does that one tomorrow.

It says why, exits with 2 and changes nothing if:
- The tank has no meal left today, a meal is still due, or its feeding hasn't ended.
- That meal has been asked for or had already. So running it twice doesn't bring two meals forward.
- The minimum gap hasn't passed, the tank is fasting, or the ration lacks room for this meal beside the
  room that's kept for later ones.

A fast that starts before the meal is served cancels your request, and the meal goes back to its own
time. A fast that hasn't started doesn't stop it, even one that covers the meal's own time.

## The journal
farm/journal has a line for each entry: a CRC-32 and some JSON. A feeding has three, each flushed to
the disk: `started` before the dispenser runs, `running` with its pid, and `ended`. A new leader cuts
off a half-written last line, and flags a feeding that has no `ended`. If an order stops a
feeding after `started`, the next entry is `withdrawn`: nothing was dispensed, and it doesn't count.

An unreadable last line is taken to be half written if it lacks its newline or has a zero byte, unless
two entries begin in it, or it begins as a feeding's line and is too long for one. So **some damage
still passes for half written**: a last line that's cut short, loses its newline or gets a zero byte,
and several last lines that are wiped like that with no legible start of a feeding's line. A meal
that loses all its lines that way may be given again, with no flag.

A controller that finds any other line damaged names it in the alarm, and won't feed. A leader that
read the line earlier feeds on, so **stop both controllers before you open the journal**. Then check
the tank that the line was about, mend or delete the line, and start them again. A feeding still
counts so long as one of its lines is left, and is flagged if its `ended` is gone.

A feeding that loses all its lines is forgotten, and may be given again. That happens if you delete
the last of them, restore an older journal, or the disk loses the journal's end. A long damaged line
may hold several feedings. A controller that was running then won't feed if more than one entry is
lost, but one that starts later can't tell. So before you start one, take each such meal out of the
schedule until the tank's next one has been given.

The journal isn't trimmed. A year of 50 tanks with 12 meals a day is 145 MB, which a controller reads
in under a second and keeps in 45 MB. Nor are the orders, and 20,000 add less than a second to a command.

## What's proved
The proofs go by the journal, the orders and the clocks as a controller or a command has read them.
They assume that the calendar doesn't panic, as it would at the ends of the years 0 to 9999. "The four
conditions" are those under "Which meals are served".

**Choosing a meal.** These hold at the moment when the leader chooses it. If the leader is then held up,
it doesn't check them all again, so it can serve a meal after the next one is due. Nor do they allow
for the time that dispensing takes. Either can delay the next meal, or have it dropped.

- The leader only chooses a tank's latest meal whose time has come, or one that's brought forward,
  with its scheduled grams. The tank hasn't had it, no other feeding is unfinished, and the four
  conditions hold.
- No more room is kept for later meals than the ration has left, and serving a meal takes none of it.
- Hand feedings count toward the gap and the ration, and a meal that one replaced is never chosen.
- A meal is only brought forward if `serve` named it, with no fast in force since. It has to be the
  tank's next meal today, and the one before it has to have been given, fed by hand or dropped.
- If you move a meal that the tank has had, and no other time has left its line, no new time is served
  on that date.
- Setting the clock doesn't shorten a gap, unless the machine restarted during it.
- A meal is only dropped once its time has come, and it can't meet the four conditions or may be one
  that was moved. This leaves out the meals that a later one overtakes, or that a new schedule drops.
- When the leader looks for a meal and no feeding is unfinished, it never rests while one can be served.

**Feeding it**
- A dispenser only starts once its feeding's `started` entry is on the disk, and at most once for it.
- In between, the leader reads the orders again and makes a last check. A fast that's in force or a new
  hand feeding stops the meal, unless its command found this feeding under way. No dispenser starts
  unless a check of the folder has passed since that reading. What it checks is only tested.
- A feeding counts as given from its first entry, unless it's withdrawn. It's never withdrawn once the
  leader has tried to start its dispenser.
- A feeding only ends once a search finds nothing of its dispenser running, or if none was started.
  Until it ends or is withdrawn, the leader records nothing about any other meal.
- A feeding is flagged when it ends, unless the leader that started its dispenser saw that exit with 0,
  without having had to stop it, and the times that it noted for the start and the end are within the
  time limit. Noting those is only tested. A flag needs attention until it's acknowledged.

**Taking over**
- A new leader tries to read the journal's last entries before it searches for a leftover dispenser.
  It feeds nothing until it has read them, that search finds none, and it has recovered the journal.

**The commands**
- `fast`, `fed` and `serve` only succeed once their order is on the disk. `fast` and `fed` then try to
  read the journal again, to look for a feeding that's under way.
- `serve` saves one order, for the tank's next meal today, and only if that's unserved and meets the
  four conditions now.

## What's only tested
- **Reading:** the schedule, the journal and the orders, adding the orders up, and telling a damaged
  last line from a half-written one.
- **Meals:** that the leader keeps looking for one, which tank goes first, and when one in a skipped
  hour is due. Which meals an outage overtook, and which are owed after a schedule changes or several
  times are moved.
- **Feeding:** that the last check is given the orders just read and the current time, the dispenser's
  arguments and its log, the search in /proc, and the wait for an unseen dispenser.
- **The controllers:** the lock, a replaced folder, takeovers, signals, alarms and output that nobody reads.
- **The commands:** that a `fast` or `fed` order has the tank, times and grams that you gave, which meal
  a hand feeding replaces, and all of `resume`. That `serve` succeeds whenever it should, and its two
  seconds. All that's printed, such as `fed`'s warnings, the other refusals, and the status view and its
  exit code.

src/model.tests compares the rules with a slow model, over outages, restarts, a clock that's set,
schedules that change, fasts, hand feedings and early meals. src/main.tests runs both controllers on a
simulated machine, with kills, power cuts, a failing disk and deleted lines. src/commands.tests does so
for the four commands, and races them against a leader. The scripts in test/ run the drill and real
processes.

A controller checks as it runs that each line's checksum is right, that the journal still ends with
the entry that it last read before it adds one, and that neither the date nor the folder has changed
before it dispenses.
