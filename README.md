# Twin Fish Feeders
Two copies of this controller feed a fish farm's tanks from one Linux computer. One holds a lock and
leads. The other follows its journal, and takes over when it dies, without repeating a meal.

## Running it
`stet release -o out/feeder` builds it. A schedule has a line for each tank, with its minimum gap,
its daily ration in grams, and its meals in local time. The meals have to fit the ration, and be
further apart than the gap.

    cat > tanks <<'END'
    # tank  gap     ration      meals
    fry-1   gap=2h  ration=300  08:00=100 12:00=100 17:30=80
    smolt   gap=5h  ration=900  07:00=450 19:00=450
    END

Start it twice in the same way, with your own programs in place of `echo`:

    out/feeder run --folder farm --schedule tanks --dispense echo --alarm echo &
    out/feeder run --folder farm --schedule tanks --dispense echo --alarm echo &

| To | Run |
|-|-|
| See the controllers, today's meals and the flagged feedings | `out/feeder status --folder farm` |
| Clear the flags, once you've checked those tanks | `out/feeder ack --folder farm` |
| Hand over, after any feeding that's under way | `kill -USR1 PID`, with the leader's pid from `status` |
| Stop a controller, after any feeding that's under way | `kill PID` |
| Kill leaders at 13 awkward moments, on a pretend farm in a new folder | `out/feeder drill --folder drill-1` |

`status` exits with 1 if a controller is missing or suspended, the leader is frozen, the schedules
differ, a dispenser can't be killed or a feeding is flagged. `drill` does if a round fails. An error
is 2. The drill takes under a minute, and needs `sh` and `flock`.

**The dispenser** is run as `PROGRAM TANK GRAMS`, for one tank at a time, and exits with 0 once the
meal is given. Its output goes to farm/dispenser.log. If it, or anything that it started, is still
running after `--time-limit` (2m), that gets SIGTERM, and SIGKILL 3 seconds later. Have it stop the
motor on SIGTERM. It outlives a dead leader, and the next one waits for it under the same limit.

A dispenser that hides its environment, as under `env -i` or sudo, can't be found if its leader died
before recording the pid. So if an unfinished feeding from this boot has no pid, and the new leader
finds no dispenser, it feeds nothing until the time limit has passed since it took the lock. Then it
flags that feeding and goes on. Nothing stops **an unseen dispenser, which can outlast this wait**,
and the next tank is then fed beside it.

**A controller's log** goes to its standard error. What a paused terminal or a full pipe has no room
for is lost, and holds nothing up.

**The alarm** is run as `PROGRAM REASON MESSAGE [PID]`. Its message and its output go to
farm/alarm.log, or are discarded if that can't be written within half a second. If it fails, it's
tried again in 30 seconds with its output discarded.

| Reason | What's wrong | PID |
|-|-|-|
| `frozen` | The leader has been silent for `--freeze-after` (10s). Kill it, and the standby takes over | The leader's, if it's known |
| `stuck` | A dispenser can't be killed, and no tank is fed until it's gone | The dispenser's |
| `trouble` | A controller can't use the journal or run the dispenser. It keeps trying | |
| `flagged` | Feedings are flagged and unacknowledged. The message counts them, and gives the tank, meal and doubt of the latest | |

Only the leader sounds `flagged`, and it feeds on. All unacknowledged flags are one alarm, which is
repeated every 10 minutes until `ack` has cleared them. The first flag after that rings at once. So
does a controller that takes over and finds flags that it hasn't rung for.

## Which meals are served
A meal is served as soon after its time as all of these hold, and is dropped once they can't:
- The minimum gap has passed since the tank's last feeding ended.
- There's at least that gap before its next meal.
- Today's ration has room for this meal and for those still to be served today.

A feeding that may have happened is counted as given and flagged, and is never tried again. If you
change the time of a meal that the tank has already had today, its new time begins tomorrow.

That only holds within a date. If 23:30 is given and you then change it to 00:30, that's another meal,
and the tank is fed again as soon as its gap and the new day's ration allow.

The clock's date is trusted. If it's set to a date with no feedings, such as 1970, that date's meals
and ration are owed, though the gap is kept. A journal that you restore while no controller runs is
trusted too, so a meal that it lacks may be given again.

## The journal
farm/journal has a line for each entry: a CRC-32 and some JSON. A feeding has three, each flushed to
the disk: `started` before the dispenser runs, `running` with its pid, and `ended`. A new leader cuts
off a half-written last line, and flags a feeding that has no `ended`.

An unreadable last line is taken to be half written if it lacks its newline or has a zero byte, unless
two entries begin in it, or it begins as a feeding's line and is too long for one. So **some damage
still passes for half written**: a last line that's cut short, loses its newline or gets a zero byte,
and several last lines that are wiped like that with no legible start of a feeding's line. A meal
that loses all its lines that way may be given again, with no flag.

A controller that finds any other line damaged names it in the alarm, and won't feed. A leader that
read the line earlier feeds on, so **stop both controllers before you open the journal**. Then check
the tank that the line was about, mend or delete the line, and start them again. A feeding still
counts so long as one of its lines is left, and is flagged if its `ended` is gone.

A feeding that loses all its lines is forgotten, and may be given again. That happens if you delete
the last of them, restore an older journal, or the disk loses the journal's end. A long damaged line
may hold several feedings. A controller that was running then won't feed if more than one entry is
lost, but one that starts later can't tell. So before you start one, take each such meal out of the
schedule until the tank's next one has been given.

The journal isn't trimmed. A year of 50 tanks with 12 meals a day is 145 MB, which a controller reads
in under a second and keeps in 40 MB.

## What's proved
These go by the entries that a controller has read, and the clocks' readings.

- A dispenser is only started once its feeding's entry has been written and flushed, and at most once
  for that entry.
- That entry is only written for the tank's latest meal whose time has come, with the grams that the
  schedule gives it. The tank hasn't had that meal, no other feeding is unfinished, and the three
  conditions above hold.
- If the tank has had a meal, and that's the only time to have gone from its line, no new time is
  served on that date. Pairing the times when several have gone is only tested.
- A feeding counts toward those rules from its first entry, and no later entry undoes that. It stays
  unfinished until an entry ends it, and the leader records nothing else meanwhile.
- Setting the clock doesn't shorten a gap, unless the machine restarted during it.
- The rules only drop a tank's latest meal if it can't meet the three conditions or may be one that
  was moved. They only find nothing to do if a feeding is under way, or each tank's latest meal has
  been given or dropped or is waiting for its gap. That the leader keeps asking them is only tested.
- A leader feeds nothing until it has recovered the journal and its search for a leftover dispenser
  has found none. It only ends a feeding when that search finds none, or if no dispenser was started.
  The search itself, and its wait for an unseen dispenser, are only tested.
- A new leader tries to read the journal's last entries before it begins that search, and only goes
  on to recover the journal if it could.
- A feeding is only recorded as given if the leader that started its dispenser saw that exit with 0,
  without having had to stop it. Any other that has ended is flagged, and needs attention until it's
  acknowledged. Printing the flags, and the exit code of `status`, are only tested.

The claims about which meal is due assume that the calendar doesn't panic, as it would at the ends of
the years 0 to 9999.

## What's only tested
Reading the schedule and the journal back, telling a damaged last line from a half-written one,
which meals are owed after a schedule changes, the record
of meals that an outage overtook, when a meal in a skipped hour is due, which tank goes first, the
dispenser's arguments, the lock, takeovers, finding dispensers in /proc, signals, alarms, output that
nobody reads and the status view.

src/model.tests compares the rules with a slow model, over outages, restarts, a clock that's set and
schedules that change. src/main.tests runs both controllers on a simulated machine, with kills, power
cuts, a failing disk and deleted lines. The scripts in test/ run the drill and real processes.

A controller checks as it runs that each line's checksum is right, that the journal still ends with
the entry that it last read before it adds one, and that the date hasn't changed before it dispenses.
