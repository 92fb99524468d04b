# Reviews

## 2027-01-07, at a0e6a32
I ran the built program with real processes, and set the local time through `TZ`. Some schedules are
in seconds, so that a case is quick to repeat. The dispenser logged its time and arguments.

**Tried, with nothing wrong.** The drill. Two minutes of kills, suspensions and handovers beside 626
`serve` commands from four callers: all 90 meals were dispensed once, one at a time, outside the gap,
and early only if named. `serve` beside 60,000 orders, whose dispenser started within 0.5 s. Dates in
the years 1 and 9999, fractions of a second, a folder and a schedule reached through links, `nohup`,
an ignored SIGCHLD, closed standard streams, and one log file for both controllers.

**Not tried.** Real power cuts, a failing disk, setting the machine's clock, and a second user.

### Bugs, worst first
**1. A leader that wakes from a freeze serves a meal that's been overtaken, and the one that's due is
lost.**
- Input: `a gap=4s ration=300 08:00:00=60 08:00:08=100 08:00:14=140`. Start the leader before 08:00
  with `--freeze-at before-start`, which only suspends it there, and a standby. From 08:00:09, send
  SIGCONT whenever it stops. `status` says "08:00 not served, 08:00:08 due" just before.
- Right: the 60 g meal isn't dispensed, and the 100 g one is. README.md drops a meal once there's less
  than a gap before the next, and NOTES.md says that a late meal never delays the next. This isn't
  the instant that the owner accepted, since the leader looks at the clock again after it wakes.
- Seen: 60 g was dispensed at 08:00:09, and the 100 g meal was "dropped (gap)". The tank ended at
  200 of 300 g, with no flag, and `status` exited with 0. Only `frozen` had sounded. It's the same
  with `--freeze-at after-start`, and for a meal that `serve` brought forward.

**2. If farm/dispenser.log can't be opened, no tank is fed, and each meal is used up.**
- Input: tanks `a` and `b` with `gap=2h ration=300 08:00=60 12:00=100 17:00=140`, and a dispenser that
  works. Before 08:00, make farm/dispenser.log a named pipe with no reader, a link to /dev/null, or a
  link to a writable file outside the folder. Start both controllers.
- Right: both tanks are fed, and the output is lost if need be, as the alarm's is. Rule 7 in NOTES.md
  says that an unread pipe never keeps a tank from being fed.
- Seen: in all three cases the dispenser never ran. Both tanks showed "60 of 300 g" and "08:00 in
  doubt", so those meals can't be served late. `flagged` and `trouble` sounded, but said "the
  dispensing command is there, but didn't start", and didn't name the log.

**3. A late meal whose dispenser takes time delays the next meal, or has it dropped.**
- Input: `a gap=4s ration=300 08:00:00=60 08:00:10=100 08:00:16=140`, and a dispenser that takes 3 s.
  Start a controller and stop it before 08:00, then start one at 08:00:05.
- Right: the 100 g meal is served at 08:00:10, as it is when there's no outage. The owner settled that
  a late meal never delays the next.
- Seen: 60 g was dispensed at 08:00:05, and the 100 g meal was "dropped (gap)", with no alarm. The tank
  ended at 200 of 300 g. It takes a late start within one dispensing time of the last moment allowed,
  and a meal is only lost if the next two are little more than a gap apart.

**4. With a damaged `scheduled` line, `serve` prints the wrong grams, with no warning.**
- Input: bug 2's tanks at 11:00. Restart both controllers with `12:00=40`, and `serve` tank `b`. Change
  one digit of the journal's latest `scheduled` line in place, and `serve` tank `a`.
- Right: it prints the 40 g that's dispensed, or else says that the journal is damaged.
- Seen: "a: serving the 12:00 meal early, 100 g" and exit code 0. The dispenser ran with 40.

### For the owner to decide
I saw each of these. They look deliberate, or the documents name them, but each could hurt.

- **`serve` exits with 0 on a farm that damage has stopped.** With a damaged journal line it gives no
  warning. With a damaged order it says that the file "was left out", though no tank is being fed.
  If that file was the tank's fast, it accepts the fasting tank. Once the file was deleted, the meals
  went out, when nobody may be watching. Should it refuse?
- **`serve` can give a meal that `status` shows as "dropped (fasting)".** With a fast from 11:01, `serve`
  at 11:00 gave the 12:00 meal, and didn't mention the fast. Should it refuse, or warn?
- **A waiting early meal takes a new schedule's grams.** With no leader, `serve` printed 100 g. A leader
  then started with `12:00=200`, and dispensed 200 g at once. Should the request lapse?
- **`serve` refuses wrongly in the hour that the clocks repeat.** At the second 01:00, with meals at
  01:59:55 (given) and 08:00, it named the first as served already, and didn't take the second.
- **SIGHUP stops both controllers, with no alarm.** If they're started as README.md shows, closing the
  terminal would send it. Under `nohup` a controller kept feeding. Should README.md advise that?
- **A feeding that's "under way" may not have started its dispenser.** A leader was suspended just after
  its `started` entry. `fed` and `fast` both said so, and it dispensed on waking, in the fast and just
  after the hand feeding. Rules 10 and 11 allow that, however much later in the day it wakes.
- **`fed --at` replaces a meal that the log had reported as dropped,** if a later meal overtook it in an
  outage. NOTES.md says that a meal recorded as dropped isn't replaced. The grams were right.
- **Deleting a fast's file ends the fast,** with no alarm. The tank was fed at its next meal.
- **Three limits that you've already accepted are as README.md says.** A last `started` line that lost
  its newline had its meal given twice, with no flag. An unseen dispenser outlasted the wait, and the
  next tank was fed beside it. A meal that was moved across midnight was given again after its gap.

## 2027-01-07, second review, at 92c610d
I looked where the first review didn't, with the built program. A tracer gave each process its own
clocks, and failed or delayed its calls on the disk. A restart of the machine was a kill, and another
boot id in the farm's files. Unless a case says otherwise, tanks `a` and `b` each have
`gap=2h ration=300 08:00=60 12:00=100 17:00=140`. I didn't retry the first review's bugs, and the code
hasn't changed since.

**Tried, with nothing wrong.** 47 ways for the journal's writes and flushes to fail: no meal was given
twice, and none was lost without a flag. A failure of each of `fed`'s flushes. The clock set back within
a day. London's two clock changes. A full socket, a closed pipe and a paused terminal, the last also
with alarm.log as a link. 200 meals among handovers, which left no zombies or pile of open files. Odd
schedules, times, grams and file names. 500 tanks of 288 meals each. A journal of a million feedings,
with which `fast` took 3 s. The drill, in a folder with quotes in its name.

**Not tried.** Real power cuts, a disk that loses what it has flushed, and a second user.

### Bugs, worst first
**1. A leader that wakes after its folder was replaced dispenses without the lock, beside the new leader.**
- Input: a dispenser that takes 3 s, and `--time-limit 4s`. Start the leader before 08:00 with
  `--freeze-at after-start`, and a standby. Once it has stopped, run
  `cp -a farm new && mv farm old && mv new farm`. Send it SIGCONT when the new leader starts feeding `b`.
- Right: the old leader dispenses nothing. Rule 4 in NOTES.md has only the lock's holder dispense, and
  never beside another dispenser, and NOTES.md says that the new folder's lock decides.
- Seen: it dispensed for `a` while `b`'s dispenser ran. If the copy was made before 08:00, **`a` got its
  08:00 meal twice**, once from each leader, with no flag, and `status` showed "60 of 300 g" and exited
  with 0. `frozen` and `trouble` sounded. The overlap and the second meal also happened without
  `--freeze-at`, when the leader was held up for 9 s just after its flush. A hold-up in the flush was safe.

**2. A meal that fits the ration is dropped, to keep room for a later one that can't be served.**
- Input: the 08:00 meals are given. At 10:05, `fed` 120 g for `a`, which makes 180 g.
- Right: the 100 g meal is served at 12:05, for 280 g. README.md only keeps room for meals "still to be
  served today", and the 140 g one can't be, whatever happens at 12:00. It is served if a fast covers 17:00.
- Seen: both meals were dropped, each "as serving it would break the daily ration". The tank ended the
  day at 180 of 300 g, with no alarm.

**3. After a power cut during a feeding, "Last fed" is the time when the power came back.**
- Input: cut the power while `a` is being fed at 08:00 on 2027-01-08. Start again at 11:30 on 2027-01-11.
- Right: `a` was last fed on 2027-01-08. No dispenser outlives a restart, and the tank has gone hungry
  for three days.
- Seen: "Last fed" was 2027-01-11 11:30, beside "0 of 300 g". `fed --at 2027-01-09T12:00` warned that it
  "broke the minimum gap", 28 hours after the last feeding. The 12:00 meal also waited until 13:30,
  though NOTES.md does allow that.

**4. A dispenser that overruns while its leader is frozen is recorded as given, with no flag.**
- Input: `--time-limit 2s`, and a dispenser that takes 8 s and exits with 0. Suspend the leader just
  after it starts that, and resume it 9 s later.
- Right: the feeding is flagged, as NOTES.md says of a dispenser that overruns. The motor may have run
  for four times its limit.
- Seen: "08:00 given", and `status` exited with 0. Only `frozen` had sounded.

**5. After a journal is restored, an old `ack` hides a new flag.**
- Input: a dispenser that exits with 1. Copy the journal before 08:00, and `ack` the 08:00 flag. Stop the
  controllers, put the copy back, and start them while that meal can still be served.
- Right: the meal may be tried again, as README.md says. Nobody has acknowledged that second failure, so
  rule 9 has it sound `flagged`.
- Seen: the dispenser failed again, and no alarm sounded. `status` showed "08:00 in doubt", listed no
  feeding to check, and exited with 0.

### For the owner to decide
I saw each of these. They look deliberate, or the documents name them, but each could hurt.

- **A fasting tank is fed if the machine restarts with its clock at 1970.** A fast that began "now" was
  then listed as one to come, and the tank got its meal with no alarm. Should such a fast hold until
  its end, whatever the clock says of its start?
- **A clock that's a day ahead for two seconds moves a meal to the wrong day.** The tanks got tomorrow's
  17:00 meal at 10:30 today, for 440 g in the day. Tomorrow they got 160 g, and `status` said 300 g.
- **A meal that's moved onto another's old time is given again.** After 08:00 was given, I changed
  `08:00=140 12:00=60` to `12:00=140 16:00=60`. The tank got 140 g twice, and the 60 g meal was
  "dropped (moved)". README.md says that a moved meal's new time begins tomorrow.
- **A mistyped `--folder` makes a second farm, and every meal is given twice.** No alarm sounds. README.md's
  `--folder farm` is relative, so starting from another directory would do it too. Should `run` only
  create a farm when it's asked to?
- **Nothing checks that everyone has the same time zone.** With a standby two hours ahead, `status`
  exited with 0, and the takeover served the 12:00 meals at 11:00. `serve` from a shell in another
  zone was refused for a meal that wasn't due.
- **`fast --tank a --tank b` fasts only `b`,** and exits with 0. It prints only `b`. Should it refuse?
- **An alarm script that can't start passes the check at startup.** With no `#!` line, it never ran, and
  only the log said so. A dispenser script with Windows line endings passes too, and used up both meals.
- **README.md's "Kill it" needs `kill -9` for a suspended leader.** With the `kill PID` that it shows, the
  alarm command succeeded, the leader kept the lock, and no tank was fed.
- **`ack` clears flags that you haven't seen.** `b` was flagged between `status` and `ack`, and never
  rang. Only `ack`'s own output named it.
- **No alarm sounds when a controller dies.** The survivor then runs alone, and only `status` says so.
- **`fed` exits with 101 if its output can't be written,** as to a full disk, though it has recorded the
  feeding. Running it again would count that twice.
