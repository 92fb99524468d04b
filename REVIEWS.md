# Reviews

## 2027-01-07, at a0e6a32
I ran the built program with real processes, and set the local time through `TZ`. Some schedules are
in seconds, so that a case is quick to repeat. The dispenser logged its time and arguments.

**Tried, with nothing wrong.** The drill. Two minutes of kills, suspensions and handovers beside 626
`serve` commands from four callers: all 90 meals were dispensed once, one at a time, outside the gap,
and early only if named. `serve` beside 60,000 orders, whose dispenser started within 0.5 s. Dates in
the years 1 and 9999, fractions of a second, a folder and a schedule reached through links, `nohup`,
an ignored SIGCHLD, closed standard streams, and one log file for both controllers.

**Not tried.** Real power cuts, a failing disk, setting the machine's clock, and a second user.

### Bugs, worst first
**1. A leader that wakes from a freeze serves a meal that's been overtaken, and the one that's due is
lost.**
- Input: `a gap=4s ration=300 08:00:00=60 08:00:08=100 08:00:14=140`. Start the leader before 08:00
  with `--freeze-at before-start`, which only suspends it there, and a standby. From 08:00:09, send
  SIGCONT whenever it stops. `status` says "08:00 not served, 08:00:08 due" just before.
- Right: the 60 g meal isn't dispensed, and the 100 g one is. README.md drops a meal once there's less
  than a gap before the next, and NOTES.md says that a late meal never delays the next. This isn't
  the instant that the owner accepted, since the leader looks at the clock again after it wakes.
- Seen: 60 g was dispensed at 08:00:09, and the 100 g meal was "dropped (gap)". The tank ended at
  200 of 300 g, with no flag, and `status` exited with 0. Only `frozen` had sounded. It's the same
  with `--freeze-at after-start`, and for a meal that `serve` brought forward.

**2. If farm/dispenser.log can't be opened, no tank is fed, and each meal is used up.**
- Input: tanks `a` and `b` with `gap=2h ration=300 08:00=60 12:00=100 17:00=140`, and a dispenser that
  works. Before 08:00, make farm/dispenser.log a named pipe with no reader, a link to /dev/null, or a
  link to a writable file outside the folder. Start both controllers.
- Right: both tanks are fed, and the output is lost if need be, as the alarm's is. Rule 7 in NOTES.md
  says that an unread pipe never keeps a tank from being fed.
- Seen: in all three cases the dispenser never ran. Both tanks showed "60 of 300 g" and "08:00 in
  doubt", so those meals can't be served late. `flagged` and `trouble` sounded, but said "the
  dispensing command is there, but didn't start", and didn't name the log.

**3. A late meal whose dispenser takes time delays the next meal, or has it dropped.**
- Input: `a gap=4s ration=300 08:00:00=60 08:00:10=100 08:00:16=140`, and a dispenser that takes 3 s.
  Start a controller and stop it before 08:00, then start one at 08:00:05.
- Right: the 100 g meal is served at 08:00:10, as it is when there's no outage. The owner settled that
  a late meal never delays the next.
- Seen: 60 g was dispensed at 08:00:05, and the 100 g meal was "dropped (gap)", with no alarm. The tank
  ended at 200 of 300 g. It takes a late start within one dispensing time of the last moment allowed,
  and a meal is only lost if the next two are little more than a gap apart.

**4. With a damaged `scheduled` line, `serve` prints the wrong grams, with no warning.**
- Input: bug 2's tanks at 11:00. Restart both controllers with `12:00=40`, and `serve` tank `b`. Change
  one digit of the journal's latest `scheduled` line in place, and `serve` tank `a`.
- Right: it prints the 40 g that's dispensed, or else says that the journal is damaged.
- Seen: "a: serving the 12:00 meal early, 100 g" and exit code 0. The dispenser ran with 40.

### For the owner to decide
I saw each of these. They look deliberate, or the documents name them, but each could hurt.

- **`serve` exits with 0 on a farm that damage has stopped.** With a damaged journal line it gives no
  warning. With a damaged order it says that the file "was left out", though no tank is being fed.
  If that file was the tank's fast, it accepts the fasting tank. Once the file was deleted, the meals
  went out, when nobody may be watching. Should it refuse?
- **`serve` can give a meal that `status` shows as "dropped (fasting)".** With a fast from 11:01, `serve`
  at 11:00 gave the 12:00 meal, and didn't mention the fast. Should it refuse, or warn?
- **A waiting early meal takes a new schedule's grams.** With no leader, `serve` printed 100 g. A leader
  then started with `12:00=200`, and dispensed 200 g at once. Should the request lapse?
- **`serve` refuses wrongly in the hour that the clocks repeat.** At the second 01:00, with meals at
  01:59:55 (given) and 08:00, it named the first as served already, and didn't take the second.
- **SIGHUP stops both controllers, with no alarm.** If they're started as README.md shows, closing the
  terminal would send it. Under `nohup` a controller kept feeding. Should README.md advise that?
- **A feeding that's "under way" may not have started its dispenser.** A leader was suspended just after
  its `started` entry. `fed` and `fast` both said so, and it dispensed on waking, in the fast and just
  after the hand feeding. Rules 10 and 11 allow that, however much later in the day it wakes.
- **`fed --at` replaces a meal that the log had reported as dropped,** if a later meal overtook it in an
  outage. NOTES.md says that a meal recorded as dropped isn't replaced. The grams were right.
- **Deleting a fast's file ends the fast,** with no alarm. The tank was fed at its next meal.
- **Three limits that you've already accepted are as README.md says.** A last `started` line that lost
  its newline had its meal given twice, with no flag. An unseen dispenser outlasted the wait, and the
  next tank was fed beside it. A meal that was moved across midnight was given again after its gap.
