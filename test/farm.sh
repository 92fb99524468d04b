#!/bin/sh
# Runs two controllers by the real clock, as a technician would: status, handover, a kill and a stop.
set -eu

# Meals go by local time, so this zone is far from UTC.
export TZ=NPT-5:45

wait_for() {
  for _ in $(seq 300); do
    if "$@"; then return; fi
    sleep 0.1
  done
  echo "still not true: $*"
  "$PROGRAM" status --folder farm
  exit 1
}

shows() { "$PROGRAM" status --folder farm | grep -q "$1"; }

# This also shows that the dispenser has no descriptor of the folder, which is the lock.
cat > dispense <<'END'
#!/bin/sh
if ls -l /proc/$$/fd | grep -q '/farm$'; then echo "has the lock" >> fed; fi
echo "$1 $2" >> fed
test "$1" = fry
END
printf '#!/bin/sh\necho "$1" >> alarms\n' > alarm
chmod +x dispense alarm

due=$(date -d '8 seconds' +%T)
printf 'fry gap=1h ration=100 %s=100\nsmolt gap=1h ration=70 %s=35\n' "$due" "$due" > tanks

start() { "$PROGRAM" run --folder "$1" --schedule tanks --dispense ./dispense --alarm ./alarm & }
first= second=
trap 'kill -KILL $first $second 2> /dev/null || true' EXIT
start farm; first=$!
wait_for shows "Leader:  pid $first$"
start "$PWD/farm/"; second=$!
wait_for shows "Standby: pid $second$"

kill -STOP $second
wait_for shows "Standby: pid $second (SUSPENDED)$"
kill -CONT $second

kill -USR1 $first
wait_for shows "Leader:  pid $second$"
wait_for shows "Standby: pid $first$"

wait_for shows "smolt .*exited with code 1"
test "$(cat fed)" = "$(printf 'fry 100\nsmolt 35')"
code=0
"$PROGRAM" status --folder farm || code=$?
test $code = 1
"$PROGRAM" ack --folder farm
"$PROGRAM" status --folder farm

kill -KILL $second
wait_for shows "Leader:  pid $first$"
shows "Standby: NONE"

echo "parr gap=1h ration=5 08:00=5" >> tanks
start farm; second=$!
wait_for shows "Standby: pid $second (with a DIFFERENT schedule)"
kill -TERM $second
wait $second

kill -TERM $first
wait $first
shows "Leader:  NONE"
test "$(wc -l < fed)" = 2
test "$(cat alarms)" = flagged
