#!/bin/sh
# A leader mustn't feed while someone else holds the lock, even if the folder has been replaced. It
# has to give the meal once that lock is free.
set -eu
export TZ=UTC

wait_for() {
  for _ in $(seq 300); do
    if grep -qs "$1" log; then return; fi
    sleep 0.1
  done
  echo "the log never said $1"
  exit 1
}

swap_the_folder() { mv site/farm old; mv copy/farm site/farm; }
swap_its_parent() { mv site old; mv copy site; }
link_to_a_copy() { mv site/farm old; ln -s ../copy/farm site/farm; }

play() (
  mkdir -p "$1/site/farm"
  cd "$1"
  echo "fry gap=1h ration=200 $(date -d '5 seconds' +%T)=100" > tanks
  "$PROGRAM" run --folder site/farm --schedule tanks --dispense true --alarm true 2> log &
  leader=$!
  trap 'kill -KILL $leader' EXIT
  wait_for "using a new schedule"

  cp -a site copy
  exec 9< copy/farm
  flock 9
  "$1"
  sleep 7
  if grep feeding log; then echo "fed without the lock after $1"; exit 1; fi

  flock -u 9
  wait_for ": given"
)

for mishap in swap_its_parent swap_the_folder link_to_a_copy; do play $mishap; done
