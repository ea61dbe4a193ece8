#!/bin/sh
# Builds the library for C, and runs the C tests and the small controllers against it.
set -eu

stet build --lib c kilnprobe.stet --freestanding -o dist/c
cc -O2 -ffreestanding -c dist/c/kilnprobe_rt.c -o dist/kilnprobe_rt.o
for source in test/c/tests.c hosts/c/firing.c hosts/c/pair.c; do
  cc -O2 -Wall -Wextra -Werror -Idist/c "$source" dist/kilnprobe_rt.o \
    dist/c/libkilnprobe.a -lm -o "dist/$(basename "$source" .c)"
done

dist/tests

# The library asks nothing of the firmware but these two, so it can't be using a heap.
needed=$(nm -u dist/c/libkilnprobe.a dist/kilnprobe_rt.o | awk '$1 == "U" { print $2 }')
others=$(echo "$needed" | grep -vx -e memmove -e memset -e 'kilnprobe_.*' || true)
echo "It also needs: ${others:-nothing}"
[ -n "$needed" ]
[ -z "$others" ]

# Takes the exit code, a pattern for the last line, and then the controller's arguments.
expect_firing() {
  code=$1 pattern=$2
  shift 2
  status=0
  dist/firing "$@" > dist/firing.txt || status=$?
  tail -n 1 dist/firing.txt
  [ "$status" = "$code" ]
  tail -n 1 dist/firing.txt | grep -qx "$pattern"
}

# The pots get their whole hour, and the last five degrees of the climb take under 20 minutes.
expect_firing 0 'Finished with the kiln at 1240 C, after [67][0-9] minutes at heat.'
expect_firing 0 'Finished with the kiln at 1240 C, after [67][0-9] minutes at heat.' spikes
expect_firing 1 'Stopped with the kiln at 1100 C: the voltage is too high.' break
expect_firing 1 'Stopped with the kiln at 1100 C: the probe reads cooler than the kiln can be.' slip

# The reading sticks at 900 C under a power limit, and that's reported in one wait of 20 minutes.
expect_firing 1 'Stopped with the kiln at 9[23][0-9] C: the reading has stopped climbing.' stick

# Takes the exit code, all that the two-probe controller prints but its hourly temperatures, and
# then its arguments.
expect_pair() {
  code=$1 expected=$2
  shift 2
  status=0
  dist/pair "$@" > dist/pair.txt || status=$?
  printed=$(grep -v ' h  ' dist/pair.txt)
  echo "$printed"
  [ "$status" = "$code" ]
  [ "$printed" = "$expected" ]
}

finished='Finished, after the kiln peaked at 1222 C.'
first_broke='The first probe needs attention: the voltage is too high.'
second_is_low='The second probe needs attention: it reads lower than the other.'
expect_pair 0 "$finished"
expect_pair 0 "$first_broke
$finished" break
expect_pair 0 "$second_is_low
$finished" partial
expect_pair 1 "$second_is_low
$first_broke
Stopped with the kiln at 901 C: the only probe that's left reads low." both
