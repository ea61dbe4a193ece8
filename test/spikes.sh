#!/bin/sh
# Checks that no lone spike begins the hold in either of the small controllers.
set -eu

out=dist/spikes
stet build --lib c kilnprobe.stet --freestanding -o $out
build() {
  cc -O2 -Wall -Wextra -Werror -I$out -Ihosts/c "$@" test/c/spiked.c \
    $out/kilnprobe_rt.c $out/libkilnprobe.a
}

build -DEXAMPLE='"firing.c"' -o $out/firing
build -DEXAMPLE='"pair.c"' -DPAIR -o $out/pair

# Takes the controller, and then its arguments.
expect_whole_hold() {
  program=$1
  shift
  $out/$program "$@" > $out/printed.txt
  echo "$program $*:" $(tail -n 2 $out/printed.txt)
  grep -qx 'The hold began at the peak.' $out/printed.txt
  [ "$program" = pair ] || grep -qx 'Finished .* after [67][0-9] minutes at heat.' $out/printed.txt
}

for seed in $(seq 200); do expect_whole_hold firing seed "$seed"; done
for degrees in $(seq 15) 100; do
  expect_whole_hold firing short "$degrees"
  expect_whole_hold pair short "$degrees"
done
