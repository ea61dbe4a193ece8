#!/bin/sh
# Checks that README.md's example builds, and prints what README.md says.
set -eu

out=dist/readme
stet build --lib c kilnprobe.stet --freestanding -o $out

# Prints the first block of README.md that's in this language.
first_block() {
  awk -v opening="\`\`\`$1" 'inside && $0 == "```" { exit } inside; $0 == opening { inside = 1 }' \
    README.md
}

first_block c > $out/example.c
first_block text > $out/expected.txt
cc -O2 -Wall -Wextra -Werror -I$out $out/example.c $out/kilnprobe_rt.c $out/libkilnprobe.a \
  -o $out/example
$out/example > $out/printed.txt
diff $out/expected.txt $out/printed.txt
