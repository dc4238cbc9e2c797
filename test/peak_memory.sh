#!/bin/sh
# Checks the peak memory of calls on trees of a million nodes. Each gets a process of its own, since
# a peak never falls, and so a larger call would hide a smaller one.
set -eu

# Runs differ by up to 3 MB. One more Int for each node would add 8.
slack_mb=6

work=$(mktemp -d)
trap 'rm -rf "$work"' EXIT
stet build test/support/one_call.stet -o "$work/one_call"

status=0
while read -r call limit shape pieces expected_mb; do
  printed=$("$work/one_call" "$call" "$limit" "$shape" 8)
  made=${printed% *} peak_mb=${printed#* }
  if [ "$made" -ne "$pieces" ] || [ "$peak_mb" -gt $((expected_mb + slack_mb)) ]; then
    echo "$call $limit of $shape: $made pieces in $peak_mb MB, not $pieces in $expected_mb MB"
    status=1
  fi
done <<END
split      5000    binary    244    129
split_at   5000    binary    245    129
split      5000    path      200    193
split      1000000 path      1      155
split      5000    even_star 995001 247
split_into 16      binary    16     144
END

exit $status
