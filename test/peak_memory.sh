#!/bin/sh
# Checks the peak memory of calls on trees of a million nodes. Each gets a process of its own, since
# a peak never falls, and so a larger call would hide a smaller one.
set -eu

# Runs differ by up to 3 MB. One more Int for each node would add 8.
slack_mb=6

work=$(mktemp -d)
trap 'rm -rf "$work"' EXIT
stet build test/support/one_call.stet -o "$work/one_call"

status=0

# Given CALL LIMIT SHAPE TIMES MB, checks that call's peak, and sets `made` to its answer's size.
check_peak() {
  printed=$("$work/one_call" "$1" "$2" "$3" "$4")
  made=${printed% *} peak_mb=${printed#* }
  if [ "$peak_mb" -gt $(($5 + slack_mb)) ]; then
    echo "$1 $2 of $3: the peak is $peak_mb MB, and should be about $5 MB"
    status=1
  fi
}

# Eight calls in a row, so that anything that one leaves behind adds up.
while read -r call limit shape pieces expected_mb; do
  check_peak "$call" "$limit" "$shape" 8 "$expected_mb"
  if [ "$made" -ne "$pieces" ]; then
    echo "$call $limit of $shape: there are $made pieces, and should be $pieces"
    status=1
  fi
done <<END
split      5000    binary    244    129
split_at   5000    binary    245    129
split      5000    path      200    193
split      1000000 path      1      155
split      5000    even_star 995001 247
split_into 16      binary    16     144
END

# Each call once on every shape. The peaks are in the order of this list.
shapes="path star even_star binary bushy pinned weightless"
while read -r call limit peaks_mb; do
  set -- $peaks_mb
  for shape in $shapes; do
    check_peak "$call" "$limit" "$shape" 1 "$1"
    shift
  done
done <<END
split      100000 170 246 232 147 165 163 141
split_at   100000 170 246 232 147 165 163 142
split_into 16     162 129 129 141 157 169 142
pack       100000 272 227 227 220 243 242 230
join       100000 212 266 250 174 213 211 157
END

exit $status
