#!/bin/sh
# Runs test/no_panics.sh for other types of value. Start it in the package's folder.
set -eu

for value in 'Int(1)' 'F64(1.5)' '(Text("a"), List<Int?>())' 'Map<Text, Int>()'; do
  sh test/no_panics.sh "$value"
done
