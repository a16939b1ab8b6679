#!/bin/sh
# Prints ten verses under 100,000 notes, and checks that every syllable is on the sheet.
set -e

awk 'BEGIN { print "time: 10/8"; for (i = 0; i < 100000; i++) print "Ed4:8" }' > tune
awk 'BEGIN {
  for (verse = 0; verse < 10; verse++) {
    print "[verse]"
    for (bar = 1; bar <= 10000; bar++) print "[" bar ".1] ya lei- _ _ _ _ _ _ _ li"
  }
}' > words

"$PROGRAM" tune words --print > sheet
test "$(grep -o 'ya  *lei-_* li' sheet | wc -l)" -eq 100000

# Then the second half of each bar is a refrain, whose words are printed just once.
awk 'BEGIN {
  for (bar = 1; bar <= 10000; bar++) print "[refrain " bar ".6 " bar ".10] a-man _ _ _"
  for (verse = 0; verse < 10; verse++) {
    for (bar = 1; bar <= 10000; bar++) print (bar == 1 ? "[verse]" : "[next]") " ya lei- _ _ li"
  }
}' > words

"$PROGRAM" tune words --print > sheet
test "$(grep -o 'ya  *lei-_* li' sheet | wc -l)" -eq 100000
test "$(grep -o 'a- *man_' sheet | wc -l)" -eq 10000
