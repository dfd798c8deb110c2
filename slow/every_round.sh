#!/bin/bash
# Deals all 9999 rounds of lesson 4, and checks each. Run it from the project's top after changing
# how they're made up or drawn. It takes six minutes on four cores, so the gate only tries a sample.
set -eu

report=$(stet eval site/src/deal.tests --for 1h 'is_good_round(each(1..=9999))')
echo "$report"
grep -qE '=> true \(all 9,?999 cases\)' <<< "$report"
