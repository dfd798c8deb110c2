#!/bin/bash
# Plants code that peeks at a hidden sea in a copy of the project, and expects the compiler to
# refuse it. So this fails if a field is made public, or a limit in package.stet is dropped.
set -eu
project=$PWD
copy=$(mktemp -d)
trap 'rm -rf "$copy"' EXIT
mkdir "$copy/site"
cp -R package.stet "$copy"
cp -R site/src site/styles site/public site/style.css site/index.html "$copy/site"
cd "$copy"

# Usage: plant MODULE IMPORTS CODE. It leaves what the compiler said in $report.
plant() {
  local file=site/src/$1.stet
  { for name in $2; do echo "import ./$name"; done; cat "$project/$file"; echo; echo "$3"; } > "$file"
  local status=0
  report=$(stet check 2>&1) || status=$?
  cp "$project/$file" "$file"
  return $status
}

# Usage: refused REASON MODULE IMPORTS CODE
refused() {
  if plant "$2" "$3" "$4"; then echo "The compiler accepted this in $2.stet: $4"; exit 1; fi
  if ! grep -q -- "$1" <<< "$report"; then echo "It should have said '$1': $report"; exit 1; fi
}

# What isn't hidden can be read, so it's the peeking that gets the rest refused.
plant overlap sites 'pub fn spy() -> Text { sites.all[0].name }' || { echo "$report"; exit 1; }

# The judge
refused 'private' overlap sites 'pub fn spy() -> F64 { sites.all[0].sea.seabed.mounds[0].height }'
refused 'over-limits.*real_sea' overlap sites 'pub const spy = sites.all[0].real_sea()'
refused 'over-limits.*sonar.ping' overlap '' \
  'pub fn spy(sea: sonar.Sea) -> Int { sonar.ping(sea, 0).size }'
refused 'over-limits.*sonar.read_beam' overlap '' \
  'pub fn spy(sea: sonar.Sea) -> sonar.Echo { sonar.read_beam(sea, 0, 0).echo }'
refused 'over-limits.*depth_at' overlap '' \
  'pub fn spy(sea: sonar.Sea) -> F64 { sea.seabed.depth_at(0.0) }'
refused 'private' overlap seabed 'pub fn spy() -> F64 { seabed.plain_depth }'
refused 'over-limits.*revealed_sea' overlap job \
  'pub fn spy(work: job.Job) -> sonar.Sea? { work.revealed_sea() }'
refused 'over-limits.*Pair.new' overlap pair \
  'pub fn spy(sea: sonar.Sea) -> pair.Pair { pair.Pair(sea, 240, sea.water) }'

# The hint
refused 'over-limits.*Pair.new' hint '' 'pub fn spy(sea: Sea) -> Pair { Pair(sea, 240, sea.water) }'
refused 'over-limits.*worst_error' hint '' \
  'pub fn spy(passes: Pair, sea: Sea) -> F64 { passes.worst_error(sea) }'
refused 'over-limits.*real_sea' hint sites 'pub const spy = sites.all[0].real_sea()'
refused 'over-limits.*revealed_sea' hint job \
  'pub fn spy(work: job.Job) -> sonar.Sea? { work.revealed_sea() }'

# Lesson 3
refused 'private' agree '' 'pub view Spy() { <p>"{@current.site.sea.water.speeds[3]}"</p> }'
refused 'over-limits.*real_sea' agree '' \
  'pub view Spy() { <p>"{@current.site.real_sea().water.speeds[3]}"</p> }'
for ending in give_up sign_off; do
  refused "other-route.*$ending" agree '' "task spy { $ending() }"
  refused "other-route.*Job.$ending" agree '' "task spy { @jobs[0].$ending() }"
done
refused 'other-route.*Job.undo' agree '' 'task spy { @jobs[0].undo() }'
refused 'other-route.*Job.new' agree '' 'task spy { @jobs[0] = Job(@current.site) }'

# The job
refused 'other-route.*real_sea' job '' 'task spy { Console.print("{sites.all[0].real_sea().water.speeds[3]}") }'

# Lesson 4
refused 'private' spot '' 'pub view Spy() { <p>"{@asked.truth.sea.water.speeds[3]}"</p> }'
refused 'proof-only-function' spot '' \
  'pub view Spy() { <p>"{puzzle.hidden(@asked).sea.water.speeds[3]}"</p> }'
refused 'over-limits.*first_surveys' spot first_surveys 'pub const spy = first_surveys.all()'
refused 'over-limits.*Puzzle.answer' spot '' \
  'pub fn spy(edit peeked: puzzle.Puzzle) { peeked.answer(:tide) }'
refused 'other-route.*Course.answer' spot '' 'task spy { @work.answer(:tide) }'
refused 'other-route.*Course.new' spot '' 'task spy { @work = Course() }'
refused 'over-limits.*Truth.survey' overlap fault \
  'pub fn spy(sea: sonar.Sea) -> Swath { fault.Truth { sea, fault: none }.survey().left }'
