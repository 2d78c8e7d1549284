#!/bin/sh
# Expired pictures go, whatever happens to the reader of the output.
set -eu

mkdir -p tables markets/uk/ads master/coat/beach
echo front > master/coat/beach/front.jpg
printf 'product,market,launch,views\ncoat,uk,2020-01-01,front\n' > tables/launches.csv
printf 'picture,markets,from,until\ncoat/beach/front.jpg,uk,2020-01-01,2020-06-30\n' > tables/rights.csv
folders="--tables tables --master master --markets markets"

# With their long names, these make more output than a pipe holds.
copies=600
plant_copies() {
  for name in $(seq -f '%0200g' $copies); do echo front > "markets/uk/ads/$name"; done
}

all_gone() { [ -z "$(ls markets/uk/ads)" ]; }

run_sync() {
  code=0
  "$PROGRAM" sync $folders || code=$?
  echo $code > code
}

eventually() {
  for _ in $(seq 600); do
    if "$@"; then return; fi
    sleep 0.1
  done
  return 1
}

# A link gets a warning. One comes before the UK's removals, and one after.
for market in fr us; do
  echo "coat,$market,2020-01-01,front" >> tables/launches.csv
  mkdir markets/$market
  ln -s nowhere markets/$market/link
done

echo "the reader leaves early"
plant_copies
run_sync 2> err | head -n 3 > out
all_gone
grep -x 1 code
grep -F "some changes weren't printed" err

echo "the reader of the warnings leaves too"
plant_copies
run_sync 2>&1 | true
all_gone
grep -x 1 code

echo "the output's disk is full"
plant_copies
run_sync > /dev/full 2>&1
all_gone
grep -x 1 code

echo "the reader pauses until the last market is done, and still gets every line"
plant_copies
echo front > markets/us/hero
run_sync 2>&1 | { eventually test ! -e markets/us/hero; cat > out; }
all_gone
grep -x 0 code
[ "$(grep -c '^remove ' out)" = $((copies + 1)) ]

echo "watch goes on to later runs while nobody reads its log"
plant_copies
mkfifo log
exec 3<> log
"$PROGRAM" watch $folders > log 2>&1 &
watcher=$!
trap 'kill -KILL $watcher' EXIT
eventually all_gone
echo front > markets/uk/ads/later
eventually all_gone
trap - EXIT
kill -KILL $watcher

echo "the reader pauses while warnings alone fill the pipe"
mkdir markets/fr/links
(cd markets/fr/links && ln -s $(seq -f '../%0200g' $copies) .)
plant_copies
run_sync 2>&1 > /dev/null | { eventually all_gone && cat > out; }
grep -x 0 code
grep -q 'fr/links/.* is a link' out

echo "a calendar that can't be printed has begun, so it exits with 1"
code=0
"$PROGRAM" calendar --tables tables --master master > /dev/full || code=$?
[ $code = 1 ]
