#!/bin/sh
# Tries the built program, $PROGRAM, on a real disk. It runs in an empty folder.
set -eu

mkdir -p tables markets master/coat/beach master/coat/studio
for picture in beach/front beach/back studio/front studio/back; do
  echo "$picture" > "master/coat/$picture.jpg"
done

printf 'product,market,launch,views\ncoat,uk,2020-01-01,front back\n' > tables/launches.csv

beach_front_ends() {
  cat > tables/rights.csv <<END
picture,markets,from,until
coat/beach/front.jpg,uk,2020-01-01,$1
coat/beach/back.jpg,uk,2020-01-01,forever
coat/studio/front.jpg,*,2020-01-01,forever
coat/studio/back.jpg,*,2020-01-01,forever
END
}

echo "the calendar shows a change of shoot"
beach_front_ends 2020-06-30
"$PROGRAM" calendar --tables tables --master master --from 2020-06-01 > out
grep -F 'uk  coat  Wed 2020-07-01  beach -> studio' out

folders="--tables tables --master master --markets markets"
shows() { [ "$(cat markets/uk/coat/* 2> /dev/null | paste -sd " ")" = "$1/back $1/front" ]; }

echo "a sync waits for a table that's still being exported"
beach_front_ends forever
mv tables/rights.csv whole.csv
exec 3> tables/rights.csv
head -n 1 whole.csv >&3
"$PROGRAM" sync $folders 3>&- &
sleep 1
tail -n +2 whole.csv >&3
exec 3>&-
wait $!
shows beach

expect_exit() {
  expected=$1
  shift
  code=0
  "$@" || code=$?
  [ "$code" = "$expected" ]
}

echo "a sync waits for the bans too, and a link to nothing doesn't lift them"
exec 3> tables/bans.csv
echo picture,markets,from,until >&3
"$PROGRAM" sync $folders 3>&- &
sleep 1
echo '*/beach/*.jpg,uk,2020-01-01,forever' >&3
exec 3>&-
wait $!
shows studio
ln -sf gone.csv tables/bans.csv
expect_exit 1 "$PROGRAM" sync $folders
shows studio
rm tables/bans.csv
"$PROGRAM" sync $folders
shows beach

echo "a master that's still being uploaded isn't copied"
exec 3> master/coat/beach/front.jpg
printf beach/ >&3
expect_exit 1 "$PROGRAM" sync $folders
shows beach
echo front >&3
exec 3>&-

echo "a picture that's read in several pieces arrives whole"
head -c 9000000 /dev/urandom > master/coat/beach/front.jpg
"$PROGRAM" sync $folders
cmp master/coat/beach/front.jpg markets/uk/coat/front.jpg
echo beach/front > master/coat/beach/front.jpg
"$PROGRAM" sync $folders

echo "a missing master folder takes nothing down"
expect_exit 1 "$PROGRAM" sync --tables tables --master unmounted --markets markets
shows beach

echo "without the tables' folder, the last good tables remove, and nothing is copied"
rm markets/uk/coat/front.jpg
expect_exit 1 "$PROGRAM" sync --tables unmounted --master master --markets markets
[ -z "$(ls markets/uk/coat)" ]
"$PROGRAM" sync $folders
shows beach

echo "the hunt finds hard links and odd names, and isn't led astray by links or pipes"
mkdir markets/uk/ads outside
cp master/coat/beach/front.jpg outside/kept.jpg
cp master/coat/beach/front.jpg "markets/uk/ads/$(printf 'caf\351\nhero')"
ln master/coat/beach/front.jpg markets/uk/ads/first
ln master/coat/beach/front.jpg markets/uk/ads/second
ln -s ../../../outside markets/uk/ads/link
ln -sf ../../../master/coat/beach/front.jpg markets/uk/coat/front.jpg
mkfifo markets/uk/ads/pipe
beach_front_ends 2020-06-30
"$PROGRAM" sync $folders 2> err
shows studio
[ "$(ls markets/uk/ads | paste -sd " ")" = "link pipe" ]
grep -F 'uk/ads/link is a link' err
grep -x beach/front outside/kept.jpg
grep -x beach/front master/coat/beach/front.jpg

eventually() {
  for _ in $(seq 300); do
    if "$@"; then return; fi
    sleep 0.1
  done
  return 1
}

echo "watch follows the tables and the markets, and stops at SIGTERM"
"$PROGRAM" watch $folders &
watcher=$!
trap 'kill $watcher' EXIT
beach_front_ends forever
eventually shows beach
beach_front_ends 2020-06-30
eventually shows studio
mkdir markets/uk/new
cp outside/kept.jpg markets/uk/new/hero.jpg
eventually test ! -e markets/uk/new/hero.jpg
trap - EXIT
kill $watcher
expect_exit 143 wait $watcher
