#!/bin/sh
# Tries the built program, $PROGRAM, on a real disk. It runs in an empty folder.
set -eu

mkdir -p tables markets master/coat/beach master/coat/studio
for picture in beach/front beach/back studio/front studio/back; do
  echo "$picture" > "master/coat/$picture.jpg"
done

printf 'product,market,launch,views\ncoat,uk,2020-01-01,front back\n' > tables/launches.csv

beach_front_ends() {
  cat > tables/rights.csv <<END
picture,markets,from,until
coat/beach/front.jpg,uk,2020-01-01,$1
coat/beach/back.jpg,uk,2020-01-01,forever
coat/studio/front.jpg,*,2020-01-01,forever
coat/studio/back.jpg,*,2020-01-01,forever
END
}

echo "the calendar shows a change of shoot"
beach_front_ends 2020-06-30
"$PROGRAM" calendar --tables tables --master master --from 2020-06-01 > out
grep -F 'uk  coat  Wed 2020-07-01  beach -> studio' out

folders="--tables tables --master master --markets markets"
shows() { [ "$(cat markets/uk/coat/* 2> /dev/null | paste -sd " ")" = "$1/back $1/front" ]; }

echo "a sync waits for a table that's still being exported"
beach_front_ends forever
mv tables/rights.csv whole.csv
exec 3> tables/rights.csv
head -n 1 whole.csv >&3
"$PROGRAM" sync $folders 3>&- &
sleep 1
tail -n +2 whole.csv >&3
exec 3>&-
wait $!
shows beach
