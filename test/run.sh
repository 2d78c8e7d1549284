#!/bin/sh
# Tries the built program, $PROGRAM, on a real disk. It runs in an empty folder.
set -eu

mkdir -p tables markets master/coat/beach master/coat/studio
for picture in beach/front beach/back studio/front studio/back; do
  echo "$picture" > "master/coat/$picture.jpg"
done

printf 'product,market,launch,views\ncoat,uk,2020-01-01,front back\n' > tables/launches.csv

beach_front_ends() {
  cat > tables/rights.csv <<END
picture,markets,from,until
coat/beach/front.jpg,uk,2020-01-01,$1
coat/beach/back.jpg,uk,2020-01-01,forever
coat/studio/front.jpg,*,2020-01-01,forever
coat/studio/back.jpg,*,2020-01-01,forever
END
}

echo "the calendar shows a change of shoot"
beach_front_ends 2020-06-30
"$PROGRAM" calendar --tables tables --master master --from 2020-06-01 > out
grep -F 'uk  coat  Wed 2020-07-01  beach -> studio' out
