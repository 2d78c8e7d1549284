#!/bin/sh
# Takes a whole range through a launch and a change of shoot. Set PRODUCTS to try a larger one.
# Every product's last view is a size chart that they share.
set -eu
products=${PRODUCTS:-200}

mkdir tables markets
seq "$products" | awk '
  BEGIN {
    print "picture,markets,from,until" > "tables/rights.csv"
    print "product,market,launch,views" > "tables/launches.csv"
    split("beach studio", shoots)
    split("front back side sizes", views)
    split("uk jp us", markets)
  }
  {
    system("mkdir -p master/" $1 "/beach master/" $1 "/studio")
    for (m = 1; m <= 3; m++) {
      print $1 "," markets[m] ",2020-01-01,front back side sizes" > "tables/launches.csv"
    }
    for (s = 1; s <= 2; s++) for (v = 1; v <= 4; v++) {
      picture = $1 "/" shoots[s] "/" views[v] ".jpg"
      print picture ",*,2020-01-01,2999-0" s "-01" > "tables/rights.csv"
      printf "%4000s\n", (v == 4 ? "the " shoots[s] " chart" : picture) > ("master/" picture)
      close("master/" picture)
    }
  }'

run_sync() { "$PROGRAM" sync --tables tables --master master --markets markets > out; }

run_sync
[ "$(grep -c '^add .*/beach/' out)" = $((products * 12)) ]
run_sync
[ ! -s out ]

"$PROGRAM" calendar --tables tables --master master --from 2021-01-01 --days 400000 > out
[ "$(grep -c 'beach -> studio' out)" = $((products * 3)) ]

# Every set loses its chart's master, and gains converted views.
rm master/*/beach/sizes.jpg
for folder in markets/*/*/; do
  for view in front sizes; do echo converted > "$folder$view.webp"; done
done

"$PROGRAM" calendar --tables tables --master master --markets markets --days 400000 > out
[ "$(grep -c '2999-01-02  beach -> studio' out)" = $((products * 3)) ]

echo mistake >> tables/rights.csv
code=0
run_sync || code=$?
[ $code = 1 ]
[ ! -s out ]

sed -i '/mistake/d; /beach.front/s/,2999/,2020/' tables/rights.csv
run_sync
[ "$(grep -c '^set aside ' out)" = $((products * 6)) ]
[ "$(grep -c '^remove ' out)" = $((products * 12)) ]
[ "$(grep -c '^add .*/studio/' out)" = $((products * 12)) ]

# Two rows keep the same sets up, and then one ban clears a region.
printf 'region,markets\nislands,uk jp\n' > tables/regions.csv
cat > tables/rights.csv <<END
picture,markets,from,until
*/beach/*.jpg,*,2020-01-01,2020-01-01
*/studio/*.jpg,islands us,2020-01-01,forever
END
run_sync
[ ! -s out ]

printf 'picture,markets,from,until\n*/*/*.jpg,islands,2020-01-01,2999-01-01\n' > tables/bans.csv
run_sync
[ "$(grep -c 'is banned here$' out)" = $((products * 8)) ]
"$PROGRAM" calendar --tables tables --master master --markets markets --days 400000 > out
[ "$(grep -c '2999-01-02  no pictures -> studio' out)" = $((products * 2)) ]

# A table that's cut to its header is held, until the limit has room for all that's left.
sed -i '2,$d' tables/rights.csv
run_limited() {
  "$PROGRAM" sync --tables tables --master master --markets markets --max-removals "$1" > out 2> err
}

code=0
run_limited $((products * 4 - 1)) || code=$?
[ $code = 1 ]
[ ! -s out ]
grep -F "held: $((products * 4)) removals, and the limit is $((products * 4 - 1))" err
run_limited $((products * 4))
[ "$(grep -c '^remove ' out)" = $((products * 4)) ]

# The sets come back. Then every master is renamed, which is held until the rights end.
rm tables/bans.csv
echo '*/studio/*.jpg,*,2020-01-01,forever' >> tables/rights.csv
run_sync
for folder in markets/*/*/; do echo converted > "${folder}sizes.webp"; done
for product in master/*; do mv "$product/studio" "$product/studio-old"; done

code=0
run_limited 0 || code=$?
[ $code = 1 ]
[ ! -s out ]

sed -i 's/forever/2020-06-30/' tables/rights.csv
code=0
run_limited 0 || code=$?
[ $code = 1 ]
[ "$(grep -c '/studio/.* has expired$' out)" = $((products * 12)) ]
[ "$(grep -c '^set aside ' out)" = $((products * 3)) ]
