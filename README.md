# Pictures In and Out of Season

`seasons` adds and removes product pictures in each market's folder as launch dates and usage rights
begin and end. A product gets a complete set of views from one shoot, or else no pictures. Renamed
copies of expired pictures are hunted down, and a calendar shows what's coming. It runs on Linux.

Build it with `stet release -o out/seasons`, and put out/ on your PATH.

## Try it

The master folder has each picture as `PRODUCT/SHOOT/VIEW.EXTENSION`, and a market gets it as
`MARKET/PRODUCT/VIEW.EXTENSION`. In an empty folder:

```sh
mkdir -p tables markets master/coat/beach master/coat/studio
for p in beach/front beach/back studio/front studio/back; do echo $p > master/coat/$p.jpg; done

cat > tables/rights.csv <<END
picture,markets,from,until
coat/beach/front.jpg,uk fr,2026-01-01,2030-03-10
coat/beach/back.jpg,uk fr,2026-01-01,forever
coat/studio/front.jpg,*,2030-03-15,forever
coat/studio/back.jpg,*,2026-01-01,forever
END

cat > tables/launches.csv <<END
product,market,launch,views
coat,uk,2026-09-01,front back
END

seasons sync --tables tables --master master --markets markets
seasons calendar --tables tables --master master --from 2030-03-01 --days 31
```

```text
add uk/coat/front.jpg from coat/beach/front.jpg
add uk/coat/back.jpg from coat/beach/back.jpg
Changes from 2030-03-01 to 2030-03-31
uk  coat  Mon 2030-03-11  beach -> no pictures
uk  coat  Fri 2030-03-15  no pictures -> studio

Days with no pictures
uk  coat  Mon 2030-03-11  to Thu 2030-03-14 (4 days)  beach lacks rights to front; studio lacks rights to front
```

## Tables

- **rights.csv** says where and when each picture may be shown. Both days are included, `*` is every
  market, and a picture may have several rows. One with no row has no rights. A product's shoots are
  preferred in the order that they're first listed.
- **launches.csv** gives a product's launch in each market, and the views that make a complete set.
- **zones.csv** is optional, with the columns `market,zone` and rows such as `jp,Asia/Tokyo`. Other
  markets go by the machine's time zone.

## Commands

- `sync` takes out what may not be shown in any market, and then gives each product the first
  complete set that can be copied. `--dry-run` only prints the changes, so try that first on folders
  that are already in use.
- `watch` takes the same three folders. It syncs at each market's midnight, when files change, and
  every five minutes. After SIGTERM, a sync has 30 seconds to finish.
- `calendar` shows the next 90 days, unless you choose others.

The exit code is 1 if some of the work couldn't be done, and 2 if it couldn't begin.

Copies are recognized by their bytes. **A cropped or re-encoded copy isn't found,** unless it has a
view's name in its product's folder. Then it's moved to `markets/.seasons/set-aside/`.
`.seasons` also remembers pictures that have left the master folder, so keep it, and don't publish it.

## What's proved

- A picture is copied in only if the product's launch and rights allow it in that market on the run's
  day. Reading the tables and telling the day are only tested.
- Every set on offer is from one shoot and has exactly the required views, and every shoot with
  rights to all those views is on offer. The plan for a change of set keeps only that shoot's
  pictures, and leaves no view out. The order of preference and carrying out the plan are only tested.
- A file that's recognized as a picture is marked for removal exactly when it may not be shown, and
  the round of removals comes before the round of copies. Finding, recognizing and removing the files
  are only tested.
- A file that isn't recognized as a picture is never chosen for deletion. Setting one aside is only
  tested.
- A dry run makes neither round.

The tests also compare the folders and the calendar with a model, day by day, and try kills, power
cuts, full and failing disks, a hung master folder and two runs at once. The calendar and `watch` are
only tested. At run time, each copy is checked against its master's SHA-256, and every write outside
`--markets` is denied.
