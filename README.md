# Pictures In and Out of Season

A fashion retailer may show each photograph only in certain markets and between certain dates. `seasons`
keeps each market's folder of product pictures within those rights. It reads a table of rights and a
table of launch dates, copies pictures in from a master folder, and takes them out when their rights end.

Each product gets a complete set of *views*, such as its front and back, from one photo shoot. If no shoot
can supply them all, it gets no pictures. The program also hunts down renamed copies of expired pictures,
and has a calendar that shows what's coming.

It runs on Linux. Build it with `stet release -o out/seasons`, and put out/ on your PATH.

## Try it

The master folder has each picture as `PRODUCT/SHOOT/VIEW.EXTENSION`, and a market gets it as
`MARKET/PRODUCT/VIEW.EXTENSION`. Run this in an empty folder:

```sh
mkdir -p tables markets master/coat/beach master/coat/studio
for p in beach/front beach/back studio/front studio/back; do echo $p > master/coat/$p.jpg; done

cat > tables/rights.csv <<END
picture,markets,from,until
coat/beach/front.jpg,uk fr,2026-01-01,2030-03-10
coat/beach/back.jpg,uk fr,2026-01-01,forever
coat/studio/front.jpg,*,2030-03-15,forever
coat/studio/back.jpg,*,2026-01-01,forever
END

cat > tables/launches.csv <<END
product,market,launch,views
coat,uk,2026-09-01,front back
END

seasons sync --tables tables --master master --markets markets
seasons calendar --tables tables --master master --from 2030-03-01 --days 31
```

`sync` puts the beach set in `markets/uk/coat`. The calendar then warns of four days without pictures,
after the beach front expires and before the studio front may be shown:

```text
add uk/coat/front.jpg from coat/beach/front.jpg
add uk/coat/back.jpg from coat/beach/back.jpg
Changes from 2030-03-01 to 2030-03-31
uk  coat  Mon 2030-03-11  beach -> no pictures
uk  coat  Fri 2030-03-15  no pictures -> studio

Days with no pictures
uk  coat  Mon 2030-03-11  to Thu 2030-03-14 (4 days)  beach lacks rights to front; studio lacks rights to front
```

## Commands

- **`sync`** is the main job. It takes out what may not be shown in any market, which is called *the hunt*,
  and then gives each product the first complete set that can be copied. With `--dry-run` it only prints
  the changes, so try that first on folders that are already in use.
- **`watch`** takes the same three folders, and keeps running. It syncs at each market's midnight, when
  files change, and every five minutes. After SIGTERM, a sync has 30 seconds to finish.
- **`calendar`** shows the next 90 days, unless you choose others with `--from` and `--days`. A set stays up
  while its rights last, even if its masters are deleted, and the calendar only knows that if you add
  `--markets FOLDER`. Then a picture that's in place can be counted on until the day that a run would
  take it out, and never afterwards.

The exit code is 1 if some of the work couldn't be done, and 2 if it couldn't begin. A run finishes
its work even if its output is lost, as with `| head`, and `sync` then exits with 1.

Copies are recognized by their bytes. The folder `markets/.seasons` has the *history*, which remembers
pictures that have left the master folder or been renamed. It also has the last good tables. So keep it,
and don't publish it.

## Tables

- **rights.csv** says where and when each picture may be shown. Both days are included, `*` is every
  market, and a picture may have several rows. One with no row has no rights. A product's shoots are
  preferred in the order that they're first listed, so sorting the table can change the choice.
- **launches.csv** gives a product's launch in each market, and the views that make a complete set.
- **zones.csv** is optional, with the columns `market,zone` and rows such as `jp,Asia/Tokyo`. Other
  markets go by the machine's time zone.
- **regions.csv** is optional, with the columns `region,markets` and rows such as `eu,fr de`.
- **bans.csv** is optional, with the columns of rights.csv.

In every table, a cell that names markets or regions has a mistake if it holds a space, a dash, a minus
sign or an invisible character that isn't ASCII, as pasted text may. The message gives the table, the
line and the character, such as `U+00A0`. Names such as `österreich` are fine.

If a table has a mistake or can't be read, **nothing is copied in until it's mended.** `sync`, its dry
run and `watch` report it, and go by the last good tables that a real run on these markets used, for
removals only. What those forbid today goes, and so does what's left of an incomplete set. `sync` exits
with 1, and `watch` keeps running. If there are no such tables yet, nothing changes and the exit code
is 2. `calendar` always refuses bad tables.

### Whole shoots, regions and bans

"The beach shoot, in the EU except Germany" is one row of rights.csv:

```text
*/beach/*.jpg,eu -de,2027-01-01,2027-12-31
```

- **`*` in a picture** stands for its whole product, its whole view or both. Any other is a mistake. The
  row stands for one row, at that place, for each matching picture in the master folder or the history,
  ordered by product and then view. Masters that are added later count. `calendar` only has the history
  with `--markets`. A set isn't reported for lacking a master that only such rows name.
- **A `markets` cell** may name regions, and may except markets or regions, as in `eu uk -de` or `* -eu`.
  An exception wins wherever it stands, and affects that row alone. A cell can't have only exceptions.
  An excepted name has to be a region, or a market in launches.csv or regions.csv.
- **Regions** may overlap. One can't be defined twice, be a market in launches.csv or zones.csv, or hold
  a region, an exception or `*`. A region has no folder, and exceptions, bans and regions.csv alone make
  no folder a market.
- **A ban** outranks every right, in its markets and on its days, both included. It covers its views in
  every extension, and `*` may also stand for the shoot, so `hat/*/*.jpg` ends a product's season. Each
  name in its `markets` has to be a region, or a market in launches.csv or regions.csv. A banned picture
  goes as an expired one does, and its rights apply again when the ban ends. Bans don't change the order
  of shoots. The calendar marks them, as in `beach lacks rights to front (banned), back`.

`sync`, its dry run and `watch` warn of each ban, and each row with `*` in its picture, that matches no
picture. That doesn't change the exit code.

## A limit on removals

A rights.csv that's cut to its header has no mistake in it, and would empty every market. To guard
against that, give `sync` or `watch` the option `--max-removals N`, where N is 0 or more.

A run then first counts the files that it would remove or set aside if no copy failed, in all markets
together, including those that make way for another set. If there are N or fewer, it goes ahead as
usual. Otherwise it's *held*, and says so on standard error:

```text
seasons: held: 6 removals, and the limit is 5
```

A held run copies nothing in, and its tables don't become the last good tables. `sync` and its dry run
exit with 1. `watch` keeps running, and counts afresh at each run.

**To let a large change through, run `sync` once with a higher limit, or with none.** A dry run without
the limit shows what the change is.

A held run leaves the pictures where they are, **except for expired and banned ones,** which go with
their converted views however many there are. So a set may lack a view until a run isn't held. A picture
isn't taken for expired just because the row that renewed it is lost, once that renewal has begun. While
a table has a mistake, whatever the last good tables forbid goes too.

Renaming a master doesn't save a picture. A held run takes out whatever it would have if no master had
been renamed since the last run that wasn't held, unless a new name may be shown, and the reason gives
the old name. A rename alone is held.

Lost rows can take down more than the limit in four cases:

- **A copy fails.** The count doesn't foresee that, and what's left of that product's set may go too.
- **There are no last good tables.** A lost renewal then can't be told from an expiry.
- **A renewal is lost before it begins.** That takes nothing down on the day, so it passes for a real
  change, and the pictures expire when their earlier rights end.
- **Lost zones or regions bring a ban into force.** That looks like a real ban, so its pictures go.

## Edited and converted views

An unrecognized file that has a view's name and extension in its product's folder is moved to
`markets/.seasons/set-aside/`.

If it has the view's name with another image extension, as `front.webp` does, it's a *converted view*.
Those extensions are jpg, jpeg, png, webp, avif, gif, tif, tiff and heic, in any case. It stays while a
recognized picture of that view stays in place beside it. When that picture is removed or replaced, or
isn't there, it's set aside too, before any new view appears. Other files, such as `front.txt`, stay.

A product's views stay its views when its masters are renamed or deleted. So renaming a product clears
the views and converted views out of its old folder.

Another product's picture may be in a product's folder, but never under a view's name, in any of those
extensions. It's removed, however it got there, and whether or not the product has a set.

## Limits

- **A ban goes by name.** A photograph that's also filed under a name that may be shown stays, and is
  copied in under that name. To pull it, ban each of its names.
- **An optional table that's deleted isn't a mistake.** Without bans.csv, nothing is banned. Without
  regions.csv, a region's name in the rights is taken for a market's. A link to nothing is a bad table.
- **Nobody can tell which shoot a converted view was made from.** One that's made from another shoot
  stays as long as the picture beside it, even after its own rights have ended. So does one that's
  there when someone puts another shoot's picture in place by hand.
- **A set that someone mixes by hand** stays mixed if the odd view can't be removed. That's reported.
- **The calendar can't foresee** a copy that fails, or a run that's held.
- **Any other cropped or re-encoded copy isn't found.** Nor is a copy of a picture that left the master
  folder before any run saw it.
- **Earlier releases didn't remember renames.** If one has already run since a master was renamed, the old
  name is lost, so look through that product's old folder by hand.
- **Links below the master and market folders aren't followed.** Each one in a market gets a warning, and
  stays even if it leads to an expired picture. It's set aside only if it has the name of a view or a
  converted view, by the rules above.
- **An export that stalls is used as it stands.** A table that's still open for writing after a minute
  is read anyway, since a spreadsheet may stay open for days. If it has no mistake, it counts as good,
  and the pictures of its missing rows come down. Copies that were placed by hand don't come back.
  `--max-removals` guards against that.
- **Renaming a shoot can lose its hand-placed copies,** even if it's renamed in both the masters and the
  rights. That happens if the master folder takes over a minute to read.
- **Tables that are swapped during a run** may be read half old and half new.
- **With a damaged history, a dry run differs from the real run,** which copies nothing and may remove more.
- **Some slips aren't reported.** They are a misspelled market in zones.csv or regions.csv, lost bans, a
  quoted cell that swallows a row, and an emptied master folder under `*` rows.
- **A stray file among the masters counts as a master with no rights,** so its copies go. That includes a
  backup beside a retouch, and a file that isn't an image.
- **A removed picture is deleted,** even if it's the last copy.
- **A table can't be a link out of its folder.**
- **`watch` is set off by its own log,** if that's in the markets' folder.

## What's proved

Every proof starts from the tables that a run goes by, its day, and the files that it has found and
recognized. No proof covers what someone else changes during a run. Rights and bans go by name, so a
photograph with several names may be shown if any of them may.

- **Rights.** A picture may be shown exactly when its product has launched, a row of rights covers it in
  that market on that day, and no ban does. A cell's regions and exceptions give exactly the markets that
  remain. A picture is copied in only if it may be shown there on the run's day.
- **Removals.** Before the first copy, a run that isn't held hunts through every market that the rights,
  the launches or the history name. In each one that it can list, it tries to remove every picture that
  may not be shown, even if other removals fail. The hunt deletes no picture that may be shown, though
  one may go afterwards, when its set is replaced or incomplete.
- **The choice of set.** A chosen set is from one shoot of its product, and has exactly the required
  views. It's from the most preferred shoot that has them all licensed, unbanned and *at hand*, which
  means in the master folder or already in place. If there's such a shoot, a set is chosen, and a run
  tries that one first.
- **No mixing.** New views appear only after every view from another shoot or product has been removed
  or set aside. So has every converted view, unless its picture is from the new shoot and stays beside it.
- **Bad tables.** A run copies nothing in unless its latest reading of the tables succeeded. A run that
  goes ahead by the last good tables still makes the removals above.
- **The limit.** A run only goes ahead, or saves its tables, after a count that was within its limit, and
  nothing but the limit holds a run. Once it's held, it deletes no picture that its tables allow.
- **Renames.** Each view that the history has is still a view in the next run, whatever has become of its
  master.
- **Other files.** A file that isn't recognized as a picture is never chosen for deletion, outside the
  program's own `.seasons-incoming`. One that's set aside on another disk is copied before it's removed.
- **The calendar.** For each product and market, within the days asked for, it works out the launch,
  exactly the later days when the choice of set changes, with the sets before and after, and exactly the
  days with no set. That's the same choice that a run makes with the same pictures at hand.
- **Looking changes nothing.** Neither a dry run nor the calendar changes a file.

## What's checked at run time

Each copy is checked against its master's SHA-256, and each product is checked to be filed under its own
name. Every write outside `--markets` is denied. Each folder's planned removals are checked against the
limit, though those of a held run, and those that follow a failed copy, aren't.

## What's only tested

- **What the proofs start from.** Reading the tables, refusing their mistakes, and saving, restoring and
  choosing the last good ones are only tested. So are telling the day, finding and recognizing files,
  telling which are converted views and whose, and gathering the pictures that a `*` can stand for.
- **The limit.** It isn't proved that lost rows can't take down more than the limit, or that a run within
  the limit is like one without. Nor are the count itself, which pictures a held run removes or spares,
  with or without a rename, and putting the last good tables back.
- **Sets.** It's only tested that the preference follows the order of rights.csv. So are going through all
  the products, copying a set, leaving a right one alone, falling back on a substitute, clearing a product
  that has no set, and which sets stay while a table has a mistake.
- **Clearing up.** When nothing is copied, it's only tested that converted views and other products'
  pictures go. So is saving a renamed product's views and clearing its folder, and that a file that's set
  aside replaces no other.
- **Trouble during a run.** Starting again when the day ends, carrying on when the output is lost or the
  master folder hangs, and what a power cut leaves are only tested.
- **The calendar.** Going through all the products, a gap's cause and the printing are only tested. With
  `--markets`, so are today's change and which pictures are at hand on each day.
- **Messages and timing.** The reasons, the warnings, that a dry run prints what a run would do, and when
  `watch` runs are only tested.

The tests compare the folders, the dry run and the calendar with models, day by day, while files are
planted, deleted, converted and retouched, and tables are broken. With `--markets`, they compare the
calendar with real daily runs. They compare tables that have `*`, regions and bans with a model, and with
the same tables written out. They compare runs that have a limit with runs that have none, and held ones
with a model and with a twin whose masters aren't renamed. They also try kills, power cuts, full and
failing disks, a damaged cache, closed and unread pipes, and two runs at once. A hung master folder is
tried only on a simulated disk.

## Finding your way in the code

A run starts in src/sync.stet. site.stet gathers what it needs from the folders, and real_run.stet goes
ahead or holds it. Each pass over the markets has two rounds, hunt.stet and restock.stet. plan.stet
decides what those take out, and preview.stet follows the same plan for a dry run or the limit's count.
overdue.stet decides what a held run takes out. Every change to a market's folder is made in changes.stet.

The tests that run the whole program are in src/scenes/, with a file for each subject, and the models are
in src/scenes/models/. The scripts in test/ try the built program on a real disk. To check a change, run
`stet prove --thorough` and `stet test --thorough --scripts`.
