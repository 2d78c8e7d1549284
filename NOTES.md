# Notes

## Open questions
None.

## Rules that must always hold
1. A picture is copied into a market only when the product has launched there, the picture's rights
   cover that market on that day, and no ban does.
2. An expired or banned picture is removed, whatever it's called and wherever it is in the market's
   folder, even if its replacement can't be copied or nobody reads the output. Renaming its master keeps
   neither it nor its converted view up, unless the new name may be shown.
3. A product's set never mixes views from different shoots, and a converted view never stays into another
   shoot's set, not even after a crash.
4. After a run that isn't held, a product has a complete set if any shoot can supply one, and otherwise
   none. No other product's picture is left under a view's name.
5. A file that isn't a copy of a master picture, such as a converted view, is never destroyed, and the
   master folder is never changed.
6. With `--markets`, the calendar shows exactly the changes and the days without pictures that daily
   runs will bring, if nobody changes anything, no copy fails and no run is held. Without it, that
   holds of runs that have only the pictures that are in the master folder now.
7. A mistake in a table never brings a picture in, or keeps one up that the last good tables forbid. A
   table that can't be read is a mistake, and so is a pasted character in a market's name.
8. A row with `*`, regions or exceptions allows exactly what it would if written out in full.
9. A run that's within its limit does exactly what it would do without one, and a table that has lost its
   rows can't take down more pictures than the limit. Rule 2 outranks the limit, and the rest of such a
   picture's set stays until a run isn't held. The limit also gives way in four cases: a failed copy,
   having no last good tables, a renewal that's lost before it begins, and lost zones or regions that
   bring a ban into force.

## Other rules

### Tables
- `*` in a `markets` cell may only have exceptions beside it, and no word may be there twice. A cell
  whose exceptions leave nothing isn't a mistake. A region needs a market, and can't begin with `-`.
- A row with `*` matches a master that can't be read, but not a name that a photograph has lost, except
  to see what a held run takes out. Its extension has to match exactly.
- A ban gets its warning if it matches nothing in the master folder or the history, in any extension.
  Rows that have ended get theirs too, and so do the last good tables while a run goes by them.
- A pasted character is reported ahead of other cells' mistakes. Joiners and variation selectors count as
  invisible, whatever the script.
- A run's tables become the last good ones before its removals, unless it exits with 2, and a run that's
  held after that puts the earlier ones back. If they can't be saved, that's reported and the run goes
  on. Only a `watch` that keeps running then knows them. Saved ones that are damaged or can't be read get
  a warning, and count as none. Those that an earlier release saved mean what they did then, so `*` in a
  picture, `-` before a market or a pasted character may be part of a name there.

### Masters
- Any file at `PRODUCT/SHOOT/NAME.EXTENSION` in the master folder is a picture, unless it's hidden or
  empty. Names are case-sensitive.
- A master that's saved over is a retouch. Sets get the new version, and keep the old one while that
  can't be copied or a table has a mistake. Other copies of the old one keep that name's rights. So a
  different photograph needs a name of its own.
- A photograph that's still in the master folder loses the rights of any name that it has left, but not of
  one that can't be read. So renaming a shoot's folder, or deleting or saving over one name of a shared
  photograph, takes its copies down.
- A master that's open for writing isn't copied. Linux can only tell that, of a master or a table, for the
  user's own files on a local disk.
- Without the master folder, removals go by the history, and sets stay while their rights last. Removals
  wait a minute for a slow one, and are then repeated by the latest tables at each midnight and every five
  minutes. What's left of a set, and another product's picture under a view's name, stay until it answers.
- If a copy waits a minute for its next 4 MB, the run only goes on to take other products' pictures out of
  views' names, and `sync` exits with 1.
- If the history is damaged or can't be saved, pictures are removed but none are copied. It has no
  checksum, so damage that leaves it readable isn't noticed.

### Markets and the hunt
- A market is a folder that the rights or the launches name, or once named, even if that name has become
  a region's. A rights row names the markets that remain after its exceptions, even if it matches no
  picture, and `*` names none. Other folders are left alone. A market may be a mount, but not a link.
- The hunt also takes copies that have no rights in that market, or whose product hasn't launched there,
  such as a teaser placed by hand. If one of a photograph's names is banned, that's the reason given.
- Copies wait in `MARKET/.seasons-incoming`, which every run empties.

### Sets and views
- A set may lack views during a run, or after one was killed. The next run completes it.
- If a shoot has several licensed files for one view, the first listed that can be had is used.
- A preferred set that lacks a master is reported, by a dry run too, and the exit code is 1. That's only
  for a master that some row names without `*`, whatever that row's markets and days, and not while a
  table has a mistake or the run is held.
- An extra picture of a product that's directly in its folder stays only if it's from the set's shoot.
  Two products' shoots are different shoots, even if they have the same name.
- A product that only the master folder or the history names has no set, and its turn comes last. A file
  or a link in its folder's place isn't a problem.
- A product's folder stays when its last picture goes.
- A product's views are those that its launches, its rights, the master folder or the history name.
- A view that can't be read is set aside, like one that isn't recognized.
- Only a picture under its own name keeps a converted view up. A link can be a converted view, but a
  folder can't.
- A converted view that can't be set aside is reported, and nothing is copied into its folder. The
  pictures that were making way have gone by then.
- In a market that's a mount, a folder or a link in a view's place can't be set aside. It's reported,
  and blocks the product's sets until someone moves it.

### The limit and held runs
- A limit is written in digits alone. Each file counts once, expired and banned ones too, and a folder
  in a view's place counts as one. A run that starts again at midnight counts afresh.
- A run may be held late. Removals that don't wait for a slow master folder are counted first, by the
  history, and share the run's limit. Holding them gets a warning, and the count with the master folder
  decides the exit code. If files that a count missed would take a run over the limit, it's held from
  there on, and its message has the files that it had come to.
- A held run reads its tables beside the last good ones. A picture that those allow, even under a new
  name, stays unless it's banned or a row with new dates has ended its rights. One that the held tables
  give no rights goes if the last good ones call it expired or banned. Only the converted views of the
  pictures that go are set aside. The history gains new masters, but no markets.
- A rename isn't held if it's to a name that's expired or banned, or to one without rights while a table
  has a mistake (rule 7). Renames are told by a photograph's bytes, so a held run also judges a shared
  photograph by the names that have been deleted. If some were deleted and others renamed, the licensed
  ones count as the deleted ones. A name that a held run saw added counts as an old one.

### The calendar
- Days before a launch don't count as days with no pictures. A product that has no launch in a market
  isn't in its calendar.
- A gap's cause is that of the first day shown. It leaves out a shoot that has no picture of the product
  and no row that names the product. If that leaves none, it has the shoots whose `*` rows would cover one
  of its views that day.
- `calendar --markets` reads the masters as a run does, and waits for a run that's under way. It exits
  with 1 if it can't read a master, a product's folder or the history, and with 2 if either top folder
  is missing or inside the other.
- With `--markets`, today's change is from the complete set that's up now, so it's no longer listed once
  a run has made it. A launch always is. Days before today count on the pictures that are in place now.

### Taking turns and printing
- Runs on the same markets take turns. A dry run waits for the master folder before it takes its own.
- If the reader of the changes pauses for two seconds, the rest are printed after the work. `watch` then
  drops what isn't read in two more.
- Warnings never hold up the work. Up to 1 MB wait for their reader, for five seconds after the work
  is done. The rest are dropped, and counted.
