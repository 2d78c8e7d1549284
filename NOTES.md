# Notes

## Open questions
None.

## Rules that must always hold
1. A picture is copied into a market only when the product has launched there and the picture's
   rights cover that market on that day.
2. An expired picture is removed, whatever it's called and wherever it is in the market's folder,
   even if its replacement can't be copied or nobody reads the output.
3. A product's set never mixes views from different shoots, not even after a crash.
4. After a run that isn't held, a product has a complete set if any shoot can supply one, and
   otherwise none.
5. A file that isn't a copy of a master picture is never destroyed, and the master folder is never
   changed.
6. With `--markets`, the calendar shows exactly the changes and the days without pictures that daily
   runs will bring, if nobody changes anything, no copy fails and no run is held. Without it, that
   holds of runs that have only the pictures that are in the master folder now.
7. A mistake in a table never brings a picture in, or keeps one up that the last good tables forbid.
8. A converted view is never destroyed, and never stays into another shoot's set, even after a crash.
9. A banned picture is never copied in, and is removed even if its replacement fails to copy, whatever
   rights it has.
10. A row with `*`, regions or exceptions allows exactly what it would if written out in full.
11. With a limit, a table that has lost its rows can't take down more pictures than the limit. Expired
    and banned pictures outrank the limit, and the rest of their set stays until a run isn't held. The
    rule gives way in four cases: a failed copy, having no last good tables, a renewal that's lost
    before it begins, and lost zones or regions that bring a ban into force.
12. A run that's within the limit does exactly what it would do without one.
13. A market's name that hides a pasted character, or a table that can't be read, never brings a picture in.
14. Another product's picture is never left under a view's name by a run that isn't held.
15. Renaming a master never keeps an expired or banned picture up, or its converted view, unless the new
    name may be shown.

## Other rules
- The hunt also takes copies that have no rights in that market, or whose product hasn't launched
  there, such as a teaser placed by hand.
- A master that's saved over is a retouch. Sets get the new version, and other copies of the old one
  keep that name's rights. So a different photograph needs a name of its own.
- A photograph that's still in the master folder loses the rights of any name that it has left. So
  renaming a shoot's folder, or deleting or saving over one name of a shared photograph, takes its
  copies down.
- A set may lack views during a run, or after one was killed. The next run completes it.
- Copies wait in `MARKET/.seasons-incoming`, which every run empties.
- A market is a folder that the rights or the launches name, or once named. Other folders are left
  alone. It may be a mount, but not a link.
- A rights row names the markets that remain after its exceptions, even if it matches no picture. `*`
  names none. A former market is still hunted after its name has become a region's.
- `*` in a `markets` cell may only have exceptions beside it, and no word may be there twice. A cell
  whose exceptions leave nothing isn't a mistake. A region needs a market, and can't begin with `-`.
- A row with `*` matches a master that can't be read, but not a name that a photograph has lost, except
  to see what a held run takes out. Its extension has to match exactly.
- A table that's a link to nothing is a bad table, even if it's optional.
- In a market that's a mount, a folder or a link in a view's place can't be set aside. It's reported,
  and blocks the product's sets until someone moves it.
- A view that can't be read is set aside, like one that isn't recognized.
- A product's views are those that its launches, its rights, the master folder or the history name.
  The history keeps them for good, even when a photograph has lost that name.
- Only a picture under its own name keeps a converted view up. A link can be a converted view, but a
  folder can't.
- A converted view that can't be set aside is reported, and nothing is copied into its folder. The
  pictures that were making way have gone by then.
- Links below the master and market folders aren't followed. Each one in a market gets a warning.
- Any file at `PRODUCT/SHOOT/NAME.EXTENSION` in the master folder is a picture, unless it's hidden or
  empty. Names are case-sensitive.
- A photograph that's filed under several names may stay in a market while any of them may be shown.
  A name that can't be read in the master folder still counts. When it goes, a banned name is given as
  the reason, if it has one.
- An extra picture of a product that's directly in its folder stays only if it's from the set's shoot.
- Another product's picture can't stay under a view's name even if the two shoots have the same name.
  It goes at the product's turn, so it waits for a slow master folder.
- A product that only the master folder or the history names has no set, and its turn comes last. A file
  or a link in its folder's place isn't a problem.
- If a shoot has several licensed files for one view, the first listed that can be had is used.
- A view's earlier version stays in its set for as long as the retouch can't be copied.
- A preferred set that lacks a master is reported, by a dry run too, and the exit code is 1. That's
  only for a master that some row names without `*`, whatever that row's markets and days.
- A ban gets its warning if it matches nothing in the master folder or the history, in any extension.
  Rows that have ended get theirs too, and so do the last good tables while a run goes by them.
- A product's folder stays when its last picture goes.
- A master that's open for writing isn't copied, and a table that is gets a minute to be finished.
  Linux can only tell for the user's own files on a local disk.
- Without the master folder, removals go by the history, and sets stay while their rights last. They
  wait a minute for a slow one, and are then repeated by the latest tables at each midnight and every
  five minutes. What's left of a set stays until the master folder answers.
- If a copy waits a minute for its next 4 MB, the run only goes on to take other products' pictures out of
  views' names, and `sync` exits with 1.
- If the history is damaged or can't be saved, pictures are removed but none are copied. It has no
  checksum, so damage that leaves it readable isn't noticed.
- The last good tables are saved before a run's removals. A dry run saves none, and nor does a held
  run or one that exits with 2. If they can't be saved, that's reported and the run goes on. Only a
  `watch` that keeps running then knows them, and other runs fall back on the ones before.
- Last good tables that are damaged or can't be read get a warning, and count as none.
- Last good tables from a release without `*` and exceptions mean what they did then: there, `*` in a
  picture and `-` before a market are parts of names.
- Last good tables that were saved with a pasted character still serve, and there it's part of a name.
- A pasted character is reported ahead of other cells' mistakes. Joiners and variation selectors count as
  invisible, whatever the script.
- While a table has a mistake, retouches wait too, and missing masters aren't reported.
- Days before a launch don't count as days with no pictures. A gap's cause is that of the first day
  shown.
- A gap's cause leaves out a shoot that has no picture of the product and no row that names the
  product. If that leaves none, it has the shoots whose `*` rows would cover one of its views that day.
- `calendar --markets` reads the masters as a run does, and waits for a run that's under way. It exits
  with 1 if it can't read a master, a product's folder or the history, and with 2 if either top folder
  is missing or inside the other. Before today, it counts on the pictures that are in place now.
- With `--markets`, today's change is from the complete set that's up now, so it's no longer listed once
  a run has made it. A launch always is. A product that has no launch in a market isn't in its calendar.
- A limit is written in digits alone. Each file counts once, expired and banned ones too, and a folder
  in a view's place counts as one. A run that starts again at midnight counts afresh.
- In a held run, a picture that the last good tables allow has only expired if a row with new dates says
  so. One that the held tables give no rights goes if the last good ones call it expired or banned.
- In a held run, a new name that only the last good tables allow may still be shown, unless it's banned or
  cut short (rule 11). A rename to a name that's expired or banned isn't held. Nor is any rename to a name
  without rights while a table has a mistake (rule 7).
- Renames are told by a photograph's bytes, so a held run also judges a shared photograph by the names that
  have been deleted. If some of its names were deleted and others renamed, the licensed ones count as
  the deleted ones. A name that a held run saw added counts as an old one.
- A held run sets aside the converted views of the pictures that it removes, and no others. It adds new
  masters to the history, but no markets. It doesn't report missing masters.
- Removals that don't wait for a slow master folder are counted first, by the history, and share the
  run's limit. Holding them gets a warning, and the count with the master folder decides the exit code.
- If a run finds files that its count missed, and they'd take it over the limit, it's held from there on.
  Its message has the files that it had come to. A run that's held late puts the last good tables back.
- Runs on the same markets take turns. A dry run waits for the master folder before it takes its own.
- If changes can't be printed, the work goes on and `sync` exits with 1. If their reader pauses for two
  seconds, the rest are printed after the work. `watch` then drops what isn't read in two more.
- Warnings never hold up the work. Up to 1 MB wait for their reader, for five seconds after the work
  is done. The rest are dropped, and counted.
