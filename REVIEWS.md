# Reviews

Bugs 5, 7 and 11 are still open. Bugs 2, 3, 4, 6, 9, 10 and 12 are fixed. The owner has accepted 1 and 8 as
exceptions to rule 11 in NOTES.md.

## 2027-01-08, at 45241f7

Six bugs, each seen in the built program on a real disk, at about 06:15 UTC on a machine that keeps UTC.

**Tried without finding one:** 3,600 random states of tables, masters and markets, against a separate model
of the rights, and against the dry run, today's gaps in the calendar, a second run, and limits of the count
and one less. Sixty kills, each followed by three runs at once. Hard and symbolic links, names that aren't
UTF-8, a copy 300 folders deep, and a master folder linked into a market. Odd CSV, dates and limits. Saved
files cut short, a stalled export, a slow master folder, and a dry run piped into `sync`. `watch` while tables
were cut, broken and replaced. 8,000 products that share a size chart in 3 markets (11 s at most).
**Not tried:** mounts, full disks, power cuts, unreadable files and a real midnight.

### Bugs, worst first

Unless a case says otherwise, the masters are `coat/{beach,studio}/{front,back}.jpg`, all different, and the
launch is `coat,uk,2020-01-01,front back`. One `sync` has put the beach set up, by these rights:

```text
*/beach/*.jpg,uk,2020-01-01,forever
*/studio/*.jpg,uk,2020-01-01,forever
```

1. **A renewal that's lost before it begins takes pictures down past the limit.**
   - Input: the rights are `*/beach/*.jpg,uk,2020-01-01,2027-01-07` and `*/beach/*.jpg,uk,2027-01-08,forever`.
     Every run is `sync --max-removals 0`. On 7 January, run it, cut off the last row, and run it again. Then
     run it on the 8th. (`TZ=Etc/GMT+12` gave me the 7th.)
   - Right: both pictures stay. The ticket and rule 11 say that lost rows can't take down more than the limit,
     and README.md that a picture "isn't taken for expired just because the row that renewed it is lost".
     Neither exception in NOTES.md applies: no copy failed, and there were last good tables.
   - Seen: the second run says nothing and exits with 0. The third removes both pictures, as "has expired",
     and then says `held: 2 removals, and the limit is 0`. Renewals are usually entered ahead of time and at
     the end of the table, so they're the likeliest rows to be lost.

2. **A no-break space in a `markets` cell copies pictures into an excepted market.**
   - Input: empty markets, the region `eu,fr de`, and launches of `front` in de, fr and uk. The only right is
     `*/beach/*.jpg,eu uk -de,2020-01-01,forever`, with U+00A0 before `-de`, as in text pasted from a contract.
   - Right: fr and uk get the picture, or the table has a mistake. The cell looks just like README.md's example.
   - Seen: `add de/coat/front.jpg` and `add fr/coat/front.jpg`, nothing for uk, no warning, and exit code 0.
     `eu –de`, with an en dash, also copies into de. `uk eu` with U+00A0 after it empties fr and de.

3. **A held run leaves a banned or expired picture up if its master was renamed.**
   - Input: add the ban `coat/beach/front.jpg,*,2020-01-01,forever`, rename that master to
     `front-pulled.jpg`, and run `sync --max-removals 1`. Or end the beach row on 2026-12-31, and rename
     `coat/beach` to `coat/beach-old`.
   - Right: the banned view, or both expired ones, go. Rules 2 and 9 and README.md say that they do even in a
     held run, and the new name has no rights either.
   - Seen: `held: 2 removals, and the limit is 1`, a warning that the row matches no picture, and both views
     stay, on the next run too. Before the rename, the dry run listed the removals.

4. **A zones.csv that's a link to nothing lets a product launch early.**
   - Input: empty markets, the launch `coat,us,2027-01-08,front`, and rights in us. zones.csv is a link to
     `z.csv` beside it, which has `us,Pacific/Honolulu`. Rename `z.csv`, and sync while it's the 7th there.
   - Right: nothing is copied, and it's reported. README.md says so of a table that can't be read, and NOTES.md
     treats regions.csv and bans.csv that way.
   - Seen: `add us/coat/front.jpg`, no warning, and exit code 0. While the link was whole, nothing was copied.

5. **With a damaged history, a dry run hides removals and promises copies that can't be made.**
   - Input: add the master `coat/beach/side.jpg`, and `side` to the launch's views. Cut
     `markets/.seasons/history` to 20 bytes. Run `sync --max-removals 0` with `--dry-run`, and then without.
   - Right: both print the same changes, as the ticket says. No copy fails unforeseen here, since both runs
     begin by reporting the damage, which rules out all copies.
   - Seen: the dry run's only change is `add uk/coat/side.jpg`. The real run adds nothing, removes both views
     with "there's no complete set", and isn't held. Both exit with 1.

6. **Another product's picture stays under a view's name, if it has another extension.**
   - Input: add the master `hat/studio/front.png`, launched and licensed in uk, and copy it by hand to
     `uk/coat/front.png`. Sync. Then ban `coat/*/*.jpg` everywhere, and sync again.
   - Right: it goes in the first run. NOTES.md lets it stay in that folder, "but not under a view's name", and
     an unrecognized `front.png` would count as the coat's front view.
   - Seen: it stays beside the beach set, and then stays alone in the folder, with no warning.

### For the owner to decide

README.md or NOTES.md names each of these gaps, except the one marked new. I saw each, and each could hurt.

- **Should the limit guard against a wrong date?** With `until` mistyped as 2026-12-31, `--max-removals 0` removed
  the whole set and copied no substitute. The next run had nothing left to count, so it went ahead with those
  tables. Under `watch`, that was seconds later. The ticket says that a held run leaves the pictures in place.
- **Should a mistake in a table lift the limit?** Renaming `coat/beach` to `coat/Beach` was held. After a stray
  line was added to launches.csv, the same command removed the set, though it still said `held`.
- **Should a failed copy, or having no last good tables, lift it?** A newly required view whose master was still
  open for writing took the other two down, under a limit of 0. So did a lost renewal, with no last good tables.
- **Should a held run keep up a product whose launch was put off?** Its pictures stayed on show.
- **Should lost bans or regions be noticed?** A bans.csv cut to its header brought the banned set back, with exit
  code 0, even under a limit of 0. Without a limit, deleting regions.csv emptied the market as quietly.
- **Should an unknown market in zones.csv be a mistake?** (New.) `US` for `us` launched early, as in bug 4.
- **Should a ban that another name defeats get a warning?** With a stray `front copy.jpg` in the shoot, which `*`
  licenses, a ban on `coat/beach/front.jpg` left its copy `uk/hero.jpg` up without a word.
- **Should an empty master folder be reported?** That's how an unmounted disk looks. With rows that have `*`, the
  expired set went, no substitute came, and `sync` gave no warning and exited with 0.
- **Is every file that's saved over a master a retouch?** A master cut to 5 bytes replaced the good view. When
  another photograph was saved over one, the old photograph's renamed copy stayed up on the new one's rights.
- **Should a last copy be set aside?** With the beach masters deleted, a one-day ban destroyed the only copies.
- **Should only images count as masters?** `coat/beach/licence.pdf` got its twin `uk/contract.pdf` deleted.
- **Are the copies that the hunt misses acceptable?** After an expiry, a link stayed with a warning, and a
  re-encoded `uk/hero.webp` with none. So did an exact copy, once its master was gone and one bit of the history
  was changed. The exit code was 0.

## 2027-01-08, at ca4404b

A second review of the same code, looking where the first didn't. Six more bugs, each seen in the built program
at about 07:00 UTC. They're numbered on from the first review's, which I didn't try again.

**Tried without finding one:** unreadable and read-only masters, views, folders and saved files. A copy stopped
by a limit on file size. Closed and full output, and FIFOs. `watch` over a midnight (brought near by `TZ`), and
while each of its three folders was swapped. Odd zones, CSV with bare CRs, Latin-1 or repeated columns, and a
writer that kept reopening a table and a master. 2,000 products in 27 markets, with 270 rows that have `*`
(36 s and 1.6 GB at most, once filled). 1,800 random ranges whose masters were deleted, retouched or shared,
each run for ten days by shifting its dates, against its calendar, the dry run and a second run. In 22, a
stray view stayed, which looks like bug 9, though I traced only one. The 600 that shared no photograph had none.
**Not tried:** mounts, network disks, a disk that's really full, power cuts and a second user.

### Bugs, worst first

Unless a case says otherwise, it starts as the first review's do, with the beach set up in uk.

7. **Renaming a shoot destroys licensed copies if the master folder takes over a minute to read.**
   - Input: copy the beach front by hand to `uk/hero.jpg`, and sync. Rename the shoot to `summer`, in both the
     master folder and rights.csv. Give the run a lot to read: I used
     `truncate -s 150G master/coat/summer/film.mov`, which took 200 s. Run `sync --max-removals 3`, with
     `--dry-run` and without.
   - Right: nothing changes, as happens without the large file. The pictures may be shown throughout, and the
     ticket says that a dry run prints what the real run would. NOTES.md lets removals go by the history while
     the master folder is slow, but this one is healthy, and nothing has expired.
   - Seen: the dry run prints nothing. The real run says that the master folder is slow, and removes both views
     and `hero.jpg`, as "has no rights here today". The views come back when the reading ends, but `hero.jpg`
     is gone for good. Both runs exit with 0.

8. **A zones.csv that has lost its rows takes pictures down past the limit.**
   - Input: every run is `sync --max-removals 0`, with `TZ=America/Los_Angeles`, while it's 7 January there and
     the 8th in London. zones.csv has `uk,Europe/London`, and the ban
     `coat/beach/*.jpg,uk,2027-01-01,2027-01-07` has ended. Sync empty markets, copy the front by hand to
     `uk/hero.jpg`, cut zones.csv to its header, and sync again.
   - Right: the run is held, and all three stay. The ticket and rule 11 say so of any table that has lost its
     rows. The last good tables allow the pictures, no ban was added, and no copy failed.
   - Seen: all three are removed, as "is banned here", and then `held: 3 removals, and the limit is 0`. A ban
     that begins tomorrow in a market that's behind the machine does the same. So does a regions.csv that's cut
     from `home,ie uk` to `home,ie`, under a ban in `* -home`, at any time of day.

9. **A shared photograph stays up as a view of a set that has gone, and shoots are mixed.**
   - Input: empty markets. The studio masters and their row are `.png`. `hat/beach/front.jpg` is the same
     photograph as `coat/beach/front.jpg`, and the hat has launched with `front`. Sync, delete
     `master/coat/beach`, and sync again.
   - Right: `uk/coat` has one shoot's views (SPEC.md and rule 3). NOTES.md says that deleting one name of a
     shared photograph takes its copies down, and that another product's picture can't stay under a view's name.
   - Seen: the beach `front.jpg` stays beside the studio's `front.png` and `back.png`, on later runs too, with
     no warning and exit code 0. With `.jpg` throughout and no substitute, a shared `size.jpg` stays alone,
     against rule 4. This is close to bug 6, but nothing is placed by hand, and the extension needn't differ.

10. **A converted view outlasts its picture once the product is renamed.**
    - Input: add a converted `uk/coat/front.webp`, and sync. Rename `master/coat` to `master/coat-old`, delete
      the coat's launch, and sync.
    - Right: it's set aside with `front.jpg`. README.md says that it is "when that picture is removed or
      replaced, or isn't there", and it is if the masters are deleted instead.
    - Seen: both `.jpg` views go, and `front.webp` stays, with no warning and exit code 0. If the product is
      renamed to `parka` in the master folder and the launches, it stays even after the beach rights expire.

11. **Tables that are replaced all at once are read half old and half new.**
    - Input: `tables` is a link to `v1`, with the region `eu,uk` and only the right
      `*/beach/*.jpg,eu,2020-01-01,forever`. `v2` is the same, with `europe` for `eu` in both tables. Sync, and
      copy the front by hand to `uk/hero.jpg`. Hold `v1/launches.csv` open for writing for five seconds, as a
      spreadsheet would, and start `sync`. Two seconds in, rename a link to `v2` over `tables`.
    - Right: nothing changes, since both versions allow all three pictures, and no other was ever there.
    - Seen: all three are removed, as "has no rights here today", with no warning and exit code 0. The next
      run brings back the views, but not `hero.jpg`.

12. **A held run takes minutes to remove expired pictures if the products share a size chart.**
    - Input: 8,000 products in 3 markets, each with two shoots of four views, where every `size.jpg` is the same
      file. With the sets up, end both `*` rows on 2026-12-31, and run `sync --max-removals 100`.
    - Right: seconds. It takes 9 s if the charts differ. This is the end of a season, so every picture is expired.
    - Seen: I stopped it after 400 s, with 32,000 of the 96,000 expired pictures still up. It takes 18 s for
      2,000 products, and 120 s for 4,000. Without the limit, 8,000 take 72 s. (A release build, in memory.)

### For the owner to decide

NOTES.md or README.md names the first three in part, and the rest are new. I saw each.

- **Should a backup beside a retouch take copies down?** With the old `front.jpg` kept as `front.jpg_original`,
  as exiftool does, `uk/hero.jpg` was deleted for having no rights. Without the backup, NOTES.md says it stays.
- **Should one shared view cost a set whose masters are deleted?** README.md says that such a set stays up. With
  a size chart that a hat also has, deleting `master/coat` destroyed the last copies of the front and back.
- **Should another shoot's format rule out a converted view?** Once the studio had a `front.png`, a `front.png`
  that was made from the beach front was set aside, though its picture stayed.
- **Should a misspelled market in regions.csv be reported?** With `eu,fr DE`, a right in `* -eu` copied pictures
  into de. With `eu,fr UK`, a ban in `eu` left them up in uk. There was no warning, and the exit code was 0.
- **Should a cell that swallows a row be reported?** In a `note` column of bans.csv, `"pulled` on one row and
  `heel 3"` on the next made one cell, as CSV has it. The second ban was lost without a word.
- **Should a table be allowed to be a link out of its folder?** It's refused as unreadable, with advice to edit
  package.stet, which a merchandiser can't follow. README.md doesn't mention it.
- **Should `watch` ignore its own log in the markets' folder?** With standard error sent to `markets/watch.log`,
  each `held` message set off another run, every two seconds.
