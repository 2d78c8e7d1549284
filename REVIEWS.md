# Reviews

## 2027-01-08, at 45241f7

Six bugs, each seen in the built program on a real disk, at about 06:15 UTC on a machine that keeps UTC.

**Tried without finding one:** 3,600 random states of tables, masters and markets, against a separate model
of the rights, and against the dry run, today's gaps in the calendar, a second run, and limits of the count
and one less. Sixty kills, each followed by three runs at once. Hard and symbolic links, names that aren't
UTF-8, a copy 300 folders deep, and a master folder linked into a market. Odd CSV, dates and limits. Saved
files cut short, a stalled export, a slow master folder, and a dry run piped into `sync`. `watch` while tables
were cut, broken and replaced. 8,000 products that share a size chart in 3 markets (11 s at most).
**Not tried:** mounts, full disks, power cuts, unreadable files and a real midnight.

### Bugs, worst first

Unless a case says otherwise, the masters are `coat/{beach,studio}/{front,back}.jpg`, all different, and the
launch is `coat,uk,2020-01-01,front back`. One `sync` has put the beach set up, by these rights:

```text
*/beach/*.jpg,uk,2020-01-01,forever
*/studio/*.jpg,uk,2020-01-01,forever
```

1. **A renewal that's lost before it begins takes pictures down past the limit.**
   - Input: the rights are `*/beach/*.jpg,uk,2020-01-01,2027-01-07` and `*/beach/*.jpg,uk,2027-01-08,forever`.
     Every run is `sync --max-removals 0`. On 7 January, run it, cut off the last row, and run it again. Then
     run it on the 8th. (`TZ=Etc/GMT+12` gave me the 7th.)
   - Right: both pictures stay. The ticket and rule 11 say that lost rows can't take down more than the limit,
     and README.md that a picture "isn't taken for expired just because the row that renewed it is lost".
     Neither exception in NOTES.md applies: no copy failed, and there were last good tables.
   - Seen: the second run says nothing and exits with 0. The third removes both pictures, as "has expired",
     and then says `held: 2 removals, and the limit is 0`. Renewals are usually entered ahead of time and at
     the end of the table, so they're the likeliest rows to be lost.

2. **A no-break space in a `markets` cell copies pictures into an excepted market.**
   - Input: empty markets, the region `eu,fr de`, and launches of `front` in de, fr and uk. The only right is
     `*/beach/*.jpg,eu uk -de,2020-01-01,forever`, with U+00A0 before `-de`, as in text pasted from a contract.
   - Right: fr and uk get the picture, or the table has a mistake. The cell looks just like README.md's example.
   - Seen: `add de/coat/front.jpg` and `add fr/coat/front.jpg`, nothing for uk, no warning, and exit code 0.
     `eu –de`, with an en dash, also copies into de. `uk eu` with U+00A0 after it empties fr and de.

3. **A held run leaves a banned or expired picture up if its master was renamed.**
   - Input: add the ban `coat/beach/front.jpg,*,2020-01-01,forever`, rename that master to
     `front-pulled.jpg`, and run `sync --max-removals 1`. Or end the beach row on 2026-12-31, and rename
     `coat/beach` to `coat/beach-old`.
   - Right: the banned view, or both expired ones, go. Rules 2 and 9 and README.md say that they do even in a
     held run, and the new name has no rights either.
   - Seen: `held: 2 removals, and the limit is 1`, a warning that the row matches no picture, and both views
     stay, on the next run too. Before the rename, the dry run listed the removals.

4. **A zones.csv that's a link to nothing lets a product launch early.**
   - Input: empty markets, the launch `coat,us,2027-01-08,front`, and rights in us. zones.csv is a link to
     `z.csv` beside it, which has `us,Pacific/Honolulu`. Rename `z.csv`, and sync while it's the 7th there.
   - Right: nothing is copied, and it's reported. README.md says so of a table that can't be read, and NOTES.md
     treats regions.csv and bans.csv that way.
   - Seen: `add us/coat/front.jpg`, no warning, and exit code 0. While the link was whole, nothing was copied.

5. **With a damaged history, a dry run hides removals and promises copies that can't be made.**
   - Input: add the master `coat/beach/side.jpg`, and `side` to the launch's views. Cut
     `markets/.seasons/history` to 20 bytes. Run `sync --max-removals 0` with `--dry-run`, and then without.
   - Right: both print the same changes, as the ticket says. No copy fails unforeseen here, since both runs
     begin by reporting the damage, which rules out all copies.
   - Seen: the dry run's only change is `add uk/coat/side.jpg`. The real run adds nothing, removes both views
     with "there's no complete set", and isn't held. Both exit with 1.

6. **Another product's picture stays under a view's name, if it has another extension.**
   - Input: add the master `hat/studio/front.png`, launched and licensed in uk, and copy it by hand to
     `uk/coat/front.png`. Sync. Then ban `coat/*/*.jpg` everywhere, and sync again.
   - Right: it goes in the first run. NOTES.md lets it stay in that folder, "but not under a view's name", and
     an unrecognized `front.png` would count as the coat's front view.
   - Seen: it stays beside the beach set, and then stays alone in the folder, with no warning.

### For the owner to decide

README.md or NOTES.md names each of these gaps, except the one marked new. I saw each, and each could hurt.

- **Should the limit guard against a wrong date?** With `until` mistyped as 2026-12-31, `--max-removals 0` removed
  the whole set and copied no substitute. The next run had nothing left to count, so it went ahead with those
  tables. Under `watch`, that was seconds later. The ticket says that a held run leaves the pictures in place.
- **Should a mistake in a table lift the limit?** Renaming `coat/beach` to `coat/Beach` was held. After a stray
  line was added to launches.csv, the same command removed the set, though it still said `held`.
- **Should a failed copy, or having no last good tables, lift it?** A newly required view whose master was still
  open for writing took the other two down, under a limit of 0. So did a lost renewal, with no last good tables.
- **Should a held run keep up a product whose launch was put off?** Its pictures stayed on show.
- **Should lost bans or regions be noticed?** A bans.csv cut to its header brought the banned set back, with exit
  code 0, even under a limit of 0. Without a limit, deleting regions.csv emptied the market as quietly.
- **Should an unknown market in zones.csv be a mistake?** (New.) `US` for `us` launched early, as in bug 4.
- **Should a ban that another name defeats get a warning?** With a stray `front copy.jpg` in the shoot, which `*`
  licenses, a ban on `coat/beach/front.jpg` left its copy `uk/hero.jpg` up without a word.
- **Should an empty master folder be reported?** That's how an unmounted disk looks. With rows that have `*`, the
  expired set went, no substitute came, and `sync` gave no warning and exited with 0.
- **Is every file that's saved over a master a retouch?** A master cut to 5 bytes replaced the good view. When
  another photograph was saved over one, the old photograph's renamed copy stayed up on the new one's rights.
- **Should a last copy be set aside?** With the beach masters deleted, a one-day ban destroyed the only copies.
- **Should only images count as masters?** `coat/beach/licence.pdf` got its twin `uk/contract.pdf` deleted.
- **Are the copies that the hunt misses acceptable?** After an expiry, a link stayed with a warning, and a
  re-encoded `uk/hero.webp` with none. So did an exact copy, once its master was gone and one bit of the history
  was changed. The exit code was 0.
