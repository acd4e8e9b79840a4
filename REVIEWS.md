# Reviews

## 2027-01-09, after `restore --only`
Three bugs, none of which loses a captured save. I found none in `--only` itself.

I ran the built program on ext4. 120 random games, half of them beside a watcher, made 1,858 restores and 1,098 undos, and the files were right after each. I also tried odd names and dates, links, a pipe, deleted folders, a damaged copy, a kill during `--only`, 1,000 slots and worlds of up to 40,000 files. I didn't try FAT, a power cut or files that can't be read.

### Bugs
**1. A large world gets slower with each save, until a restore takes over a minute.**
- Input: a folder with level.dat and 40,000 files of 200 random bytes. Run `watch`. Then 20 times, rewrite level.dat and 8,000 of the others, chosen at random, and wait for the capture.
- Right: a few seconds for each command. With the same files and a full list, in a vault that no watcher has used, `list` takes 0.2 s and `capture` 1.7 s.
- Seen: the watcher's first capture came 4 s after the save, and its twentieth 49 s after. Two saves later, `list` took 26 s, `capture` of one changed file 51 s, and `restore --only level.dat` 66 s. With 10,000 files and 2,000 in each save, it levels off at about 8 s for a capture and 2 s for `list`.

**2. A database's journal splits files that aren't sorted yet, and so hides a save that's cut short.**
- Input, with no watcher: four times, rewrite world.db and player.json, and run `capture`. Then do as a game that's killed would: rewrite world.db alone, and leave a world.db-journal. Run `capture`.
- Right: capture 5 is suspicious, since player.json was left behind, and 4 is pinned. That's what happens without the journal. NOTES.md says that only the watcher learns slots, and that the other files are captured together.
- Seen: `capture 5: world.db, world.db-journal`, which is trusted. Nothing is pinned, and `restore 4` now asks for `--slot` or `--all`.
- Likewise, if a world.db-wal is always there, `capture` takes each save as two captures. When player.json then went blank, restoring the pinned capture left player.json from save 2 beside world.db from save 3, without a word.

**3. A restore that's refused leaves an empty save folder behind.**
- Input: capture a folder that has save9/a. Remove save9, and add save1/b. Damage the vault's copy of save9/a, and restore capture 1.
- Right: it's refused, and the game's folder is as it was. A game that loads its highest-numbered folder would find an empty one, which is why a restore removes those that it empties.
- Seen: it's refused, but there's now an empty save9/.

### For the owner to decide
Each of these follows README.md or NOTES.md, and I saw each happen.
- **A lost slot can pass for a numbered save.** If slot1.sav vanishes and a slot2.sav as large appears before the next capture, there's no alarm and no pin. Ten saves later, the vault has no copy of slot1.sav.
- **A save that's taken for a log has no protection.** moves.txt became one after a few additions, and emptying it then raised no alarm. quest.log.sav and quest_log.txt are logs from the start, if they're text. Restoring a capture that has such a file leaves it as it is, and doesn't say so. If the game's folder is gone, `mark` fails until the player makes it again.
- **After an interrupted `--only`, the list just says "Run it again".** Without the names, that rolls back the other files too. They're preserved first.
- **A file that's cut to 70% of its size is trusted,** and nothing is pinned.
- **Some cut-short saves are trusted:** one among a game's first three saves, and the fourth in the same place.
- **`--keep` isn't remembered.** After 30 captures with `--keep 100`, one `capture` without it dropped all but 10, and didn't say so.
- **A folder that has moved can't be restored to,** as when a card is mounted somewhere else. Its captures belong to the old path.
- **A link that appears while the watcher runs isn't reported,** and the save behind it isn't protected.
- **A private file (mode 600) that has vanished comes back as 644.**

## 2027-01-09, a second look
Three more bugs, none of which loses a captured save. The program hasn't changed since the review above.

I ran the built program, mostly with a watcher. I tried numbered saves across restarts and restores, folders that are swapped or renamed, 200 games in one watcher, one game inside another, a log and a cache that never pause, SQLite, a 1.5 GB file, Shift-JIS names, owners and modes, files that can't be read, a read-only or deleted vault, and a copy that fails partway. I didn't try FAT or a real power cut.

### Bugs
**1. One numbered save that the watcher misses is split in two, and a restore then leaves a broken save in place.**

Both cases begin alike. A folder has index.dat and auto-1.sav. Run `watch`, and save twice: rewrite index.dat, write the next auto-N.sav, and remove the one before. Then stop the watcher.
- Input, as when the battery dies during a save: empty index.dat, and create an empty auto-4.sav. Start the watcher again, and restore the pinned capture, 3.
  - Right: auto-4.sav is removed, as it is if the watcher never stopped. At the least it's named, since NOTES.md says that any other file that the capture doesn't have "is left, and named".
  - Seen: `restored capture 3: auto-3.sav, index.dat`. The empty auto-4.sav stays, without a word, and is listed apart as trusted. A game that loads its highest-numbered save would load that.
- Input, with nothing wrong: make a whole save of auto-4.sav. Start the watcher again, and make 15 more saves.
  - Right: all are whole and trusted, as they are if the watcher never stopped. NOTES.md says that a file that gives way to a sound numbered successor raises no alarm.
  - Seen: capture 4 has index.dat and is SUSPICIOUS, and capture 5 has auto-4.sav alone, so neither has that save. The later healthy saves are SUSPICIOUS too, and the twentieth capture still says `auto-4.sav is gone`. The newest trusted and pinned capture is 5. Restoring it removed auto-19.sav, and left save 19's index.dat beside auto-4.sav, which it did say.
- If `capture` is used from then on, in place of the watcher, every save is split in that way.

**2. If a game renames its old numbered folder, healthy saves raise alarms and are pinned for good.**
- Input: a folder has save1/a and save1/b. Run `watch`. Then 15 times, write both files in the next saveN, rename the folder before it to `old`, remove `old`, and wait for the capture.
- Right: one slot with ten trusted captures and no pins, by the same rule on successors. That's what happens if the old folder is removed without being renamed. With `capture` alone there's no alarm either.
- Seen: 14 of the 15 saves raised an alarm, and left 14 slots and 14 pins, so the vault grows with each save. Restoring save14's capture left save16 in place, and didn't name it.
- Renaming saveN to the next number, and then rewriting its files, raises the same alarms.

**3. A deleted game isn't found through a link if the folder above it has gone too.**
- Input: capture card/saves/quest. Make the links `saves` to card/saves and `q` to card/saves/quest. Remove card/saves, as when all of the saves are wiped.
- Right: both links still find the game. NOTES.md says that a folder "that has been deleted is still found through a link", and they do if only quest is removed.
- Seen: `list saves/quest` and `restore saves/quest 1` say that there are no captures of it, and `list q` says `access is denied`. The real path still works.

### For the owner to decide
Each of these follows README.md or NOTES.md, and I saw each happen.
- **Progress that's lost from a database's -wal raises no alarm.** A SQLite game was killed with all of its rows still in save.db-wal, which I then emptied. The game found no rows, nothing was pinned, and eleven saves later the vault had no capture with the old ones.
- **A small file that's rewritten every few seconds pushes out the saves.** With a play clock that ticks a little slower than `--settle`, the clock joined the saves' slot. Ten ticks after the last of four saves, all ten captures had that same save, and the earlier ones were gone.
- **A binary save with a log's name becomes a log by being cut short.** When captain.log was cut to its first line, `SAVE 1`, `capture` said `nothing new to capture`. Restoring the capture before that left it cut, and didn't say so.
- **Empty folders aren't captured.** A game that's restored after its folder was deleted comes back without them.
