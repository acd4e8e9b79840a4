# Saved Game Guardian

A game that's killed halfway through saving can lose your progress. Guardian is a Linux program that keeps copies of your saves, notices when one goes wrong, and lets you put back the last good one.

It watches each game's save folder, and learns which files change together. It calls those files a *slot*, and leaves out the ones that are mere logs. Once a save has *settled*, by being left alone for three seconds, it copies the slot into its *vault*. That copy is a *capture*. If a save suddenly shrinks, goes blank, vanishes or is cut short between its files, it *pins* the capture before it, so that newer ones can't push it out.

## Trying it
Build it with `stet release -o out/guardian`, and put out/ on your PATH. The examples on this page run one after another in an empty folder, and only the dates and paths will differ. They keep their captures in that folder, too.

Make up a saved game, and capture it:

    $ mkdir quest
    $ echo 'Ann, level 30' > quest/hero.sav
    $ echo 'the harbor' > quest/world.sav
    $ guardian --vault vault capture quest
    capture 1: hero.sav, world.sav

Now do what a crash might, and empty a file halfway through the next save:

    $ echo 'Ann, level 31' > quest/hero.sav
    $ : > quest/world.sav
    $ guardian --vault vault capture quest
    capture 2: hero.sav, world.sav - SUSPICIOUS: world.sav is blank. The last good capture is pinned.

Find the last good capture in the list, and put it back:

    $ guardian --vault vault list quest
    /home/ann/demo/quest
      not sorted into slots yet: hero.sav, world.sav
        2  2027-01-09 18:42:10  14 B  SUSPICIOUS: world.sav is blank
        1  2027-01-09 18:42:06  25 B  trusted; pinned
    $ guardian --vault vault restore quest 1
    preserved what was there as capture 3
    restored capture 1: hero.sav, world.sav
    $ cat quest/hero.sav quest/world.sav
    Ann, level 30
    the harbor

A restore first preserves what's there, so you could undo this one by restoring capture 3.

## Protecting your games
For real games, run the watcher in place of `capture`. Give it each game's own save folder, as in `guardian watch ~/saves/quest ~/saves/racer`, and leave it running. It captures each save as it settles, and it's what sorts the files into slots. When progress seems to have vanished, quit the game, and then use `list` and `restore` as above.

| Command | What it does |
|-|-|
| `guardian watch FOLDER...` | Keeps capturing these games as they save |
| `guardian capture FOLDER` | Waits for the save to settle, and captures what has changed, once |
| `guardian list [FOLDER]` | Lists one game's captures, or every game's |
| `guardian show FOLDER NUMBER` | Lists a capture's files, and says which its save wrote and which were left behind |
| `guardian restore FOLDER NUMBER` | Puts a capture back. If it's from before the slots were learned and spans several, add `--slot FILE` or `--all` |
| `guardian trust FOLDER NUMBER` | Accepts a suspicious or unsettled capture, as when you started a new game on purpose |
| `guardian unpin FOLDER NUMBER` | Lets a pinned capture be dropped when it's old |
| `guardian mark FOLDER FILE save` (or `log`) | Says whether a file is a save or a log. FILE is named as in the list |

The list calls each capture one of three things:
- A **trusted** capture had settled, and shows no sign of trouble.
- A **suspicious** one seems to have lost something, and the list says what.
- An **unsettled** one may be a mix of two saves. Some emulators rewrite their save so often that it never settles, and the watcher then says so, and captures it in a pause about every half minute (ten settling times). Such a capture is treated like a suspicious one, except that it pins nothing.

Each slot keeps its pinned captures, its newest 10 trusted ones and its newest 10 others, and `--keep N` changes that number. If a game pauses for over three seconds between its files, pass something like `--settle 10s` to `watch` or `capture`.

The vault is `$XDG_DATA_HOME/guardian` or `~/.local/share/guardian`, unless you pass `--vault FOLDER`. It has a *catalog* of each game's captures, which is kept in two records with checksums. If one record is damaged or lost, commands say so on standard error and carry on, and the next change repairs it.

NOTES.md has the finer rules.

### Putting back only some files
If a game's slots share an index file, they're captured as one. To bring back a file that went blank, and keep your progress in the others, name it as `show` prints it:

    $ echo 'Ann, level 32' > quest/hero.sav
    $ : > quest/world.sav
    $ guardian --vault vault restore quest 1 --only world.sav
    preserved what was there as capture 5
    restored capture 1: world.sav
    $ cat quest/hero.sav quest/world.sav
    Ann, level 32
    the harbor

Repeat `--only` for more files. A database brings its *journals*, which are its -wal, -shm and -journal files, and loses any that the capture doesn't have. Every other file stays as it is. To undo that, restore the capture that was preserved, with `--all` if the names were in several slots. If it's interrupted, run it again with the same names, as the list then says.

The list gains a capture of the whole slot, here marked `restored from 1`. Unless a trusted capture has the very same files, that's a mix of two saves, which the game may or may not accept. So it's listed as unsettled. You can `trust` it, or just play on, and the game's next save is judged as usual. It's suspicious if a file that you didn't name is still blank or left behind.

### Saves that are cut short
If a game has always written some files together, at least three times, and then writes only some of them, the others were *left behind*. That capture is suspicious, and the last whole one is pinned.

    $ mkdir racer
    $ for lap in 1 2 3; do echo "lap $lap" | tee racer/a.sav > racer/b.sav; guardian --vault vault capture racer; done
    capture 1: a.sav, b.sav
    capture 2: a.sav, b.sav
    capture 3: a.sav, b.sav
    $ echo 'lap 4' > racer/a.sav
    $ guardian --vault vault capture racer
    capture 4: a.sav, b.sav - SUSPICIOUS: b.sav was left behind. The last good capture is pinned.
    $ guardian --vault vault show racer 4
    a.sav: 6 B, written
    b.sav: 6 B, left behind

Later captures stay suspicious until the game writes or removes those files, or redoes that save without being cut short. If it was whole after all, `trust` its capture, and a save of exactly those files never raises this alarm again.

### Numbered saves
A game may write auto-8.sav and remove auto-7.sav, or do the same with folders. The new file is the old one's *successor*, and that raises no alarm. Once a slot's files have succeeded each other like that, a new one that differs only in that number belongs to the slot, even if no watcher saw it appear. A restore of an earlier capture then preserves and removes it.

## Limits
### Losses that raise no alarm
- A file that's cut to 70% of its size is trusted, since it has to lose a third.
- If slot1.sav vanishes as a sound slot2.sav appears, that's taken for a numbered save.
- A database's -wal file can be emptied without an alarm.
- A binary \*.log file that's cut to a line of text is taken for a log.
- A text save that only grows, such as a list of moves, is taken for a log after three additions, unless "sav" is in its name. It then stops being protected, and its captures leave the list, until you run `guardian mark FOLDER FILE save`.
- A link that appears while the watcher runs isn't reported, and what it leads to isn't protected.

### Finding a cut-short save is a guess
It misses a save that's cut short:
- among a game's first three saves, or the first three in an earlier build's vault;
- before a file that the game doesn't always write with those. One whole save without it among the last twenty is enough, even one that only caught up on what was left behind;
- after writing a file with a new name, as numbered saves do, or between files whose names differ only in their digits;
- before a file of another slot. The watcher usually keeps a file out of the slot until it has seen its bytes change;
- before any bytes had changed;
- in the same place for a fourth time in twenty saves, or where you've trusted one;
- if nothing looked at the resting slot between it and a whole save, as when no watcher is running. The two then count as one.

It raises a false alarm:
- the first three times that a game saves fewer files on purpose, such as only its settings, and when you change or put back one file by hand;
- when a game pauses between its files for longer than `--settle`. The rest of the save ends the warnings, but the pin stays;
- when a file is rewritten with the same bytes and keeps its modification time, as it may through a memory mapping or within FAT's 2 s.

A `touch` counts as a write. So, once, may a restore by an earlier build that hadn't looked at the folder since.

### Slots
- A numbered save that appears with no watcher running joins its slot only if the watcher has learned that slot, and one successor has been captured in it. Until then, or if two slots number their saves alike, it's captured apart, and the one that it replaced counts as vanished.
- So a new slot2.sav stays apart from a slot1.sav that never replaced anything. But if slot2.sav once took slot1.sav's place, an unwatched slot3.sav joins it, whatever the game meant.
- Databases are captured and restored together while only their journals have changed. So are any other files that aren't sorted yet, and whatever changes with those journals.

### Restoring and marking
- Quit the game before a restore. If it saves in the very instant that its file is replaced, and the restore is killed or can't read that file just then, that save is lost.
- A game is known by its folder's real path. So a folder that has moved starts a new list, and the old captures can't be restored to it.
- A link doesn't find a deleted game whose parent folder has gone too. The real path still does.
- A restore that's refused may leave an empty folder.
- Empty folders don't come back, and nor does the mode of a file that had vanished.
- A restore leaves a captured file alone if that's now a log, and doesn't name it.
- `mark` needs the game's folder to be there.

### The vault
- `--keep` isn't remembered, so one `capture` or `watch` without it goes back to keeping 10.
- A small file that's rewritten every few seconds, such as a ticking play clock, can push out older saves.
- A world of 40,000 files has a catalog of about 100 MB.
- Earlier builds may refuse a game's catalog once this one has saved it.
- Damage that a catalog had before it gained its checksum can't be noticed, if it still parses.
- If a command is killed between saving the two records, and the newer is damaged before the next change, that command's own change is lost.

### Disks and clocks
- A power cut can damage a vault that's on a FAT or exFAT card, so keep it on another kind of disk.
- A save can seem to have settled when it hasn't. Linux doesn't report writes through a memory mapping. `capture` and `restore` also believe the files' times, which FAT rounds down by up to 2 s, and which look older if the clock has just been put forward.

## What's proved
The compiler proves these rules for every input. The proofs are about one run of the program, and assume that the disk does what it says. They cover only the files that are in a slot, and so no logs. They also rely on the jobs under "What's only tested".

**Losses**
- If a file has vanished, gone blank or lost a third of its size since its previous capture, or since its last trusted one, the new capture is suspicious and that earlier one is pinned. This doesn't cover temporary files and journals, a numbered save that has a successor, or the capture that a restore makes of its result.
- If a loss is seen in a pause, the capture that's taken once the save settles is suspicious too, as long as the file is there and hasn't recovered.
- A healthy save pins nothing. A save is healthy if it isn't cut short, it has recovered from any loss in its pauses, and each file keeps over two thirds of its size and of its bytes that aren't blank.
- A healthy save is trusted, unless it hadn't settled, it's still just what a restore left unsettled, a restore of it is unfinished, or a file is still left behind.

**Saves that are cut short**
- A new capture isn't trusted if one of its files is left behind.
- A cut-short save pins each file's last trusted capture.
- A file stays left behind until the game writes or removes it, a whole save rewrites all that the cut-short one wrote, you trust its newest capture, or you restore it or its whole slot.
- A file that's restored is left behind if and only if it was in that capture.

**Trust**
- Only the `trust` command makes a suspicious or unsettled capture trusted, and only the one that you name.
- A restored save is unsettled if its capture was. It's suspicious if that capture had a warning about a file that's put back.
- A restored save is trusted if its capture was, unless `--only` left out some of the slot's files. Then it's trusted only if a trusted capture has the very same files, and it's suspicious if one of those other files is left behind or in an unfinished restore.
- Files in an unfinished restore are captured as suspicious, until a restore of them finishes or you trust their newest ordinary capture.

**Keeping**
- Only the `unpin` command releases a pin, and a pinned capture stays in the vault with all of its files.
- Making room never drops a file's last trusted capture, if that has a copy of it. But once a trusted capture shows the file as gone, as when a numbered save has taken its place, its older copies can be dropped unless they're pinned.
- Making room for a new capture never drops that one, if it has a copy of anything. Making room for a suspicious or unsettled one drops no trusted one at all.

**Capturing**
- A slot is captured only if each file's size, times and inode are the same before and after the copy.
- Whenever a slot is copied successfully, a new capture is saved, unless the files are just as in their newest captures.
- When a file joins a slot, it's added to an earlier capture only in a version that was already trusted, and only if it looked unchanged when that capture was taken.

**Settling**
- A copy that's taken in a pause isn't trusted until you say so. Once the slot settles, being the same as that copy doesn't stop it from being captured again.
- `capture` takes a slot as settled only if it has counted a whole settling time of rest, and the files still look the same after the copy.
- A restore preserves a save as settled only if it has waited for it to rest, or has found it in a settled capture.

**The vault**
- Before a slot is captured or preserved, each of its copies has been found sound, or else has been stored and synced to the disk.
- Copies are removed only after the catalog has been saved, and never one that a capture needs.
- Saving the catalog writes both of its records, unless they have it already.

**Restoring**
- A restore plans to put back all that the capture has of the chosen slots. Apart from that, it only plans to remove newer files of those slots, and the journals of databases that the capture has or that are newer.
- With `--only`, the plan has just the named files and any of their journals that are in the slot, as the capture has them. It goes ahead only if the capture has a copy of each named file.
- No file is replaced until the slot has been copied, pinned and saved in the catalog, and no save outside the plan is replaced at all. The restore is recorded as finished only once it has been through the whole plan.
- The game's own folder is never removed for being empty.
- Nothing writes to a file except the `restore` command and the code that keeps the vault.

### What's checked as it runs
These rules hold because the program tests them each time, and stops if one is broken.
- Each capture has a number of its own, which the rules on pins and trust rely on. That's checked whenever a catalog is read, and proved to stay so.
- Each copy that a restore uses matches its checksum, and each file that you name is in a slot.
- Each file that a restore replaces is still as it was preserved, even after it has been moved out of the game's reach. Where the system can tell, it's also closed.

## What's only tested
- **Learning.** Only tests check how slots and logs are learned, and that journals, numbered saves and vanished files stay in the right slot.
- **Losses.** Only tests check how files are measured, and which trusted capture a save is compared with, which may also be one where `--only` put the file back from a trusted one. The same goes for recognizing temporary files, journals, successors and what a restore left unsettled, and for remembering the right size, or a file that's gone, after a pause.
- **Saves that are cut short.** Only tests check how it finds what the game wrote and which files that leaves behind, that those stay in the slot, and that the same bytes are captured again when a warning ends. The same goes for picking the last whole save, which is kept and pinned even if it's suspicious.
- **Trust.** Only tests check that what `--only` leaves is suspicious if a file that you didn't name has lost something, and that it's trusted when it may be.
- **Keeping.** Only tests check how many other captures are kept.
- **Capturing.** Only tests check that each file is read twice, that a file which joins the slot meanwhile is noticed, and that the watcher's events are heeded during the copy. The same goes for remembering how a file looked when it was read, and for adding it to an earlier capture when that's allowed.
- **Settling.** Only tests check the watcher's timing, which slots it captures, how a rest is counted from the files' times and from events, and how a restore finds a settled capture.
- **The vault.** Only tests check that damage to one record is noticed, and that the other then stands in for it. That the vault's code writes only inside the vault isn't proved either.
- **Restoring.** Only tests check that getting the copies ready and preserving the slot change none of your files, that each copy lands under the right name, and that a restore can be undone. The same goes for matching the names that you type, refusing a log, deciding which files are newer or are journals, removing those journals, and finding the folders that were emptied.
- **The rest.** Only tests check the list, finding a deleted folder's game, what happens to files and folders that can't be read, and everything that the disk does.

Most of the tests run the whole program on a simulated machine. They let a game write at each step of a capture and of a restore, run two commands at once, and try kills, power cuts, a failing disk and damaged records. Others play generated mixes of saves, crashes and commands, and check the rules, or compare with a plain model, after each step. The scripts in test/ use real files and real events, and one of them runs this page's examples. slow/world.sh times a world of 40,000 files.

## Finding your way in the code
Run `stet test --scripts` for the tests, and `stet prove` for the proofs. The modules are in src/, and most have their own tests beside them.

| For | Start with |
|-|-|
| The commands, and what they print | main.stet and wording.stet |
| When a save is captured | watching.stet for `watch`, and waiting.stet for `capture` |
| How it's copied and stored | capturing.stet, copying.stet and vault.stet |
| What's trusted, pinned and kept | captures.stet, history.stet and its parts in history/ |
| Slots, logs and journals | learning.stet, grouping.stet, logs.stet and journals.stet |
| Numbered saves | numbered/ |
| Saves that are cut short | saves.stet, habits.stet and writes.stet |
| Restores | planning.stet and restoring.stet |
| Tests of the whole program | end_to_end/, which has a file for each subject |
