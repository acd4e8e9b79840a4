# Saved Game Guardian

A Linux program that watches your games' save folders. It learns which files change together as a slot and which are mere logs, and captures each slot once a save has settled. If a save suddenly shrinks, goes blank or vanishes, or is cut short between its files, it pins the capture before it, which you can restore from a dated list.

## Running it
Build it with `stet release -o out/guardian`, and put out/ on your PATH. Then give it each game's own save folder, and leave it running:

    guardian watch ~/saves/quest ~/saves/racer

When progress seems to have vanished, quit the game and look at the list:

    $ guardian list ~/saves/quest
    /home/ann/saves/quest
      slot: hero.sav, world.sav
        3  2027-01-08 18:42:10  4.1 kB  SUSPICIOUS: world.sav is blank
        2  2027-01-08 18:20:55  8.2 kB  trusted; pinned
        1  2027-01-08 18:02:31  8.2 kB  trusted
    $ guardian restore ~/saves/quest 2
    preserved what was there as capture 4
    restored capture 2: hero.sav, world.sav

To undo that, restore capture 4. A capture from before the slots were learned may span several, and then `restore` asks for `--slot FILE` or `--all`.

Some emulators rewrite their save so often that it never settles. The watcher then says so, and captures it in a pause about every half minute (ten settling times). Such a capture may be a mix of two saves, so it's listed as `unsettled`, and is treated like a suspicious one, except that it pins nothing.

| Command | What it does |
|-|-|
| `guardian list` | Lists every game's captures |
| `guardian show FOLDER NUMBER` | Lists a capture's files, and says which its save wrote and which were left behind |
| `guardian capture FOLDER` | Waits for the save to settle, and captures what has changed, once, without a watcher |
| `guardian trust FOLDER NUMBER` | Accepts a suspicious or unsettled capture, as when you started a new game on purpose |
| `guardian unpin FOLDER NUMBER` | Lets a pinned capture be dropped when it's old |
| `guardian mark FOLDER FILE save` (or `log`) | Corrects what it has learned. FILE is named as in the list |

Captures are kept in `$XDG_DATA_HOME/guardian` or `~/.local/share/guardian`, unless you pass `--vault FOLDER`. Each slot keeps its pinned captures, its newest 10 trusted ones and its newest 10 suspicious or unsettled ones (`--keep N`). A save has settled after 3 quiet seconds, so for a game that pauses longer between its files, pass something like `--settle 10s` to `watch` or `capture`. NOTES.md has the finer rules.

A text save that only grows, such as a list of moves, is taken for a log after three additions, unless "sav" is in its name. It then stops being protected, and its captures leave the list, until you run `guardian mark FOLDER FILE save`.

Each game's catalog is kept twice, with checksums. If one of the two is damaged or lost, commands say so on standard error and carry on, and the next change repairs it.

## Putting back only some files
If a game's slots share an index file, they're captured as one. To bring back one that went blank, and keep your progress in the others, name it as `show` prints it:

    $ guardian restore ~/saves/quest 6 --only slot1.sav
    preserved what was there as capture 9
    restored capture 6: slot1.sav

Repeat `--only` for more files. A database brings its -wal, -shm and -journal files, and loses any that the capture doesn't have. Every other file stays as it is. To undo that, restore capture 9, with `--all` if the names were in several slots. If it's interrupted, run it again with the same names.

The list gains a capture of the whole slot, marked `restored from 6`. Unless a trusted capture has the very same files, that's a mix of two saves, which the game may or may not accept. So it's listed as `unsettled`, and you can `trust` it, or just play on, and the game's next save is judged as usual. It's suspicious if a file that you didn't name is still blank or left behind.

## Saves that are cut short
If a game has always written some files together, at least three times, and then writes only some of them, the others were *left behind*. That capture is suspicious, and the last whole one is pinned.

    $ guardian show ~/saves/quest 4
    a.sav: 4.1 kB, written
    b.sav: 4.1 kB, left behind

Later captures stay suspicious until the game writes or removes those files, or redoes that save without being cut short. If it was whole after all, `trust` its capture, and a save of exactly those files never raises this alarm again.

This rule is a guess. **It misses** a save that's cut short:
- among a game's first three saves, or the first three in an earlier build's vault;
- before a file that the game doesn't always write with those. One whole save without it among the last twenty is enough, even one that only caught up on what was left behind;
- after writing a file with a new name, as numbered saves do, or between files whose names differ only in their digits;
- before a file of another slot. The watcher usually keeps a file out of the slot until it has seen its bytes change;
- before any bytes had changed;
- in the same place for a fourth time in twenty saves, or where you've trusted one;
- if nothing looked at the resting slot between it and a whole save, as when no watcher is running. The two then count as one.

**It raises a false alarm:**
- the first three times that a game saves fewer files on purpose, such as only its settings, and when you change or put back one file by hand;
- when a game pauses between its files for longer than `--settle`. The rest of the save ends the warnings, but the pin stays;
- when a file is rewritten with the same bytes and keeps its modification time, as it may through a mapping or within FAT's 2 s.

A `touch` counts as a write. So, once, may a restore by an earlier build that hadn't looked at the folder since. Earlier builds refuse a game's catalog once this one has saved it.

## What's proved
The proofs are about one run of the program, and take the disk at its word.
- **Losses.** A file that has vanished, gone blank or lost a third of its size since its last trusted capture, or since its previous one, makes the new capture suspicious, and pins the one that it's measured against. Here and under "Healthy saves", a capture in which `--only` put a file back from a trusted one counts as trusted for that file. The exceptions are scratch files, numbered saves that have a successor (NOTES.md), and a restore's own capture, which comes under "Trust". Measuring the files, keeping a vanished one in its slot and recognizing those exceptions are only tested. A capture in a pause remembers a loss, and the capture at rest is suspicious if that file is there and hasn't recovered. The same for a file that's gone is only tested, and so is remembering the right size.
- **Saves that are cut short.** No capture with a file that's left behind is trusted when it's taken or preserved. A cut-short save pins each file's last trusted capture, and its last settled one with nothing left behind, and making room never drops its copy in either. A file stays left behind until it's found written or gone, a save that isn't cut short rewrites all that the cut-short one wrote, the player trusts its newest capture, or a restore puts it back or restores its whole slot. Of those files, a restore leaves behind just the ones that its capture did. Finding what the game wrote, which files that leaves behind, keeping them in the slot, and capturing the same bytes again when a warning ends, are only tested.
- **Healthy saves.** A save that isn't cut short, and has recovered from any loss in its pauses, pins nothing if each file keeps over two thirds of the size, and of the bytes that aren't blank, that it had in its previous and last trusted captures. It's trusted unless it hadn't settled, it's still just what a restore left unsettled, a restore of it is unfinished, or a file is still left behind.
- **Trust.** Only the `trust` command makes a suspicious or unsettled capture trusted, and only the one that it names. A restored save is unsettled if its capture was, and suspicious if that had a warning about a file that's put back. It's trusted if its capture was, unless `--only` kept some other file. Then it's settled only if a trusted capture has the very same files, and it's suspicious if a kept file is left behind or in an unfinished restore. That a kept file's loss makes it suspicious too, and that it is trusted when it may be, are only tested. Files in an unfinished restore are captured as suspicious, until a restore of them finishes or the player trusts their newest ordinary capture.
- **Keeping.** Only the `unpin` command releases a pin, and a pinned capture stays in the list with all of its files. Making room never drops a file's last trusted copy, or the new capture if that has a copy of anything. Making room for a suspicious or unsettled capture drops no trusted one at all. How many others are kept is only tested.
- **Capturing.** A slot is captured only if what the system says of each of its files is the same before and after the copy. Unless that fails, the files are then as in their newest captures, or else a new one is saved. Reading each file twice, noticing a file that joins the slot meanwhile, and heeding the watcher's events during the copy, are only tested.
- **Settling.** A copy that's taken in a pause of a restless slot isn't trusted until the player says so. `capture` takes a slot as settled only if it has counted a whole settling time of rest, and what the system says of its files is still the same after the copy. A restore preserves a save as settled only if it has waited for it to rest, or has found it in a settled capture. A slot at rest isn't passed over for being the same as a copy from a pause. Counting that rest, from the files' times and from events, is only tested, and so is finding that capture.
- **Joining slots.** An earlier capture gains a file only in a version that was already trusted, and only if, when that capture was taken, the system said the same of the file as in the note that records that version. That each note pairs a version with what the system said just before it was read, and that a capture does gain a file when it may, are only tested.
- **The vault.** Before a slot is captured or preserved, each of its copies has been found sound, or else stored and synced. Copies are removed only after the catalog has been saved, and never one that a listed capture needs. A save of the catalog writes both records, unless they were found to have it already. That damage to one is noticed, and that the other then stands in for it, are only tested.
- **Restoring.** A restore starts to replace a file only after the slot has been copied, pinned and saved in the catalog. Its plan has all the files that the capture has of the chosen slots, as it has them, and otherwise only removes newer files of those slots. With `--only`, its plan has just the named files and any of their journals that are in the slot, as the capture has them, and it goes ahead only if the capture has a copy of each named file. That each of those is in a slot is checked on every call. Refusing a log, matching a name that can't be printed, and undoing, are only tested. It replaces no file outside the plan, and is recorded as finished only once it has been through all of it. That each file is still as it was preserved, even after it has been moved away, that it's then closed (where the system can tell), and that each copy has its digest, are checked on every restore. It never removes the game's folder as an emptied one. Which files count as newer, which other folders it has emptied, and that each copy lands under the right name, are only tested.
- **Writing.** Nothing writes to a file except the `restore` command and the vault's own functions. That those stay inside the vault isn't proved.

The rules on pins and trust rely on each capture having a number of its own. That's checked whenever a catalog is read, and proved to stay so.

## What's only tested
Learning slots and logs, the watcher's timing and which slots it captures, the list, finding a deleted folder's game, files and folders that can't be read, and everything that the disk does. The tests let a game write at each step of a capture and of a restore, run two commands at once, try kills, power cuts and a failing disk, damage each record in generated ways, play generated rhythms of writes that never rest, compare generated saves, restores and trust with a plain model of what's left behind, and check the rules after each step of generated mixes of play, crashes and commands, all on a simulated machine. The scripts in test/ use real files and real events.

FAT and exFAT cards promise less than other disks. A power cut there can damage the vault, so keep it on another kind. On any disk, quit the game before a restore: if it saves in the very instant that its file is replaced, and the restore is killed or can't read that file just then, that save is lost.

A save can seem to have rested when it hasn't. Linux doesn't report writes through a mapping, and `capture` and `restore` believe the files' times, which FAT rounds down by up to 2 s, and which look older if the clock has just been put forward.

Damage that a catalog had before it gained its checksum can't be noticed, if it still parses. If a command is killed between saving the two records, and the newer is damaged before the next change, that command's own change is lost.
