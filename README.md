# Saved Game Guardian

A Linux program that watches your games' save folders. It learns which files change together as a slot and which are mere logs, and captures each slot once a save has settled. If a save suddenly shrinks, goes blank or vanishes, or is cut short between its files, it pins the capture before it, which you can restore from a dated list.

## Running it
Build it with `stet release -o out/guardian`, and put out/ on your PATH. Then give it each game's own save folder, and leave it running:

    guardian watch ~/saves/quest ~/saves/racer

When progress seems to have vanished, quit the game and look at the list:

    $ guardian list ~/saves/quest
    /home/ann/saves/quest
      slot: hero.sav, world.sav
        3  2027-01-08 18:42:10  4.1 kB  SUSPICIOUS: world.sav is blank
        2  2027-01-08 18:20:55  8.2 kB  trusted; pinned
        1  2027-01-08 18:02:31  8.2 kB  trusted
    $ guardian restore ~/saves/quest 2
    preserved what was there as capture 4
    restored capture 2: hero.sav, world.sav

To undo that, restore capture 4. A capture from before the slots were learned may span several, and then `restore` asks for `--slot FILE` or `--all`.

Some emulators rewrite their save so often that it never settles. The watcher then says so, and captures it in a pause about every half minute (ten settling times). Such a capture may be a mix of two saves, so it's listed as `unsettled`, and is treated like a suspicious one, except that it pins nothing.

| Command | What it does |
|-|-|
| `guardian list` | Lists every game's captures |
| `guardian show FOLDER NUMBER` | Lists a capture's files, and says which its save wrote and which were left behind |
| `guardian capture FOLDER` | Waits for the save to settle, and captures what has changed, once, without a watcher |
| `guardian trust FOLDER NUMBER` | Accepts a suspicious or unsettled capture, as when you started a new game on purpose |
| `guardian unpin FOLDER NUMBER` | Lets a pinned capture be dropped when it's old |
| `guardian mark FOLDER FILE save` (or `log`) | Corrects what it has learned. FILE is named as in the list |

Captures are kept in `$XDG_DATA_HOME/guardian` or `~/.local/share/guardian`, unless you pass `--vault FOLDER`. Each slot keeps its pinned captures, its newest 10 trusted ones and its newest 10 suspicious or unsettled ones (`--keep N`). A save has settled after 3 quiet seconds, so for a game that pauses longer between its files, pass something like `--settle 10s` to `watch` or `capture`. NOTES.md has the finer rules.

A text save that only grows, such as a list of moves, is taken for a log after three additions, unless "sav" is in its name. It then stops being protected, and its captures leave the list, until you run `guardian mark FOLDER FILE save`.

Each game's catalog is kept twice, with checksums. If one of the two is damaged or lost, commands say so on standard error and carry on, and the next change repairs it.

## Numbered saves
A game may write auto-8.sav and remove auto-7.sav, or do the same with folders, and that raises no alarm. Once a slot's files have replaced each other like that, a new one that differs only in that number belongs to the slot, even if no watcher saw it appear. A restore of an earlier capture then preserves and removes it.

**The limit:** the watcher has to have learned the slot, and one replacement has to have been captured in it first. Until then, or if two slots number their saves alike, a file that appears unwatched is captured apart, and the one that it replaced counts as vanished. So a new slot2.sav stays apart from a slot1.sav that never replaced anything. But if slot2.sav once took slot1.sav's place, an unwatched slot3.sav joins it, whatever the game meant.

## Putting back only some files
If a game's slots share an index file, they're captured as one. To bring back one that went blank, and keep your progress in the others, name it as `show` prints it:

    $ guardian restore ~/saves/quest 6 --only slot1.sav
    preserved what was there as capture 9
    restored capture 6: slot1.sav

Repeat `--only` for more files. A database brings its -wal, -shm and -journal files, and loses any that the capture doesn't have. Every other file stays as it is. To undo that, restore capture 9, with `--all` if the names were in several slots. If it's interrupted, run it again with the same names, as the list then says.

The list gains a capture of the whole slot, marked `restored from 6`. Unless a trusted capture has the very same files, that's a mix of two saves, which the game may or may not accept. So it's listed as `unsettled`, and you can `trust` it, or just play on, and the game's next save is judged as usual. It's suspicious if a file that you didn't name is still blank or left behind.

## Saves that are cut short
If a game has always written some files together, at least three times, and then writes only some of them, the others were *left behind*. That capture is suspicious, and the last whole one is pinned.

    $ guardian show ~/saves/quest 4
    a.sav: 4.1 kB, written
    b.sav: 4.1 kB, left behind

Later captures stay suspicious until the game writes or removes those files, or redoes that save without being cut short. If it was whole after all, `trust` its capture, and a save of exactly those files never raises this alarm again.

This rule is a guess. **It misses** a save that's cut short:
- among a game's first three saves, or the first three in an earlier build's vault;
- before a file that the game doesn't always write with those. One whole save without it among the last twenty is enough, even one that only caught up on what was left behind;
- after writing a file with a new name, as numbered saves do, or between files whose names differ only in their digits;
- before a file of another slot. The watcher usually keeps a file out of the slot until it has seen its bytes change;
- before any bytes had changed;
- in the same place for a fourth time in twenty saves, or where you've trusted one;
- if nothing looked at the resting slot between it and a whole save, as when no watcher is running. The two then count as one.

**It raises a false alarm:**
- the first three times that a game saves fewer files on purpose, such as only its settings, and when you change or put back one file by hand;
- when a game pauses between its files for longer than `--settle`. The rest of the save ends the warnings, but the pin stays;
- when a file is rewritten with the same bytes and keeps its modification time, as it may through a mapping or within FAT's 2 s.

A `touch` counts as a write. So, once, may a restore by an earlier build that hadn't looked at the folder since. Earlier builds refuse a game's catalog once this one has saved it.

## What's proved
The proofs are about one run of the program, and take the disk at its word. They cover only the files that it has put in a slot, and so none that it takes for a log.

**Losses**
- If a file has vanished, gone blank or lost a third of its size since its previous capture, or since its last trusted one, the new capture is suspicious and that earlier one is pinned. The exceptions are scratch files, numbered saves that have a successor (NOTES.md), and a restore's own capture, which comes under "Trust".
- If a loss is seen in a pause, the capture at rest is suspicious too, as long as the file is there and hasn't recovered.
- A healthy save pins nothing. That's one that isn't cut short, has recovered from any loss in its pauses, and in which each file keeps over two thirds of its size, and of its bytes that aren't blank.
- A healthy save is trusted, unless it hadn't settled, it's still just what a restore left unsettled, a restore of it is unfinished, or a file is still left behind.
- *Only tested:* picking the last trusted capture to compare with, which may also be one where `--only` put the file back from a trusted one. So are measuring the files, keeping a vanished one in its slot, recognizing the exceptions and what a restore left unsettled, and, after a pause, remembering the right size or a file that's gone.

**Saves that are cut short**
- A new capture isn't trusted if one of its files is left behind.
- A cut-short save pins each file's last trusted capture.
- A file stays left behind until one of these happens: it's found written or gone, a whole save rewrites all that the cut-short one wrote, you trust its newest capture, or you restore it or its whole slot.
- Of the files that it restores, a restore leaves behind just those that its capture did.
- *Only tested:* finding what the game wrote and which files that leaves behind, keeping those in the slot, and capturing the same bytes again when a warning ends. So is picking the last whole save, which is kept and pinned even if it's suspicious.

**Trust**
- Only the `trust` command makes a suspicious or unsettled capture trusted, and only the one that it names.
- A restored save is unsettled if its capture was. It's suspicious if that had a warning about a file that's put back.
- A restored save is trusted if its capture was, unless `--only` kept some other file. Then it's trusted only if a trusted capture has the very same files, and it's suspicious if a kept file is left behind or in an unfinished restore.
- Files in an unfinished restore are captured as suspicious, until a restore of them finishes or you trust their newest ordinary capture.
- *Only tested:* that what `--only` leaves is suspicious if a kept file has lost something, and is trusted when it may be.

**Keeping**
- Only the `unpin` command releases a pin, and a pinned capture stays in the vault with all of its files.
- Making room never drops a file's last trusted capture, if that has a copy of it. But once a trusted capture shows the file as gone, as when a numbered save has taken its place, its older copies can be dropped unless they're pinned.
- Making room never drops the new capture, if that has a copy of anything. Making room for a suspicious or unsettled one drops no trusted one at all.
- *Only tested:* how many others are kept.

**Capturing**
- A slot is captured only if each file's size, times and inode are the same before and after the copy.
- An attempt that succeeds passes over no change. It saves a new capture, unless the files are as in their newest ones.
- When a file joins a slot, an earlier capture gains it only in a version that was already trusted, and only if the file looked unchanged when that capture was taken.
- *Only tested:* reading each file twice, noticing a file that joins the slot meanwhile, and heeding the watcher's events during the copy. So are remembering how a file looked when it was read, and that a capture does gain a file when it may.

**Settling**
- A copy that's taken in a pause isn't trusted until you say so. When the slot rests, it isn't passed over for being the same as that copy.
- `capture` takes a slot as settled only if it has counted a whole settling time of rest, and the files still look the same after the copy.
- A restore preserves a save as settled only if it has waited for it to rest, or has found it in a settled capture.
- *Only tested:* counting that rest, from the files' times and from events, and finding that capture.

**The vault**
- Before a slot is captured or preserved, each of its copies has been found sound, or else stored and synced.
- Copies are removed only after the catalog has been saved, and never one that a capture needs.
- Saving the catalog writes both of its records, unless they have it already.
- *Only tested:* that damage to one record is noticed, and that the other then stands in for it.

**Restoring**

A restore makes a plan, gets its copies ready and preserves the slot, and then replaces the files.
- The plan puts back all that the capture has of the chosen slots. Otherwise it only removes newer files of those slots, and the journals of databases that the capture has or that are newer.
- With `--only`, the plan has just the named files and any of their journals that are in the slot, as the capture has them. It goes ahead only if the capture has a copy of each named file.
- The replacing starts only after the slot has been copied, pinned and saved in the catalog. It touches no save outside the plan, and is recorded as finished only once it has been through all of it.
- The game's own folder is never removed for being empty.
- *Checked on every restore:* each copy has its digest, and each named file is in a slot. Each file that's replaced is still as it was preserved, even after it has been moved away, and is then closed, where the system can tell.
- *Only tested:* that getting ready and preserving change none of your files, that each copy lands under the right name, and undoing. So are matching the names that you type, refusing a log, which files count as newer or as journals, that those journals are removed, and which folders it has emptied.

**Writing**
- Nothing writes to a file except the `restore` command and the vault's own functions. That the vault's functions stay inside the vault isn't proved.

The rules on pins and trust rely on each capture having a number of its own. That's checked whenever a catalog is read, and proved to stay so.

## What's only tested
Learning slots and logs, keeping journals and numbered saves in the right slot, the watcher's timing and which slots it captures, the list, finding a deleted folder's game, files and folders that can't be read, and everything that the disk does. The tests let a game write at each step of a capture and of a restore, run two commands at once, try kills, power cuts and a failing disk, damage each record in generated ways, play generated rhythms of writes that never rest, compare generated saves, restores and trust with a plain model of what's left behind, and check the rules after each step of generated mixes of play, crashes and commands, all on a simulated machine. The scripts in test/ use real files and real events, and slow/world.sh times a world of 40,000 files.

FAT and exFAT cards promise less than other disks. A power cut there can damage the vault, so keep it on another kind. On any disk, quit the game before a restore: if it saves in the very instant that its file is replaced, and the restore is killed or can't read that file just then, that save is lost.

A save can seem to have rested when it hasn't. Linux doesn't report writes through a mapping, and `capture` and `restore` believe the files' times, which FAT rounds down by up to 2 s, and which look older if the clock has just been put forward.

Damage that a catalog had before it gained its checksum can't be noticed, if it still parses. If a command is killed between saving the two records, and the newer is damaged before the next change, that command's own change is lost.
