# Saved Game Guardian

A Linux program that watches your games' save folders. It learns which files change together as a slot and which are mere logs, and captures each slot once a save has settled. If a save suddenly shrinks, goes blank or vanishes, it pins the capture before it, which you can restore from a dated list.

## Running it
Build it with `stet release -o out/guardian`, and put out/ on your PATH. Then give it each game's own save folder, and leave it running:

    guardian watch ~/saves/quest ~/saves/racer

When progress seems to have vanished, quit the game and look at the list:

    $ guardian list ~/saves/quest
    /home/ann/saves/quest
      slot: hero.sav, world.sav
        3  2027-01-08 18:42:10  4.1 kB  SUSPICIOUS: world.sav is blank
        2  2027-01-08 18:20:55  8.2 kB  trusted; pinned
        1  2027-01-08 18:02:31  8.2 kB  trusted
    $ guardian restore ~/saves/quest 2
    preserved what was there as capture 4
    restored capture 2: hero.sav, world.sav

To undo that, restore capture 4. A capture from before the slots were learned may span several, and then `restore` asks for `--slot FILE` or `--all`.

| Command | What it does |
|-|-|
| `guardian list` | Lists every game's captures |
| `guardian capture FOLDER` | Captures what has changed, once, without a watcher |
| `guardian trust FOLDER NUMBER` | Accepts a suspicious capture, as when you started a new game on purpose |
| `guardian unpin FOLDER NUMBER` | Lets a pinned capture be dropped when it's old |
| `guardian mark FOLDER FILE save` (or `log`) | Corrects what it has learned. FILE is named as in the list |

Captures are kept in `$XDG_DATA_HOME/guardian` or `~/.local/share/guardian`, unless you pass `--vault FOLDER`. Each slot keeps its pinned captures, its newest 10 trusted ones and its newest 10 suspicious ones (`--keep N`). A save has settled after 3 quiet seconds, so for a game that pauses longer between its files, pass something like `--settle 10s` to `watch`. NOTES.md has the finer rules.

## What's proved
- A file that has vanished, gone blank or lost a third of its size makes its capture suspicious, and pins its previous capture and its last trusted one. The exceptions are scratch files and numbered saves that have a successor (NOTES.md). Measuring the files and recognizing those exceptions are only tested.
- Making room never drops a pinned capture or a file's last trusted copy, and making room for a suspicious capture drops no trusted one at all. Of the operations on the history, only unpinning releases a pin.
- A slot is captured only if what the system says of all its files is the same before and after the copy. Reading each file twice, and heeding the watcher's events during the copy, are only tested.
- A restore starts to replace a file only after the slot has been copied, pinned and saved in the catalog, and only the files in its plan, which lie in the chosen slots. That each file is still as it was preserved, and that each copy has its digest, are checked on every restore.
- Nothing writes to a file except the `restore` command and the vault's own functions. That those stay inside the vault isn't proved.

## What's only tested
Learning slots and logs, the watcher's timing, the list, and everything that the disk does. The tests let a game write at each step of a capture and of a restore, run two commands at once, and try kills, power cuts and a failing disk, all on a simulated machine. The scripts in test/ use real files and real events.

FAT and exFAT cards promise less than other disks. A power cut there can damage the catalog, so keep the vault on another kind. And since they can't always swap two names, a save that a running game makes in the very instant that a restore replaces that file can be lost.
