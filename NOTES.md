# Notes

## Rules that must always hold
1. A settled capture is never a mix of two saves. Any copy is thrown away and tried again if one of its files is seen to change meanwhile.
2. When a file of my save suddenly shrinks, goes blank or vanishes with no sound successor, the new capture is suspicious, and the one before it is pinned. So is the last whole save before one that was cut short. A pinned capture stays until I release it.
3. A suspicious or unsettled save never pushes out a trusted one.
4. Unless I say so, a new capture isn't trusted if its save hadn't settled, or while a file of its slot is left behind, even after a restart or a kill.
5. A capture in the list gives back exactly the bytes that were captured, even after a kill or a power cut. If a copy is damaged, the restore is refused.
6. One damaged record in the vault never loses me a capture, or gives me a wrong one.
7. Restoring never costs me what I have now. That's safely in the vault before any file is touched, and I can undo `--only` by restoring the capture that it preserved.
8. Only a restore writes in my game's folder, and only to the slot that I asked for, so it never removes another slot's save. `--only` changes none of my files but those that I name, and a named database's journals.
9. A journal never parts files that would be captured together without it.

## Other rules
### Slots and logs
- A file shares a slot with those that changed in at least half of its last five bursts. So slots that share an index file are one slot. A file that has changed only once joins just one slot.
- Files that have never been seen to change are captured together, as "not sorted into slots yet". Only the watcher learns slots, apart from the numbered saves below, and not from a restore or from a burst that only removes files.
- A sorted file that gives way to a numbered successor (see Suspicion) hands it its bursts. From then on, a new file whose name differs from the successor's only in the number that changed joins that slot, unless a watcher sees it appear. If several numbers changed at once, as in a date, any of those may differ. A watcher's first settling time counts as unwatched, and so does a burst in which Linux drops events. If two slots number their saves alike, an unwatched one joins neither. It stays unsorted, and the save that it replaced counts as vanished.
- A folder that's renamed or moved changes all of its files.
- X-wal, X-shm and X-journal are always in X's slot, even if X isn't sorted yet. A change to a journal alone doesn't sort its database into a slot.
- When a file joins a slot, the slot's last trusted capture gains that file as it was then, if it's known to have been as in a trusted capture of its own at the time. Otherwise that capture stays without it, and so does one that a restore made.
- A text file is a log if it's named \*.log, \*.log.\*, log.txt or \*_log.txt. So is one without "sav" in its name that has been appended to three times while no save changed, with no rewrite in between. It stays a log until it's marked otherwise. Logs are neither captured nor restored.
- Links inside a game's folder aren't followed, and folders that can't be read are left out. Both are reported by `capture`, and when a watch starts. A file that can't be read stops its slot from being captured or restored, until it's marked as a log. So does a captured file whose folder can no longer be read. Neither counts as vanished.

### Capturing
- A file that keeps changing for ten settling times no longer holds up other slots.
- A copy is also thrown away if a new file has appeared in its slot meanwhile. A restore is then refused.
- The watcher retries a thrown-away copy once the slot has settled again, and any other failure each minute.
- `capture` goes by the files' own times for how long a slot has rested already, or by its folders' times if a file has gone. Setting a file's modification time back doesn't shorten the wait. Each slot is captured as soon as it has rested, and other commands can run meanwhile.
- After ten settling times, `capture` takes a slot in its next pause, as unsettled. If it has no copy after twenty, that slot fails. A long copy counts as one settling time at most.
- The watcher also lists the folder each minute, to find writes that Linux doesn't report, and captures at its start whatever it missed.
- A folder that's missing is waited for, and nothing is captured or dropped meanwhile. A second watcher of a game stands by until the first has gone.
- A game is known by its folder's real path, so a folder that moves starts a new list. One that has been deleted is still found through a link. The vault and a game's folder can't be inside each other.
- A save that's the same as the slot's newest capture isn't captured again, unless a `left behind` warning begins or ends. Captures are ordered by number, whatever the clock says.

### Saves that don't rest
- A slot has rested if none of its files has changed for a settling time. When one hasn't for ten, the watcher says so, once until it next rests. It captures the slot as unsettled in the next pause of a tenth of a settling time, and again in the first pause after each ten more, if it has changed. A copy that's thrown away is tried again in the next pause, without a word. Any other failure is reported, and tried again after ten settling times.
- An unsettled capture is kept, compared, pinned and trusted as a suspicious one is, and they share their room. Being unsettled pins nothing. If it has lost something, it's shown only as SUSPICIOUS.
- Once the slot rests it's captured again, even with the same bytes, unless the player has trusted the unsettled capture.
- What's restored from an unsettled capture stays unsettled, however long it rests, until one of its files changes or the player trusts it.
- Two files of a slot that both keep changing stay in one slot, even if they take turns. A chatty log is captured as unsettled until it's found out.

### The vault
- A game's catalog is kept in two records, catalog.json and spare.json, each with a checksum that also covers the name of their folder. If one is damaged, lost or unreadable, commands answer from the other, and say so on standard error. Any command but `list` and `show` then repairs it if it succeeds, and so does a watcher, within a minute.
- If both are sound but differ, as after a kill between their saves, the newer counts. The older is brought up to date in the same way, without a report. Until then, the change that the kill interrupted is in one record only.
- If neither is sound, commands on that game fail, and nothing is removed. `list` reports it, and still shows the other games.
- A vault from before checksums has a bare catalog.json, which is believed if it parses. It gets both records when a repair would be made, and older builds then refuse it.
- watching.lock holds nothing, so its damage or loss isn't reported.

### Suspicion
- A file has shrunk if it has lost a third or more of its size. A pin lasts until the player releases it, even if later saves look healthy.
- Blank means nothing but zeros, 0xff and whitespace. A file that had at least 64 other bytes and loses a third of them is "partly blank", which is suspicious too.
- A save is compared with the last trusted one, so it stays suspicious until it has grown back or the player trusts it. It's compared with the previous one too, so losing what only suspicious captures have makes one capture suspicious.
- A loss that's first seen in a pause makes the capture at rest suspicious too, unless the file has recovered or has a successor by then, or the player has trusted the slot's newest capture. If no trusted capture had what was lost, the one after that is judged as usual.
- Scratch files never raise an alarm. Their names end in .tmp, .temp, ~, .lock or .pid, or are X-wal, X-shm or X-journal where X is a save. Nor does a file that gives way to a sound new one whose name differs only in its digits. Each new file stands in for just one, so it's suspicious if more vanish than appear, and one that was already a save in another slot isn't new. A file that has only been renamed has vanished, unless some successor has bytes that the slot didn't have.

### Saves that are cut short
- A save is what the game wrote in one slot before it rested, whether the watcher, `capture` or a restore finds it. Writes that were seen in its pauses count, if the file is still there. It's a save only if one of the files that it wrote is new or has other bytes.
- A file is written if it's new, has other bytes or another modification time, or has been replaced. A change of its permissions isn't a write. Scratch files don't count, nor do a restore's own writes, even if it was interrupted, nor what was written to a captured file while it was a log.
- Saves are remembered across restarts, whatever `--keep` is, and even if their files are long gone. An earlier build's vault begins with none.
- Of the last twenty saves that wrote any of a new save's files, those that wrote them all are taken. One that was cut short is taken only if three of the twenty wrote exactly its files. If at least three are taken, any other file of the slot that they all wrote, and that's still there, is left behind, and the new save is cut short.
- A file isn't left behind by a save that wrote one whose name differs only in its digits. A save isn't cut short if it writes only files that were left behind when it began.
- The watcher doesn't split a slot by a save that's cut short.
- A cut-short save pins the slot's last trusted capture, and its newest settled one with nothing left behind. Making room never drops the latter, so a save's own pauses can't push it out. A capture that only keeps a warning pins nothing.
- If the player trusts an unsettled capture whose save then turns out to be cut short, the slot is captured again, as suspicious. The pin goes to the capture that they trusted.
- A file that's left behind has that warning unless it has another, and is left behind either way. That lasts until the game writes or removes it, or makes a save that isn't cut short and rewrites all that the cut-short one wrote. If two left it behind, both have to be rewritten.
- A whole restore leaves behind what its capture did, and nothing else of the slot. Trusting the slot's newest capture leaves nothing behind.
- Trusting the capture that found a cut-short save says, for good, that exactly those files make a whole save, and every remembered save of them is then taken like any other. Trusting a later or a restored one doesn't.
- `show` marks an unsettled capture's files as written if its save had written them so far. It marks none so in a capture that found no save, such as a restored one, or one that a rewrite of the same bytes caused.

### Restoring
- A restore pins both the capture that it restores and the one that it preserves. Without `--only`, the restored save is trusted if its capture was, even if it's smaller than the one that it replaces. It's suspicious if that capture had a warning about any of its files, even if it has lost nothing since the last trusted one.
- If the slot was written in the last 3 s, and isn't just as in a settled capture, a restore first waits out those 3 s. If the game writes meanwhile, it goes on at once, and what it preserves is unsettled.
- Without `--only`, a file that has appeared in a learned slot since the capture is removed, after it's preserved, unless it isn't sorted yet. A journal that the capture lacks is removed if its database is put back or removed. Any other file that the capture doesn't have is left, and named.
- A restore removes the folders that its own removals emptied, even if it was interrupted in between, but never the game's folder. One that was empty already stays. One that the system won't let it remove is reported, and the restore still succeeds.
- A restore is refused if one of the slot's files is open for writing or has become a link, or if there's a folder where the capture has a file, or a file where it has a folder. It recreates a folder that has been deleted.
- A restored file keeps the permissions of the one that it replaces, and has the time of the restore.
- An interrupted restore may leave a mix of old and new files, and a folder called .guardian-restore. On a disk that can't swap two names, such as an exFAT card, one file may be missing too. The list says so, and the slot's captures are suspicious until the restore is run again or the newest of them is trusted. Trusting the capture that was preserved before it doesn't count.

### Restoring some files with `--only`
- It puts back the named files, and their -wal, -shm and -journal files, and removes any of those journals that the capture has no copy of. Naming a journal doesn't name its database. A journal that's a log is left as it is, since it isn't preserved.
- A name that's a log, or that the capture has no copy of, stops it before anything changes. Each such name is reported.
- A file whose name can't be printed goes by its real name, or by the one that `show` prints, unless that fits several.
- It preserves all the files of the names' slots, and its new capture has all of them too. So if the names are in several slots, undoing it takes `--all`.
- What it leaves is trusted only if a trusted capture has the slot just so. Otherwise it's listed as unsettled, until the game next saves or the player trusts it.
- A file that it doesn't name stays left behind, even if the slot is then as it was before the save that was cut short.
- The files that it puts back have their capture's warnings, and are left behind if they were there. The slot's other files are judged as in any capture, so one that's blank, left behind or in an unfinished restore makes the new capture suspicious.
- A file that it puts back from a trusted capture raises no alarm for being smaller than before, and later saves are compared with it. Until that file is next in a trusted capture, making room keeps the new capture, and a loss or a cut-short save pins it.
- If it's interrupted, it's finished by running it again with the same names, which the list gives, or by undoing it. One that an earlier build began is listed as a whole restore.
