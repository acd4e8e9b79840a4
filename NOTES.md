# Notes

## Rules that must always hold
1. A settled capture is never a mix of two saves. Any copy is thrown away and tried again if one of its files is seen to change meanwhile.
2. When a file of my save suddenly shrinks, goes blank or vanishes with no sound successor, the new capture is suspicious, and the one before it is pinned. So is the last whole save before one that was cut short. A pinned capture stays until I release it.
3. A suspicious or unsettled save never pushes out a trusted one.
4. Unless I say so, a new capture isn't trusted if its save hadn't settled, or while a file of its slot is left behind, even after a restart or a kill.
5. A capture in the list gives back exactly the bytes that were captured, even after a kill or a power cut. If a copy is damaged, the restore is refused.
6. One damaged record in the vault never loses me a capture, or gives me a wrong one.
7. Restoring never costs me what I have now. That's safely in the vault before any file is touched, and I can undo `--only` by restoring the capture that it preserved.
8. Only a restore writes in my game's folder, and only to the slot that I asked for, so it never removes another slot's save. `--only` changes none of my files but those that I name, and a named database's journals.
9. A journal never parts files that would be captured together without it.

## Other rules
### Slots and logs
- A file shares a slot with those that changed in at least half of its last five bursts of writes. A file that has changed only once joins just one slot. A folder that's renamed or moved changes all of its files.
- Files that have never been seen to change are captured together, as "not sorted into slots yet". The watcher learns nothing from a restore, or from a burst that only removes files.
- The watcher doesn't split a slot by a save that's cut short. Two files of a slot that both keep changing stay in one slot, even if they take turns.
- A database's journals are always in its slot, even if it isn't sorted yet. A change to a journal alone doesn't sort its database.
- When a file joins a slot, the slot's last trusted capture gains that file as it was then, if it's known to have been as in a trusted capture of its own at the time. A capture that a restore made gains nothing.
- A text file is a log if it's named \*.log, \*.log.\*, log.txt or \*_log.txt. For one that only grows, the three additions count only if no save changed with them, and it wasn't rewritten in between. Until then, it's captured like a save. A log stays one until it's marked otherwise.
- Links inside a game's folder aren't followed, and folders that can't be read are left out. Both are reported by `capture`, and when a watch starts.
- A file that can't be read stops its slot from being captured or restored, until it's marked as a log. So does a captured file whose folder can no longer be read. Neither counts as vanished.

### Numbered saves
- A successor is a sound new file whose name differs from a vanished one's only in its digits. Each stands in for just one, so it's suspicious if more vanish than appear. A file that was already a save in another slot isn't new.
- A file that has only been renamed has vanished, unless some successor has bytes that the slot didn't have.
- A sorted file hands its bursts to its successor. If several numbers changed at once, as in a date, a later file may differ in any of those, and still join the slot.
- A file that a watcher sees appear is sorted by its burst instead. A watcher's first settling time counts as unwatched, and so does a burst in which Linux drops events.

### Capturing
- A copy is also thrown away if a new file has appeared in its slot meanwhile. A restore is then refused.
- The watcher retries a thrown-away copy once the slot has settled again, and any other failure each minute.
- `capture` counts the rest that a slot has had already, by its folders' times if a file has gone. Setting a file's modification time back doesn't shorten the wait. Each slot is captured as soon as it has rested, and other commands can run meanwhile.
- The watcher also lists the folder each minute, to find writes that Linux doesn't report, and captures at its start whatever it missed.
- A folder that's missing is waited for, and nothing is captured or dropped meanwhile. A second watcher of a game stands by until the first has gone.
- The vault and a game's folder can't be inside each other.
- A save that's the same as the slot's newest capture isn't captured again, unless a `left behind` warning begins or ends, or that capture was taken in a pause and the player hasn't trusted it.
- Captures are ordered by number, whatever the clock says.

### Saves that don't rest
- A slot has rested if none of its files has changed for a settling time. A file that keeps changing for ten no longer holds up other slots, and the watcher says so once, until its slot next rests.
- A pause is a tenth of a settling time. A copy that's thrown away is tried again in the next pause, without a word. Any other failure is reported, and tried again after ten settling times.
- After ten settling times, `capture` takes a slot in its next pause, as unsettled. If it has no copy after twenty, that slot fails. A long copy counts as one settling time at most.
- An unsettled capture that has lost something is shown only as SUSPICIOUS.
- What a restore leaves unsettled stays so, however long it rests, until one of its files changes or the player trusts it.

### The vault
- A catalog's two records are catalog.json and spare.json. Each one's checksum also covers the name of their folder. A record that can't be read counts as damaged.
- Any command but `list` and `show` repairs a record if it succeeds, and so does a watcher, within a minute.
- If both records are sound but differ, as after a kill between their saves, the newer counts. The older is repaired without a report.
- If neither is sound, commands on that game fail, and nothing is removed. `list` reports it, and still shows the other games.
- A vault from before checksums has a bare catalog.json, and gets both records when a repair would be made.
- watching.lock holds nothing, so its damage or loss isn't reported.

### Suspicion
- Blank means nothing but zeros, 0xff and whitespace. A file that had at least 64 other bytes and loses a third of them is "partly blank", which is suspicious too.
- A loss that's first seen in a pause is over if the file has a successor by the time it rests, or the player has trusted the slot's newest capture. If no trusted capture had what was lost, only the first capture at rest is suspicious.
- Scratch files never raise an alarm. They're the journals of a save, and temporary files, whose names end in .tmp, .temp, ~, .lock or .pid.

### Saves that are cut short
- A save is what the game wrote in one slot before it rested, whether the watcher, `capture` or a restore finds it. Writes that were seen in its pauses count, if the file is still there. It's a save only if one of the files that it wrote is new or has other bytes.
- A file is written if it's new, has other bytes or another modification time, or has been replaced. A change of its permissions isn't a write. Scratch files don't count, nor do a restore's own writes, even if it was interrupted, nor what was written to a captured file while it was a log.
- Saves are remembered across restarts, whatever `--keep` is, and even if their files are long gone.
- Of the last twenty saves that wrote any of a new save's files, those that wrote them all are taken. One that was cut short is taken only if three of the twenty wrote exactly its files. If at least three are taken, any other file of the slot that they all wrote, and that's still there, is left behind, and the new save is cut short.
- A save isn't cut short if it writes only files that were left behind when it began.
- The last whole save is the slot's newest settled capture with nothing left behind. Making room never drops it, so a save's own pauses can't push it out. A capture that only keeps a warning pins nothing.
- If the player trusts an unsettled capture whose save then turns out to be cut short, the slot is captured again, as suspicious. The pin goes to the capture that they trusted.
- A file that's left behind has that warning unless it has another, and is left behind either way. If two saves left it behind, both have to be redone.
- Only trusting the capture that found a cut-short save says that its files make a whole one, and not trusting a later or a restored one. Every remembered save of those files is then taken like any other.
- `show` marks an unsettled capture's files as written if its save had written them so far. It marks none so in a capture that found no save, such as a restored one, or one that a rewrite of the same bytes caused.

### Restoring
- A restore also pins the capture that it restores.
- If the slot was written in the last 3 s, and isn't just as in a settled capture, a restore first waits out those 3 s. If the game writes meanwhile, it goes on at once, and what it preserves is unsettled.
- Without `--only`, a file that has appeared since the capture is removed only if it's sorted into the slot, or is a journal of a database that's put back or removed. Any other file that the capture doesn't have is left, and named.
- A restore removes the folders that its own removals emptied, even if it was interrupted in between. One that the system won't let it remove is reported, and the restore still succeeds.
- A restore is refused if one of the slot's files is open for writing or has become a link, or if there's a folder where the capture has a file, or a file where it has a folder. It recreates a folder that has been deleted.
- A restored file keeps the permissions of the one that it replaces, and has the time of the restore.
- An interrupted restore may leave a mix of old and new files, and a folder called .guardian-restore. On a disk that can't swap two names, such as an exFAT card, one file may be missing too. The list says to run it again. An `--only` that an earlier build began is listed as a whole restore.

### Restoring some files with `--only`
- Naming a journal doesn't name its database. A journal that's a log isn't preserved, so it isn't removed.
- A name that's a log, or that the capture has no copy of, stops it before anything changes. Each such name is reported.
- A file whose name can't be printed goes by its real name, or by the one that `show` prints, unless that fits several.
- A file that it doesn't name stays left behind, even if the slot is then as it was before the save that was cut short.
- A file that it puts back from a trusted capture raises no alarm for being smaller than before, and later saves are compared with it. Until that file is next in a trusted capture, making room keeps the new capture, and a loss or a cut-short save pins it.
