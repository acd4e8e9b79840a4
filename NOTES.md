# Notes

## Open questions about the spec
- **How much is "sudden shrinkage"?** The spec gives no figure. A file that loses a third or more of its size counts. A false alarm only costs a pin, while a miss can cost a save.
- **How long does a pin last?** Until the player releases it, even if later saves look healthy. They may belong to a new game that was started because the old one had vanished.
- **Is a save suspicious if the game wrote only some of its files, each of them whole?** No, since games also do that on purpose. The capture before it stays in the list like any other.

## Rules that must always hold
1. A capture is never a mix of two saves: if any of its files is seen to change during the copy, it's thrown away and tried again.
2. When my save suddenly shrinks, goes blank or vanishes, the capture before it is pinned, and it stays until I release it.
3. A suspicious save never pushes out my last trusted one.
4. Restoring never costs me what I have now: that's safely in the vault before any file is touched.
5. A capture in the list gives back exactly the bytes that were captured, even after a kill or a power cut. If the vault is damaged, the restore is refused.
6. Only a restore writes in my game's folder, and only to the slot that I asked for.
