# Reviews

## 2027-01-09, at e19d3a1

One bug was found. The program wasn't changed.

### Bug: after a failed save, a tab stops following the others, and games are lost

It takes one save that fails, as when the browser's storage is full, and then any save in a second tab. Both inputs below were seen in Chromium, and in a page test, where `set_storage_full` fills and frees the storage. Each starts with two tabs, A and B, in Shallows #1.

**It erases a game in progress without a warning.**

1. In A, drop 5 medium oval, write any notes and call Pip.
2. Fill the storage. In A, drop 4 medium round and skip, which wins. A says that it couldn't save. Free the storage.
3. In B, start Reef #7 and drop a shell.
4. In A, open the choice of pools, and wade into any.

Right: A shows Reef #7 after step 3, and the dialog says "This ends your game in Reef #7.", as it does if no save has failed. README.md says that tabs share one game, and that in a tab that has missed a save, "the next click that would save anything only brings it up to date".

Seen: A still shows the finished Shallows #1, the dialog has no warning, and "Wade in" replaces Reef #7 in both tabs.

**It saves no more drops or notes, though there's room again.**

1. Fill the storage. In A, drop 5 medium oval and skip. Free the storage, and dismiss the message.
2. In B, note size 4 for Otto.
3. In A, drop 4 heavy oval and 4 medium round, skipping each, and note size 4 for Mabel. Then reload.

Right: by the same rules, Otto's note shows in A, at once or at its next click. What's played there afterward is saved, or else the player is told that it wasn't. Without step 2, A's next click saves everything.

Seen: Otto's note never shows in A, which plays on to "3 shells left" with no further message. After the reload it has 6 shells, and no note for Mabel.

### For the owner to decide

README.md names these gaps, and each was seen.

- **A new drop's count has no total until the tide.** It reads "Move 1" where the ticket asks for "Move 1 of 4", so the player can't tell how much of a long chain is left. A total would tell of moves that haven't been seen yet.
- **A link replaces a game whose last try is paused in another tab,** without asking, and that tab never shows its ending. This was accepted before Pause, when such a try was over in under a minute.
- **The message that a save failed covers the caption, Pause and Next** at 568 by 320, while the chain plays on.
- **A killed browser loses the latest play.** A drop from two seconds before was gone, with no notice.
- **Two tabs that save in the same instant lose one change.** That happened in 10 of 10 scripted tries, but one player could hardly do it.

These aren't named, and break no rule.

- **With forced colors, as in Windows' high contrast, crossing out shows nothing.** The switch is on, but what's ruled out looks like the rest, and a chosen note differs only by bold type.
- **Pip can ask for a shell just like her own.** After the storm in Shallows #3897 she lives in a 1 light round and wants Otto's 1 light round.
- **Replay skips a new drop that's playing or paused,** and its outcome shows at once. In a last try, that's the stars and the answers.

### What else was tried, and held

All of it was on the built page, in Chromium.

- 312 random games on all three levels, against a separate model of README.md's rules. They included 169 storms, 19 of them with one-drop tries, and 28 studies that a wave had to undo. Every caption, bubble, count, home, crossing out, forecast, task and number of stars agreed, with replays and reloads along the way.
- Double clicks and taps on the buttons that start a chain, end the study or close a dialog, in 12 windows. None spent a shell or changed a note.
- Stepping through three chains on Reef in 17 sizes of window, by mouse and by touch. The pool, caption, count and buttons stayed in view. None of 5,338 bubbles in other pools covered a neighbor or was cut off.
- Odd links and pool numbers, saves with extra, illegal or unreadable moves, blocked and cleared storage, Back after another tab's drop, the focus as a chain ends, dark mode and reduced motion.
- The storm in Reef #9165, where the slowest click and a reload each took under half a second.
