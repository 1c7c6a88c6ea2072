# Reviews

## 2027-01-09, at e19d3a1

One bug was found. The program wasn't changed.

### Bug: after a failed save, a tab stops following the others, and games are lost

It takes one save that fails, as when the browser's storage is full, and then any save in a second tab. Both inputs below were seen in Chromium, and in a page test, where `set_storage_full` fills and frees the storage. Each starts with two tabs, A and B, in Shallows #1.

**It erases a game in progress without a warning.**

1. In A, drop 5 medium oval, write any notes and call Pip.
2. Fill the storage. In A, drop 4 medium round and skip, which wins. A says that it couldn't save. Free the storage.
3. In B, start Reef #7 and drop a shell.
4. In A, open the choice of pools, and wade into any.

Right: A shows Reef #7 after step 3, and the dialog says "This ends your game in Reef #7.", as it does if no save has failed. README.md says that tabs share one game, and that in a tab that has missed a save, "the next click that would save anything only brings it up to date".

Seen: A still shows the finished Shallows #1, the dialog has no warning, and "Wade in" replaces Reef #7 in both tabs.

**It saves no more drops or notes, though there's room again.**

1. Fill the storage. In A, drop 5 medium oval and skip. Free the storage, and dismiss the message.
2. In B, note size 4 for Otto.
3. In A, drop 4 heavy oval and 4 medium round, skipping each, and note size 4 for Mabel. Then reload.

Right: by the same rules, Otto's note shows in A, at once or at its next click. What's played there afterward is saved, or else the player is told that it wasn't. Without step 2, A's next click saves everything.

Seen: Otto's note never shows in A, which plays on to "3 shells left" with no further message. After the reload it has 6 shells, and no note for Mabel.

### For the owner to decide

README.md names these gaps, and each was seen.

- **A new drop's count has no total until the tide.** It reads "Move 1" where the ticket asks for "Move 1 of 4", so the player can't tell how much of a long chain is left. A total would tell of moves that haven't been seen yet.
- **A link replaces a game whose last try is paused in another tab,** without asking, and that tab never shows its ending. This was accepted before Pause, when such a try was over in under a minute.
- **The message that a save failed covers the caption, Pause and Next** at 568 by 320, while the chain plays on.
- **A killed browser loses the latest play.** A drop from two seconds before was gone, with no notice.
- **Two tabs that save in the same instant lose one change.** That happened in 10 of 10 scripted tries, but one player could hardly do it.

These aren't named, and break no rule.

- **With forced colors, as in Windows' high contrast, crossing out shows nothing.** The switch is on, but what's ruled out looks like the rest, and a chosen note differs only by bold type.
- **Pip can ask for a shell just like her own.** After the storm in Shallows #3897 she lives in a 1 light round and wants Otto's 1 light round.
- **Replay skips a new drop that's playing or paused,** and its outcome shows at once. In a last try, that's the stars and the answers.

### What else was tried, and held

All of it was on the built page, in Chromium.

- 312 random games on all three levels, against a separate model of README.md's rules. They included 169 storms, 19 of them with one-drop tries, and 28 studies that a wave had to undo. Every caption, bubble, count, home, crossing out, forecast, task and number of stars agreed, with replays and reloads along the way.
- Double clicks and taps on the buttons that start a chain, end the study or close a dialog, in 12 windows. None spent a shell or changed a note.
- Stepping through three chains on Reef in 17 sizes of window, by mouse and by touch. The pool, caption, count and buttons stayed in view. None of 5,338 bubbles in other pools covered a neighbor or was cut off.
- Odd links and pool numbers, saves with extra, illegal or unreadable moves, blocked and cleared storage, Back after another tab's drop, the focus as a chain ends, dark mode and reduced motion.
- The storm in Reef #9165, where the slowest click and a reload each took under half a second.

## 2027-01-09, a second review, at 03dab97

This looked where the review above didn't, and found two more bugs. Both were seen on the built page, in Chromium. The program wasn't changed, so the bug above is still open too.

### Bug: Pip's panel gives an instruction that can't be followed, or that costs a star

1. Open Shallows #2, write any notes, and call Pip before any drop.
2. Her panel says "With one drop, get Otto to move out of it, and make sure that nobody else wants it."
3. Try each of the 81 shells as the first try.

Right: some drop does what the panel says. It's the page's statement of the goal, and the help says "It can always be done."

Seen: none does. Eleven shells win, and with each of them Juno wants Otto's shell and moves into it. Pip gets it only because Juno moves out again later in the chain. With 5 medium oval, the caption is "Juno wants it, and outranks Pip." So a player with perfect notes who goes by the panel rejects every drop that works.

- **It can happen after a study.** In Shallows #345, drop 8 medium slit, 2 heavy oval and 6 light round, and call Pip. Only 3 heavy round wins, and Juno takes Pip's shell on the way.
- **Elsewhere it costs the third star.** In Shallows #1, with Pip called at once, the panel asks for 6 moves. Every win that obeys it makes 3, and each win of 6 has Juno take Pip's shell first.

Those three pools were tried on the page with all 81 shells. A scratch test then counted the cases in all 29,997 pools, using the game's own rules. They're common if Pip is called early, and rare after a whole study.

| Pip is called | No win obeys the panel | Obeying it costs the star |
|-|-|-|
| before any drop | 5,547 pools | 10,061 more |
| after one fixed, varied study that uses every shell | 53 pools | 55 more |

### Bug: pressing Enter twice on "New pool" erases the game in progress

1. In Shallows #1, drop 5 medium oval and 4 heavy oval, and write some notes.
2. Put the focus on "New pool", and press Enter twice, about a tenth of a second apart.

Right: the game is still there. No written rule covers this, but the player never chose "Wade in", and had no time to read "This ends your game in Shallows #1." The same two presses on "Call Pip" or "Wait for the storm" change nothing, and neither does holding Enter on "New pool".

Seen: a random pool starts, and the drops and notes are gone from the save, with no way to get them back. That happened at every gap that was tried, from under 0.1 s to 0.6 s. When a link asks before it replaces a game, a single Enter says yes.

### For the owner to decide

README.md names this gap, and it was seen.

- **A tab from before storms can undo a storm in a newer tab, with no notice in either.** With a build of 784ab4b still open, wait for the storm in a new tab and drop its first shell. One note in the old tab then puts both back in the study. The storm's save is kept under "one-empty-shell.unread", where a player wouldn't find it.

These aren't named.

- **Enter on the size, a weight or an opening drops a shell.** With the focus on "heavy" while "medium" is chosen, Enter spends a shell on 5 medium oval. That's how forms work, but a drop can't be taken back.
- **Larger text cuts Skip off in a narrow window,** once a replay's count shows. With the browser's font size at 20 pixels, two thirds of it is hidden at 320 by 568. At 24, all of it is, and over half at 390 by 664. README.md's "any window from 320 by 568" held at the usual 16.
- **Turning a phone on its side during a paused chain** can leave the caption and buttons partly below the screen. Next brings them back.

### What else was tried, and held

- Back and Forward, with and without the browser's page cache, across a link to another pool and another tab's notes. No old note came back, and a paused winning try stayed paused with its ending hidden.
- The pace of a replay by the real clock, a tab frozen in the middle of a chain, and closing and reopening the browser between a storm's drops.
- Full storage with just one tab, through a storm, and full storage with an unreadable save. Once there was room, the next drop saved everything and the old text was kept.
- A note or the switch clicked in a tab that had missed a save. The controls went back to what was saved.
- Double clicks and taps on "Wait for the storm", with the page scrolled so that "End the study" opens under the finger. Enter held, and Enter or Space pressed twice, on "Call Pip", the storm, the help, "Drop it" and Replay.
- Sharing from a plain http address that had a path, a query and a fragment, and pasting the result.
- The first eight captions of three chains on Reef, in 14 windows from 320 by 568 to 3840 by 2000, with and without a touch screen.
