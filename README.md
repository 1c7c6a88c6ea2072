# One Empty Shell

This is a game of deduction, played in a web page. You drop a shell among hermit crabs, and read the chain of house swaps to learn what each crab secretly wants. Then you use what you know to rehouse Pip, a shy crab who takes a shell only secondhand.

## Running it

It's written in Stet, whose pages are experimental, and has been tried only in Chromium. It needs Node 22.15 or later.

    stet run --watch    # serves it at http://127.0.0.1:8080
    stet test           # checks the code and runs its tests
    stet prove          # proves the claims
    stet release        # writes the site to site/dist

## A short game

A first visit opens Shallows #1, with six shells to study the crabs with. You make a shell by choosing its size, weight and opening, under the pool.

1. **Drop 5 medium oval,** which is already made. Mabel, Otto and Juno all want it, and Mabel takes it because she ranks highest. Her old shell goes to Bruno, his to Otto, and Otto's to Juno.
2. **Look at the notebook,** which crosses out what the clues rule out. All that's left for Otto is 4 medium round.
3. **Drop 4 heavy oval, and then 4 heavy round.** Mabel takes the first and Otto the second. Now each crab has just one size, weight and opening left.
4. **Click those to note them.** Mabel wants 4 heavy oval, Otto 4 medium round, Juno 6 heavy round and Bruno 3 medium slit.
5. **Press "Call Pip", and then "End the study".** Pip wants Juno's shell, a 6 medium slit, and a chain of 3 moves earns a star. You have three tries.
6. **Make 4 medium round,** which is Otto's ideal. The forecast from your notes is "Otto → Juno → Pip".
7. **Drop it.** Otto moves in, Juno takes his 4 heavy round, and Pip takes hers. The page says "Pip is home! 3 of 3 stars".

For the harder ending, press "Wait for the storm" at step 5. There are three levels, with 9,999 numbered pools in each, and a finished game can be shared as a link to its pool.

## Rules and limits

From the brief:

- Every crab always has exactly one shell, and no shell holds two crabs.
- A vacancy goes to the highest-ranking crab that strictly prefers it, so every chain ends.
- The final task is built from a chain that works in the current pool.

The storm:

- Its task can always be done in the drops that a try allows, and never in fewer.
- It's offered on the same terms as calling Pip. It puts every crab back in the shell that it was dealt, and keeps the notes and clues. The diary marks every drop of the study as undone by it, even one that moved nobody.
- Pip picks a crab's shell that two drops in a row could bring her, and no single drop could. She takes the one whose best pair makes the most moves in its two chains, then the one that the fewest ordered pairs would bring, and then the higher-ranking owner's. If there's none, she picks as if she'd been called before any drop, and a try is one drop.
- There are three tries. The second drop lands in the pool that the first left, and a drop that moves nobody counts. A try is among those that are left until its second shell has been dropped.
- If Pip isn't home after the second drop, a wave undoes both, even if they moved nobody. The diary marks neither until that has been watched or skipped. Replaying the second drop shows the wave again, and replaying the first doesn't.
- Notes are locked while either drop plays, and can be changed between them. A reload or another tab carries on from between them too.
- Both shells can be set before a try, and each falls when the player says. The forecast gives both chains and who would end up in Pip's shell, from the notes alone. After the first drop it starts from the real pool. A plan stays set after a failed try, and isn't saved. The shell that hovers over the pool is the next to fall, whichever is being adjusted.
- The third star is for the most moves of any pair that brings Pip her shell. The shared text says "in a storm", even if a try was one drop, and its link is just to the pool.

Pausing and stepping:

- Pausing and stepping never change the game. The homes, clues, diary and stars come out as if the chain had just been watched.
- Stepping shows the same captions as watching, in the same order, with none missed or repeated.
- Pause and Next are offered wherever Skip is. Pause holds the caption and the crabs' words, and becomes Play, which gives that caption its whole time again and carries on. Next goes on one caption and leaves it paused, or ends the chain from the last.
- A paused chain still counts as playing, and can be skipped. Every drop, replay, answer or storm starts unpaused. A pause belongs to its own tab, and isn't saved.
- A count such as "Move 2 of 4" is beside the caption from the first move until the chain ends. A replay counts just its own chain, and the answer counts on through both of a pair. The wave and the storm have none.
- **A new drop's count has no total until the tide takes the last shell,** so it reads "Move 2". The total would tell what the crabs haven't yet been seen to do, which the rule on secrets below forbids.
- The focus stays on Pause, Play or Next until the chain ends, and pressing one brings the pool back into view. A replay moves the focus from the diary to the pool, so that Tab goes straight to them.

Where the brief was silent:

- A crab has one ideal shell, and prefers whichever is fewer steps from it, added up over size, weight and opening. It won't inspect or live in a shell that's more than two sizes from its own.
- A crab that turns a shell down names the first thing that's worse than at home: weight, then opening, then size. The tide takes the shell that nobody wants.
- Pip ranks lowest. She wants nothing during the study, and afterward only the shell that she picked. She picks the one at the end of the longest chain, and then the one that the fewest drops would free. The better the study has housed everyone, the shorter that chain tends to be.
- Other crabs may move into Pip's shell and out again before she gets it. Her panel says so whenever a try is one drop.
- A failed try is undone, so that the task stays possible. Its clues are kept. A failed try of one drop that moved nobody has no wave.
- A player can house the crabs so well that no drop frees any shell, which the brief doesn't cover. Then the latest drops are undone until one does, and the page says so.
- Notes can be changed until the game ends, except while one of a try's drops is playing. The stars go by the notes as they were when the last try was dropped. There's a star each for perfect notes, the first try and the longest chain. A pool that's played again earns stars too, though its answers have been shown.
- The game ends in each tab once its last chain has been watched or skipped there. A tab that isn't playing that chain shows the ending at once.
- Until the game ends, nothing on the page depends on the crabs' tastes or the task's answer, except through what the crabs were seen to do and the task that was set. So two games that have looked the same so far show the same page, whatever their secrets.
- Crossing out goes by a crab's homes and clues, and draws nothing from the task or from how pools are dealt.
- A pool's number always deals the same pool, and a save always opens as the same game.
- While crabs inspect a shell, no speech bubble covers another crab's face, name or words.
- No click or reload takes over a second.
- A drop, a replay or the storm scrolls the whole pool, its caption, the count and the three buttons into view, in any window from 320 by 568, either way up. A window that's too short for them gets a smaller pool, whose words are still as large as on a phone that's 390 pixels wide. In such a window a toast, or the message that a save failed, can lie over the caption until it goes or is dismissed.
- With the browser's text at up to 24 pixels, in any window from 320 wide, neither the count nor the three buttons are cut off at the side. Where they don't fit on one line, the count has its own.
- Only the drop button spends a shell, by click, tap, Enter or Space. Enter on the size, a weight or an opening does nothing.
- When the choice of pools warns that it will end a game, the warning has the focus, so Enter and Space start nothing until the player has moved on from it. A warning that comes later, or names another game, takes the focus too, unless it came from another tab while the focus was in the pool's number.
- A link asks before it replaces a game in progress. It replaces a finished one without asking, even if its last try is still playing in another tab.
- A save that can't be read gives way to a new game, with a notice that stays until it's dismissed. The old text stays where it is until the new game is first saved, so a reload before then shows the notice again. After that it's kept under "one-empty-shell.unread". A tab that already has a game when such text turns up goes on with that game, and so has no notice.
- A save that has a storm in it can't be read by a version of the page from before storms.
- A browser that's killed can lose the last minute of play.
- Tabs share one game. A note or the switch for crossing out shows in every tab at once, and a chain that's playing goes on. A drop, a call to Pip, a storm or a new pool in another tab ends it.
- If a tab has missed another's save, the next click that would save anything only brings it up to date. A yes to ending the study does nothing if another tab has played on since it was asked.
- A tab whose save failed says so, and goes on following the others. If another tab saves, the saved game wins and the unsaved play is given up, at once or at the next click that would save anything, which then does nothing else. From there the tab saves as usual.
- If no other tab saves, it keeps its unsaved play, and saves all of it with its next change once there's room. Storage that was cleared, or text that can't be read, doesn't count as another tab's save.

## Known limits

- Crossing out doesn't show with forced colors, as in Windows' high contrast.
- Replay skips a new drop that's playing or paused, so that drop's outcome shows at once.
- Turning a phone during a pause can push the buttons off the screen until Next is pressed.
- Pip can ask for a shell just like her own, as she does after the storm in Shallows #3897.
- A tab that still has the page from before storms can undo a storm, with no notice in either tab.
- With 24-pixel text on a phone, the labels of the weights overlap, and at 320 pixels wide the page scrolls sideways.

## What's proved

These hold for every pool and every game, though they don't rule out a panic. Apart from those on secrets and saving, they're about what the rules work out. That the page gives the rules the right game, and shows their answers in the right words and pictures, is only tested.

Chains:

- No shell holds two crabs, at any step of a chain. Each crab has exactly one, since the code has no way to give it none or two.
- A crab other than Pip prefers a shell just when the shell is within two sizes of the crab's ideal, and fewer steps from that ideal than its home is.
- Each vacancy goes to the highest-ranking crab that strictly prefers it, and to nobody only if none does. That crab's old shell is the next vacancy, and nothing else changes.
- Every chain ends, and each crab ends it in its old shell or in one that it prefers.

The game:

- The first drop of the study lands in the pool as dealt, and each other in the pool that the one before left. A drop is played whenever there's a shell or a try left, and otherwise changes nothing.
- Calling Pip always sets a task, in the pool that the study left. The study's latest drops are undone first only if each left a pool in which no drop could bring her any shell.
- The storm always sets a task too, with every crab in the shell that it was dealt. A try has two drops just if some crab's shell could be brought by two and not by one.
- A task can be done in the drops that a try has, and never in fewer.
- The star for the longest chain asks for the most moves in which the task can be done. No other shell that takes as many drops would allow more.
- Every try starts in the task's own pool, so a player with a whole try left can still win. A second drop lands in the pool that the first left, and some crab always lives in Pip's shell between drops.
- The game is won just when Pip lives in the shell that she picked, and lost just when three whole tries have failed.
- Pip gets her shell only secondhand. She takes none but the one that she picked, which another crab lived in when the task was set.
- Each star is earned just when its rule is met.

Clues:

- A crab's grumble is true, and names the first thing that's worse than at home.
- Gathering a crab's clues from some chains loses none and makes none up.
- An ideal is ruled out just when a crab with that ideal couldn't have lived in this crab's homes, or would have reacted differently to some shell. A crab's real ideal is never ruled out.

Notes:

- If every note is right, the forecast goes by the chains that the planned drops will really make, and gives the crab that will end up in Pip's shell. That it lists those chains' movers correctly, and in order, is only tested.

Stepping:

- A chain starts at its first caption, and each step goes on by just one, until the last. That the clock and Next each take one such step, and that the captions tell the chain in the right order, is only tested.
- The count is the number of moves shown so far. There's no count before the first move, or in the wave or the storm.
- A chain shows as many moves as it made, and the total of a replay or the answer is all the moves that it shows.
- Two new drops that have gone alike so far have the same count, whatever is still to come. That the page knows a new drop from a replay, and gives its total with the tide, is only tested.

Secrets:

- The page can't read a crab's ideal or the task's answer, except through eight functions that are listed at the top of app.stet. Each is kept in a `Secret`, and the compiler refuses any other way of opening one.
- For three of the eight, it's proved how much they tell. The answers are withheld until the game's last shell has been dropped, the forecast is the same whatever the crabs really want, and a clue is just two shells and what the crab did. That the answers then wait until the last chain has been watched or skipped is only tested.
- The other five deal the pool, play the saved study, play the saved tries, give the moves for a star, and work out what an imagined crab would do. That dealing and playing leave nothing of a secret in the open is only tested.
- No code can compare two secrets, or anything that holds one, without opening them.

Saving:

- A tab saves nothing until it has looked for another tab's save that it missed, and found none.
- That it finds every such save is only tested. One change can be lost if two tabs save within a few milliseconds.

## What's only tested

- Dealing. A checksum pins the crabs and the opening task of all 29,997 pools, another pins the task that follows each of 600 studies, and a third pins the storm's task in 600 pools. Each level's counts are pinned too, and three written-out saves are opened in the page. All that's proved of it is that each crab starts in a shell that it can live in, and that the pool has a task.
- Which shell Pip picks when the moves tie, that a storm with no shell for two drops sets the task that calling her at once would, and that she hides during the study.
- That a single drop wins just when it does what Pip's panel says, which is tried with all 81 shells in generated pools.
- Adding the stars up.
- That the notebook is given all of a game's chains, and crosses out just the sizes, weights and openings that are left with no suspect.
- That two games that have looked the same differ only inside their secrets. For 360 games, 90 of them in a storm, twins.tests finds every other ideal for one crab that would have looked the same, and compares the two games in every field, including any that's added later. So it catches a part or a copy of an ideal or an answer, however the page might show it.
- That such games show the same page. Two real pools are compared in the browser through a drop, by their words and the place and size of all that's drawn, and up to the first move of a drop that makes a longer chain in one of them. Other unfinished games are checked to name no shell that the player hasn't met.
- That the notes are locked from the moment that the last shell is dropped, which the stars rely on.
- That a chain's outcome stays off the rest of the page until it has been watched, and that the pool shows each reaction that counts as a clue.
- That a chain or the storm plays in view, which is tried for a drop, a replay, the answer and the storm in 55 sizes of window, and for a pair on Reef in three. Also that another tab ends one only by changing the game.
- That pausing and stepping change neither the captions nor the game. Eight kinds of chain are each watched, stepped through and played with random presses, and must give the same captions, page and save.
- That the count and the buttons stay in view, and Next keeps the focus, which is tried on Reef by keyboard in five sizes of window. The count is also tried by touch in two.
- That larger text cuts off neither the count nor a button. A test can't set the browser's text size, so it uses a window that's as much smaller. Real text of 17 to 24 pixels was checked by hand.
- That Enter and Space don't get past the warning that a game will end, however it came to be shown, and that no key on the stage's other controls spends a shell.
- That no bubble covers a neighbor. Every place in each level is checked against the longest words at their largest, and the real bubbles of four chains are measured in the browser.
- That a failed save changes nothing but what's stored. In eight random runs of play, full storage and other tabs' saves, a tab must show the same page as one whose saves all work.
- That the forecast is given the shells on the workbench, and the real pool after the first drop.
- All that the page shows and does, including saving, unreadable saves, reloads, two tabs, links and a phone's width. Each kind of picture of a shell is read back to its size, weight and opening. How the animations look isn't tested.

The chains and the storm's pick are also compared with separate, plain models, and crossing out with playing a game again for each possible ideal.

No test checks the limit of a second. It was measured by hand in Reef #9165, whose storm has the most to search. The slowest click took 0.1 s and a reload 0.2 s, or 0.3 s and 0.8 s with the processor slowed four times.

## How a secret could still get out

- By a plain field that depends on a secret only in games that the twins' test doesn't draw, or only if two crabs' ideals change together.
- By a new way into a `Secret`: another entry in the list in app.stet, a second way to open one, or a change that has a listed function return more. Comparing the two real pools would notice that only during the study, and not if it showed as just a color or an attribute. Their tasks differ, so after that the tests would notice only a whole shell that's named, or a change to Pip's panel.
- By code that works the tastes out again from the pool's number, with no `Secret`. The same comparison is the only check on that. A player who reads the source can do it too.
- By how long something takes, which nothing checks.

## The code

It's all in site/src, where a file's tests and styles sit beside it.

| Files | What they have |
|-|-|
| shell, crab, vacancy, pool, attempt, quest | The rules of chains, tries and the task, and their claims |
| deal, game, session, address | Dealing, a game's stages, what's saved, and links |
| clue, note | What the player can deduce and predict |
| secret | The wrapper that keeps tastes and answers off the page |
| proofs/game | The proof that crossing out keeps the truth |
| storyboard, staging, cast | A chain or the storm as frames, captions and positions |
| playback | How far a chain has got, and its count of moves |
| state | The saved game, and the chain that's playing |
| app, stage, workbench, planner, notebook, diary, quest_panel, outcome, new_pool, help | The page |
| pool_view, art, scenery | The SVG |

Saves and links hold a pool's number and not its crabs, so a change to deal.stet would change the games that people have saved. If a checksum in deal.tests or game.tests fails, undo the change, and leave the checksum as it is.

The page uses Stet's look, icons, dialogs and toasts, and its tabs for a try's two shells. It leaves out extra/data_table, since the notebook is a form and the diary is a picture of chains, with nothing to sort or filter. The pool and the notes aren't in tabs, because deducing needs them in view together. It leaves out extra/undo, because the player can't take a drop back. The notice of a lost save is the look's alert and not a toast, which would stay over the caption and Skip on a short screen.
