# One Empty Shell

This is a game of deduction, played in a web page. You drop a shell among hermit crabs, and read the chain of house swaps to learn what each crab secretly wants. Then you use what you know to rehouse Pip, a shy crab who takes a shell only secondhand.

## Running it

It's written in Stet, whose pages are experimental, and has been tried only in Chromium. It needs Node 22.15 or later.

    stet run --watch    # serves it at http://127.0.0.1:8080
    stet test           # checks the code and runs its tests
    stet prove          # proves the claims
    stet release        # writes the site to site/dist

## A short game

A first visit opens Shallows #1, with six shells to study the crabs with. You make a shell by choosing its size, weight and opening, under the pool.

1. **Drop 5 medium oval,** which is already made. Mabel, Otto and Juno all want it, and Mabel takes it because she ranks highest. Her old shell goes to Bruno, his to Otto, and Otto's to Juno.
2. **Look at the notebook,** which crosses out what the clues rule out. All that's left for Otto is 4 medium round.
3. **Drop 4 heavy oval, and then 4 heavy round.** Mabel takes the first and Otto the second. Now each crab has just one size, weight and opening left.
4. **Click those to note them.** Mabel wants 4 heavy oval, Otto 4 medium round, Juno 6 heavy round and Bruno 3 medium slit.
5. **Press "Call Pip", and then "End the study".** Pip wants Juno's shell, a 6 medium slit, and a chain of 3 moves earns a star. You have three tries.
6. **Make 4 medium round,** which is Otto's ideal. The forecast from your notes is "Otto → Juno → Pip".
7. **Drop it.** Otto moves in, Juno takes his 4 heavy round, and Pip takes hers. The page says "Pip is home! 3 of 3 stars".

For the harder ending, press "Wait for the storm" at step 5. There are three levels, with 9,999 numbered pools in each, and a finished game can be shared as a link to its pool.

## The rules

### Crabs and chains

- Every crab always has exactly one shell, and no shell holds two crabs.
- A crab has one ideal shell, and prefers whichever is fewer steps from it, added up over size, weight and opening. It won't inspect or live in a shell that's more than two sizes from its own.
- A vacancy goes to the highest-ranking crab that strictly prefers it, so every chain ends. The tide takes the shell that nobody wants.
- A crab that turns a shell down names the first thing that's worse than at home: weight, then opening, then size.

### Pip's task

- Pip ranks lowest. She wants nothing during the study, and afterward only the shell that she picked. Others may move into it and out again before she gets it, as her panel says whenever a try is one drop.
- The task is built from a chain that works in the current pool. She picks the shell at the end of the longest chain, and then the one that the fewest drops would free. The better the study has housed everyone, the shorter that chain tends to be.
- If no drop would free any shell, the study's latest drops are undone until one would, and the page says so.
- There are three tries, and a drop that moves nobody counts. A wave undoes a failed try, so that the task stays possible, but its clues are kept. A failed try of one drop that moved nobody has no wave.
- There's a star each for perfect notes, the first try and the most moves. A pool that's played again earns stars too, though its answers have been shown.

### The storm

- The storm is offered on the same terms as calling Pip. It puts every crab back in the shell that it was dealt, and keeps the notes and clues. The diary marks every drop of the study as undone by it, even one that moved nobody.
- Its task can always be done in the drops that a try allows, and never in fewer. Pip picks a crab's shell that two drops in a row could bring her, and no single drop could. She takes the one whose best pair makes the most moves, then the one that the fewest ordered pairs would bring, and then the higher-ranking owner's. If there's none, she picks as if she'd been called before any drop, and a try is one drop.
- The second drop lands in the pool that the first left, and the try is among those that are left until then. A reload or another tab carries on from between the drops.
- If Pip isn't home after the second drop, a wave undoes both, even if they moved nobody. The diary marks neither until that has been watched or skipped. Only the second drop's replay shows the wave.
- Both shells can be set before a try, and each falls when the player says. The one over the pool is the next to fall, whichever is being adjusted. A plan stays set after a failed try, and isn't saved.
- The third star counts the moves of both chains. The shared text says "in a storm", even if a try was one drop, and its link is just to the pool.

### Notes and secrets

- Notes can be changed until the game ends, except while one of a try's drops is playing. The stars go by the notes as they were at the last drop.
- The notebook lists each crab's clues. Crossing out goes by those and its homes, and draws nothing from the task or from how pools are dealt.
- Once every crab has a note, a forecast says who would move, from the notes alone. For a pair it gives both chains and who would end up in Pip's shell, and after the first drop it starts from the real pool.
- Until the game ends, the page depends on the crabs' tastes and the task's answer only through what the crabs were seen to do and the task that was set. So two games that have looked the same so far show the same page.

### Watching a chain

- Pause and Next are offered wherever Skip is. Pause holds the caption and the crabs' words, and becomes Play, which gives that caption its whole time again and carries on. Next goes on one caption and leaves it paused, or ends the chain from the last.
- Pausing and stepping never change the game. They show the same captions as watching, in the same order, with none missed or repeated.
- A paused chain still counts as playing, and can be skipped. Every drop, replay, answer or storm starts unpaused. A pause belongs to its own tab, and isn't saved.
- A count such as "Move 2 of 4" is beside the caption from the first move until the chain ends. A new drop's count has no total until the tide, since that would tell what hasn't been seen yet. The diary's replay counts just its own chain, and the answer counts on through both of a pair. The wave and the storm have no count.

### Keys and the focus

- Only the drop button spends a shell, by click, tap, Enter or Space. Enter on the size, a weight or an opening does nothing.
- The focus stays on Pause, Play or Next until the chain ends. A replay moves it from the diary to the pool, so that Tab goes straight to them.
- A warning that a new pool will end a game takes the focus, so Enter and Space start nothing until the player moves on. So does one that comes later or names another game, unless it came from another tab while the focus was in the pool's number.

### The screen

- Starting a chain or the storm, or pressing Pause, Play or Next, scrolls the pool, its caption, the count and the buttons into view, in any window from 320 by 568, either way up. A window that's too short gets a smaller pool, whose words are still as large as on a phone that's 390 pixels wide.
- With text of up to 24 pixels, in any window from 320 wide, neither the count nor the buttons are cut off at the side. Where they don't fit on one line, the count has its own.
- No speech bubble covers another crab's face, name or words.
- No click or reload takes over a second.

### Saves and links

- The game is saved in the browser. A pool's number always deals the same pool, and a save always opens as the same game.
- A link asks before it replaces a game in progress. It replaces a finished one without asking, even if its last try is still playing in another tab.
- A save that can't be read gives way to a new game, with a notice that stays until it's dismissed. A reload shows the notice again until the new game is first saved, when the old text moves to "one-empty-shell.unread". A tab that already has a game goes on with it, and has no notice.
- A tab whose save failed says so. It keeps its unsaved play, and saves all of it with its next change once there's room, unless another tab saves first.

### Other tabs

- Tabs share one game. A note or the switch for crossing out shows in every tab at once, and a chain that's playing goes on. A drop, a call to Pip, a storm or a new pool in another tab ends it.
- The ending shows in a tab once the last chain has been watched or skipped there, or at once if it isn't playing there.
- If a tab has missed another's save, its next click that would save anything only brings it up to date. A yes to ending the study does nothing if another tab has played on since it was asked.
- Another tab's save wins over unsaved play, at once or at that next click, and from there the tab saves as usual. Storage that was cleared, or text that can't be read, doesn't count as a save.

## Known limits

- Crossing out doesn't show with forced colors, as in Windows' high contrast.
- Replay skips a new drop that's playing or paused, so that drop's outcome shows at once.
- Turning a phone during a pause can push the buttons off the screen until Next is pressed.
- In a short window, a toast or the message that a save failed can cover the caption until it goes or is dismissed.
- With 24-pixel text on a phone, the labels of the weights overlap, and at 320 pixels wide the page scrolls sideways.
- Pip can ask for a shell just like her own, as she does after the storm in Shallows #3897.
- A version of the page from before storms can't read a save that has one. So a tab that still has that version can undo a storm, with no notice in either tab.
- A browser that's killed can lose the last minute of play, and one change can be lost if two tabs save within a few milliseconds.

## What's proved

These hold for every pool and every game, though they don't rule out a panic. Apart from those on secrets and saving, they're about what the rules work out, and not about how the page uses or shows that.

### Chains

- No shell holds two crabs, at any step of a chain, and the code has no way to give a crab none or two.
- A crab other than Pip prefers a shell just when it's within two sizes of the crab's ideal, and fewer steps from that ideal than its home is.
- Each vacancy goes to the highest-ranking crab that strictly prefers it, and to nobody only if none does. That crab's old shell is the next vacancy, and nothing else changes.
- Every chain ends, and each crab ends it in its old shell or in one that it prefers.

### The game

- Each crab is dealt a shell that it can live in, and the pool has a task.
- The study starts in the pool as dealt, and every try in the task's own pool. Each further drop lands in the pool that the one before left. A drop is played whenever there's a shell or a try left, and otherwise changes nothing.
- Calling Pip always sets a task, in the pool that the study left. The latest drops are undone first only if each left a pool in which no drop could bring her any shell.
- The storm always sets a task too, with every crab in the shell that it was dealt. A try has two drops just if some crab's shell could be brought by two and not by one.
- A task can be done in the drops that a try has, and never in fewer, so a player with a whole try left can still win.
- Pip gets her shell only secondhand. She takes none but the one that she picked, which another crab lived in when the task was set. Some crab always lives in it between drops.
- The game is won just when Pip lives in that shell, and lost just when three whole tries have failed.
- Each star is earned just when its rule is met. The third asks for the most moves in which the task can be done, and no other shell that takes as many drops would allow more.

### Clues and the forecast

- A crab's grumble is true, and names the first thing that's worse than at home.
- Gathering a crab's clues from some chains loses none and makes none up.
- An ideal is ruled out just when a crab with that ideal couldn't have lived in this crab's homes, or would have reacted differently to some shell. A crab's real ideal is never ruled out.
- If every note is right, the forecast goes by the chains that the planned drops will really make, and gives the crab that will end up in Pip's shell.

### Stepping

- A chain starts at its first caption, and each step goes on by just one, until the last.
- The count is the number of moves shown so far, and there's none before the first move, or in the wave or the storm. A chain shows as many moves as it made, and the total of a replay or the answer is all the moves that it shows.
- Two new drops that have gone alike so far have the same count, whatever is still to come.

### Secrets and saving

- A crab's ideal and the task's answer are each kept in a `Secret`. The page can't read or compare one, except through eight functions that are listed at the top of app.stet.
- For three of the eight, it's proved how much they tell. The answers are withheld until the game's last shell has been dropped, the forecast is the same whatever the crabs really want, and a clue is just two shells and what the crab did. The other five deal the pool, rebuild the study and the tries, give the moves for a star, and work out what an imagined crab would do.
- A tab saves nothing until it has looked for another tab's save that it missed, and found none.

## What's only tested

Everything else is only tested, including all that the page shows and does. The chains and the storm's pick are also compared with separate, plain models, and crossing out with playing a game again for each possible ideal. How the animations look isn't tested.

- **Dealing** is pinned by checksums of all 29,997 pools, of the tasks after 600 studies, and of 600 storms. Three written-out saves are opened in the page.
- **The game's** tests cover which shell Pip picks when the moves tie, her pick when no shell takes two drops, her hiding during the study, and adding the stars up. All 81 shells are tried in generated pools, to see that one wins just when it does what her panel says.
- **The notebook** is tested to get all of a game's chains, to cross out just what has no suspect left, and to lock as the last shell is dropped, which the stars rely on. The pool is tested to show each reaction that counts as a clue.
- **The forecast** is tested to get the workbench's shells and the real pool, and to list the movers in order.
- **Stepping** is tested with twelve kinds of chain, each watched, stepped through and played with random presses. Tests also check the captions' order, and that the page knows a new drop from a replay and gives its total with the tide.
- **Secrets** are tested to stay out of plain fields. For 360 games, twins.tests finds every other ideal for one crab that would have looked the same, and compares the two games in every field. Two real pools that look alike are compared in the browser, and other unfinished games must name no shell that the player hasn't met. That a chain's outcome and the answers wait until it has been watched or skipped is only tested too.
- **Saving** is tested for finding each missed save, and for ending a chain only when another tab changes the game. In eight random runs, a tab whose saves fail must show the same page as one whose saves all work.
- **Keys** are tested not to get past a warning, however it came to be shown, and not to spend a shell from any control but the drop button.
- **The screen** is tested in 55 sizes of window as a chain starts, and in a few for pairs, stepping and touch. Every place for a bubble is checked against the longest words, and some real bubbles are measured. A test can't set the text's size, so it shrinks the window to match, and real text of 17 to 24 pixels was checked by hand.

No test checks the limit of a second. It was measured by hand in Reef #9165, whose storm has the most to search. The slowest click took 0.1 s and a reload 0.2 s, or 0.3 s and 0.8 s with the processor slowed four times.

### How a secret could still get out

- A plain field could depend on a secret only in games that twins.tests doesn't draw, or only if two crabs' ideals change together.
- A change could add to the list in app.stet, add a second way to open a `Secret`, or have a listed function return more. Comparing the two real pools would notice that only during the study, and not as just a color or an attribute. After that, tests would notice only a whole shell that's named, or a change to Pip's panel.
- Code could work the tastes out again from the pool's number, as a player who reads the source can. The same comparison is the only check on that.
- The time that something takes could tell, and nothing checks that.

## The code

It's all in site/src. The code calls Pip the shy crab, and her task a `Quest`, since `task` is one of Stet's own words. A save has the switch for crossing out as `shows_hints`.

| Files | What they have |
|-|-|
| shell, crab, vacancy, pool, attempt, quest | The rules of chains, tries and the task |
| deal, game, session, address | Dealing, a game's stages, what's saved, and links |
| clue, note, secret, proofs/game | What the player can deduce and predict, and what's kept back |
| storyboard, staging, cast, playback | A chain as captions, positions and a count of moves |
| saving | The browser's storage, and other tabs |
| history | The game, rebuilt from its moves |
| projector | The chain that's playing, and its clock |
| state | What the player has seen, and may do |
| app, stage, workbench, planner, forecast, notebook, diary, quest_panel, outcome, new_pool, help | The page |
| pool_view, art, scenery | The SVG |

A file's tests and styles sit beside it. Tests of a subject that spans files are named for it, as in other_tabs.tests and failed_save.tests. What the tests share is in helpers.tests, setup.tests, player.tests and chain_kinds.tests.

Saves and links hold a pool's number and not its crabs, so a change to deal.stet would change the games that people have saved. If a checksum in deal.tests or game.tests fails, undo the change, and leave the checksum as it is.

The page uses Stet's look, icons, dialogs, toasts and tabs. It leaves out extra/data_table, since the notebook and the diary have nothing to sort or filter, and extra/undo, since a drop can't be taken back. The pool and the notes aren't in tabs, because deducing needs them in view together. The notice of a lost save isn't a toast, which would cover the caption and Skip on a short screen.
