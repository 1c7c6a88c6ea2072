# One Empty Shell

A game of deduction in a rock pool. Drop a shell among hermit crabs, and read the chain of house swaps to learn each crab's hidden size and tastes. Then use what you know to rehouse Pip, a shy crab who takes a shell only secondhand.

1. **Drop a shell** of any size, weight and opening. Watch who inspects it, who takes it and who inherits the leftovers. The diary keeps each chain, and can replay it.
2. **Note what each crab wants.** The notebook lists each crab's clues, and can cross out what they rule out. Once every crab has a note, the page shows what your notes predict for a drop.
3. **Call Pip.** She picks a shell that another crab lives in, and you have three tries to pass it down to her with one drop.

There are three levels, with 9,999 numbered pools in each. A game is saved in the browser, and a finished one can be shared as a link to its pool.

It's written in Stet, whose pages are experimental. It has been tried only in Chromium. Running it needs Node 22.15 or later.

    stet run --watch    # serves it at http://127.0.0.1:8080
    stet test           # checks the code and runs its tests
    stet prove          # proves the claims
    stet release        # writes the site to site/dist

## The rules

From the brief:

- Every crab always has exactly one shell, and no shell holds two crabs.
- A vacancy goes to the highest-ranking crab that strictly prefers it, so every chain ends.
- The final task is built from a chain that works in the current pool.

Where the brief was silent:

- A crab has one ideal shell, and prefers whichever is fewer steps from it, added up over size, weight and opening. It won't inspect or live in a shell that's more than two sizes from its own.
- A crab that turns a shell down names the first thing that's worse than at home: weight, then opening, then size. The tide takes the shell that nobody wants.
- Pip ranks lowest. She wants nothing during the study, and afterward only the shell that she picked. She picks the one at the end of the longest chain, and then the one that the fewest drops would free. The better the study has housed everyone, the shorter that chain tends to be.
- A failed try is undone, so that the task stays possible. Its clues are kept.
- A player can house the crabs so well that no drop frees any shell, which the brief doesn't cover. Then the latest drops are undone until one does, and the page says so.
- Notes can be changed until the game ends. There's a star each for perfect notes, the first try and the longest chain.

## What's proved

These hold for every pool and every drop:

- No shell holds two crabs, at any step of a chain. A crab has exactly one because its type has room for just one.
- Each vacancy goes to the highest-ranking crab that strictly prefers it, and to nobody only if none does. That crab's old shell is the next vacancy, and nothing else changes.
- Every chain ends, and each crab ends it in its old shell or in one that it prefers.
- A task that's been set has a drop that does it. It's set in the pool that the study left, apart from any drops that were undone.
- In the task, Pip never takes the dropped shell as it lands, and never ends up in it.
- A crab's grumble is true, and no single clue contradicts its real tastes.

## What's only tested

- The count of steps by which a crab compares shells. The proofs take that as given, so it's checked against examples and a separate, plain model of the pool.
- That a task is found whenever one exists, so drops are undone only when they have to be, and that its chain is the longest.
- Dealing a pool, gathering clues, crossing out, forecasts, undoing a failed try, and the score.
- All that the page shows and does, including reloads, two tabs, links and a phone's width. How the animations look isn't tested.

## The code

It's all in site/src, where a file's tests and styles sit beside it.

| Files | What they have |
|-|-|
| shell, crab, vacancy, pool, quest | The brief's rules and their claims |
| deal, game, session, address | Dealing, a game's stages, what's saved, and links |
| clue, note | What the player can deduce and predict |
| storyboard, staging, cast | A chain as frames, captions and positions |
| state | The saved game, and the chain that's playing |
| app, stage, workbench, notebook, diary, quest_panel, outcome, new_pool, help | The page |
| pool_view, art, scenery | The SVG |

Saves and links hold a pool's number and not its crabs, so a change to deal.stet changes the games that people have saved.

The page uses Stet's look, icons, dialogs and toasts. It leaves out extra/data_table, since the notebook is a form and the diary is a picture of chains, with nothing to sort or filter. It leaves out tabs, because deducing needs the pool and the notes in view together, and extra/undo, because the player can't take a drop back.
