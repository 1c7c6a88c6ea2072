// Choosing another pool, and passing this one to a friend.
import browser
import router
import widgets/dialog
import widgets/toasts
import ./address { Address }
import ./deal { Level, PoolNumber }
import ./saving
import ./state

// The pool that the dialog opens with. It's none while the dialog is closed.
var proposed: Address? = none

pub fn propose() {
  @proposed = Address {
    level: saving.pool_address.level,
    number: 1 + Random.below(deal.last_number),
  }
}

// A link starts its pool at once, unless that would throw away a game in progress.
task follow_link {
  slug = router.query("pool") else return

  // The link is taken out of the address, or a later reload would follow it again.
  router.replace("?")
  match Address.parse(slug) {
    none => toasts.show("That link doesn’t name a pool.", kind: :warning)
    some(linked) if linked == saving.pool_address => return
    some(linked) => if state.is_under_way or not state.start(linked) { @proposed = linked }
  }
}

pub action share(stars: Size) {
  skip if running

  link = "{window.origin}{window.location.pathname}?pool={saving.pool_address.slug()}"
  weather = if state.seen.had_storm { " in a storm" } else { "" }
  text = "One Empty Shell, {saving.pool_address.title()}{weather}: {stars} of 3 stars. {link}"
  if await Clipboard.write(text) {
    toasts.show("Copied your result, with a link to this pool.", kind: :success)
  } else {
    toasts.show("This browser wouldn’t copy it. The link is {link}", kind: :warning, duration: 0s)
  }
}

pub view NewPoolDialog() {
  first = @proposed else return

  <dialog.Dialog aria-label="Choose a pool" on.close={@proposed = none}>
    <Chooser first={first}/>
  </dialog.Dialog>
}

view Chooser(first: Address) {
  var level = first.level
  var number: PoolNumber? = first.number

  fn start() {
    chosen = Address { level: @level, number: @number else return }
    if state.start(chosen) { @proposed = none }
  }

  <form on.submit={start()}>
    <h2>"Choose a pool"</h2>
    <div class="levels" role="radiogroup" aria-label="Level">
      for choice in Level.all {
        <label class="choice">
          <input
            type="radio"
            name="level"
            aria-label={choice.title}
            checked={@level == choice}
            on.change={@level = choice}
          />
          <b>{choice.title}</b>
          <span>"{choice.crab_count} crabs and Pip"</span>
          <span>"{choice.shell_count} shells"</span>
        </label>
      }
    </div>
    <label>
      "Pool number"
      <input inputmode="numeric" aria-label="Pool number" value={edit @number}/>
      <small>"Anyone who picks the same level and number meets the same crabs."</small>
    </label>
    if state.is_under_way {
      // Each new warning takes the focus, so that one key too many can't start a pool.
      <p class="alert warning" key={saving.pool_address.slug()} tabindex="-1" autofocus>
        "This ends your game in {saving.pool_address.title()}."
      </p>
    }
    <footer>
      <button type="button" on.click={@proposed = none}>"Cancel"</button>
      <button class="primary" disabled={@number is none}>"Wade in"</button>
    </footer>
  </form>
}
