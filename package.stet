stet 56 sha384:658c0ceddce032c2ec93ad0d6c2df790ca35b82e3f3ce2910de0543e517042ed50e513aa28f6096ac7d51be6bb79e9c1

// The sites that the page may load from or send to. It checks each address against this as it runs (stet doc NEEDS, Pages).
limits site
  may connect to self
  // The rebuilt game can be ahead of what the player has watched, so views go through state.
  only site/src/state may use site/src/history.stet
  // It also decides what the player may do, so nothing else saves a move or shows one as new.
  only site/src/state may use site/src/saving.save, site/src/projector.show_new

ui site/
