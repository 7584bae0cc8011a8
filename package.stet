stet 56 sha384:658c0ceddce032c2ec93ad0d6c2df790ca35b82e3f3ce2910de0543e517042ed50e513aa28f6096ac7d51be6bb79e9c1

// The sites that the page may load from or send to. It checks each address against this as it runs (stet doc NEEDS, Pages).
limits site
  may connect to self

  // Nothing from later may show. So only the playhead reads the log and replays it, and no view
  // can run the shop on past the moment that it's given.
  only site/src/archive, site/src/invention/ may use site/src/invention/
  only site/src/playhead may use site/src/archive.Archive, site/src/replay.at
  only site/src/replay, site/src/invention/ may use site/src/shop.Shop.apply, site/src/shop.Shop.pass_quarter

ui site/
