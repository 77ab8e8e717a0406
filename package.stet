stet 56 sha384:658c0ceddce032c2ec93ad0d6c2df790ca35b82e3f3ce2910de0543e517042ed50e513aa28f6096ac7d51be6bb79e9c1

// The sites that the page may load from or send to. It checks each address against this as it runs (stet doc NEEDS, Pages).
limits site
  may connect to self
  // A puzzle must never change, and Stet keeps just some draws the same between releases.
  nobody may use random except random.new, random.stream, random.Rng.below, random.Rng.float, random.Rng.shuffle

ui site/
