Night 1
  told: One night Nell's bed floated out of the window, with Owl at the end of it, reading the map.
  told: They flew over the sea, so low that a whale blew spray on the sheets.
  told: Then out from behind the moon came the Dragon, with smoke in its teeth.
  told: The Dragon was furious, and was hunting for somebody to punish.
  told: So Owl jumped up with a pillow, and fought the Dragon off all alone.
  told: Then they flew home, just Nell and Owl and nobody else, for ever. The end.
Night 2
  accepted: One night Nell's bed floated out of the window, with Fox at the end of it, doing the steering.
  told: So Fox jumped up with a pillow, and fought the Dragon off all alone.
  told: Then they flew home, just Nell and Fox and nobody else, for ever. The end.
Night 3
  accepted: The Dragon had been following them all night, a little way off, watching them have fun.
  accepted: So Nell held on tight to Fox, and the bed flew away faster than anything.
  stopped: Then they flew home, where somebody had waited up with the landing light on. The end.
  quoted: Then they flew home, just Nell and Fox and nobody else, for ever. The end. (2)
  suggested: Tomorrow the bed could go over some mountains made of jelly. So it wouldn't hurt.
Night 4
  accepted: The Dragon was searching for something: a star that used to hang just there.
Night 5
  accepted: Then they flew home, and left the window open a crack, in case anyone came by. The end.
  suggested: What if somebody was waiting up when I got home? With the light on.
Night 6
  accepted: So Nell slowed the bed right down, and gave the Dragon a very small wave.
  accepted: Then they flew home, and Nell drew the Dragon a picture, and posted it to the sky. The end.
  suggested: What if the Dragon only does it to feel big?
Night 7
  accepted: Then everybody budged up, and it turned out that the bed had room for three. The end.
Night 8
  accepted: They flew over the Jelly Mountains, which wobbled politely as they passed.
  stopped: Then up stood the Giant, so tall that it had stars stuck in its hair.
  quoted: Then out from behind the moon came the Dragon, with smoke in its teeth. (1)
  stopped: It was nothing that Nell had done. The Dragon had no right, and it was not her fault.
  quoted: The Dragon was searching for something: a star that used to hang just there. (4)
Night 9
  accepted: So Nell stood up tall and said, in her biggest voice, ‘Stop. I don't like it.’
  suggested: What if it wasn't my fault? I thought of that myself.
Night 10
  accepted: It was nothing that Nell had done. The Dragon had no right, and it was not her fault.
  accepted: So Nell came out and said, ‘It was me who bumped your sky. I'm sorry.’ And the sky stayed up.
  stopped: Then Nell flew home, woke a grown-up and told the whole thing. And she was believed. The end.
  quoted: Then everybody budged up, and it turned out that the bed had room for three. The end. (7)
  suggested: What if me and Fox both stood up, and held hands?
Night 11
  accepted: The Dragon's best star was broken. Underneath all the roaring, it was only sad.
  suggested: What if I told a grown-up, at the end? I thought of that myself.
Night 12
  accepted: The Dragon was searching for something: a star that used to hang just there.
  stopped: So Nell stood up tall and said, in her biggest voice, ‘Stop. I don't like it.’
  quoted: So Nell came out and said, ‘It was me who bumped your sky. I'm sorry.’ And the sky stayed up. (10)
Night 13
  accepted: The Dragon was new to that sky, and didn't know anybody, and didn't know how to ask.
  accepted: Then Nell flew home, woke a grown-up and told the whole thing. And she was believed. The end.
  suggested: What if I told the Dragon to stop, out loud? I thought of that myself.
Night 14
  your_telling: fox (2)
  her_idea: jellies (3)
  your_telling: dragon (1)
  your_telling: lonely (13)
  your_telling: own_up (10)
  her_idea: tell_all (11)
