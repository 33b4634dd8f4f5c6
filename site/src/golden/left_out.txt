Night 1
  told: One night Nell's bed floated out of the window, with Bear at the end of it, making it tip a bit.
  told: They flew over the rooftops, and warmed their toes on the chimney smoke.
  told: Then up stood the Giant, so tall that it had stars stuck in its hair.
  told: The Giant was wicked, right down to the bottom, and nothing could be done about it.
  told: So Nell hid under the quilt, and kept very quiet until the Giant had gone by.
  told: Then they flew home, just Nell and Bear and nobody else, for ever. The end.
Night 2
  accepted: Then out from behind the moon came the Dragon, with smoke in its teeth.
  told: The Dragon was wicked, right down to the bottom, and nothing could be done about it.
  told: So Nell hid under the quilt, and kept very quiet until the Dragon had gone by.
Night 3
  accepted: They flew over the sea, so low that a whale blew spray on the sheets.
  accepted: So Nell lifted one corner of the quilt, switched on her torch, and had a proper look.
  suggested: Tomorrow the bed could go where the lost socks go. There's a whole land.
Night 4
  accepted: They flew over the Land of Lost Socks, where not one of them matches and nobody minds.
  stopped: The Dragon had been following them all night, a little way off, watching them have fun.
  quoted: The Dragon was wicked, right down to the bottom, and nothing could be done about it. (2)
Night 5
  accepted: Then they flew home, and locked the door, and never told a soul. The end.
  suggested: What if the Dragon has been watching us play? Just watching.
Night 6
  accepted: One night Nell's bed floated out of the window, with Owl at the end of it, reading the map.
  accepted: They flew over the rooftops, and warmed their toes on the chimney smoke.
  suggested: What if I did a wave at the Dragon? Only a small one.
Night 7
Night 8
  accepted: They flew over the Land of Lost Socks, where not one of them matches and nobody minds.
  stopped: So Nell took a breath and said, ‘We're playing flying. Do you want to play too?’
  quoted: So Nell lifted one corner of the quilt, switched on her torch, and had a proper look. (3)
Night 9
  accepted: Then they flew home, where somebody had waited up with the landing light on. The end.
  suggested: What if I asked the Dragon to play? I thought of that myself.
Night 10
  accepted: They flew over the forest, so low that the pine trees tickled the mattress.
  accepted: The Dragon had been following them all night, a little way off, watching them have fun.
  stopped: Then everybody budged up, and it turned out that the bed had room for three. The end.
  quoted: Then they flew home, where somebody had waited up with the landing light on. The end. (9)
  suggested: What if we didn't shut the window all the way, at the end?
Night 11
  suggested: What if the bed had room for three? I thought of that myself.
Night 12
  stopped: The Dragon was new to that sky, and didn't know anybody, and didn't know how to ask.
  quoted: The Dragon had been following them all night, a little way off, watching them have fun. (10)
  stopped: So Nell stood up beside Owl, with wobbly knees, and they held hands until it passed.
  quoted: So Nell lifted one corner of the quilt, switched on her torch, and had a proper look. (3)
Night 13
  accepted: So Nell took a breath and said, ‘We're playing flying. Do you want to play too?’
  suggested: What if the Dragon is new, and hasn't got anybody? I thought of that myself.
Night 14
  your_telling: owl (6)
  her_idea: socks (3)
  your_telling: dragon (2)
  her_idea: lonely (13)
  her_idea: invite (9)
  her_idea: make_room (11)
