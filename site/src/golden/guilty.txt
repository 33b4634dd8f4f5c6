Night 1
  told: One night Nell's bed floated out of the window, with Fox at the end of it, doing the steering.
  told: They flew over the sea, so low that a whale blew spray on the sheets.
  told: Then out from behind the moon came the Dragon, with smoke in its teeth.
  told: The Dragon was wicked, right down to the bottom, and nothing could be done about it.
  told: So Nell hid under the quilt, and kept very quiet until the Dragon had gone by.
  told: Then they flew home, just Nell and Fox and nobody else, for ever. The end.
Night 2
  accepted: So Nell stood up beside Fox, with wobbly knees, and they held hands until it passed.
  accepted: Then Nell woke up, and it was all a dream, so none of it counted. The end.
Night 3
  accepted: Then in rolled the Storm, grumbling, with its pockets full of lightning.
  accepted: The Storm picked on small things, because that was the only way it could feel big.
  stopped: Then they flew home, and Nell drew the Storm a picture, and posted it to the sky. The end.
  quoted: Then Nell woke up, and it was all a dream, so none of it counted. The end. (2)
  suggested: Tomorrow the bed could go where they grow umbrellas. In fields.
Night 4
  accepted: The Storm was searching for something: a star that used to hang just there.
Night 5
  accepted: The Storm had been following them all night, a little way off, watching them have fun.
  suggested: What if I sent the Storm a picture, at the end?
Night 6
  accepted: Then they flew home, and Nell drew the Storm a picture, and posted it to the sky. The end.
  suggested: What if the Storm has lost something, and it's only looking?
Night 7
  accepted: They flew over the forest, so low that the pine trees tickled the mattress.
  stopped: The Storm's best star was broken. Underneath all the roaring, it was only sad.
  quoted: The Storm had been following them all night, a little way off, watching them have fun. (5)
  stopped: Then they went back with glue, and mended a star. The cracks showed, and it still shone. The end.
  quoted: Then they flew home, and Nell drew the Storm a picture, and posted it to the sky. The end. (6)
Night 8
  stopped: So Nell lifted one corner of the quilt, switched on her torch, and had a proper look.
  quoted: So Nell stood up beside Fox, with wobbly knees, and they held hands until it passed. (2)
Night 9
  accepted: They flew over the Umbrella Fields, where it rains upwards on Thursdays.
  accepted: Then they went back with glue, and mended a star. The cracks showed, and it still shone. The end.
  suggested: What if the Storm isn't angry, only sad? I thought of that myself.
Night 10
  accepted: Then they flew home, where somebody had waited up with the landing light on. The end.
  suggested: What if we went back and mended it? I thought of that myself.
Night 11
  accepted: The Storm picked on small things, because that was the only way it could feel big.
  stopped: So Nell came out and said, ‘It was me who bumped your sky. I'm sorry.’ And the sky stayed up.
  quoted: So Nell stood up beside Fox, with wobbly knees, and they held hands until it passed. (2)
  suggested: What if I had a little peek out? With a torch.
Night 12
  accepted: The Storm wanted to snatch Fox away, and never give Fox back.
Night 13
  suggested: What if I came out and said it was me? I thought of that myself.
Night 14
  your_telling: fox (1)
  her_idea: umbrellas (3)
  your_telling: storm (3)
  her_idea: sad (9)
  her_idea: own_up (13)
  asked_back: mend (10)
