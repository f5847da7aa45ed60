# Reviews

## 2027-01-09, a second review, of b3de683

The code is as it was for the review below, whose bugs are still open. All of this was seen in Chromium, in the site from `stet build`. "The kept game" is this, under `unfinished` in local storage: `{"coast":"Heron Bay","moves":[[75,"fork"],[150,"fork"]],"ticks":3000}`.

### Bugs, worst first

**1. A double tap on a coast's name can wipe the unfinished game on a slow phone.** It's like the first bug below, but starts on the menu, so mending "Choose a coast" alone would leave it.

- Input: the kept game, a touch screen of 375 × 553, and the CPU slowed fourfold as in DevTools. Scroll the menu just far enough to see "Longshore", and tap its middle twice, 300 ms apart.
- Right: the menu, with Longshore chosen and "Continue Heron Bay, year 41" still on offer. The game is to be kept until another is started, and the player only chose a coast.
- Seen: the page jumps to its top, and the second tap presses "Play Longshore". What's saved is now `{"coast":"Longshore","moves":[],…}`, with no warning and no way back.
- When: in 7 of 10 tries with gaps from 200 to 400 ms, and in all 10 with the CPU slowed sixfold. At full speed it took a gap of 600 ms. Play came under the finger for all four coasts tried, at 360 × 560 too, but not at 390 × 664.

**2. After the browser's graphics are reset, the land stays missing, and the portrait is saved empty.** A driver's reset does this, and so can a phone that takes back a hidden tab's graphics memory. I forced it.

- Input: Chromium with a canvas that the GPU draws, by `--enable-gpu --use-gl=angle --use-angle=swiftshader --enable-unsafe-swiftshader --ignore-gpu-blocklist --enable-gpu-rasterization`. Continue the kept game, and send the DevTools command `Browser.crashGpuProcess`. The map's canvas gets `contextlost` and then `contextrestored`. Resume. For the portrait, keep the game with `"ticks":7190`, finish it, send the command once the portrait shows, and click "Save the portrait".
- Right: the same map and portrait as before, since the page is still running and the game is whole. A save gives the picture, or says that it couldn't.
- Seen: the map is blank while paused. After Resume, the old shore, Egret and most of the delta are drawn as sea, and only squares of land near the mouths come back. The save gives a heron-bay-delta.png whose every pixel is transparent, with no message. Switching to Infrared paints the portrait again, but a player who moves on from a game that isn't a best has lost it.

**3. A map that's exactly 300 screen pixels wide loses its lower two fifths.** It's rare, but the game can't be played by the map.

- Input: a window of 652 × 600, at one screen pixel to each CSS pixel. Click "Play Heron Bay".
- Right: the whole map, as at 653 × 600.
- Seen: the upper three fifths, stretched to fill the frame. The shore, the river's mouth and the needle are out of sight. Continue shows the same. Resizing the window mends it, until the next game opens at that width.

**4. In a high-contrast theme, the menu shows three stars for coasts that were never played.** It's minor.

- Input: the menu, with `forced-colors: active` emulated in DevTools, in light or dark.
- Right: earned stars that can be told from the others, and every coast's name.
- Seen: each coast but the chosen one has three solid stars in the color of its name. The chosen coast's name can't be seen at all.

### For the owner to decide

- A window that's small and a little wider than it's tall, as on a phone's split screen, leaves almost no map. It's 108 pixels wide at 412 × 400, and 56 at 360 × 330. At 320 × 256, which is a 1280 × 1024 window zoomed to 400%, it's 16.
- "Start over" wipes the game without asking, and at 412 × 732 it lies under "Got it" when How to play is opened during a game. A second tap 600 ms later wiped the kept game. Quicker ones did nothing, even on a slow CPU.
- Clicking "See your best", and then Continue while that loads, can open the best and ignore the later click. It did with a kept game in year 97. Nothing is lost.
- P does nothing on a Cyrillic keyboard layout. Caps Lock is fine.

### What was tried

- **The proved rules of history, in the built page.** 12 random centuries, on all six of the menu's coasts, had 38 take backs, 20 plays from a year and 39 pauses. After each, the panel matched that of a second browser which continued from what was saved, both at the present and at a random earlier year. The water always came to 100.
- **The page.** Double taps on "Got it" at 13 sizes and on Take back at six; Z and P with How to play open; leaving a running game and coming Back; storage that's blocked, which the page tells of; and saving a zoomed portrait. Opening a best eight times left the heap at 42 to 44 MB.
- **The sound,** by its notes and not by ear. A fork starts two, and neither the menu nor a fork with Sound off starts any.
- **Not tried:** a real phone, another browser or a screen reader.

## 2027-01-09, of 9471eb5

### Bugs, worst first

**1. A double tap on "Choose a coast" can wipe the unfinished game on a phone.**

- Input: Chromium with a touch screen of 375 × 553, its CPU slowed fourfold as in DevTools, and the site from `stet build`. Keep this under `unfinished` in local storage: `{"coast":"Heron Bay","moves":[[75,"fork"],[150,"fork"]],"ticks":3000}`. Tap "Continue Heron Bay, year 41", scroll just far enough to see "Choose a coast", and tap its middle twice, 200 ms apart.
- Right: the menu, which still offers "Continue Heron Bay, year 41". The README says that the game is kept until another is started, and the player chose no other. The page already guards its other buttons against a double tap for half a second.
- Seen: the second tap presses "Play Heron Bay", which has come to that spot. A new game runs, and what's saved is now `"moves":[]`. The 41 years can't be got back, and nothing says that they've gone.
- When: at every gap tried from 150 to 450 ms with the CPU slowed fourfold, from 200 ms with it slowed twofold, and at 450 ms at full speed. At full speed it also happened at 360 × 560, at 390 × 664 scrolled by 80 pixels, and from the results of "See your best" at 390 × 664. It takes real time to show: on a page test's simulated clock the second tap is dropped.

**2. The Fork button can warn that a split "would stop the ships" when it wouldn't.** It's minor, and costs at most a fork that the player is put off making.

- Input: Ochre Gulf, with forks at ticks 75, 150 and 234. At tick 1590 the button shows 29 and 1, and "would stop the ships". Fork.
- Right: no warning, since the README said that it's "given just when it would stop them".
- Seen: the branch of 1 chokes as that month ends and gives its unit back, so the mouth has 30 again and the ships never wait. That game has the same false warning on 61 of its first 3,000 ticks, including late forks at ticks 1587 to 1598.
- The README now says what's proved, which is a warning that goes by the mouths just after the fork. If the owner is content with that, there's nothing to fix.

### For the owner to decide

- "Play from year" on a best replaces the unfinished game, even one on another coast, and doesn't ask. The README says so, but that screen shows no sign that there's a game to lose.
- A best on a day's coast is kept after its day, but the menu no longer lists that coast, so it can't be seen. How to play says that your best on each coast waits on the menu.
- A forecast is wrong about choking for about 1 branch in 13. In 200 random games, of the branches that weren't forked again, 48 of 1,112 with no cross choked within the thirty years, and 77 of 484 with a cross didn't. How to play says only "a red cross where it would choke".
- One score that can't be read hides every coast's best. It took editing the storage by hand, to `"stars":4`.

### What was tried

- **The rules.** 500 random centuries, on the five coasts and on days' coasts, had no panic, crossed channels or tip off the map. In 27, a tip clipped the old land for a while. For 1,500 days from 2027-01-01, every island is land and starts cut off. Of 9,493 forks, one cost the ships a month with no warning, by sending elsewhere the water that a choke was about to give them. A one-unit channel's drawn line was 1.9% longer than the channel.
- **The page,** in Chromium in real time, at desktop, phone and tablet sizes. Keys with the focus on Pass, a pace, Sound and How to play; a held Enter; what lies under a second click on Continue, Resume, "See your best" and "Choose a coast"; switching a portrait's colors as it develops; playing from a year during "Watch it grow", and then taking back; and finishing with the storage full, which the page tells of. Crowded games, with up to 26 mouths or 254 moves, reopened in under 4 s.
- **Not tried:** a real phone, another browser or the sound.
