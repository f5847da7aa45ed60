# Reviews

## 2027-01-09, of 9471eb5

### Bugs, worst first

**1. A double tap on "Choose a coast" can wipe the unfinished game on a phone.**

- Input: Chromium with a touch screen of 375 × 553, its CPU slowed fourfold as in DevTools, and the site from `stet build`. Keep this under `unfinished` in local storage: `{"coast":"Heron Bay","moves":[[75,"fork"],[150,"fork"]],"ticks":3000}`. Tap "Continue Heron Bay, year 41", scroll just far enough to see "Choose a coast", and tap its middle twice, 200 ms apart.
- Right: the menu, which still offers "Continue Heron Bay, year 41". The README says that the game is kept until another is started, and the player chose no other. The page already guards its other buttons against a double tap for half a second.
- Seen: the second tap presses "Play Heron Bay", which has come to that spot. A new game runs, and what's saved is now `"moves":[]`. The 41 years can't be got back, and nothing says that they've gone.
- When: at every gap tried from 150 to 450 ms with the CPU slowed fourfold, from 200 ms with it slowed twofold, and at 450 ms at full speed. At full speed it also happened at 360 × 560, at 390 × 664 scrolled by 80 pixels, and from the results of "See your best" at 390 × 664. It takes real time to show: on a page test's simulated clock the second tap is dropped.

**2. The Fork button can warn that a split "would stop the ships" when it wouldn't.** It's minor, and costs at most a fork that the player is put off making.

- Input: Ochre Gulf, with forks at ticks 75, 150 and 234. At tick 1590 the button shows 29 and 1, and "would stop the ships". Fork.
- Right: no warning, since the README said that it's "given just when it would stop them".
- Seen: the branch of 1 chokes as that month ends and gives its unit back, so the mouth has 30 again and the ships never wait. That game has the same false warning on 61 of its first 3,000 ticks, including late forks at ticks 1587 to 1598.
- The README now says what's proved, which is a warning that goes by the mouths just after the fork. If the owner is content with that, there's nothing to fix.

### For the owner to decide

- "Play from year" on a best replaces the unfinished game, even one on another coast, and doesn't ask. The README says so, but that screen shows no sign that there's a game to lose.
- A best on a day's coast is kept after its day, but the menu no longer lists that coast, so it can't be seen. How to play says that your best on each coast waits on the menu.
- A forecast is wrong about choking for about 1 branch in 13. In 200 random games, of the branches that weren't forked again, 48 of 1,112 with no cross choked within the thirty years, and 77 of 484 with a cross didn't. How to play says only "a red cross where it would choke".
- One score that can't be read hides every coast's best. It took editing the storage by hand, to `"stars":4`.

### What was tried

- **The rules.** 500 random centuries, on the five coasts and on days' coasts, had no panic, crossed channels or tip off the map. In 27, a tip clipped the old land for a while. For 1,500 days from 2027-01-01, every island is land and starts cut off. Of 9,493 forks, one cost the ships a month with no warning, by sending elsewhere the water that a choke was about to give them. A one-unit channel's drawn line was 1.9% longer than the channel.
- **The page,** in Chromium in real time, at desktop, phone and tablet sizes. Keys with the focus on Pass, a pace, Sound and How to play; a held Enter; what lies under a second click on Continue, Resume, "See your best" and "Choose a coast"; switching a portrait's colors as it develops; playing from a year during "Watch it grow", and then taking back; and finishing with the storage full, which the page tells of. Crowded games, with up to 26 mouths or 254 moves, reopened in under 4 s.
- **Not tried:** a real phone, another browser or the sound.
