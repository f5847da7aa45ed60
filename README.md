# A Hundred Mouths

A Hundred Mouths is a game about building a river's delta. A muddy river pushes into the sea, and lays down land wherever it goes. You have a hundred years, which is two minutes, to fork it out to the islands before its smallest streams silt up. The game ends with a satellite portrait of what you made, which you can zoom into, see in infrared and save.

## How to start it

The game is a web page written in Stet. You need Stet, and Node 22.15 or later. Run this in the project's folder, and then open http://127.0.0.1:8080.

    stet run --watch

## How to play

Choose a coast from the menu, and click Play. There are five coasts, and a new one each day.

**You can earn three stars.** One is for joining every island to the shore by land. One is for building enough new land. The last is for keeping the port open, which takes one channel with enough water for ships. The panel shows how near you are to each.

**You steer the river by forking it.** The river carries 100 units of water, and each place where it meets the sea is a *mouth*. A *pulse* of floodwater visits the mouths in turn, and a needle sweeps across the one that it's at. Press then, and that mouth forks in two, with its water split where the needle is. An early press sends a small branch left, and a late one sends a small branch right. The smaller branch turns further.

**Small branches build more land, but they can choke.** The badge at each mouth gives its units of water, and its ring fills as the channel grows long and silts up. When the ring is full, the channel closes, and its water goes to its neighbors. Before you fork, dotted lines forecast each branch's next thirty years, with a red cross where it would choke.

| To do this | Press |
|-|-|
| Fork the mouth that the needle is at | Space, the map or the Fork button |
| Pass, which sends the pulse on at once | → or the Pass button |
| Pause or resume | P or the buttons |
| Take back your last fork | Z or the Take back button |

**Mistakes can be undone.** While you're paused, and once you've finished, the Year slider shows any earlier year, and you can play on from there. If you leave a game unfinished, the menu offers to continue it. The menu also shows your best result on each coast.

### An example

On your first visit, click "Play Heron Bay", and touch nothing. The river builds one long finger of land. Two minutes later, the results say:

> A modest delta
>
> 1 of 3 stars, with 1 mouth at its height. It's your best on Heron Bay.

The goals show 1 of 3 islands, 100 units and 54 km². Your star is the port's, since all the water stayed in one channel. To reach the other two islands, click "Play again", and press Space when the two numbers on the Fork button are about even.

## The exact rules

Time goes in *ticks*. A month is six ticks, so a year is 72 and a game is 7,200. There are 60 ticks in a second at the Steady pace, 36 at Gentle and 120 at Brisk. The map is made of *cells*, which are squares 100 m across, and sediment is measured in *loads*.

### The river

- **Water.** At every fork, the whole units leaving equal those arriving. The mouths always carry 100 units between them, and each has at least one.
- **Length.** Each month a channel gets longer by as far as its tip moves, to the nearest meter, and by 28 m at most. A branch starts at its parent's tip, with its parent's length.
- **Silt** counts as extra length. A channel needs a unit of water for each 900 m to stay clean. Each month it gains silt for each unit that it lacks, and loses as much for each to spare, at its coast's rate. It gains 450 m more only if its tip is stopped by the map's edge, the old land or another open channel. A fork divides the silt as it does the water.
- **Choking.** A channel closes only when its length and silt come to more than 4.5 km for each unit of its water. Each month, if any are that weak, just one of them closes, since its water may save the next. The last mouth never closes, since the river would have nowhere to go.
- **Giving back.** A closed channel's water all goes to the mouths on the nearest other branch, evenly to within a unit. No other mouth's water changes.
- **Land** forms only where sediment has been delivered. The seabed starts with none, and a cell becomes land once it has as many loads as it's deep. Sediment settles only within 2 km of an open mouth, both across the map and up it. In a month, no area gains more than 20 loads for each unit of water in the mouths that are that near.

### Your moves

- **The pulse** is always at an open mouth, or on its way to one. It takes 27 ticks to arrive and 96 to sweep, and then makes for the next. A sweep never jumps to another mouth. Only a fork, a pass, its own mouth's closing or the game's end cuts it short. If the mouth that the pulse is making for closes, it sets out afresh.
- **A fork** can be made just when the pulse is at a mouth of two units or more, or during the slack, which is described next. It gives the split on offer, with at least a unit for each branch, and changes no other mouth. Every split gets an equal part of the sweep, to within a tick. With 98 units or more, up to three splits get no tick at all.
- **The slack** is the time in which a late press still forks. It's the 12 ticks after each sweep that runs to its end with a split on offer, so there's none after a fork, a pass or a mouth of one unit. It offers the last split of the mouth that the pulse has just left, and a press then is a fork like any other. Only a fork, that mouth's closing or the game's end cuts it short. Its numbers change only if another mouth chokes and gives that one more water, and are then a sweep's last split of the water that it has now.
- **A pass** sends the pulse on from the mouth that it's at. It does nothing while the pulse is on its way, and so doesn't end the slack.
- **Pausing** stops the clock. Fork and Pass are then disabled, and Fork says "paused" in place of any advice or warning, with any split's numbers. Leaving the page or opening How to play pauses too.

### The goals

- **The port.** A mouth is deep enough for ships if it has as many units as its coast asks for. Ships wait in each month that ends with no mouth deep enough, and in no other. The 120th such month closes the port for good, though the game goes on. The port is in trouble just when it has closed or no mouth is deep enough. While ships wait, the panel gives the whole years until they leave, or says "within a year", unless the game would end first.
- **The ships' warning** on the Fork button is given just when the port is open and the split on offer would take away its last deep enough mouth. It doesn't look ahead, so a tiny branch may choke at once and give its water back, and the ships never stop.
- **Stars.** An island counts as reached only if you could walk to its middle from the old shore, by cells that share a side. A game ends with one star for each of these that's true: every island can be walked to; the port never closed, and a mouth is deep enough at the end; and there's enough new land.

### Going back

- **History.** However you go back, the present and each earlier year are exactly what your remaining moves would grow from the start, logbook and all.
- **The timeline.** The Year slider stops at the start of each year so far, before any move on that tick, and last at the present. If the present is the very start of a year, with no move made on it, the two are one stop. Looking changes nothing: Resume, P and Take back go by the present, and the portrait is of year 100. "Watch it grow" runs a finished game's timeline in ten seconds, silently, until the slider is moved.
- **Playing from a year** goes on from what the timeline had for it, with every earlier move and no other, and runs the clock.
- **Take back** works while playing or paused. It pauses the game at the tick when the pulse set out for the last fork's sweep. It keeps the moves up to then, such as the one that sent the pulse there, and no others. With no fork, it changes nothing.

### What the browser stores

- **The unfinished game.** The browser keeps one, which the menu offers first and opens paused. It's saved at each move, each new year and each pause. Starting any other game replaces it, and finishing it clears it. With two tabs, it's the game that was last played. One that can't be read isn't offered, and one that can't be replayed is dropped when it's tried. Neither costs a best or a setting. If the browser refuses to save it, the pause menu says so.
- **Bests.** Only playing a game to its end records a result, whether or not it went back. A result has its game's stars, land and moves. It becomes the best just when it's the coast's first, or has more stars, or as many and more land. That changes no other coast, and no setting.
- **Seeing a best.** "See your best" opens its results, and playing from one of its years starts another game. A best with no moves stored has no such button. If its moves are damaged, or don't give its stars and land, it stays but doesn't open.
- **Settings.** The pace and the sound setting are stored too.

### Presses

- **Keys and fingers.** A held key counts once. A pointer or a finger forks as it goes down. While a game is running, a touch that starts on the map or the Fork button doesn't scroll or zoom the page.
- **The lull** keeps a double click from forking. For half a second after Play, Next, Play again, "Play from year" or Continue is clicked or tapped, a pointer on the map or the Fork button does nothing. The same goes for Resume and Start over, but after those the Fork button works at once, except at the spot that was just clicked, where scrolling may have brought it. Space always works at once. Pausing ends the lull, and there's none after a button is pressed from the keyboard.
- **A second click** can't cost the unfinished game. For one second after any button is clicked or tapped, a click or tap less than 40 pixels from that spot of the screen doesn't press Play, Start over, Next, Play again, "Play from year" or Take back. Take back does accept it if the first click was on Take back too. A click that closes How to play from outside it counts as a button's. The second goes by when the clicks were made. An ignored click doesn't prolong it, and a click elsewhere doesn't cut it short. The keyboard, and a press further away, work at once.

### What the page shows

- **Badges.** Each open mouth but the needle's has a badge with its units of water, and a ring that shows how near it is to choking. The needle shows its two shares, each in its branch's color. The slack has no needle, so its split is only on the Fork button.
- **Crosses and gold ticks.** A forecast has a red cross just when it predicts a choke. An island has a gold tick if it counts as reached, and a ring if it doesn't. The painted shore is roughened, so where it leaves you in doubt, go by the gold tick. Plumes, ponds, creeks and fields are only for show.
- **Small windows.** In a window of at least 320 × 256, a game starts with the whole map in view, at least two thirds as wide as the window's shorter side. The panel goes below the map if there's no room for it beside. On a map under 200 pixels wide, the hint has only its first sentence.
- **High contrast.** In a high-contrast theme, stars that aren't earned are hollow, and the water bar outlines each mouth's share and fills the one that has the pulse.
- **A graphics reset.** If the browser's graphics are reset, the map and the portrait are painted again by themselves. A save gives the whole portrait, or says that it couldn't.
- **The day's coast** changes at midnight UTC.

## What's proved, and what's only tested

A rule that's proved holds in every game. The proofs stop short of the screen: that a key or a button makes the right move is only tested, as are the words and numbers in the panel and the logbook. The page can change a game only by a tick, a fork or a pass, or by going back to how it stood earlier, so it has no way round the proved rules. The code's `require` lines are also checked at run time, wherever they aren't proved, but no proved rule rests on such a check alone.

These rules are **proved**, apart from what's in the middle column.

| Rule | What isn't proved | Files |
|-|-|-|
| Water, choking and giving back | | river, game |
| Length | A tip's speed and direction are tested. The drawn line is tested to be as long as the channel, to within 1%, but only in five games. A small channel's can be further out. | waters, delta |
| Silt | Telling when another channel is in the way is tested, and so is that a tip does stop there. | river, waters, delta |
| Land | The rule gives upper limits. That mouths do deliver is tested, as are the seabed's shape and which cell a point is in. | seabed, delta |
| The pulse | How a mouth's closing affects the pulse's trip is tested. | game, pulse |
| A fork, the slack and a pass | | game, pulse |
| The port and the ships' warning | | shipping, game |
| Stars | The count of islands reached is tested. | seabed, delta, game |
| History | That each fork and pass you make is played and recorded is tested. | history |
| The timeline | Only which years have a stop, and that watching is silent, are proved. The rest is tested, including which year the page shows. | history, lookback |
| Playing from a year | That the clock then runs is tested. | history |
| Take back | It's proved to land between 27 and 122 ticks before the last fork, or 123 and 134 before a late one. That it's the very tick when the pulse set out, so that no move before the fork is lost, is tested, and so is the pause. | history |
| Bests | That finishing does record a result, under the right coast, is tested. So is the browser's storage. | progress, app |
| A second click | What's proved is which clicks count as second ones, that each is remembered for its whole second, and that a button has to pass the page's test for one before it can begin a game, play from a year or take back. That the page hears of the right clicks, with their true times and places, and that its test goes by this rule, are tested. | clicks, session, app |
| Badges, crosses and gold ticks | What the page asks to have drawn is proved, and the picture is tested, by a number's width but not its digits. That badges end up near their mouths and apart is tested, and so is that each share is on its branch's side. Painted land is tested to keep within two cells of the real land. | marks, river |

It's also proved that the game doesn't crash as time passes, or in a fork, a pass, a forecast, the menu's demonstration moves or the count of stars. Making a coast, keeping a history, going back, painting, the sound and the rest of the page could still crash. Nothing proves that the game can't hang.

The other rules are **only tested**:

- Pausing, the unfinished game, seeing a best, the settings, keys and fingers, the lull, small windows and the day's coast have page tests. Touches are tested on Chromium's simulated touch screen. A best's stars and land are also checked each time it's opened.
- A graphics reset is forced by a script, on each screen.
- High contrast is tested by the page's pixels, in Chromium's light and dark themes.

These things are only tested too:

- Several small mouths build more land than one large one.
- The lines of open channels never cross.
- Channels steer as they should, and a forecast comes near. It's an estimate, which sees where the other channels have been, but not what they'll do. It can miss part of one where a neighbor has closed.
- Each of the five coasts can be won, since the pilot who plays behind the menu earns all three stars on them. A day's coast has no such test, only one that its islands are land and start out cut off.
- The portrait's title, figures and scale are there, bright on dark. Their words aren't read back.

The way the ships move, the ripples, the threads from badges to their mouths, and the islands' names on the portrait were only looked at. Nobody has listened to the sound.

## Known limits

- Stet's pages are experimental. The game has only been tried in Chromium, and not on a real phone or with a screen reader.
- P and Z do nothing on a Cyrillic keyboard layout.
- One stored score that can't be read hides every best and setting.
- A past day's best is kept, but the menu doesn't list it.
- In random games, a forecast was wrong about choking for about 1 branch in 13.
- Continue can be ignored while a best is loading, though nothing is lost.

## The code

    stet prove          # proves the claims
    stet test           # runs the tests, of which those of the page need Chromium
    stet test --scripts # also runs the scripts in test/, which need Python 3
    stet release        # writes the site to site/dist

The code is all in site/src.

| Part | Files |
|-|-|
| The game's rules, with no page in them | river, seabed, waters, delta, pulse, shipping, game, coast, daily, chart, history, progress, logbook, pilot |
| Pictures | texture, palette, ground, sea, scene, backdrop, graphics, ink, marks, spacing, caption |
| The page's state | session, clock, frames, demonstration, lookback, stored, reopening, chimes |
| The two guards against a double click | lull, clicks |
| Views | app, map, menu, dashboard, controls, timeline, help, portrait |

Tests lie beside the file that they're about, and those of window sizes and sliding fingers are in layout.tests and touch.tests. Every page test opens its game with `at_menu`, `played_to` or `played_out`, from helpers.tests. The scripts in test/ drive the built site in Chromium, for what a page test can't do.

The river is sensitive to its constants, so after changing one, the pilot may need another seed to win all five coasts. The claims spell out the rules' numbers, so that a slip in a constant is caught, and have to be changed with them. A stored game is only its moves, so such a change also alters or spoils people's bests and unfinished games. A test opens a stored best to catch that.

Any method that's added to Game may move only the pulse, until it's given claims of its own.

A history holds a copy of the game for each year, about 40 MB by the end, so that the slider never has to grow anything. Opening a stored game grows it from the start, which takes about 1.5 s for a crowded century.

The page uses Stet's look, icons, dialog, shortcuts, toasts, tooltips and extra/zoomable. The live map isn't in extra/zoomable, since a press on it has to fork at once. extra/undo isn't used, since it steps back through whole copies, and a history has to go back to any tick and be saved as its moves. The Year slider has one thumb, so it's the browser's own and not widgets/range_slider. extra/perlin shapes the seabed, but pixels use a noise of our own, which is ten times as fast in a page.
