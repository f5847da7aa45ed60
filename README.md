# A Hundred Mouths

A game about building a river's delta. A muddy river pushes into the sea, and you have a hundred years, which is two minutes, to fork it out to the islands. It ends with a satellite portrait of what you made, which you can zoom into, see in infrared and save.

It's a web page written in Stet, whose pages are experimental. It has only been tried in Chromium.

    stet run --watch    # serves it at http://127.0.0.1:8080, and needs Node 22.15 or later
    stet prove          # proves the claims
    stet test           # runs the tests, of which those of the page need Chromium
    stet test --scripts # also runs the scripts in test/, which need Python 3
    stet release        # writes the site to site/dist

## How to play

A pulse of floodwater visits each mouth in turn, and a needle sweeps across it.

- **Fork** with Space, or by pressing the map or the button. The water splits where the needle is, and the smaller branch turns further. Dotted lines forecast each branch's next thirty years, with a cross where it would choke.
- **A late press** still forks. When a sweep runs to its end, its last split stays on the Fork button, though not on the map, for 12 ticks at any pace. A press then forks the mouth that the pulse has just left, at its present tip, and is a fork like any other. There's no such slack after a fork, a pass or a mouth of one unit.
- **Pass** with →, to send the pulse on at once. It does nothing while the pulse is on its way, and doesn't end the slack.
- **Pause** with P. Fork and Pass are then disabled, and Fork says "paused" in place of any advice or warning, with any split's numbers.
- **Take back** the last fork with Z or the button, while playing or paused. The game pauses at the tick when the pulse set out for that fork's sweep. A move that sent the pulse there stays, and all later ones go.

A mouth can choke during the slack:

- If the mouth that was just swept gains water, its old two numbers no longer add up, and a fork has to keep every unit. So the button shows, and a press gives, a sweep's last split of the water that it has now. A mouth that had one unit at the end of its sweep still gets no slack.
- If that mouth itself closes, the slack ends.
- If the mouth that the pulse is making for closes, the pulse sets out afresh as ever, and the slack still ends 12 ticks after the sweep did.

For half a second after Resume, Start over, Play, Next, Play again or "Play from year" is clicked or tapped, a press on the map does nothing, so that a double click can't fork. After the last four, nor does a pointer on the Fork button. After Resume and Start over that button works at once, except at the spot that was just clicked, where scrolling may have brought it. Space always works at once, and there's no half second after a button is pressed from the keyboard. A touch forks as it goes down. While a game is running, one that starts on the map or the Fork button doesn't scroll or zoom the page.

For one second after any button is clicked or tapped, a click or tap less than 40 pixels from that spot of the screen doesn't press Play, Start over, Next, Play again or "Play from year", so that a double click can't cost the kept game. The second goes by when the clicks were made, and an ignored click doesn't prolong it. The keyboard, and a press further away, work at once. Two more cases could cost the game, so they follow the same rule: a click that closes How to play from outside it counts as a button's, and Take back ignores a second click too, unless the first was on Take back.

There are three stars: for joining every island to the shore by land, for building enough land, and for keeping a ship channel. Ships need one mouth with enough water. They'll wait ten years in all, and then the port closes, though the game goes on. While they wait, the panel gives the whole years that are left, or says "within a year". The port's star takes both a port that hasn't closed and a mouth that's deep enough when the last month ends.

The painted shore is roughened. Where it leaves in doubt whether an island is joined, the island's gold tick settles it.

There are five coasts, and a new one each day (UTC). The browser keeps your best result on each, along with the pace and the sound setting.

In a window of at least 320 × 256, a game starts with the whole map in view, at least two thirds as wide as the window's shorter side. The panel goes below the map if there's no room for it beside. On a map under 200 pixels wide, the hint has only its first sentence.

In a high-contrast theme, stars that aren't earned are hollow, and the water bar outlines each mouth's share and fills the one that has the pulse.

If the browser's graphics are reset, the map and the portrait are painted again by themselves. A save gives the whole portrait, or says that it couldn't.

### A game's history

- **The timeline.** While paused, and on the results screen, the Year slider stops at the start of each year so far, before any move on that tick, and last at the present. If the present is the very start of a year, with no move made on it, the two are one stop. Looking changes nothing: Resume, P and Take back go by the present, and the portrait is of year 100. "Play from year 39" drops every move from then on, and runs the clock. "Watch it grow" runs a finished game's timeline in ten seconds, silently, until the slider is moved.
- **Continue.** The browser keeps one unfinished game, which the menu offers first and opens paused. It's saved at each move, each new year and each pause. Starting any other game replaces it, and finishing it clears it. With two tabs, it's the game that was last played. One that can't be read isn't offered, and one that can't be replayed is dropped when it's tried. Neither costs a best or a setting. If the browser refuses to save it, the pause menu says so.
- **Bests.** Only playing a game to its end changes a best, whether or not it went back. A new best keeps its moves, and "See your best" opens its results. Playing from one of its years starts another game. A best from before there were histories has no such button. If a best's moves are damaged, or don't give its stars and land, it stays but doesn't open.

## Its rules

The rules in this table are **proved**, for every game. A tick is a sixtieth of a second at Steady, and a month is six ticks. A cell is a square of the map, 100 m across.

The proofs stop short of the screen. That a key or a button makes the right move is only tested, as are the words and numbers in the panel and the logbook. For the map's marks, what the page asks to have drawn is proved, and the picture is tested. The middle column has each rule's other gaps.

| Rule | What isn't proved | Files |
|-|-|-|
| **Water.** At every fork, the whole units leaving equal those arriving. The mouths always carry 100 units between them, and each has at least one. | | river |
| **Closing.** A channel closes only when its length and silt come to more than 4.5 km for each unit of its water. Each month, if any are that weak, just one of them closes. The last mouth never does. | | river, game |
| **Giving back.** A closed channel's water all goes to the mouths on the nearest other branch, evenly to within a unit. No other mouth's water changes. | | river |
| **Length.** Each month a channel gets longer by as far as its tip moves, to the nearest meter, and by 28 m at most. A branch starts at its parent's tip, with its parent's length. | A tip's speed and direction are tested. The drawn line is tested to be as long as the channel, to within 1%, but only in five games. A small channel's can be further out. | waters, delta |
| **Silt** counts as extra length. A channel needs a unit of water for each 900 m to stay clean. Each month it gains silt for each unit that it lacks, and loses as much for each to spare, at its coast's rate. It gains 450 m more only if its tip is stopped by the map's edge, the old land or another open channel. A fork divides the silt as it does the water. | Telling when another channel is in the way is tested, and so is that a tip does stop there. | river, waters, delta |
| **Land** forms only where sediment has been delivered. The seabed starts with none, and a cell becomes land once it has as many loads as it's deep. Sediment settles only within 2 km of an open mouth, both across the map and up it. In a month, no area gains more than 20 loads for each unit of water in the mouths that are that near. | These are upper limits. That mouths do deliver is tested, as are the seabed's shape and which cell a point is in. | seabed, delta |
| **A fork** can be made just when the pulse is at a mouth of two units or more, or during the slack. It gives the split on offer, with at least a unit for each branch, and changes no other mouth. Every split gets an equal part of the sweep, to within a tick. With 98 units or more, up to three splits get no tick at all. | | game, pulse |
| **The slack,** which is the time for a late press, lasts 12 ticks. It follows each sweep that runs to its end with a split on offer, and offers that mouth's last split. Its numbers change only if a mouth chokes. Only a fork, that mouth's closing or the game's end cuts it short. | | game, pulse |
| **The pulse** is always at an open mouth, or on its way to one. It takes 27 ticks to arrive and 96 to sweep, and then makes for the next. A sweep never jumps to another mouth. Only a fork, a pass, its own mouth's closing or the game's end cuts it short. | When a mouth closes, how that affects the pulse's trip is tested. | game, pulse |
| **The port.** Ships wait in each month that ends with no mouth deep enough, and in no other. The 120th such month closes the port for good. The port is in trouble just when it has closed or no mouth is deep enough. The months until ships leave are right, and are given unless the game would end first. The years that are told are the whole years in those months. | | shipping, game |
| **The ships' warning** is given just when the port is open and a split would take away its last deep enough mouth. | It doesn't look ahead to chokes. A tiny branch may choke at once and give its water back, so that the ships never stop. | game |
| **Stars.** An island counts as reached only if you could walk to its middle from the old shore, by cells that share a side. A game ends with one star for each of these that's true: every island can be walked to; the port never closed, and a mouth is deep enough at the end; and there's enough new land. | The count of islands reached is tested. | seabed, delta, game |
| **History.** However you go back, the present and each earlier year are exactly what your remaining moves would grow from the start, logbook and all. The timeline has a stop for each year whose start is past. | That each fork and pass you make is played and recorded is tested. So are which year the page shows, and saving a game and opening it again. | history |
| **Going back.** Playing from a year goes on from what the timeline had for it, with every earlier move and no other. Take back goes to between 27 and 122 ticks before the last fork, or 123 and 134 before a late one. It keeps the moves up to then, and no others. With no fork, it changes nothing. | That it lands on the very tick when the pulse set out, and so loses no move before the fork, is tested. | history |
| **Bests.** A result becomes the best just when it's the coast's first, or has more stars, or as many and more land. That changes no other coast, and no setting. A result has its game's stars, land and moves, and only finishing a game records one. | That finishing does record it, under the right coast, is tested. So are the browser's storage, and that changing a setting keeps the bests. A best's stars and land are checked each time it's reopened. | progress, app |
| **Double clicks.** A click counts as a second one just when it's within a second and 40 pixels of one that's remembered, unless both are on Take back. A click is remembered for its whole second, whatever is clicked meanwhile. A button has to pass the page's test for a second click before it can begin a game, play from a year or take back. | That the page hears of each click, with its true time and place, and that its test goes by this rule, are tested. | clicks, session, app |
| **Badges.** Each open mouth but the needle's has a badge with its units of water. Its ring shows how near the mouth is to choking. The needle shows the two shares on offer, each in its branch's color. | That badges end up near their mouths and apart is tested, and so is that each share is on its branch's side. Tests of the picture check a number's width, but not its digits. | marks, river |
| **Crosses and ticks.** A forecast has a red cross just when it predicts a choke. An island has a gold tick if it counts as reached, and a ring if it doesn't. | The prediction itself can be wrong, either way. | marks |
| **No crashes** as time passes, or in a fork, a pass, a forecast, the menu's demonstration moves or the count of stars. | Making a coast, keeping a history, going back, painting, the sound and the rest of the page could still crash, and are tested. Nothing proves that the game can't hang. | game, delta, pilot |

The page can change a game only by a tick, a fork or a pass, or by going back to how it stood earlier, so it has no way round these rules. The code's `require` lines are also checked at run time, wherever they aren't proved. No rule above rests on such a check alone.

These are **only tested** too:

- That several small mouths build more land than one large one.
- That the lines of open channels never cross.
- That a game with no late fork grows as it did before there was any slack, and that a best from then still opens.
- How channels steer, and how near a forecast comes. It's an estimate, which sees where the other channels have been, but not what they'll do. It can miss part of one where a neighbor has closed.
- That each of the five coasts can be won. The pilot who plays behind the menu earns all three stars on them. A day's coast has no such test, only one that its islands are land and start out cut off.
- What the page shows and draws, and its controls. A held key counts once: the page sees to that for Space and Z, and Stet for Enter. That the portrait's title, figures and scale are there, bright on dark, is read back, but not their words. The half second, the slider and a touch's scrolling are tested on Chromium's simulated touch screen, and not on a real phone. Painted land keeps to within two cells of the real land, whose outline it roughens. Plumes, ponds, creeks and fields are only for show.
- That the pictures come back after a graphics reset, which a script forces in Chromium on each screen.
- That the page can be read in a high-contrast theme, by its pixels in Chromium's light and dark ones.

The map's ships and ripples, the threads from badges to their mouths, and the islands' names on the portrait were only looked at. Nobody has listened to the sound.

Where the brief was silent: one mouth closes in a month at most, since its water may save the next, and the last mouth never closes, since the river would have nowhere to go.

## The code

It's all in site/src, with each file's tests beside it. What the page's tests share is in helpers.tests. The scripts in test/ drive the built site in Chromium, for what a page test can't do.

| Part | Files |
|-|-|
| Rules, with no page in them | river, seabed, waters, delta, pulse, shipping, game, coast, daily, chart, history, clicks, progress, logbook, pilot |
| Pictures | texture, palette, ground, sea, scene, graphics, ink, marks, spacing, caption |
| The page | app, session, map, menu, dashboard, controls, timeline, help, portrait, chimes |

The river is sensitive to its constants, so after changing one, the pilot may need another seed to win all five coasts. The claims spell out the rules' numbers, so that a slip in a constant is caught, and have to be changed with them. A saved game is only its moves, so such a change also alters or spoils the games that people have kept.

Any method that's added to Game may move only the pulse, until it's given claims of its own.

A history holds a copy of the game for each year, about 40 MB by the end, so that the slider never has to grow anything. Opening a saved game grows it from the start, which took 1.5 s for a crowded century.

The page uses Stet's look, icons, dialog, shortcuts, toasts, tooltips and extra/zoomable. The live map isn't in extra/zoomable, since a press on it has to fork at once. extra/undo isn't used, since it steps back through whole copies, and a history has to go back to any tick and be saved as its moves. The Year slider has one thumb, so it's the browser's own and not widgets/range_slider. extra/perlin shapes the seabed, but pixels use a noise of our own, which was ten times as fast in a page.
