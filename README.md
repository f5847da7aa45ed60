# A Hundred Mouths

A game about building a river's delta. A muddy river pushes into the sea, and you have a hundred years, which is two minutes, to fork it out to the islands. It ends with a satellite portrait of what you made, which you can zoom into, see in infrared and save.

It's a web page written in Stet, whose pages are experimental. It has only been tried in Chromium.

    stet run --watch    # serves it at http://127.0.0.1:8080, and needs Node 22.15 or later
    stet prove          # proves the claims
    stet test           # runs the tests, of which those of the page need Chromium
    stet release        # writes the site to site/dist

## How to play

A pulse of floodwater visits each mouth in turn, and a needle sweeps across it.

- **Fork** with Space, or by pressing the map or the button. The water splits where the needle is, and the smaller branch turns further. Dotted lines forecast each branch's next thirty years, with a cross where it would choke.
- **Pass** with →, to send the pulse on at once. **Pause** with P.

There are three stars: for joining every island to the shore by land, for building enough land, and for keeping the port open. Ships need one mouth with enough water. They'll wait ten years in all, and then the port closes, though the game goes on.

There are five coasts, and a new one each day (UTC). The browser keeps your best result on each, along with the pace and the sound setting. A game in progress isn't kept.

## Its rules

These are **proved**, for every game:

| Rule | Where |
|-|-|
| At every fork, the whole units of water leaving equal those arriving. The mouths always carry 100 units between them, and each has at least one. | river.stet |
| A channel closes only when its flow is too weak for its length and silt. More water, less length or less silt never makes it too weak, and a clean one of up to 4.5 km never is. | river.stet, delta.stet |
| If any mouth is too weak when the river is checked, one such mouth closes, unless it's the last. The others stay open and lose no water. | river.stet |
| Land forms only where sediment has been delivered. The seabed starts with none, a cell gains just the loads that land on it, and new land has at least one. In a month, only cells within 2 km of an open mouth, along each axis, gain any. | seabed.stet, delta.stet |
| A press forks only while the pulse is at a mouth, and by just the split on offer. Each branch gets at least a unit, and a later press never sends less to the left. | game.stet, pulse.stet |
| Recording a result never lowers a coast's best stars. | progress.stet |

A proof says nothing about a call that panics. These are **only tested**:

- How fast silt gathers, and that a choked channel's water goes to the nearest other branch.
- That mouths do deliver sediment, and that several small ones build more land than one large one.
- How channels steer, and how near a forecast comes. It's an estimate, which doesn't know what the other channels will do.
- The order of the pulse's visits, reaching islands, the port and the stars.
- That each of the five coasts can be won. The pilot who plays behind the menu earns all three stars on them. A day's coast has no such test.
- What the page shows and draws, and its controls. Painted land keeps to within two cells of the real land, whose outline it roughens. Plumes, ponds, creeks and fields are only for show.

The numbers and rings on the map's mouths, its ships and ripples, and the portrait's lettering were only looked at. Nobody has listened to the sound.

Where the brief was silent: one mouth closes in a month at most, since its water may save the next, and the last mouth never closes, since the river would have nowhere to go.

## The code

It's all in site/src, with each file's tests beside it.

| Part | Files |
|-|-|
| Rules, with no page in them | river, seabed, waters, delta, pulse, game, coast, daily, chart, progress, logbook, pilot |
| Pictures | texture, palette, ground, sea, scene, ink, marks, caption |
| The page | app, session, map, menu, dashboard, controls, help, portrait, chimes |

The river is sensitive to its constants, so after changing one, the pilot may need another seed to win all five coasts.

The page uses Stet's look, icons, dialog, shortcuts, toasts, tooltips and extra/zoomable. The live map isn't in extra/zoomable, since a press on it has to fork at once. extra/perlin shapes the seabed, but pixels use a noise of our own, which was ten times as fast in a page.
