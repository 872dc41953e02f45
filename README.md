# Companions of the Moon

Sprinkle dust round a planet and its moon, and find where it can keep the moon company. Against the stars the paths are a tangle. Turn the view once a month, so that the moon stands still, and the same paths unwind into tadpoles, horseshoes and borrowed loops. Each speck is classed by what it's seen to do, and its starting point becomes a tile in an atlas of safe harbors.

    stet run      # serves it at http://127.0.0.1:8080, for a browser that has WebGPU
    stet prove    # proves the claims
    stet test     # runs the tests, some of them in Chromium

- **Tap** for a cloud, **stroke** for a line, or **flick** to give a cloud a push. Scroll or pinch to zoom.
- Hold the **stars** still, hold the **moon** still, or go **close up**. Watch the dust, or either sheet of the atlas.
- Choose a class in the legend to follow one speck of it, and to see where it turned back.
- Switch from Sprinkle to **Ask**, and tap a speck or a tile, to read its card and replay its flight.
- Start a **new sky** with a lighter moon, or with one as heavy as our own.
- The club sprinkles too, unless you tell it not to.
- With a **keyboard**, Tab to the sky for a sight that drops, flicks, asks and zooms. Press `?` for the keys.

## The classes
A speck has the first of these that fits, so its class can change as it flies.

| Class | What was seen |
|-|-|
| Horseshoe | Its last two turns were within 90° of the moon, one ahead and one behind, and neither was a starting turn. |
| Tadpole | Its last two turns were on the same side of the moon, and it hasn't left that side since the first of them. Or it's resting in a harbor. |
| Borrowed | At some time it made a whole loop round the moon, passing between the two bodies. |
| Lost | It hit a body, or got five times as far from the planet as the moon is. |
| Passer-by | It has gone past the moon. |
| Undecided | None of those, yet. |

A speck's bearing from the moon is read when it's released and then once a month, in whole degrees. A *turn* is at least 2° one way and then 2° back, and is placed at the first look that found it farthest. Turns stop counting when a speck passes the moon or is lost. A tadpole's turns needn't lie on each side of its harbor, since with the heavy moon, dust that keeps to one can have last turns such as 295° and 284°.

A speck starts at a *standstill* if it's released with no push, from 0.995 to 1.005 from the planet, and at a bearing under 90, or of 270 or more. That goes for the club's dust too. Such a speck may have a *starting turn*, which it needn't come 2° to. At the first look at which its bearings span 2° or more, take the end of that span that it has moved away from. That end is a turn, placed at the first look that found it there, if the speck left it toward the harbor on its side. That means falling from 60 or more, or rising from under 60, and behind the moon the same with 300. If it left the other way, it was released in mid-swing, and has no starting turn. Nor does a speck get one after it has passed the moon. A starting turn counts like any other, with all three moons, and later ones take its place. But it never helps to make a horseshoe, since nobody saw the speck turn around there.

A speck is *resting* when its last 37 bearings, which span 36 months, are all from 55 to 64, or all from 295 to 304. The bearing at release counts as one. Only bearings since it last passed the moon count, a lost speck isn't resting, and one bearing outside the range ends the rest. Of a speck that's a tadpole only by resting, the legend says which harbor it rests in, and no turn is marked.

A speck *passes* the moon when it crosses the line from the planet out through the moon, at any distance. It has *hit* a body even if it only skims the surface.

A speck has made a *whole loop* when its flight crosses the line from the planet through the moon three times running, on alternate sides of the moon, without leaving the moon's neighborhood. The loop counts however close or quick it is, for flicked dust too, and even if the speck hits the moon an instant after the third crossing. Two crossings aren't a loop, and being set down on the line isn't one of the three.

The *neighborhood* reaches 2.5 Hill radii from the moon's center. With the moon at 1 from the planet, that's 0.092 for the light moon, 0.138 for the middling one and 0.399 for the heavy one. Wider loops, which leave the neighborhood, make a Passer-by, however long they go on. So the legend calls a loop that counts a *close* one.

## The atlas
It has two sheets, and each speck paints its starting point on its own sheet alone, also after it has left the sky.

| Sheet | Whose starting points it has |
|-|-|
| Set down gently | The club's dust, a tap's, a stroke's (even one that ends in a flick), and a keyboard's cloud with no push. |
| Flicked | Dust that was given any push at all. Keyboard pushes that cancel out are no push. |

The page opens on the gentle sheet, and the switch is there while the atlas is shown. The caption says which dust a sheet shows, and says so if the Flicked one is empty. The glow under the dust always comes from the gentle sheet, and the legend counts all dust together. A person's dust flies over its own sheet, and over the other only for its first month, so that they can see it land. A speck that's picked, or that the legend follows, shows over both. The choice of sheet lasts into a new sky, as the other settings do.

## Asking
The page opens on Sprinkle. With Ask, a tap, or Enter or Space at the sight, picks a speck. Those, strokes and flicks then release nothing, and zooming and the D key work as before.

- **On the atlas** it picks the speck whose tile is drawn there, even under the planet or the moon. Failing that, it picks the shown sheet's nearest starting point within 16 pixels.
- **Among the dust** it picks the nearest flying speck within 16 pixels.

Distances are those of the picture that was on the screen at the tap. The earlier speck wins a tie, even between two tiles at the very same point, of which the later is on top. Picking holds the moon still, and ends the legend's following. A pick ends with Escape, Close, choosing a class, a new sky or a tap that finds nothing. It outlasts a lost GPU and any change of view, sheet or switch.

**The card** keeps up with the speck. It gives its number, the month of its release and who released it; its starting bearing, distance and push; its class, with its turns or rest; and its whole months of flight and its fate. A speck that was lost keeps that fate after it has left the sky. If it's one of a cloud, the card counts those 48 by class, including any that have left the sky. A tap, a flick, Enter and the D key each make a cloud. The club's dust and a stroke's belong to none.

**The replay** can show any speck of this sky, however long ago it was lost or left. Picking marks its starting point, dims other dust, and shows the end of its flight, with its path fading behind it over 60 months, or sooner if it has flown far. Loops round the moon fade sooner still: about the last 16 show of a circle, and fewer of a long oval. The path has no gaps, and follows the flight to within a pixel even at the greatest zoom. The card gives the replay's month, counted from release, and the bearing and class at that moment. The replay's color and marked turns are that moment's too.

- Replay flies it from its release at the chosen pace, even while the sky is paused. It stops at the loss, or where the speck left the sky. If it catches up with a flying speck, it follows that. It goes no faster than the sky does, so it only gains while the sky is paused.
- The slider has a stop for each whole month, and one for the end. At a month it pauses the replay, and at the end it follows the speck. Dust that was set down inside a body has only its end.
- The replay has its own pause. The pace that's beside it is the sky's too, but choosing it there leaves a paused sky paused.
- A long flight is retraced a part in each frame, and the card says so meanwhile.
- A replay is placed by the moon as that's drawn now. So with the stars held still, it circles the planet only while the sky is running.

## Close to the moon
A drawn path passes the moon on the side that its speck did, and touches it only where the speck hit it. A speck's dot is always on its path. That goes by the moon's true size, in every view, zoom and pace.

- **The sky's own trails have gaps** where dust turns too quickly to be drawn truly, and only its dot shows there. Close up, that's within about 0.02 of the light moon's center, 0.03 of the middling one's and 0.07 of the heavy one's. So dust in a tight orbit has no trail, and that of dust which hits the moon stops short. From afar the gaps can be wider, and there are some just above the planet too. Pick a speck to see its whole loop.
- **From afar the moon is drawn larger than it is,** and hides a path that only came close.
- **With the stars held still,** a path shows where its speck was among the stars. The moon has moved since, and may now be in front of that place.

## The window
In every window from 320 by 180 up, the sky's shorter side is at least 60% of the window's, and nothing has to be scrolled sideways. The panel is beside the sky where that leaves enough. Otherwise, and in any upright window, it's below. If such a window is wide and under 480 pixels high, the whole page scrolls. Scroll by the panel or the card, since a drag or the wheel on the sky sprinkles or zooms.

## Leaving the page
Nothing is saved. Once a person has released any dust in the present sky, the browser asks before the page is reloaded, closed or left, even if that dust has since been lost or has left the sky. Someone who stays finds the sky intact. It doesn't ask about a sky that has only the club's dust, whatever has been picked or replayed in it. The question is in the browser's own words, and a phone's browser may not ask at all.

## What's proved
The sky moves on in *ticks*, 96 to a month. As a speck flies, its monthly bearings, its crossings, its departures from the moon's neighborhood and its loss go into its *record*.

- **Every speck has exactly one class, and the counts add up to all released.** Each count that the legend is given is the number of specks in that class. A release adds one speck, and flying never adds or removes one. (census.stet, report.stet, sky.stet)
- **A speck's class is the first row of the table that fits its record.** For all six classes, a speck that has the evidence gets the label, and no other does. Its turns and its rest follow the rules above. Only a speck that started at a standstill, and hasn't passed the moon, has a starting turn. Which starts are at a standstill is only tested. (swing.stet, history.stet)
- **A horseshoe has been seen to turn on each side of the moon** since it last passed it, and neither turn is a starting turn. A tadpole has turned twice on one side, counting any starting turn, or has kept still in a harbor for 36 months. A speck that has just passed the moon, or has ever been lost, is neither. (swing.stet, history.stet)
- **Nothing is dropped from a speck's record, or put in another's.** A speck in the sky has a bearing for its release and for each whole month that it flew, and is on record as lost just if it has stopped flying. The sky holds the latest 4,096, and an older one's record never changes. (census.stet, sky.stet)
- **The starting point on record is where the speck was released,** and never changes. (sky.stet)
- **Every speck is on exactly one sheet, for good.** It's on the gentle one just if it had no push. Each sheet lists all of its own specks once, and no others. (census.stet, sky.stet)
- **A sky remembers that it has had a person's dust,** whatever happens later. The club's dust doesn't count. That the browser then asks before leaving is only tested. (sky.stet, survey.stet)
- **Changing the view or the sheet never changes a path,** a class or a count. The view has no say in what a tick does. It decides where a person's new dust lands, but that leaves earlier dust as it was, unless it pushes the oldest out of a full sky. How many ticks a frame gets is only tested. (world.stet)
- **A replay is the very flight that the picked speck flew.** At each tick, it has exactly the place and the class that the speck had then, even if the speck has since left the sky. That the slider and the clock lead to the right tick is only tested. So is the path that's drawn. (sky.stet, replay.stet, world.stet)
- **Picking and replaying release nothing, and change no path, class or count.** (world.stet)
- **A cloud's counts add up to 48.** A cloud is 48 specks that were released together, and no speck is in two. A card counts 48 specks, each under the class that the legend gives it, including any that have left the sky. Finding the picked speck's cloud, so that those are the right 48, is only tested. (sky.stet, dossier.stet)
- **A card has its speck's class,** and gives a push just if the speck is on the Flicked sheet. It has the speck as lost just if its record does, and as still flying just if it's in the sky and flying. What it hit, and the card's other figures, are only tested. (dossier.stet)

These rules share four gaps:
- **The flight.** That dust moves as gravity would move it, and that its record is true to its flight, are only tested.
- **The controls.** What a gesture or a key does is only tested. That includes where its dust lands, whether that has a push, makes a cloud or counts as a person's, and whether a tap sprinkles or asks.
- **The screen.** No proof covers what's drawn or how it's worded, such as a tile's place and color, a path, or the text of the legend and the card.
- **Panics and hangs.** No proof rules out a panic, and those about flights assume that a tick finishes.

## What's only tested
- That what's reported matches the flight. Gentle and flicked dust round each moon is checked month by month, for its class and its turns, against a slow reading of its whole path. Each moon has examples of real tadpoles, horseshoes and resting dust. The slow reading uses the same equations and steps to move the dust.
- The limits of a standstill, from each side, and that a starting turn shows in the legend, on the card, on the tile and among the marks.
- That dust is lost just when it touches a body or the edge of the sky. Some is aimed a hair from each.
- That a speck is borrowed just when it has really flown a loop. Gentle and flicked dust round each moon is checked against a slow reading of its whole path, and other specks are aimed a hair from making a loop or missing it.
- That watching for loops changes no path. Five flights are pinned to the last bit.
- That the same time gives the same number of ticks whatever the view and the frame rate, that dust flies the same with other dust beside it, and that the page moves dust in no other way when the view changes.
- That gentle dust within twice a body's radius keeps its average distance to 0.5% for 1,000 months, round the planet and each moon. Low orbits that were flicked are held to the same rate for a month.
- The motion itself: Jacobi's constant holds, the Lagrange points balance, and a small tadpole sways in the time that theory gives.
- That the sky outlasts a hidden tab, a tiny window and a lost GPU, in any order, and that the keyboard can drop, flick and zoom as a pointer can.
- That each sheet draws one tile for each of its specks, also after they've left the sky, that the glow comes from the gentle sheet, and that the switch works by keyboard and fits on a phone.
- Which speck a tap picks, in each view and zoom, and that a picked tile has the class that it's painted in. That a pick ends, and lasts, just when it should, also while the GPU is away.
- A replay's pace, pause, slider, marks, color and path, that it works by keyboard and fits on a phone, and that a flight of 3,000 months is retraced over many frames.
- That a person's dust shows over the other sheet for just its first month.
- That the sky is big enough in 143 sizes of window, and that the controls, a card and the dialogs can be scrolled to in the tightest.
- That the browser asks before a reload just when it should. A test's tab always agrees to leave, so staying, closing the tab and going to another address were only tried by hand, in Chromium.
- That dots, trails and replays are drawn where their specks flew, and that trails have gaps only close to a body. Dust near each moon and the planet is checked against a fine path, and loops round the middling moon are looked for on the page at the greatest zoom.
- That a lost speck's dot, and its replay's path, go to where it was lost, and that its trail then goes.
- The picture and the page's text. Tests open it on a software GPU, and look for the bodies, dust, paths, tiles and labels. The stars, the glows and the flare of a lost speck have only been looked at. It hasn't been run on a real GPU.

## Other things you might notice
- The ring round the moon's orbit is drawn widened, until you turn that off.
- Dust starts on a circular orbit round the planet, or round the moon if it lands close to it.
- The hardest flick adds 16% of the moon's speed.
- The latest 4,096 specks are watched, whoever released them. An older one leaves the sky, and keeps its tile, its place in the counts and its last class, even if that's Undecided. The club's sprinkling pushes a speck out after about 128 months.
- The club rushes through a new sky's first 44 months, unless the pace is Slow, and stops sprinkling at 50,000 specks. The first view turns by itself unless you've chosen one. If your device asks for less motion, the page opens at Slow with the moon held still.
- The legend follows only a speck that's in the sky, and is flying or was lost lately. So a class can have a count, and no speck to follow.
- A replay that ends far out, or behind the planet or the moon, can't be seen there, though its path and its card can.
- Below ten frames a second, time slows down. Dust in a tight orbit round the moon takes some 40 times the usual work, and some even while the sky is paused, so thousands of such specks can bring that on.
- If the browser loses its GPU, the drawn trails start again, and the dust and the atlas are kept. Dust that's sprinkled meanwhile lands when it's back.

## The code
It's in site/src. The rules are orbit, swing, history, census, sky and replay, which run on the CPU. world adds the clock and the view. scene draws a frame, and is the place to start on the shaders. app is the page, and pointer and sight take its input on the sky. For asking, aim finds the speck, dossier has the facts on its card, playhead says which moment to show, and trail draws that.

The page uses Stet's look, icons, dialog, shortcuts and gestures, the router's question before leaving, and the rules of extra/zoomable. It leaves out zoomable's view, because a drag here sprinkles and the canvas redraws itself at each zoom. It leaves data_table, because the legend is six buttons in a fixed order, and tabs, because the buttons for the view and the sheets adjust one picture and don't swap panels. The card isn't a dialog or a sheet, because those are modal and the sky has to stay in use, and its slider is the browser's own, because range_slider has two thumbs. The sight's keys aren't among the shortcuts, because they work only while the sky has the focus.
