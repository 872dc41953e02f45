# Companions of the Moon

This is a web page for an astronomy club that wants to see where dust can keep a moon company. You sprinkle specks of dust round a planet and its moon, and watch gravity move them. Against the stars their paths are a tangle. But if the view turns once a month, so that the moon stands still, the same paths unwind into a few shapes:

- A **tadpole** sways to and fro round a **harbor**. The two harbors are the places on the moon's orbit where dust can rest, 60° ahead of the moon and 60° behind it. The page labels them L4 and L5.
- A **horseshoe** creeps up on the moon, turns back, and goes right round the orbit to turn back on the moon's other side.
- **Borrowed** dust leaves the planet for a while, and loops round the moon.

The page gives each speck a class by what it's seen to do, and counts the classes in a **legend**. It also paints each speck's starting point in the color of its class, which makes an **atlas** of the safe places. So that there's always something to see, the page sprinkles dust by itself too, and it calls that **the club's** dust.

    stet run      # serves it at http://127.0.0.1:8080, for a browser that has WebGPU
    stet prove    # proves the claims
    stet test     # runs the tests, some of them in Chromium

## A first sitting
Open the page in a window whose inside is 944 by 600, which makes the sky 600 pixels square. Points are given from the sky's top left corner. In another window, or with a tap that's a few pixels off, you'll see the same shapes with slightly different figures.

1. **Clear the sky.** Press the pause button, untick *Let the club sprinkle too*, and press *Still moon*. Then press *New sky*, and choose *A middling moon*. In a few seconds the moon comes to rest above the planet. The legend says "0 specks released".
2. **Drop three clouds.** Tap L4, at (135, 205). Tap just below L3, at (300, 502). Then tap the planet, at (300, 300). The legend says "144 specks released", and all 144 are Undecided.
3. **Let them fly.** Press *Fast*, and pause when the panel says "Month 60", which takes 20 seconds. The legend now has 50 Tadpoles, 43 Horseshoes, 0 Borrowed, 1 Passer-by, 48 Lost and 2 Undecided.
4. **Follow a speck.** Choose *Horseshoes* in the legend. One path lights up, and the legend says "Speck 90 turned back 22° ahead of the moon, and also 25° behind it."
5. **Ask about one.** Press *Atlas of harbors*. The first cloud has painted its starting place amber, for tadpoles, and the second has painted its own teal, for horseshoes. Press *Ask*, and tap (300, 502) again. A card opens:

   | Speck 83 | |
   |-|-|
   | Released | In month 0, by a member |
   | Start | 180°, distance 1.015, no push |
   | Class | Horseshoe that turned back 22° ahead of the moon, and also 24° behind it |
   | Fate | Still flying after 60 months |
   | Its cloud | 2 Tadpoles, 43 Horseshoes, 1 Passer-by, 2 Undecided |

6. **Go back in its flight.** Move the card's slider to month 15. The card says "Month 15 of its flight: 92°, Undecided", since the speck hadn't yet turned on both sides. Press *Replay* to watch it fly from the start.

## The rules
A rule that's marked **Always** must always hold, and a change has to keep it. The rest say what the page does today. The owner's brief is SPEC.md, and there's no open question about it.

A *month* is one orbit of the moon. Distances are measured with the moon at 1 from the planet. A speck's *bearing* is how far it is ahead of the moon, as seen from the planet, so 350° is 10° behind.

### Sprinkling
The page opens on *Sprinkle*. A tap drops a cloud, a stroke leaves a line of dust, and a flick drops a cloud with a push. With a keyboard, Tab to the sky for a *sight* that drops, flicks, asks and zooms. The D key drops a cloud somewhere on the moon's orbit, and `?` lists the other keys.

- Dust starts on a circular orbit round the planet, or round the moon if it lands close to it. The hardest flick adds 16% of the moon's speed.
- A tap, a flick, Enter and the D key each make a *cloud*. The club's dust and a stroke's belong to none.
- **Always:** a cloud is 48 specks that were released together, and no speck is in two.
- The club sprinkles unless you tell it not to, and stops when the sky has had 50,000 specks.
- A new sky starts empty, with a light moon, a middling one, or one as heavy as our own. Your settings last into it.

### The sky and its clock
The sky moves on in *ticks*, 96 to a month. As a speck flies, its bearings, its crossings of the line from the planet through the moon, its departures from the moon's neighborhood and its loss go into its *record*.

- **Always:** the sky holds the latest 4,096 specks, whoever released them. An older one *leaves the sky*, and its record never changes again. So it keeps its place in the counts and its last class, even if that's Undecided.
- A speck that has left the sky keeps its tile. The club's sprinkling pushes a speck out after about 128 months.
- **Always:** nothing is dropped from a speck's record, or put in another's. A speck in the sky has a bearing, in whole degrees, for its release and for each whole month that it flew. It's on record as lost just if it has stopped flying.
- Gentle dust within twice a body's radius keeps its average distance to 0.5% for 1,000 months.
- The club rushes through a new sky's first 44 months, unless the pace is Slow.
- Below ten frames a second, time slows down. Dust in a tight orbit round the moon takes some 40 times the usual work, and some even while the sky is paused, so thousands of such specks can bring that on.

### The classes
**Always:** every speck has exactly one class, which is the first row of this table that fits its record. So its class can change as it flies.

| Class | What was seen |
|-|-|
| Horseshoe | Its last two turns were within 90° of the moon, one ahead and one behind. |
| Tadpole | Its last two turns were on the same side of the moon, and it hasn't left that side since the first of them. Or it's resting in a harbor. |
| Borrowed | At some time it made a whole loop round the moon, passing between the two bodies. |
| Lost | It hit a body, even by skimming the surface, or got five times as far from the planet as the moon is. |
| Passer-by | It has passed the moon. That means crossing the line from the planet out through the moon, at any distance. |
| Undecided | It has done none of those yet. |

- **Always:** a horseshoe has been seen to turn around on each side of the moon, so neither of its turns is a starting turn.
- **Always:** turns and rests stop counting when a speck passes the moon or is lost. So one that has just passed it, or has ever been lost, is neither a horseshoe nor a tadpole.

**Turns.** A *turn* is at least 2° one way and then 2° back, and is placed at the first monthly look that found it farthest. A tadpole's turns needn't lie on each side of its harbor, since with the heavy moon, dust that keeps to one can have last turns such as 295° and 284°.

**Starting turns.** A speck starts at a *standstill* if it's released with no push, from 0.995 to 1.005 from the planet, and at a bearing under 90, or of 270 or more. That goes for the club's dust too, and for all three moons. Only such a speck may have a *starting turn*, which it needn't come 2° to, and only until it passes the moon.

At the first look at which its bearings span 2° or more, take the end of that span that it has moved away from. That end is a turn, placed at the first look that found it there, if the speck left it toward the harbor on its side. That means falling from 60 or more, or rising from under 60, and behind the moon the same with 300. If it left the other way, it was released in mid-swing, and has no starting turn. Toward a tadpole a starting turn counts like any other, and later turns take its place.

**Rests.** A speck is *resting* when its last 37 bearings, which span 36 months, are all from 55 to 64, or all from 295 to 304. The bearing at release counts as one, and one bearing outside the range ends the rest.

**Loops.** A speck has made a *whole loop* when its flight crosses the line from the planet through the moon three times running, on alternate sides of the moon, without leaving the moon's neighborhood. The loop counts however close or quick it is, for flicked dust too, and even if the speck hits the moon an instant after the third crossing. Two crossings aren't a loop, and being set down on the line isn't one of the three.

The *neighborhood* reaches 2.5 Hill radii from the moon's center. That's 0.092 for the light moon, 0.138 for the middling one and 0.399 for the heavy one. Wider loops make a Passer-by, however long they go on, so the legend calls a loop that counts a *close* one.

### The legend
- **Always:** each count is the number of specks in that class, on both sheets of the atlas together, and the counts add up to all released. A release adds one speck, and flying never adds or removes one.
- Choosing a class follows one speck of it, and marks where that turned back. Of a speck that's a tadpole only by resting, the legend says which harbor it rests in, and no turn is marked.
- The legend chooses only a speck that's in the sky, and is flying or was lost within the last month. So a class can have a count, and no speck to follow. It keeps following a lost speck until three months after the loss.

### The atlas
Each speck paints its starting point as a *tile*, on one of two *sheets*.

| Sheet | Whose starting points it has |
|-|-|
| Set down gently | It has the club's dust, a tap's, a stroke's (even one that ends in a flick), and a keyboard's cloud with no push. |
| Flicked | It has dust that was given any push at all. Keyboard pushes that cancel out are no push. |

- **Always:** every speck is on exactly one sheet, for good, which is the gentle one just if it had no push. Each sheet lists all of its own specks once, and no others.
- **Always:** the starting point on record is where the speck was released, and never changes.
- The page opens on the gentle sheet, and the switch is there while the atlas is shown. The caption says which dust a sheet shows, and says so if the Flicked one is empty.
- The glow under the dust comes from the gentle sheet, whichever was last shown.
- A person's dust flies over its own sheet, and over the other only for its first month, so that they can see it land. A speck that's picked, or that the legend follows, shows over both.

### Asking
With *Ask*, a tap, or Enter or Space at the sight, *picks* a speck. Those, strokes and flicks then release nothing, and zooming and the D key work as before.

- **Always:** picking and replaying release nothing, and change no path, class or count.
- On the atlas, a tap picks the speck whose tile is drawn there, even under the planet or the moon. Failing that, it picks the shown sheet's nearest starting point within 16 pixels. Among the dust, it picks the nearest flying speck within 16 pixels.
- Distances are those of the picture that was on the screen at the tap. The earlier speck wins a tie, even between two tiles at the very same point, of which the later is on top.
- Picking holds the moon still, and ends the legend's following.
- A pick ends with Escape, Close, choosing a class, a new sky or a tap that finds nothing. It outlasts a lost GPU and any change of view, sheet or switch.

### The card
The picked speck's card keeps up with it. It gives its number, the month of its release and who released it; its starting bearing, distance and push; its class, with its turns or rest; and its whole months of flight and its fate.

- **Always:** a card has its speck's class, and gives a push just if the speck is on the Flicked sheet. It has the speck as lost just if its record does, even after it has left the sky, and as still flying just if it's in the sky and flying.
- **Always:** the card of a cloud's speck counts 48 specks, each under the class that the legend gives it, including any that have left the sky.

### The replay
Picking marks the speck's starting point, dims other dust, and shows the end of its flight. The card gives the replay's month, counted from release, and the bearing and class at that moment. The replay's color and marked turns are that moment's too.

- **Always:** a replay is the very flight that the picked speck flew. At each tick it has exactly the place and the class that the speck had then, however long ago that was lost or left the sky.
- *Replay* flies it from its release at the chosen pace, even while the sky is paused. It stops at the loss, or where the speck left the sky. If it catches up with a flying speck, it follows that. It goes no faster than the sky does, so it only gains while the sky is paused.
- The slider has a stop for each whole month, and one for the end. At a month it pauses the replay, and at the end it follows the speck. Dust that was set down inside a body has only its end.
- The replay has its own pause. The pace that's beside it is the sky's too, but choosing it there leaves a paused sky paused.
- A long flight is retraced a part in each frame, and the card says so meanwhile.
- Its path has no gaps, and follows the flight to within a pixel even at the greatest zoom. It fades over 60 months, or sooner if the speck has flown far. Loops round the moon fade sooner still: about the last 16 show of a circle, and fewer of a long oval.
- A replay is placed by the moon as that's drawn now. So with the stars held still, it circles the planet only while the sky is running.
- One that ends far out, or behind the planet or the moon, can't be seen there, though its path and its card can.

### The view
You can hold the stars still, hold the moon still or go close up, and watch the dust or the atlas. Scroll or pinch to zoom.

- **Always:** changing the view or the sheet never changes a path, a class or a count. The view decides where a person's new dust lands, but that leaves earlier dust as it was, unless it pushes the oldest out of a full sky.
- The page opens with the stars held still, and turns by itself after the club's rush, unless you've chosen a view. If your device asks for less motion, it opens at Slow with the moon held still.
- The ring round the moon's orbit is drawn widened, until you turn that off.
- A drawn path passes the moon on the side that its speck did, and touches it only where the speck hit it. A speck's dot is on its path. That goes by the moon's true size, in every view, zoom and pace. From afar the moon is drawn larger than it is, and hides a path that only came close.
- With the stars held still, a path shows where its speck was among the stars. The moon has moved since, and may now be in front of that place.
- The sky's own trails have gaps where dust turns too quickly to be drawn truly, and only its dot shows there. Close up, that's within about 0.02 of the light moon's center, 0.03 of the middling one's and 0.07 of the heavy one's. So dust in a tight orbit has no trail, and that of dust which hits the moon stops short. From afar the gaps can be wider, and there are some just above the planet too. Pick a speck to see its whole loop.

### The window and the browser
- In every window from 320 by 180 up, the sky's shorter side is at least 60% of the window's, and nothing has to be scrolled sideways. The panel is beside the sky where that leaves enough. Otherwise, and in any upright window, it's below. If such a window is wide and under 480 pixels high, the whole page scrolls. Scroll by the panel or the card, since a drag or the wheel on the sky sprinkles or zooms.
- If the browser loses its GPU, the drawn trails start again, and the dust and the atlas are kept. Dust that's sprinkled meanwhile lands when it's back.
- **Always:** a sky remembers that it has had a person's dust, even if that has since been lost or has left the sky. The club's dust doesn't count, whatever has been picked or replayed.
- Nothing is saved, so the browser asks before such a sky is reloaded, closed or left, and it asks about no other. Someone who stays finds the sky intact. The question is in the browser's own words, and a phone's browser may not ask at all.

## What's proved
Every rule that's marked **Always** is proved for all inputs, and so is the way that turns, starting turns, rests and loops follow from a speck's record. Every other rule is at most tested. The proofs share four gaps:

- **They start from the record.** That dust moves as gravity would move it, and that its record is true to its flight, are only tested.
- **They leave out the controls.** What a gesture or a key does is only tested. That includes where its dust lands, whether that has a push, makes a cloud or counts as a person's, and whether a tap sprinkles or asks.
- **They leave out the screen.** No proof covers what's drawn or how it's worded, such as a tile's place and color, a path, or the text of the legend and the card.
- **They don't rule out a panic,** and those about flights assume that a tick finishes.

They also stop short of these jobs:

| Subject | Its claims are in | This is only tested |
|-|-|-|
| Sprinkling, the sky and the atlas | sky, flight, census | How many ticks a frame gets |
| The classes and the legend | swing, history, census, report | Which starts are at a standstill |
| The card | dossier | Finding the picked speck's cloud, so that the 48 are the right ones; what a lost speck hit; and the card's other figures |
| Asking, the replay and the view | replay, sky, world | That the slider and the clock lead to the right tick |
| The browser | sky, survey | That it asks before leaving |

## What's only tested
- **Sprinkling.** The keyboard drops, flicks and zooms as a pointer can, and neither can push harder than the limit.
- **The motion.** Jacobi's constant holds, the points L1 to L5 balance, and a small tadpole sways in the time that theory gives. Low orbits stay up, round the planet and each moon, and flicked ones are held to the same rate for a month. Five flights are pinned to the last bit, so that watching for loops can change no path, and the club's counts at month 50 are pinned for each moon.
- **The clock.** The same time gives the same number of ticks whatever the view and the frame rate. Dust flies the same with other dust beside it, and the page moves it in no other way when the view changes.
- **The classes.** Gentle and flicked dust round each moon is checked month by month, for its class, its turns and its loops, against a slow reading of its whole path. That reading uses the same equations and steps to move the dust. Each moon has examples of real tadpoles, horseshoes and resting dust. Other specks are aimed a hair from making a loop, from touching a body or the edge of the sky, and from each limit of a standstill.
- **The legend.** Both of its limits on a lost speck are checked to the tick. A starting turn shows there, and on the card, on the tile and among the marks.
- **The atlas.** Each sheet draws one tile for each of its specks, also after they've left the sky. The tests also cover the glow, the dust that shows over each sheet, and the switch, by keyboard and on a phone.
- **Asking.** A tap picks the right speck in each view and zoom, and a picked tile has the class that it's painted in. A pick ends, and lasts, just when it should, also while the GPU is away.
- **The replay.** Its pace, pause, slider, marks, color and path are checked, and it works by keyboard and fits on a phone. A flight of 3,000 months is retraced over many frames.
- **Drawn paths.** Dots, trails and replays near each moon and the planet are checked against a fine path, and trails have gaps only close to a body. Loops round the middling moon are looked for on the page at the greatest zoom. A lost speck's dot, and its replay's path, go to where it was lost, and its trail then goes.
- **The picture and the page's text.** Tests open the page on a software GPU, follow the first sitting above, and look for the bodies, dust, paths, tiles and labels.
- **The window and the browser.** The sky is big enough in 143 sizes of window, and the controls, a card and the dialogs can be scrolled to in the tightest. The sky outlasts a hidden tab, a tiny window and a lost GPU, in any order. The browser asks before a reload just when it should.

A few things are neither proved nor tested. The stars, the look of the glows and the flare of a lost speck have only been looked at. A test's tab always agrees to leave, so staying, closing the tab and going to another address were only tried by hand, in Chromium. The page hasn't been run on a real GPU.

## The code
It's in site/src, and each .stet file begins by saying what it's for.

| Part | Where to look |
|-|-|
| One speck | orbit moves it, and flight says what's seen as it flies. swing finds its turns and rests, and history gives its class. |
| All the dust | census has the records and the counts, and sky has the specks and their clouds. survey is the club, replay flies one speck again, and world adds the clock and the view. |
| The page | app runs each frame. Its parts are controls, legend, card, new_sky and help, and settings has what a person chose. |
| Input | pointer and sight take it on the sky. hand turns a gesture into dust, aim finds the speck that's asked about, and playhead says which moment of it to show. |
| Words | report and story feed the legend, and dossier feeds the card. labels has the words on the sky, and guide names and colors the classes. |
| The picture | scene draws a frame, and is the place to start on the shaders. viewpoint and lens place things, and atlas, bodies, stars and blur draw the rest. |
| Drawn paths | strands draws a path from a recording, which is paths for the sky and trail for a replay, and curve fills in between its samples. dots places the sky's specks, and dust gives them tails. shortlist chooses the few that get long paths, and tracers fades those in and out. |
| The tests' helpers | staging sets dust down and flies it. driving works the page, and observing reads it. readings has the slow readings of the rules, orbit.tests has the fine path, and strands.tests reads a drawn path back. |

The spec functions and the slow readings spell out their own numbers on purpose. Keep them apart from the code that they check, however alike they look.

The page uses Stet's look, icons, dialog, shortcuts and gestures, the router's question before leaving, and the rules of extra/zoomable. It leaves out zoomable's view, because a drag here sprinkles and the canvas redraws itself at each zoom. It leaves data_table, because the legend is six buttons in a fixed order, and tabs, because the buttons for the view and the sheets adjust one picture and don't swap panels. The card isn't a dialog or a sheet, because those are modal and the sky has to stay in use, and its slider is the browser's own, because range_slider has two thumbs. The sight's keys aren't among the shortcuts, because they work only while the sky has the focus.
