# Companions of the Moon

Sprinkle dust round a planet and its moon, and find where it can keep the moon company. Against the stars the paths are a tangle. Turn the view once a month, so that the moon stands still, and the same paths unwind into tadpoles, horseshoes and borrowed loops. Each speck is classed by what it's seen to do, and its starting point becomes a tile in an atlas of safe harbors.

    stet run      # serves it at http://127.0.0.1:8080, for a browser that has WebGPU
    stet prove    # proves the claims
    stet test     # runs the tests, some of them in Chromium

- **Tap** for a cloud, **stroke** for a line, or **flick** to give a cloud a push. Scroll or pinch to zoom.
- Hold the **stars** still, hold the **moon** still, or go **close up**. Watch the dust, or the atlas.
- Choose a class in the legend to follow one speck of it, and to see where it turned back.
- Start a **new sky** with a lighter moon, or with one as heavy as our own.
- The club sprinkles too, unless you tell it not to. Press `?` for the keys.

## The classes
A speck has the first of these that fits, so its class can change as it flies.

| Class | What was seen |
|-|-|
| Horseshoe | Its last two turns were within 90° of the moon, one ahead and one behind. |
| Tadpole | Its last two turns were on the same side of the moon, and it hasn't left that side. |
| Borrowed | At some time it made a whole loop round the moon, passing between the two bodies. |
| Lost | It hit a body, or got five times as far from the planet as the moon is. |
| Passer-by | It has gone past the moon. |
| Undecided | None of those, yet. |

A speck's bearing from the moon is read once a month, in whole degrees. A *turn* is at least 2° one way and then 2° back. Turns stop counting when a speck passes the moon or is lost.

A speck has made a *whole loop* when its flight crosses the line from the planet through the moon three times running, on alternate sides of the moon, without leaving the moon's neighborhood. The loop counts however close or quick it is, for flicked dust too, and even if the speck hits the moon an instant after the third crossing. Two crossings aren't a loop, and being set down on the line isn't one of the three.

The *neighborhood* reaches 2.5 Hill radii from the moon's center. With the moon at 1 from the planet, that's 0.092 for the light moon, 0.138 for the middling one and 0.399 for the heavy one.

## What's proved
- **Every speck has exactly one class, and the counts add up to all released.** Each count is the number of specks whose history gives that class, and the figures that the legend is handed are those counts. A release adds one speck, and time never adds or removes one. (census.stet, report.stet, sky.stet)
- **A horseshoe has been seen to turn on each side of the moon.** Both turns are among the bearings reported for that speck since it was last reported to pass the moon. A tadpole likewise has two on one side. A speck that has just passed the moon, or has ever been lost, is neither. (swing.stet, history.stet, census.stet)
- **A speck whose reported crossings make a whole loop is borrowed, unless it's now a horseshoe or a tadpole. No other speck is.** That holds after it's lost, too. Finding the crossings in its flight, and the times that it leaves the neighborhood, is only tested. (history.stet, census.stet)
- **Moving the view leaves the dust alone.** The step that changes the view leaves every speck's place, speed and history, and the sky's clock, just as they were. (world.stet)

## What's only tested
- That the bearings and passes which are reported match the flight, and that real tadpoles and horseshoes do earn their labels.
- That a speck is borrowed just when it has really flown a loop. Gentle and flicked dust round each moon is checked against a slow reading of its whole path, and other specks are aimed a hair from making a loop or missing it.
- That watching for loops changes no path. Five flights are pinned to the last bit.
- That dust flies the same paths whatever the view and the frame rate. The code that moves it is never given the view.
- The motion itself: Jacobi's constant holds, the Lagrange points balance, and a small tadpole sways in the time that theory gives.
- The picture and the page's text. Tests open it on a software GPU, and look for the bodies, dust, paths, tiles and labels. The stars, the glows and the flare of a lost speck have only been looked at. It hasn't been run on a real GPU.

## Other things you might notice
- The ring round the moon's orbit is drawn widened, until you turn that off. From afar the moon is drawn larger than it is.
- Dust starts on a circular orbit round the planet, or round the moon if it lands close to it. Flicked dust paints its starting point too, so it can leave odd tiles in a harbor.
- The latest 4,096 specks are watched. An older one leaves the sky, and keeps its tile, its place in the counts and its last class, even if that's undecided.
- The club rushes through a new sky's first 44 months, and stops sprinkling at 50,000 specks. The first view turns by itself unless you've chosen one.
- If the browser loses its GPU, the drawn trails start again, and the dust and the atlas are kept. A reload keeps nothing.

## The code
It's in site/src. The rules are orbit, swing, history, census and sky, which run on the CPU. world adds the clock and the view. scene draws a frame, and is the place to start on the shaders. app is the page.

The page uses Stet's look, icons, dialog, shortcuts and gestures, and the rules of extra/zoomable. It leaves out zoomable's view, because a drag here sprinkles and the canvas redraws itself at each zoom. It leaves data_table, because the legend is six buttons in a fixed order, and tabs, because the view's buttons adjust one picture and don't swap panels.
