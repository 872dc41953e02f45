# Reviews

## 2027-01-08, of commit ab4d5a2
**Tried,** on the page in Chromium with a software GPU: the club's sky to its limit of 50,000 specks, then picking, replaying, a lost GPU and a new sky; 86 clouds at once; dust dropped on the planet while paused; replays close up and zoomed in; keys inside each kind of control; two fingers, a canceled touch and a phone's screen; and 150 random steps. Off the page, I flew the club's dust for 300 months and 900 starts at a standstill for 128, with each moon. The counts added up wherever I read them, and nothing panicked. I found one bug, which is in the picture.

### Bug: dust that loops close to the moon is drawn going through it, or on the wrong side
**Input.** Open the page in a window of 1280 by 720, and let the club sprinkle for 50 months. Choose Pause, Ask and the atlas, and tap the canvas at (552, 227). That picks speck 854, which starts at 327° and distance 0.893. Set the slider to month 1, and choose Close up. The empty Flicked sheet makes a clear background, and zooming in on the moon makes it plainer.

**The right answer** is a path that goes round the moon and never touches it. The flight crosses the line from the planet through the moon at 0.943, 1.003 and 0.968, so the second crossing is beyond the moon, whose radius is 0.0025. That's why the card says Borrowed. README.md says that a replay is the very flight, and that dust which even skims the moon has hit it. SPEC.md names these loops as one of the three things to see.

**The program** draws a loop that doesn't go round the moon. The path runs into the moon's planet-facing side and out again, at sharp angles, beside a card that says "Borrowed" and "Still flying". Speck 870, at (481, 181), does the same.

- **It's common.** Working the drawn paths out off the page, at month 48, 75 of the club's 144 Borrowed specks have one that enters the moon where the speck didn't. It's 65 of 142 with the light moon, and 135 of 294 with the heavy one. The owner's own example of a loop, at 8° and distance 1.08, passes between the bodies at 0.997, and its path comes out at 1.002.
- **A plain circle shows it too.** In an empty sky in the same window, go Close up, zoom all the way in on the moon, and tap 140 pixels to the right of its center. Run at Slow for half a second, pause, and pick the speck that started there. It keeps to a circle of radius 0.0045, well clear of the moon, and its path is a row of boxes that dive into the moon. The sky's own trails cut through the moon too, with nothing picked.

The classes and the counts aren't affected.

### For the owner to decide
I tried these cases, which README.md names or its rules allow. None is a bug.
- **With the heavy moon, a starting turn often calls doomed dust a Tadpole.** A speck that's set down at 33.5° and distance 1 is a Tadpole at months 3 and 4, and Lost at month 5. Of 180 set down a degree apart within 90° of the moon, 112 became Tadpoles by a starting turn, and 46 of those were lost by month 128. None was with the other two moons. Should the heavy moon's dust wait for two observed turns?
- **A starting turn never makes a Horseshoe,** though its ticket says that it counts like any other. So a speck at 20.5° waits until month 37. README.md's open question about this still needs an answer.
- **Dust that's pushed out of the sky early stays Undecided for good.** I tapped at 40°, ran for 6 months, and tapped the planet 86 times. The first cloud's card then said "48 Undecided", though nearly all the dust that replaced it was already lost. The owner has chosen this limit before.
