# Reviews
The bugs that these two reviews found are fixed, and the owner has settled their questions. README.md has the rules as they stand.

## 2027-01-08, of commit ab4d5a2
**Tried,** on the page in Chromium with a software GPU: the club's sky to its limit of 50,000 specks, then picking, replaying, a lost GPU and a new sky; 86 clouds at once; dust dropped on the planet while paused; replays close up and zoomed in; keys inside each kind of control; two fingers, a canceled touch and a phone's screen; and 150 random steps. Off the page, I flew the club's dust for 300 months and 900 starts at a standstill for 128, with each moon. The counts added up wherever I read them, and nothing panicked. I found one bug, which is in the picture.

### Bug: dust that loops close to the moon is drawn going through it, or on the wrong side
**Input.** Open the page in a window of 1280 by 720, and let the club sprinkle for 50 months. Choose Pause, Ask and the atlas, and tap the canvas at (552, 227). That picks speck 854, which starts at 327° and distance 0.893. Set the slider to month 1, and choose Close up. The empty Flicked sheet makes a clear background, and zooming in on the moon makes it plainer.

**The right answer** is a path that goes round the moon and never touches it. The flight crosses the line from the planet through the moon at 0.943, 1.003 and 0.968, so the second crossing is beyond the moon, whose radius is 0.0025. That's why the card says Borrowed. README.md says that a replay is the very flight, and that dust which even skims the moon has hit it. SPEC.md names these loops as one of the three things to see.

**The program** draws a loop that doesn't go round the moon. The path runs into the moon's planet-facing side and out again, at sharp angles, beside a card that says "Borrowed" and "Still flying". Speck 870, at (481, 181), does the same.

- **It's common.** Working the drawn paths out off the page, at month 48, 75 of the club's 144 Borrowed specks have one that enters the moon where the speck didn't. It's 65 of 142 with the light moon, and 135 of 294 with the heavy one. The owner's own example of a loop, at 8° and distance 1.08, passes between the bodies at 0.997, and its path comes out at 1.002.
- **A plain circle shows it too.** In an empty sky in the same window, go Close up, zoom all the way in on the moon, and tap 140 pixels to the right of its center. Run at Slow for half a second, pause, and pick the speck that started there. It keeps to a circle of radius 0.0045, well clear of the moon, and its path is a row of boxes that dive into the moon. The sky's own trails cut through the moon too, with nothing picked.

The classes and the counts aren't affected.

### For the owner to decide
I tried these cases, which README.md names or its rules allow. None is a bug.
- **With the heavy moon, a starting turn often calls doomed dust a Tadpole.** A speck that's set down at 33.5° and distance 1 is a Tadpole at months 3 and 4, and Lost at month 5. Of 180 set down a degree apart within 90° of the moon, 112 became Tadpoles by a starting turn, and 46 of those were lost by month 128. None was with the other two moons. Should the heavy moon's dust wait for two observed turns?
- **A starting turn never makes a Horseshoe,** though its ticket says that it counts like any other. So a speck at 20.5° waits until month 37. README.md's open question about this still needs an answer.
- **Dust that's pushed out of the sky early stays Undecided for good.** I tapped at 40°, ran for 6 months, and tapped the planet 86 times. The first cloud's card then said "48 Undecided", though nearly all the dust that replaced it was already lost. The owner has chosen this limit before.

## 2027-01-08, a second review, of commit 697ca07
**Tried,** where the first review didn't look. The code hasn't changed since, so its bug is still there.
- **The flight, against a separate program** with its own equations, far shorter steps and README.md's rules. It flew the club's first 900 starts with each moon. All 2,700 classes agreed at month 3. At month 128, the counts of Tadpoles and of Horseshoes agreed to within one. But 333 classes differed, nearly all among Borrowed, Passer-by and Lost, where paths are chaotic: halving that program's own steps changed 146.
- **The built site, in Chromium with a software GPU:** dense, huge and tiny screens; slow, hard and diagonal flicks; the other mouse buttons; Caps Lock, a held key and keys in a dialog; 41 new skies running; staying, leaving and coming back; and no WebGPU. I also moved the slider in a random order through three flights of 80 months, and each month read as it had when it was flown.

Nothing panicked. I found one small bug.

### Bug: dust in a steady, low orbit sinks, and is said to have hit the moon or the planet
**Input.** In a window of 944 by 600, choose Pause and Still moon, turn the club off, and start a new sky with the middling moon. Go Close up, zoom all the way in on the moon's center, and tap the canvas at (372, 300). Choose the atlas and Ask, and tap (366, 300). That picks speck 39, which circles about 0.00258 from the moon's center. The moon's radius is 0.0025. Run at Fast for a minute.

**The right answer** is "Still flying". The help says that dust feels only the two bodies' pulls, and those don't shrink such an orbit. In the separate program, orbits of 0.00252, 0.0026, 0.0028 and 0.003 all kept their size to within 0.000001 for 1,200 months.

**The program** says "Hit the moon after 164 months". Off the page, it loses the first three of those orbits at months 39, 200 and 615, and shrinks one of 0.0045 to 0.0041 in 1,000 months.

**By the planet it changes classes and counts too.** In another new sky, with Still moon, zoom all the way in on the planet's center and tap (486, 300). The legend has 42 Passers-by at month 3, and 39 at month 300, and 35 at month 1,000. The rest have become Lost. Off the page, a circular orbit at 0.171 is lost at month 378, where the separate program keeps it from 0.1709 to 0.1712 for 3,000 months.

It takes a very low orbit, or a long run with the club off, since the club pushes dust out after about 128 months.

### For the owner to decide
- **Dust that circles the moon for years can be a Passer-by.** In a new, empty sky in the same window, with Still moon, Tab to the sky. From the middle, press Left 7 times, Up 23, Shift+Left 4 and Shift+Up 14, and then Enter. At month 100, speck 31's path is a ring of loops round the moon, each passing between the two bodies. Its card says Passer-by, which the legend explains as "gone past the moon without a loop". Off the page, a speck at 18° and distance 1, pushed outward by 16%, stayed within 0.41 of the moon for 300 months as a Passer-by. That follows README.md, since the loops leave the neighborhood, whose size the owner has kept before. But SPEC.md asks for just such company. Should wide loops count as Borrowed, or should the legend say "without a close loop"?
- **A small window that's wider than it's tall has little or no sky.** The panel always takes 344 pixels. At 500 by 450 the sky is 156 pixels wide. At 320 by 180, which is a window of 1280 by 720 zoomed to 400%, there's none, and scrolling doesn't reach it. Should the sky go above the panel there, as on an upright phone?
