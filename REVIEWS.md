# Reviews

Bugs 1 to 6 have been mended, and the owner's answers to the eight questions are among the limits in README.md.

## 2027-01-08, at 4141d9f

### What I tried

- **The rules' code,** through a caller that isn't committed, on 24,000 generated drawings (polygons, curves, loops, steps, roofs and small knots, at limits from 0 to 20 m), 1,500 surprises, and 2,100 dense scribbles and zigzags of up to 2 km. None panicked. On 4,000 of them a separate check of the energy, the chains, the limits, the list and the pace at crests found nothing wrong.
- **The built page in Chromium,** by mouse, finger and keyboard. On 200 links its list matched the rules' code, its rows matched its markers, and just the bends under 1.0 m were tucked away. I also tried 700 random steps, Undo in the middle of a line, lifting the pen outside the park, Back, reloads, damaged links, and a 390 px screen. I found nothing wrong there, or in the lines of small bends.

### Bugs

Places are in meters, across and then up.

**1. Shading in a narrow strip freezes the page for up to 30 s.**

- Input: on a fresh page, zigzag from side to side between 60 and 66 across, starting 8 up and going 0.4 higher at each of 100 turning points.
- Right answer: a coaster within 2 s, which is the pause that README.md says the owner accepted "on the worst knots".
- What it did: the page froze for 18 s when the pen lifted. One step of the limit then froze it for 19 s, and the switch for 18 s. With 250 points, 5 m wide and 0.2 apart, it froze for 30 s. Even 30 points take over 4 s, also for whoever opens the link: `#igJYAFAClABVAlgAWgKUAF8CWABkApQAaQJYAG4ClABzAlgAeAKUAH0CWACCApQAhwJYAIwClACRAlgAlgKUAJsCWACgApQApQJYAKoClACvAlgAtAKUALkCWAC-ApQAwwJYAMgClADNAlgA0gKUANcCWADcApQA4Q`. The same machine opens an ordinary drawing in about 0.1 s.

**2. The correction puts sharp corners into track that was drawn straight.**

- Input: `#lAJYAGQBwgBkAcIBkAQaAZAEGgDIAlgAyAJYAGQ`, an L with corners at (60, 10), (45, 10), (45, 40), (105, 40), (105, 20) and (60, 20), with a limit of 20 m.
- Right answer: a track with no sharp corner. SPEC.md has harsh bends rounded, README.md allows only a rare, mild kink, and every right angle that was drawn here does get rounded.
- What it did: at 89 m along, the track turns 97° at a single point, climbs 10 m in one straight piece, and turns 84° at another. Both corners are plain to see, and the line was drawn level there. The list says "Harsh bend rounded" at 85 m, and nothing of the second corner.
- It happens at the usual limit too. `#igOEASwAlgEsAJYAZAEsAGQBLACWAMgAlgDIASwDhAEsA4QBLA` turns 82° at 117 m, and `#igHiAnYEiAE9AygB-w` turns 80° at 87 m. Shaky copies of the L were fine, but 184 of 20,000 generated drawings had a turn of 60° or more at one point, and many of those were drawn as curves. The program's own measure doesn't call these corners harsh.

**3. A narrow zigzag keeps kinks that are neither mild nor rare.**

- Input: `#igGQAWQB0wFqAZEBcAHUAXcBkgF9AdQBgwGQAYkB1AGPAZIBlQHVAZwBkwGiAdcBqAGSAa4B1gG0AZIBugHTAcABkgHHAdUBzQGRAdMB1QHZAZIB3wHUAeUBkQHrAdUB8gGSAfgB1wH-AZMCBAHTAgoBkwIQAdUCFw`, a zigzag of 30 points that's 7 m wide and 18 m tall, in mid-air.
- Right answer: no radius under 2.5 m, or at worst the "mild kink" that the owner accepted, which README.md put at 2.1 to 2.3 m, in 4 of 45,000 drawings.
- What it did: after 5.5 s it gave a tangle that turns 99° at one point, 57 m along. By the program's own measure its least radius is 0.2 m. Of 1,200 upright zigzags that were 1.5 to 7 m wide, 196 kept a radius under 2.4 m.

### For the owner to decide

These follow from gaps that README.md or the claims name.

1. **Should "Hill lowered by" give how far the top came down?** It gives the drop at the crest, where the car is slowest. `#igHOAJcEAwEJAHQBYA` reads "Hill lowered by 9.2 m" and "Its top is now 28.6 m up", but the top was at 35.1 m. Other track on a hill can drop much further than its figure: in `#lADIAJYAyACWAlgAlgJYASwCWAEsAlgAKAOEACg`, part of the hill that's "lowered by 1.9 m" comes down 13 m with its neighbor.
2. **May a lifting chain run downhill?** `#igBtAU0AqwCZAQICMwQpAi4AbQFN` has 65 m of chain on a gentle slope down.
3. **Should a hill that the correction makes be counted?** Hills are parted before lowering. `#igJhAdcCVQEaAl8BVwJeAWM` ends up with three humps, parted by dips of over 6 m, and reads "Close calls: 1 of 1 hill".
4. **Is a long crawl after a lowered crest acceptable?** In `#lADBAT0AnwJkAx4CNwMnAgMCjgG2AMEBPQ` the car stays under 5 km/h for 56 m. Four of 20,000 drawings had such a crawl of over 30 m.

## 2027-01-08, a second review, at eab7dca

The code is as it was in the review above, so its bugs stand, and the numbers here go on from its own.

### What I tried

- **Other screens and devices,** on the built page in Chromium: phones held sideways and tablets (both by touch emulation), a stylus, two mouse buttons at once, and dark and forced colors. I also tried the keys after using each kind of control, a reload after dragging the limit about, and a 2 km scribble, which ran at 60 frames a second.
- **Whether the changes are called for,** through a caller that isn't committed, on about 60,000 generated drawings: stars, spirals, coils, castles, roofs, and frames as wide as the park with one spike or knot. I looked for track that moved with no harsh bend near it, loops that were gained or lost, and chains that the drawing didn't need. None panicked. Each link below was then opened on the built page.

### Bugs

**4. On a phone held sideways, the park fills the screen, and trying to scroll replaces the drawing.**

- Input: open the page on a touch screen of 844 × 390 px. Swipe up from the heading, which scrolls about 90 px, and then swipe up again to get to the controls.
- Right answer: the whole park can be seen, and Pause, the limit and the list can be reached. The page is meant for phones and fingers, and at 915 × 412 px the park does fit, with the panel beside it.
- What it did: the park is 826 × 496 px, so it never fits, and all of those controls are below it. The second swipe didn't scroll. It replaced the coaster with a 100 m upright stroke, and later swipes drew too. For about 100 px of scrolling, the park leaves nothing else to touch but a 9 px margin at each side, and Undo is off the screen. The same happens at 844 × 340, 800 × 360 and 667 × 375 px.

**5. A spike in the middle pulls in both sides of a wide drawing, and the list calls them harsh bends.**

- Input: `#igJYADIAeAAyAFkAOAA_AEkALgBjACgAggAoAPAALgEPAD8BKQBZAToAeAFAAcwBQAHMAXwB4AFABDgBQARXAToEcQEpBIIBDwSIAPAEiACCBIIAYwRxAEkEVwA4BDgAMgJYADI`, a box as wide as the park, with gently curved corners and a 6 m spike on top, at 46 across. The limit is the usual 10 m.
- Right answer: the right side stays where it was drawn, with no entry. SPEC.md rounds only harsh bends. That side has no radius under 5.2 m, isn't lowered, and is 60 m from the spike. It does stay without the spike, or with the spike's tip 1 m further right.
- What it did: the whole right side, including its straight part, came in by about 4 m. Row 5 reads "Harsh bend rounded", "The track moved by up to 4.1 m", though its tightest bend went from a radius of 5.2 m down to 3.0 m. The left side came in by 2 m, as row 1. Both sides came in on 6 of 6,000 such frames.

**6. The correction ties a loop into track that was drawn straight and level.**

- Input: `#igJYADIAeAAyAFkAOAA_AEkALgBjACgAggAoAJYALgC1AD8AzwBZAOAAeADmAhwA5gH-AV4COgDmBDgA5gRXAOAEcQDPBIIAtQSIAJYEiACCBIIAYwRxAEkEVwA4BDgAMgJYADI`, a lower box of the same kind, whose top is level at 23 up from 57 to 108 across. It happens at every limit from 10 to 20 m.
- Right answer: that stretch climbs back to the drawn line with no loop. SPEC.md has the line "gently corrected", and README.md lets only a knot sprawl.
- What it did: at about 101 across, 44 m from the spike, the track crosses itself in a full loop with sharp corners, 7 m tall. The list gives it as "Harsh bend rounded", by 6.9 m, and as "Hill lowered by 1.0 m", where neither a bend nor a hill was drawn. It's close to bug 2, but opening its corners would still leave the loop. I saw it only once, in a search of 45,000 drawings.

### For the owner to decide

The first two follow from README.md's "Hills are found and measured after rounding".

5. **May rounding cause a chain?** In `#igNmAXwEBgFKAUABNgPKAXwARgIc` the closed line needs 4.3 m of lowering, against a limit of 10 m. Rounding takes the station down 3.1 m and the top up 2.5 m, so it gets a chain and reads "The hill was 10.3 m too high". Of 12,000 drawings, 69 got a chain that the unrounded line didn't need.
6. **May a "lowered" hill end up higher than it was drawn?** Row 4 of `#igQGAFADegGaAhICCAJOAbgAUAHMAtoBVAR-AeAEEAISAoAAoAQGAFA` reads "Hill lowered by 0.4 m", and its top is 2.5 m above the faint line. In 121 of the 12,000, such a top was over 1 m higher.
7. **Is the list tall enough on a tablet?** On a touch screen of 1024 × 768 px it's 76 px high, which is a row and a half, while the bottom 118 px of the screen are empty. The test that keeps room for two entries in a narrow window doesn't use touch.
8. **Should Undo do anything on a link that has just been opened?** In a fresh tab it's enabled, and swaps the friend's coaster for Loops, which that person never saw. Redo brings it back.
