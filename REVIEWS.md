# Reviews

## 2027-01-08, at 4141d9f

### What I tried

- **The rules' code,** through a caller that isn't committed, on 24,000 generated drawings (polygons, curves, loops, steps, roofs and small knots, at limits from 0 to 20 m), 1,500 surprises, and 2,100 dense scribbles and zigzags of up to 2 km. None panicked. On 4,000 of them a separate check of the energy, the chains, the limits, the list and the pace at crests found nothing wrong.
- **The built page in Chromium,** by mouse, finger and keyboard. On 200 links its list matched the rules' code, its rows matched its markers, and just the bends under 1.0 m were tucked away. I also tried 700 random steps, Undo in the middle of a line, lifting the pen outside the park, Back, reloads, damaged links, and a 390 px screen. I found nothing wrong there, or in the lines of small bends.

### Bugs

Places are in meters, across and then up.

**1. Shading in a narrow strip freezes the page for up to 30 s.**

- Input: on a fresh page, zigzag from side to side between 60 and 66 across, starting 8 up and going 0.4 higher at each of 100 turning points.
- Right answer: a coaster within 2 s, which is the pause that README.md says the owner accepted "on the worst knots".
- What it did: the page froze for 18 s when the pen lifted. One step of the limit then froze it for 19 s, and the switch for 18 s. With 250 points, 5 m wide and 0.2 apart, it froze for 30 s. Even 30 points take over 4 s, also for whoever opens the link: `#igJYAFAClABVAlgAWgKUAF8CWABkApQAaQJYAG4ClABzAlgAeAKUAH0CWACCApQAhwJYAIwClACRAlgAlgKUAJsCWACgApQApQJYAKoClACvAlgAtAKUALkCWAC-ApQAwwJYAMgClADNAlgA0gKUANcCWADcApQA4Q`. The same machine opens an ordinary drawing in about 0.1 s.

**2. The correction puts sharp corners into track that was drawn straight.**

- Input: `#lAJYAGQBwgBkAcIBkAQaAZAEGgDIAlgAyAJYAGQ`, an L with corners at (60, 10), (45, 10), (45, 40), (105, 40), (105, 20) and (60, 20), with a limit of 20 m.
- Right answer: a track with no sharp corner. SPEC.md has harsh bends rounded, README.md allows only a rare, mild kink, and every right angle that was drawn here does get rounded.
- What it did: at 89 m along, the track turns 97° at a single point, climbs 10 m in one straight piece, and turns 84° at another. Both corners are plain to see, and the line was drawn level there. The list says "Harsh bend rounded" at 85 m, and nothing of the second corner.
- It happens at the usual limit too. `#igOEASwAlgEsAJYAZAEsAGQBLACWAMgAlgDIASwDhAEsA4QBLA` turns 82° at 117 m, and `#igHiAnYEiAE9AygB-w` turns 80° at 87 m. Shaky copies of the L were fine, but 184 of 20,000 generated drawings had a turn of 60° or more at one point, and many of those were drawn as curves. The program's own measure doesn't call these corners harsh.

**3. A narrow zigzag keeps kinks that are neither mild nor rare.**

- Input: `#igGQAWQB0wFqAZEBcAHUAXcBkgF9AdQBgwGQAYkB1AGPAZIBlQHVAZwBkwGiAdcBqAGSAa4B1gG0AZIBugHTAcABkgHHAdUBzQGRAdMB1QHZAZIB3wHUAeUBkQHrAdUB8gGSAfgB1wH-AZMCBAHTAgoBkwIQAdUCFw`, a zigzag of 30 points that's 7 m wide and 18 m tall, in mid-air.
- Right answer: no radius under 2.5 m, or at worst the "mild kink" that the owner accepted, which README.md put at 2.1 to 2.3 m, in 4 of 45,000 drawings.
- What it did: after 5.5 s it gave a tangle that turns 99° at one point, 57 m along. By the program's own measure its least radius is 0.2 m. Of 1,200 upright zigzags that were 1.5 to 7 m wide, 196 kept a radius under 2.4 m.

### For the owner to decide

These follow from gaps that README.md or the claims name.

1. **Should "Hill lowered by" give how far the top came down?** It gives the drop at the crest, where the car is slowest. `#igHOAJcEAwEJAHQBYA` reads "Hill lowered by 9.2 m" and "Its top is now 28.6 m up", but the top was at 35.1 m. Other track on a hill can drop much further than its figure: in `#lADIAJYAyACWAlgAlgJYASwCWAEsAlgAKAOEACg`, part of the hill that's "lowered by 1.9 m" comes down 13 m with its neighbor.
2. **May a lifting chain run downhill?** `#igBtAU0AqwCZAQICMwQpAi4AbQFN` has 65 m of chain on a gentle slope down.
3. **Should a hill that the correction makes be counted?** Hills are parted before lowering. `#igJhAdcCVQEaAl8BVwJeAWM` ends up with three humps, parted by dips of over 6 m, and reads "Close calls: 1 of 1 hill".
4. **Is a long crawl after a lowered crest acceptable?** In `#lADBAT0AnwJkAx4CNwMnAgMCjgG2AMEBPQ` the car stays under 5 km/h for 56 m. Four of 20,000 drawings had such a crawl of over 30 m.
