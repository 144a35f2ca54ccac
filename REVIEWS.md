# Reviews

Bugs 1, 3, 4, 6 and 7 have since been fixed, and switching between two sites no longer pushes a third off the New menu. Of the rest, README.md's Limits give those that could mislead a visitor or lose work.

## 2027-01-09, at 6580c6e

Positions are (east, south) in meters, as in a saved plan and in `drag_map` in site/src/driving.tests. Each bug was seen in Chromium.

### Bugs, worst first

**1. A step-free place is signed by way of stairs that were drawn along a slanting path.**
- Input: on an empty site, draw a path from Gate (0, 0) to Falls (40, 14), and make Falls step-free. With Stairs, drag along the path from (7, 2) to (13, 5). Press Fix all.
- Right answer: one path with a flight in it, no fork, and "No step-free way to Falls from Gate." The spec says that a step-free destination is never signed by way of stairs. Dragging to (14, 5) instead does give that warning.
- What it did: the map shows treads right across the only path, but there's no warning, and the ends of the flight become Forks A and B. After Fix all it says "2 of 2" and "Nobody is left guessing at a fork". The back of sign 2 points up the flight with "straight on: Falls 35 m", marked step-free, and so does the spreadsheet. A reload changes nothing.
- On the example after Fix all, drag Stairs from (85, 91) to (71, 82), on the only path to Toilets. Toilets is still taken to have a step-free way from Buses, and two false forks appear. From (84, 91) to (72, 82) it's right. About 1 in 100 of 7,924 flights along the example's paths made a false fork.

**2. A point that's dragged onto a path isn't always joined, so a fork goes unchecked with no warning.**
- Input: on an empty site, click a path through (0, 40), (0, -20), (20, 0) and (50, 0), with Gate at its start and Falls at its end. Drag the bend at (20, 0) to (1, 0), which is on the gravel of the first leg.
- Right answer: a fork at (0, 0), two unsigned decisions, and a trip of 90 m, as when it's dropped at (0, 0). README.md says that a point that you move is joined when it touches a path.
- What it did: the map shows a T-junction with no sign, and the page says "2 of 2" and "Nobody is left guessing at a fork". The trip is 129 m, past the turning to the tip and back. Dropping it at (2, 0) fails too.
- On the example after Fix all, drag the bend at (164, 46) to (136, 66). No fork is made there, and Clifftop to Buses is 272 m. At (136, 67) it's 233 m.

**3. An end that's dropped on the top of a 2 m flight is joined to its foot.**
- Input: on an empty site, zoom in twice. Draw a path from Gate (0, 20) to Falls (0, -20), and another from step-free Toilets (30, 0) to (15, 0). Drag Stairs from (0, 2) to (0, 0). Drag the loose end from (15, 0) exactly onto (0, 0), and press Fix all.
- Right answer: it joins the point that it was dropped on, so there's no step-free way to Toilets from Gate, and there is one from Falls.
- What it did: the end jumps to (0, 2), on the other side of the stairs. The page says "No step-free way to Toilets from Falls", and signs Toilets as step-free to people from Gate.

**4. A sign at the foot of a 1 m flight names a step-free place beyond it.**
- Input: a path runs north from Gate (0, 40) to (0, -40), with a branch from (0, 0) to step-free Café (40, 0). Zoom in three times, and drag Stairs from (0, 6) to (0, 5). Put a sign at (-2, 6), facing south.
- Right answer: Café is left off, since the whole flight is between the sign and its fork. README.md gives that rule, and it's kept for a 2 m flight that starts at the same spot.
- What it did: the sign says "right: Café 40 m", marked step-free.

**5. A walk can show more meters than its trip has.**
- Input: on the site of TICKET.md's case 3, with the direct path marked, walk Gate to Falls to its end. Pick the direct path, unmark it, and press Close.
- Right answer: at most "80 of 80 m".
- What it did: "140 of 80 m".

### For the owner to decide

These are gaps that README.md or the claims leave open. Each was tried, and could hurt a visitor. An earlier ticket accepted some of them as limits.

- **A sign at the top of stairs names a step-free place to people at the bottom.** On the site of bug 4, with the flight from (0, 6) to (0, 2), Fix all puts a post at (4, -3) that says "right: Café 40 m", marked step-free, to people who have yet to climb. The page does say that they have no step-free way, but counts their trip as good.
- **A face that's read before a sharp bend isn't checked.** Four paths meet at (0, 0), with Gate, Falls and Buses 40 m to the south, north and west. The fourth runs north from Camp (6, 40) to (6, 0), and turns west. People from Camp can read a sign at (3, -3) that faces south for 11 m, and it says "straight on: Falls, left: Buses". At the fork, straight on is Buses and left is Gate. Fix all adds a second sign that says so, and gives 12 of 12.
- **A fork beyond a sign's reach isn't checked.** A sign at (2, -9) that faces a crossroads at (0, 0) says "left: Buses", marked step-free. Someone who turns north from a side path passes it, and the next left, at (0, -25), is stairs. There's no warning.
- **A path that's drawn 1 m past a bend isn't joined to it.** With Gate (-30, 30), (0, 1), (30, 30) and (40, 0) on one path, and another from Falls (-40, 0) to (40, 0), there's no fork. Both trips are good with no sign, and are 195 m for a walk of about 83 m.
- **Three glimpses count as reading.** Between two trees, a face that was in view only at 4, 11 and 24 m before the fork counted as read.
- **A range turns trips that are never signed into good ones.** On the example after Fix all, make Clifftop step-free, and 36 of 42 are good. Give it a range of 2,000 m, and it's 42 of 42, with six "signed only near the end", though no face names Clifftop. The warning that it has no step-free way stays.
- **Names that differ only by a doubled space are two places.** Rename Buses to `Car  park`, and sign 14 sends people both left and bear right for the car park.

### What else was tried, with no bug found

- 3,000 random runs of ten edits: none hung, panicked, lost a place, or read back differently from its saved text. Fix all never lowered the score on 400 sites with limits, ranges and marks.
- Two tabs, full storage, getting back a replaced plan, keys pressed in the help and in a select, a filter on a place that's then renamed, 120 random steps, and printing.
- Names of 40 letters, and with quotes, markup, emoji, a formula, only an invisible character, or another name's letters in a different case or encoding.
- A site that reaches all four corners, at ±2,000 m. In the built page, with 30 places and 352 paths, Fix all took 2.4 s and Redo 0.7 s. With 50 places and 670 paths they took 11 s and 2.3 s.
- No proved rule was seen to fail on the paths as the plan records them. Bugs 1 to 3 are in how a drawing becomes those paths.

## 2027-01-09, at f323b89

This review looked where the one above didn't: at places along a path, paths drawn by clicks, Fix, the New menu, Undo and touch. The bugs are numbered on from that one's, which are all still open. Each was seen in the built page, in Chromium, at the zoom that the site opens with unless it says otherwise.

### Bugs, worst first

**6. A place on the path before a fork makes a sign point a step-free place up the stairs.**
- Input: on an empty site, click a path through Gate (0, 40), (0, 0) and step-free Café (40, 0), and Stairs from (0, 0) to Cliff (0, -40). Put a sign at (-3, 4), facing south. It says "right: Café 40 m". Add a place, Bench, on the path at (0, 6), and press Fix all.
- Right answer: sign 1 still says right for Café, or leaves it off. It's 5 m from Fork A, and people from Gate read it for 12 m with no turning or bend between them and that fork. The spec says that arrows reach their place, and never by stairs if it's step-free. README.md says that a face is checked before every fork within 12 m of it.
- What it did: sign 1 says "straight on: Café 46 m", marked step-free, and so does the spreadsheet. Straight on is the stairs to Cliff. A new post 4 m further on says "right: Café 40 m" to the same people. The page says "12 of 12" and "Nobody is left guessing at a fork".
- On the example after Fix all, with no limit on lines, add a place at (45, 104) and press Fix all again. It's "56 of 56", but sign 1 now says straight on for Waterfall, Café, Toilets, Campsite and Clifftop, and at Fork A that's the path to Car park. Of about 420 spots for one new place along the example's paths, 44 gave a wrong arrow with no unsigned decision.
- The proved rules permit this, since they take a place with two paths to be a fork even for someone who's only passing. README.md doesn't say so.

**7. Going back to the oldest plan under New, and then pressing Undo, loses it.**
- Input: eleven times, choose New, Empty site and give it a name, from A to K. New now lists J to A. Choose "Back to A", and then press Undo, as the toast suggests. Reload.
- Right answer: K is open and New lists J to A, as it did before. README.md says that it lists ten plans, and nothing new was made.
- What it did: New lists nine plans, J to B. A is nowhere in the browser's storage, and there was no warning.

**8. A place 2 m before a fork makes a good sign unreadable, and the fork can't be signed.**
- Input: on an empty site, zoom in once. A path runs from Gate (0, 40) to Cliff (0, -40), with a branch from (0, 0) to Café (40, 0). A sign at (-2, -4) faces south, and names Cliff and Café. Add a place at (0, 2).
- Right answer: people from Gate are still signed. They have the face in view for the last 10 m of a straight path, and pass no turning.
- What it did: "Sign 1 can be read for less than 3 m", and no arrow for Cliff or Café. After Fix all it's 8 of 12, and that decision is still listed.

**9. A bend that's clicked just beside a path makes two forks where there should be one.**
- Input: on an empty site, draw a path from Gate (-30, 30) to Falls (30, -30). Click a second through Café (10, 40), (2.4, 1.4) and Buses (40, 10), and press Fix all.
- Right answer: one crossroads and 12 of 12, as when the middle click is at (2, 1), which is the same whole meter and 3 pixels away.
- What it did: it made Forks A and B, at (1, -1) and (2, 1), and no sign is found for the way between them. It's 4 of 12 after Fix all.

**10. Undo swaps the selection for something else.**
- Input: on the example, pick the building at (15, 61) and delete it. Pick the trees at (70, 58), and press Undo.
- Right answer: the trees are still picked, or nothing is.
- What it did: the panel changes from Trees to Building, so Delete or Width would now act on something that nobody picked.

### For the owner to decide

- **Switching between two sites pushes a third off the New menu.** Make Alpha, Beta and Gamma, and go back and forth between the last two with one edit each time. Alpha is gone at the ninth switch, with no warning. The menu is then five versions each of Beta and Gamma, with the same labels.
- **A way into a fork that's under 3 m long can't be signed, and the page blames a sign.** A path runs from (-40, 40) to (40, -40), with Toilets on a spur from (0, 0) to (2, 2). After Fix all it's 4 of 6, and "Sign 1 is seen from behind", though no facing would help. On the example, 183 of 1,500 straight paths drawn at random left two forks that close. One from (100, 59) to (55, 60) leaves 31 of 42 after Fix all.
- **Deleting a 2 m flight leaves a level way.** A path runs from Gate (0, 15) to step-free Falls (0, -15), with stairs from (0, 2) to (0, 0). Delete them, and the two ends are joined. "No step-free way" goes, and there's no "No path" in its place.
- **A bridge is signed as a crossroads.** With one path drawn over another, Fix all sends people right at the crossing for a step-free place. README.md's Limits give this, but a site with a footbridge has no way to say so.
- **Every key is slow on a large site, even in the site's name.** After Fix all, an 11-letter name took 5 s with 25 places and 240 paths, and 19 to 27 s with 50 places and 672 paths.
- **Two small traps.** A range of `2,000` is refused with "Give whole meters from 10 to 2,000". Backspace in the open New menu deletes the sign that's picked.

### What else was tried, with no bug found

- Each Fix by itself, on 600 generated sites with limits, ranges and marks. One of 4,226 lowered the score, from 3 to 2, which a comment in remedy.stet allows. None did on the example, with limits of 1 to 6 and every choice of main places.
- Saving and opening those 600 sites changed neither spreadsheet.
- Deleting each path of 1,500 redrawn examples. Only a 2 m flight, as above, opened a new way.
- On a phone: a pinch in the middle of a drag with five of the tools, a canceled touch, and screens of 320 by 568 and 667 by 375.
- A drag that ends over the panel, Ctrl+Z in a switch, a slider and a name, and the order of names with Þ, Æ, Ð, Ö and Ø.
- The tests of the rules pass as JavaScript too (`stet test --js`).
