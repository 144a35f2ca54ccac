# Visitor Sign Placer

This page is for a tourism officer who plans the signposts at a site such as a waterfall. You draw the paths and places, and put up signs. The page walks a visitor from every place to every other, writes the arrows for each sign, and lists the forks where someone would have to guess. It has no server, and keeps your plan in the browser.

## Sign a site

Run `stet run --watch` in this folder, and open the address that it prints.

1. The page opens on Huldufoss, a made-up waterfall whose signs fail on the way back to the buses. It says that **25 of 42** trips need no guessing. If you see another plan, choose **New**, and then **Example waterfall**.
2. **Unsigned (3)** lists the ways into a fork where someone has to guess. Under "Fork A, from the northeast", it says "Sign 1 is seen from behind."
3. Press **Fix** there. The page adds a sign, and **29 of 42** trips are good.
4. Press **Fix all**. Now **42 of 42** are good, and "Nobody is left guessing at a fork." Two warnings remain, since the only way from Clifftop has stairs.
5. Open **Signs (14)**. Sign 14 points left for "Car park 27 m", and bears right for "Buses 34 m".
6. Press **Download CSV**. The file "Huldufoss signs.csv" has a heading and 75 rows, one for each line that the sign maker paints.

For your own site, choose **New**, and then **Empty site**. Draw paths, stairs and places, and the buildings, trees and rock that hide signs. Click anything to change it, such as a sign's facing and letter height. A yellow fan shows where a face can be read, and green dots show where a walker reads it. **Trips** walks any trip on the map, and **Signs** can print the wording.

Without a mouse, Tab to the map. The arrow keys move a crosshair, Enter clicks, and Space starts and ends a drag.

## The rules

A *face* is one written side of a sign. A *marked* path is one that you keep visitors off, such as a service road.

### What must always hold

1. Someone who obeys an arrow always has a next arrow, or only one way on, until they arrive. They never pass the same point twice.
2. A step-free place is never signed by way of stairs.
3. No arrow sends visitors by a way with a marked path, if its place may be signed by a way with none.
4. At its own fork, each arrow means just one path, and the same one to everyone who reads it.
5. No face names a place twice, and no two places share a name.
6. A sign that's seen from behind doesn't count.
7. No face has more lines than its limit, and no line shows more meters than its place's range.
8. Every guess on a trip is listed as unsigned, unless its arrow is only waiting for a later fork.
9. A plan with no marked path gets the wording, unsigned decisions and fixes that it would if marks didn't exist.

### Routes

Of the ways by which a place may be signed, visitors take the one with the fewest marked meters, however far round it goes, and then the shortest. Those meters aren't rounded, and it doesn't matter where signs stand. So a marked path is used where it can't be avoided, and sooner than stairs for a step-free place. Its forks and signs count like any others. Lines and ranges go by the real meters of the route.

Someone with no step-free way chooses among all the ways by the same rule, and follows the signs from where a step-free way begins. The page lists those trips. A path's settings count the trips along it, in either direction.

### Reading a sign

A sign serves the nearest fork within 12 m. A walker can read a face when it's within 45° of square on, within 45° of their heading, not hidden, and in *reach*, which is 300 times its letter height. That's checked at each whole meter before the fork, back to their last choice or bend of over 45°, and up to 72 m. It takes three such spots. A bend less than 3 m from a fork goes unnoticed, so the path is taken to run straight to its next point.

Someone who sets out from a fork turns to the sign, and reads it from where they stand. A place with two paths is a fork for them, but not for someone who only passes it. An arrow that's read before such a place, even an arrow to that place, is checked at the next fork as if the place weren't there, within the usual reach. At a place that they're only passing, walkers keep in mind what they've read since the place before. A face signs a way into a fork only if it's read after the last place on that way, since those who set out there have read nothing earlier.

A walker may take any path within 45° of an arrow, unless another is at least 15° nearer, and ignores an arrow that has no such path. Where a path bends, "straight on" may be the way that they face as they read, or at the fork, and an arrow has to work both ways.

### What a face leaves off

The page gives the cause in each of these cases.

- **A later fork on the way isn't signed yet.**
- **The arrow could mislead at another fork.** A face is also checked before every other fork within 12 m of it or within its reach. If a path there lies the way that an arrow points, the arrow stays only if that path is right too, and is known to leave no guess later. The face never counts as signing that fork.
- **The place is step-free, and there are stairs between the sign and its fork,** however short. A sign that's level with the end nearest the fork has them behind it.
- **The face has no room.** **Main** places come first, then the nearest by the meters shown, then the first in the alphabet. That ignores case and accents, and "Hut 2" is before "Hut 10". Each face chooses for itself, and its lines are painted by arrow, nearest first.

**Lines per face** is 1 to 12, or no limit. An empty site and the example start at 6, and a saved plan that gives no limit has none. A sign follows the site's limit unless it has its own, which applies to each face. Routes don't change to find room. A place with no room at a fork is unsigned there, and takes up no room on earlier faces. That decision is listed, with no **Fix**, unless another face names the place to those walkers.

A place can have a range, **Sign it within**, of 10 to 2,000 whole meters. It's then named only at forks that near, and if it's step-free, only where there's a step-free way. Other forks aren't judged on trips to it. A good trip that passes one counts as signed only near the end, even if all of its forks are out of range.

Fix and Fix all never change a limit, a main place, a range or a mark, and their new posts follow the site's limit.

### Drawing

Paths that cross are joined, and so is an end or a moved point that touches a path, apart from the cases under Limits. A point that's dropped within 2 m of others joins the nearest, unless both are places or a flight runs between them.

Stairs that are drawn along a path become part of it, at any slant, and make no new fork. They follow any bend that's less than 2.4 m from the drawn line, and may run on past the path's end. An end that would land on a second path too moves along to the nearest clear spot. A level path follows another in the same way, and replaces stairs only if it's drawn from one end of a single flight to the other.

A path is unmarked until you turn on **Keep visitors off it**. The mark stays when the path is moved, split or drawn over, or its stairs are switched. Two paths that become one are marked if either was, whether one is laid on the other or the bend between them is merged with its neighbor. A path that's merged away between two forks, or by pulling back its dead end, takes its mark with it.

### Saving

**New** lists the last ten plans that it or **Open** has replaced. Going back to one never pushes another off the list, and Undo and Redo bring back any that a step took off. A plan that you go back to and change is listed in both versions while there's room.

Each plan is checked as it's opened or loaded. It's refused if a path or a place lacks its point, a mark lacks its path, two places share a name or a spot, or a number is out of bounds. Otherwise its paths are joined as if they had just been drawn.

## What's proved

`stet prove` proves these for every plan, in any run that finishes. Indexes and sums that aren't proved safe are checked as the page runs.

| What | Where, in site/src/rules |
|-|-|
| Rule 1 holds, whatever the limits, main places and ranges, and each next arrow is read after the last place before its fork. Rule 2 holds from the fork where someone first obeys an arrow. | `arrows_lead_there` |
| From that fork, the arrows take as little marked path as any way by which the place may be signed, which gives rule 3. | `arrows_keep_off_marked_paths` |
| Rules 4 and 5 hold. | `arrows_are_clear`, `named_once`, `Network` |
| A face is checked for just the walkers who can read it, and signs a way in only if it's read after the last place there. That gives rule 6. | `Signage.new`, `chances_to_look`, legibility.stet |
| Rule 7 holds. A place is left off for want of room only if the face is full of places with at least as good a right to a line. | `faces_are_short`, `left_off`, `write_lines`, `named_within_range` |
| Every two places that paths join have a trip, and each choice in range is judged. It's signed just when a face signs the way in and names the place. | `all_trips` |
| Rule 8 holds, and the list is empty just when no trip has a guess. Each choice in range then has a readable arrow that points the trip's way. | `all_gaps`, `Survey.new`, `nobody_guesses` |
| A route is found wherever there's a way, and a step-free one wherever there's a step-free way. | `routes_to`, `has_route` |
| Going back to a plan keeps the one that's left, unless New can make it again, and takes no other off the list. | `Shelf.keep` |

The proofs are about the paths as the plan records them, and a visitor who reads and obeys signs just as the rules say. They take the measuring as the code does it, which includes bearings, distances, marked lengths, slight bends, what hides a sign, what's in range and the alphabet. They cover which way an arrow points, but not its word or its picture.

## What's only tested

`stet test` checks the rest, partly in Chromium.

- A model with its own geometry checks who reads each face (eyes.tests). Another test checks that passing a place changes no reading at the next fork (passing.tests).
- All eight arrows' glyphs, words and pictures are compared with answers worked out by hand. A simulated visitor follows the spreadsheet on generated sites, and asks the program who can read a face only on a borderline (visitor.tests).
- That visitor checks rule 2 between a sign and its fork, and so do flights of every length and slant (signage.tests).
- Tests check that faces get arrows at all, and that harmless ones stay, since blank signs would keep rules 1 to 7.
- A slow model checks the alphabet, the ranges, the order of lines and which decisions lack room (short_faces.tests).
- Routes are compared with a list of every way, and equal marked meters have to tie however paths are split. For rule 9, they're compared with a search that ignores marks, since marks affect nothing but routes (routes.tests).
- Tests alone cover causes, counts, distances, fixes, and the trips that lack a step-free way or are signed only near the end.
- They alone cover turning a drawing into forks, stairs and marks, and also saving, Undo, the page's use of the New list, the keyboard, the downloads and all that the page shows.

## Limits

"Nobody is left guessing at a fork" means only that the checks above pass. The angles and the reach are rules of thumb, and not a standard.

**A visitor can still be misled.**

- A real visitor may obey a sign where it isn't checked. Someone who turns in from the side and reads "left: Buses" could turn left at a fork 16 m past the sign, even onto stairs. A sign at a place that far before a fork can say "straight on" where the way then turns.
- A face that's read before a bend of over 45° isn't checked at the fork beyond, where its arrows may mean other paths.
- A sign at the top of stairs can name a step-free place to people at the bottom. Their trip counts as good, though the page warns of it.
- Three separate glimpses between trees count as reading a sign.
- A step-free place with a range and no step-free way is on no face, yet its trips count as good. Only the warning shows it.
- Two names that differ only by a doubled space are two places, and look like one on a sign.
- No sign says to keep off a marked path, so a visitor with no arrow may still take one.

**The paths that are checked can differ from the map.** See that each fork has a letter, and that the ends of a plain flight have none.

- The site is flat, so any building, tree or rock hides what's behind it. There are no bridges, so a route could turn where one path really passes over another.
- A bend doesn't join a path that's drawn 1 to 2 m past it, so no fork is checked there until the bend is moved.
- A point that's dragged to 1 or 2 m from a path isn't joined if it already leads straight to one of that path's ends. So a fork can go unchecked, and a flight that's moved onto a path can leave a level way under it.
- Just beside a narrow fork, where two paths overlap, a flight can start on the other path. It then makes new forks, and leaves a level way. With paths from (0, 0) to (10, 33) and to (3, 49), in meters east and south, stairs from (0, 3) to (7, 23) do that.
- A plan from an earlier version may have a level way under stairs on a slanting path, with a fork at each end. Delete that way, since opening the plan doesn't repair it.
- Deleting a flight of 2 m or less joins its two ends by a level way.

**A way in that's under 3 m long can't be signed,** whether it's from a fork or a place, even for those who only pass that place. The page blames a sign, though none would help. A bend that's clicked just beside a path, or a path that's drawn just past a fork, can make two forks that close.

**Work can be lost.**

- Once New lists ten plans, New or Open drops the oldest with no warning. Undo doesn't outlast the page, so use **Save a copy** for a plan that matters.
- Undo can move the selection to other scenery, and Backspace in the open New menu deletes what's selected. Undo brings it back.

**The page has rough edges.**

- A walk can show more meters than its trip has, if the route changes during it.
- A range is typed with no comma.
- Each edit is slow on a site with hundreds of paths.

## The code

It's written in Stet, whose pages are experimental. In site/src, rules/ has the plain functions and their claims, state/ has the vars, and views/ draws them. Start at survey.stet for what's worked out from a plan, drawing.stet for how a stroke becomes paths, and promises.stet for the main proofs.

The page uses Stet's look, icons, tabs, menus, dialog, toasts, tooltips, shortcuts, uploads, data table, gestures and undo. It leaves out extra/zoomable, which needs a picture with edges and takes every drag as a pan, and extra/panes, since the panel has one useful width and goes under the map on a phone. Lines per face is a plain select, since its few choices need no search.
