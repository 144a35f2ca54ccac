# Visitor Sign Placer

A site plan that works out where each sign can be read, writes its arrows, and finds the forks where a visitor would be left guessing. It runs in the browser with no server, and keeps the plan there. It's written in Stet, whose pages are experimental.

    stet run --watch    # serves the page
    stet prove          # proves the claims
    stet test           # runs the tests, some of them in Chromium

## Using it

It opens on Huldufoss, a made-up waterfall whose signs fail on the way back to the buses. **New** gives an empty site, and lists the last ten plans that it or **Open** has replaced. Going back to one never pushes another off that list, and Undo and Redo bring back any plan that a step took off it.

1. **Draw** paths, stairs and places, and the buildings, trees and rock that hide signs. Paths that cross are joined, and so is an end, or a point that you move, when it touches a path, apart from the cases under Limits. A point that you drop within 2 m of others joins the nearest, unless both are places or a flight runs between them. Pick a path to give it stairs, or to keep visitors off it.
2. **Place signs,** and set each one's facing, letter height and lines per face. A yellow fan shows where a face can be read, and green dots show where a walker reads it.
3. **Unsigned** lists each way into a fork where someone has to guess, and why. **Fix** looks for a sign that works there.
4. **Signs** has the site's lines per face, and the wording of each face, to print or download. **Trips** walks any trip on the map.

Without a mouse, Tab to the map. The arrow keys move a crosshair, Enter clicks, and Space starts and ends a drag.

## The rules

A visitor is walked from every place to every other, by the shortest way that keeps off marked paths where it can. A sign serves the nearest fork within 12 m. A face counts if, for 3 m of the path before that fork, it's within 45° of square on, within 45° of the walker's heading, no further off than 300 times its letter height, and not hidden. That's checked at each whole meter, back to the walker's last choice or bend of over 45°, and up to 72 m. Any three of those spots will do. A bend less than 3 m from a fork is too slight to notice, so the path is taken to run straight to its next point. Someone who sets out from a fork turns to the sign, and reads from where they stand.

A place with two paths is a fork for those who set out from it. Someone who only passes it has no choice there, so an arrow that they read before it is checked at the next fork as if the place weren't there, which is whenever that fork is near enough by the rule below. That goes for an arrow to the place itself too. Those who set out have read nothing before it, so a face counts as signing a way into a fork only if it's read after the last place on that way.

Where a path bends, a walker may take "straight on" to be the way that they're going as they read, or the way that they're going at the fork. An arrow has to mean the same path both ways.

A walker can't tell which fork a sign was meant for. So a face is checked in the same way before every other fork that's within 12 m of it or within its letters' reach. If a path there lies the way that an arrow points, the arrow stays only if that path is the right one too, and is known to leave no guess later. Such a sign never counts as signing the other fork.

A face also leaves a place off until every later fork on the way is signed, and leaves a step-free place off if there are stairs between the sign and its fork, however short. A sign that's level with the end nearest the fork has them behind it. In each case the page says why.

### Drawing along a path

Stairs that are drawn along a path become part of it, at any slant, and make no new fork. They follow it round any bend that's less than 2.4 m from the line that was drawn, and may run on past its end. Where an end would land on a second path too, as it can just beside a fork, it's moved along to the nearest spot that's clear. A level path that's drawn along another follows it in the same way. It replaces stairs only if it's drawn from one end of a single flight to the other.

### Short faces

**Lines per face** is 1 to 12, or no limit. The site's is under **Signs**, and a sign follows it unless it's given its own, which applies to each of its faces. An empty site and the example start at 6. A plan that was saved before there were limits opens with none.

When more places could go on a face than it has lines, those marked **Main** come first, then the nearest by the meters that the line shows, then the first name in the alphabet. That ignores case and accents, so Á goes with A, and "Hut 2" is before "Hut 10". Each face chooses for itself, and its lines are then painted by arrow, nearest first.

A place that finds no room at a fork is unsigned there, so it's left off the earlier faces that would send people that way, and takes up no room on them. Routes don't change to find room. The decision is listed where a face that's read would name the place but for its limit, and no other face names it to those walkers. It has no **Fix**. Fix and Fix all never change a limit, a main place or a range, and new posts follow the site's limit.

A place can have a range, **Sign it within**, of 10 to 2,000 whole meters. It's then named only at forks where its line would show that many meters or fewer, and if it's step-free, only where there's a step-free way. Other forks aren't judged on trips to it. A good trip that passes one is counted and marked as signed only near the end, even if all of its forks are out of range.

### Marked paths

**Keep visitors off it** marks a path, such as a service road. No path is marked at first, or in an older plan. Of the ways by which a place may be signed, the one with the fewest meters of marked path is taken, however far round it goes, and then the shortest. Those meters aren't rounded, so 40 m beats 40.2 m. A marked path is still used where it can't be avoided, and a step-free place is signed along one sooner than by stairs. It doesn't matter where signs stand.

Lines show the real meters of that way, ranges and lines per face go by those, and trips take it. Someone with no step-free way chooses among all the ways by the same rule, and follows the signs from where a step-free way begins.

A marked path's forks are still choices, and people who come along it read signs as on any other. Every path's settings say how many trips go along it, in either direction.

The mark stays when a path is moved or drawn over, or its stairs are switched on or off. Both parts of a split path keep the mark. Two paths that become one have it if either did, whether one is laid on the other or the bend between them is merged with its neighbor. A path that's merged away between two forks, or by pulling back its dead end, is gone, and so is its mark. Fix and Fix all never change a mark.

Two rules must hold. No arrow sends visitors by a way with a marked path, if its place may be signed by a way with none. A plan with no marked path has the wording, unsigned decisions and fixes that it would have if there were no such thing as a mark.

### What's proved

These hold for every plan, in any run that finishes, within the three bounds under the table. The files are in site/src/rules.

| Rule | Where |
|-|-|
| Someone who obeys an arrow for a place always has a next arrow, or only one way on, until they arrive. That arrow is read after the last place before its fork. They never pass the same point twice. That holds whatever the limits, main places and ranges. | `arrows_lead_there`, in promises.stet |
| From the fork where they first obey an arrow, the arrows to a step-free place never take them by stairs. Stairs before that fork aren't covered. | The same |
| From that fork, the arrows take them along as little marked path as any way to the place, or any step-free way if it's step-free. So they never set foot on one if such a way has none. | `arrows_keep_off_marked_paths` |
| At its own fork, each arrow means just one path, and the same one to everyone who reads it on the way in. | `arrows_are_clear` |
| No face names a place twice, and no two places share a name. | `named_once`, and the claims on `Network` |
| No face has more lines than its limit. A place is left off for want of room only if the face is full, and every place on it has at least as good a right to a line. | `faces_are_short`, and `write_lines` in board.stet |
| No line shows more meters than its place's range. | `named_within_range` |
| A face is checked for just those walkers who can read it by the rule above, and signs a way in only if it's read after the last place there. So it never counts from behind, and nor does the back of a one-sided sign. | `Signage.new` and `chances_to_look`. The rule is in legibility.stet |
| There's a trip between every two places that paths join, and each choice on it is judged, unless it's out of range. A choice counts as signed just when one of that fork's faces signs the way in and names the place. | `all_trips`, in trip.stet |
| Every guess on a trip is in the list of unsigned decisions, unless its arrow is only waiting for a later fork. The list is empty just when no trip has a guess. | `all_gaps` and `Survey.new` |
| When that list is empty, every trip has a readable arrow that points its way at each choice that's in range. | `nobody_guesses`, in promises.stet |
| A route is found from wherever there's a way, and a step-free one from wherever there's a step-free way. | `routes_to` and `has_route` |
| Going back to a plan keeps the one that's left, unless New can make it again, and takes no other off a list of up to ten. That the page, Undo and Redo use the list rightly is only tested. | `Shelf.keep` |

- **They're about the paths as the plan records them, which may not be what the map shows.** Turning a drawing into forks, stairs and marks is only tested, and has the gaps under Limits.
- **The visitor obeys a sign only where it's checked.** That's at a fork within 12 m of it or within its letters' reach, and only if they read it since their last choice or sharp bend. At a place that they're only passing, it's what they've read since the place before. They may take any path within 45° of the arrow, unless another is at least 15° nearer, and they ignore an arrow that has no such path. A real visitor may also obey a sign that they read earlier.
- **The measuring and the painting are only tested.** The proofs take bearings, distances, marked lengths, slight bends, what hides a sign, which forks are in range and the order of the alphabet as the code works them out. They cover which way an arrow points, but not its word or its picture.

### What's only tested

- **The geometry under the proofs.** On generated sites, each face's readers are compared with those that a model finds with vectors of its own (eyes.tests).
- **What the sign maker gets.** The glyph, the word and the picture of all eight arrows are checked against answers worked out by hand. A simulated visitor also follows the downloaded spreadsheet on generated sites, some with forks a few meters apart (visitor.tests). They ask the program who can read a face only when a case is right on a limit.
- **That a sign with stairs between it and its fork names no step-free place.** The same visitor checks this, and so does a test of flights of every length and slant (signage.tests).
- That a fork's signs are read just as if the places that are passed weren't there, jogs and all (passing.tests).
- That stairs along a path leave no level way and no new fork, at every slant (tracing.tests), and that a dropped point joins the nearest.
- **That faces get their arrows at all,** and that a harmless arrow isn't left off, since blank signs would keep the first seven rules.
- **Short faces, against a slow model** (short_faces.tests). It checks the alphabet, which forks are in range, the order in which lines are painted, and which decisions are for want of room.
- That a route is the shortest of those with the fewest marked meters, against a list of every way, and that equal marked meters tie however the paths are split (routes.tests).
- **That marks change nothing in a plan that has none.** Its routes are compared with the old search's, ties and all. The wording, the decisions and the fixes depend on marks only through the routes.
- What becomes of a mark as paths are edited and saved (marks.tests), the way that's taken by someone with no step-free way, and the count of trips along a path.
- The cause and the count of trips for each unsigned decision, the trips that have no step-free way, the trips that are signed only near the end, the distances and the fixes.
- Drawing, joining paths, saving, Undo, the keyboard, the downloads and everything that the page shows.

### What's checked as it runs

A plan that's opened or loaded is refused if a path or a place lacks its point, a mark lacks its path, two places share a name or a spot, or a number is outside its bounds. Otherwise its paths are joined as if they had just been drawn. Indexes and sums that aren't proved safe are checked too.

## Limits

"Nobody is left guessing at a fork" means only that the checks above pass.

**A visitor can still be misled.**

- A walker applies a sign only at a fork that they read it on the way into, and that's within 12 m of it or within its letters' reach. They ignore an arrow at a fork that has no path within 45° of it.
- So a sign isn't checked at a fork beyond its letters' reach. Someone who turns in from the side and reads "left: Buses" could turn left at a fork 16 m past the sign, even onto stairs. In the same way, a sign at a place that far before a fork can say "straight on" where the way then turns.
- A face that's read before a bend of over 45° isn't checked at the fork beyond it, where its arrows may mean other paths.
- A sign at the top of stairs can name a step-free place to people who read it from the bottom. The page says that they have no step-free way, but counts their trip as good.
- The three spots needn't be in a row. Separate glimpses between trees count as reading a sign.
- A step-free place with a range and no step-free way is named on no face, yet its trips count as good and as signed only near the end. Only the warning shows it.
- If every way from a fork to a step-free place has stairs, that place isn't signed there. The page lists those trips.
- Two names that differ only by a doubled space are two places, and look like one on a sign.
- A mark only changes the routes. No sign says to keep off, and a visitor with no arrow to follow may still take a marked path.
- The angles and the letter rule are rules of thumb, and not a standard.

**The paths that are checked can differ from the map.** See that each fork has a letter, and that there's none at the ends of a plain flight.

- The site is flat, so any building, tree or rock hides what's behind it. There are no bridges: a path that's drawn over another always makes a crossroads, so a route could turn where nobody can.
- A bend doesn't join a path that's drawn 1 to 2 m past it. They overlap on the map, but no fork is checked there until the bend is moved.
- A point that's dragged to 1 or 2 m from a path isn't joined to it if the point already leads straight to one of that path's ends. So a fork can go unchecked, and a flight that's moved onto a path, and not drawn along it, can leave a level way under it.
- Just beside a narrow fork, where two paths overlap, a flight can start on the other path. It then makes new forks, and leaves a level way. With paths from (0, 0) to (10, 33) and to (3, 49), stairs from (0, 3) to (7, 23) do that.
- An older plan isn't repaired. Where its stairs were drawn along a slanting path, it may have a level way under them, with a fork at each end. Delete that way.
- Deleting a flight of 2 m or less joins its two ends by a level way.

**Some ways in can't be signed.**

- That's so of any that's under 3 m long, from another fork or from a place, even for those who only pass that place. The page blames a sign, though none would help.
- A bend that's clicked just beside a path, or a path that's drawn just past a fork, can make two forks that close.

**Work can be lost.**

- New lists ten plans, and New or Open drops the oldest with no warning. A plan that you go back to and change is listed in both versions while there's room. Undo doesn't outlast the page, so use **Save a copy** for a plan that matters.
- Undo can move the selection to other scenery, and Backspace in the open New menu deletes what's selected. Undo brings back what was deleted.

**The page has rough edges.**

- A walk can show more meters than its trip has, if the route changes during it.
- A range is typed with no comma.
- Each edit is slow on a site with hundreds of paths.

## The code

site/src/rules has the plain functions and their claims, with the longer proofs in its proofs folder, site/src/state has the vars, and site/src/views draws them.

The page uses Stet's look, icons, tabs, menus, dialog, toasts, tooltips, shortcuts, uploads, data table, gestures and undo. It leaves out extra/zoomable, which is for a picture with edges and takes every drag as a pan, and extra/panes, since the panel has one useful width and goes under the map on a phone. Lines per face is a plain select, since its few choices need no search.
