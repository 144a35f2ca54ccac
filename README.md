# Visitor Sign Placer

A site plan that works out where each sign can be read, writes its arrows, and finds the forks where a visitor would be left guessing. It runs in the browser with no server, and keeps the plan there. It's written in Stet, whose pages are experimental.

    stet run --watch    # serves the page
    stet prove          # proves the claims
    stet test           # runs the tests, some of them in Chromium

## Using it

It opens on Huldufoss, a made-up waterfall whose signs fail on the way back to the buses. **New** gives an empty site.

1. **Draw** paths, stairs and places, and the buildings, trees and rock that hide signs. Paths that touch or cross are joined.
2. **Place signs,** and set each one's facing and letter height. A yellow fan shows where a face can be read, and green dots show where a walker reads it.
3. **Unsigned** lists each way into a fork where someone has to guess, and why. **Fix** looks for a sign that works there.
4. **Signs** has the wording of each face, to print or download. **Trips** walks any trip on the map.

## The rules

A visitor is walked from every place to every other, by the shortest way. A sign serves the nearest fork within 12 m. A face counts if, for 3 m of the path before that fork, it's within 45° of square on, within 45° of the walker's heading, no further off than 300 times its letter height, and not hidden. Someone who sets out from a fork reads from where they stand.

A walker can't tell which fork a sign was meant for. So a face is also checked on the way into every other fork that's within 12 m of it or within its letters' reach, and an arrow that could lead its readers astray there is left off.

These are **proved** of the wording for every plan, in any run that finishes:

| Rule | Where, in site/src/rules |
|-|-|
| Someone who obeys an arrow for a place always has a next arrow, or only one way on, until they arrive. They never pass the same point twice. | `arrows_lead_there`, in promises.stet |
| Following the arrows to a step-free place never takes a path with stairs. | The same |
| No face names a place twice, and no two places share a name. | `named_once`, and the claims on `Network` |
| Whoever is counted as reading a face is in front of it, and the back of a one-sided sign isn't a face. | `Signage.new` |
| A decision is judged to be signed just when a face that's read on the way in names the place. | `judge`, in trip.stet |

To keep the first rule, a face leaves a place off until every later fork on the way is signed, and the page says which fork it's waiting for. In that proof, obeying an arrow means taking the path nearest to where it points from the walker's heading, which has to be within 45°.

These are **only tested**:

- The trigonometry that the proofs rest on: bearings, distances, and what blocks a view.
- That the routes are the shortest and none is missed, against a slow search on generated sites.
- That faces get their arrows at all, since blank signs would keep the rules above. A simulated visitor, with geometry of its own, also follows the arrows on generated sites.
- Finding each trip's forks, the list of unsigned decisions, the distances and the fixes.
- Drawing, saving, the downloads and everything that the page shows.

## What it assumes

- The site is flat, so any building, tree or rock hides what's behind it, and no path passes over another.
- A walker applies a sign only at a fork that they read it on the way into, and that's within 12 m of it or within its letters' reach.
- The angles and the letter rule are rules of thumb, and not a standard.
- If every way from a fork to a step-free place has stairs, that place isn't signed there. The page lists those trips.

## The code

site/src/rules has the plain functions and their claims, site/src/state has the vars, and site/src/views draws them.

The page uses Stet's look, icons, tabs, menus, dialog, toasts, tooltips, shortcuts, uploads, data table, gestures and undo. It leaves out extra/zoomable, which is for a picture with edges and takes every drag as a pan, and extra/panes, since the panel has one useful width and goes under the map on a phone.
