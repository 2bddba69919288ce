# A Slice of Forest

A web page for checking a parcel's stand boundaries before walking it. It makes up a strip of airborne laser points, 2.4 km long and 10 m wide, and from those alone finds the ground, the treetops and the places where one kind of growth gives way to another. There are 99 parcels, and no server.

    stet run --watch    # serves it at http://127.0.0.1:8080
    stet test           # most page tests need Chromium, and take a few minutes
    stet prove

It's written in Stet, whose pages are experimental. It has been tried only in Chromium.

## Using it

- **Look.** Drag to travel, and scroll or pinch to zoom. The arrows beside "Boundary" visit each boundary in turn. "Level the ground" makes heights easy to compare, and `?` lists the keys.
- **Count.** Drag the cursors A and B, or type their places, to read the trees between them.
- **Correct a stand.** Click it to split or merge it, or drag a boundary by its grip. Parcel 1 has a boundary to find, at about 1,250 m, where pine gives way to spruce of the same height.
- **Correct a tree.** Click it to see how it was measured, to merge its crown with a neighbor's, to split it at a lesser peak, or to say that it's no tree.
- **Tune.** The Detection tab has the settings, and can show what the forest was really made from.

Corrections and settings are saved in the browser. The table of stands downloads as CSV.

## The rules

1. **A tree's height is measured from the ground beneath that tree,** at its top's own distance and offset. It's uncertain if fewer than 10 points reached the ground within 2.5 m, and that number is a setting. An uncertain height has a question mark.
2. **Each tree belongs to exactly one stand,** the one that its top is in. A top right on a boundary belongs to the stand that starts there, and is counted between the cursors in the same way.
3. **The surveyor's splits and merges survive any change of settings,** for stands and for crowns. Only a later correction of her own can change one.
4. **Two merged crowns are exactly one tree under any settings.** A merge is about both whole crowns, as they were when she made it. A lesser peak is part of a crown if it was then within 3.5 m of that tree's top, seen from above, and no other tree's top was nearer, whether or not it was offered for a split. Only she can make a tree of one, by a later split, by Undo or by taking the merge back. The higher top is kept, no other top is counted between the two, and other crowns still follow the settings.
   - A tree that's merged again keeps all that it had, even if she then takes back the earlier merge. That leaves out any top that she split off in between, and the peaks within 3.5 m of that top that are nearer to it.
   - A split makes a tree of just the peak that it names. The merge still holds the others.
   - **A merge that was saved before this rule** names only its two tops, and not the settings that it was made under, so its crowns can't be worked out. It holds those tops and what's between them, but a lower Crown width or Lowest tree can still make a tree of a lesser peak elsewhere in its crowns. To have it hold them too, take it back and make it again.

The brief left these open:

- A merged stand keeps both of its ends, even if the settings would now put them elsewhere.
- Her boundaries keep 10 m clear of others. A detected boundary that comes closer gives way.
- The tops that a split or a merge leaves stay trees, even under "Lowest tree".
- Boundaries are found from the tops as detected, so correcting a crown never moves one.
- A stand's stage, such as "Young", goes by mean height and density alone. So a stunted pine bog is called saplings.

## What's proved

These hold for any ground, any detected tops and boundaries, and any list of corrections. Most are claimed on `resolve`, in site/src/rules/survey.stet.

- Each tree's height is its top's elevation less that of the ground that was found beneath it, which lies between the ground's four nearest corners. The tree is uncertain exactly when too few of the points within 2.5 m are at most 15 cm above that ground. Finding the ground, the interpolation between those corners and the formula for distance are only tested.
- The stands lie end to end over the whole strip. Each tree is in exactly one, and their counts add up to the total.
- Every split, merge, move and removal shows in the result, unless a later correction says the opposite about a place that it covers. Where no correction covers a place, the trees and boundaries there are just those that were detected.
- A merge that's offered makes one tree of two, with the higher top, and takes no third tree away. It covers every lesser peak of both crowns, and what either tree still has from an earlier merge. It covers nothing else but what's between the two tops, or what an earlier merge gave either tree. These are claimed on `merges`, in site/src/rules/crown_choices.stet. That the settings only choose among those peaks, the formulas for distance and "between", and just what a top that was split off takes with it are only tested.
- The trees between two cursors are exactly those whose tops are there, and the histogram's counts add up to theirs.

## What's only tested

- **How good the detection is,** against the forests that the points were made from. In the few parcels that are tested, it finds over 80% of the trees, and of the boundaries to within 10 m. The ground under a tree that isn't marked uncertain is within half a meter. It can be that far out because the lowest twigs of a dense thicket pass for ground.
- Mean heights, densities, stages, and which crown corrections are offered.
- All of the page: that it passes the right values to the rules, what it draws and writes, its gestures, Undo, and saving, including from two tabs and reading merges that were saved earlier.

## The code

In site/src, made_up/ grows the forest and flies the laser, rules/ has the detection and the rules, and picture/ has the geometry and painting. None of those has a var or a view. state/ holds what the page knows, and views/ shows it. Saved corrections name places in a parcel, so a change to made_up/ would strand them, and a test guards against that.

It uses Stet's look, data_table, gestures, undo, zoomable's buttons, icons, tabs, dialog, toasts, tooltips and shortcuts. These parts were left:

- extra/zoomable's frame scales a finished picture equally both ways. The strip is painted afresh at each zoom, with its own vertical scale.
- widgets/range_slider spans a fixed range, and its thumbs can't cross. The cursors stand on a chart that pans and zooms.
- extra/panes keeps its panes side by side, and here they stack into one scrolling column on a phone.
