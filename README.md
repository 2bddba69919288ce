# A Slice of Forest

This is a web page for checking a forest parcel's stand boundaries before you walk it. A stand is a stretch with one kind of growth. The page makes up a strip of airborne laser points, 2.4 km long and 10 m wide, and from those alone it finds the ground, the treetops and the boundaries. It gets some of them wrong, so it lists the places to check on foot, and keeps what you correct. There are 99 parcels, and there's no server.

## Check your first boundary

Run this in the project's folder, and open http://127.0.0.1:8080.

    stet run --watch

Stet's pages are experimental, and this one has been tried only in Chromium. These figures are from a first visit, with the usual settings.

1. The page opens on parcel 1. The top bar says that it has 2,075 trees and 14 stands.
2. Open the **Walk** tab. It lists five stops, at 294, 1,248, 2,170, 2,218 and 2,294 m. The first four are *Possible*, which means that a boundary may be missing there. The last is *Doubtful*, which means that its boundary may not be real.
3. Click **1,248 m**, and the picture goes there. The 50 m before the stop have 360 trees a hectare and a mean height of 24.6 m. The 50 m after it have 540, and "25.1 m?", where the question mark says that the height is uncertain. Pine gives way to spruce of the same height here, and the page has missed it.
4. Click that stop's **Boundary**. There are now 15 stands, and four stops are left to answer. Stand 8, which had 138 trees, has become stand 8 with 49 and stand 9 with 89.
5. Type `Pine gives way to spruce` in that stop's note, and press Enter.
6. Click **Download the walk**. You get this file, parcel-1-walk.csv:

```csv
place_m,state,before_trees_per_ha,before_mean_height_m,after_trees_per_ha,after_mean_height_m,before_mean_is_uncertain,after_mean_is_uncertain,note
294,Possible,80,12.4,20,21.4,no,no,
1248,Boundary,360,24.6,540,25.1,no,yes,Pine gives way to spruce
2170,Possible,340,12.7,60,17.0,yes,no,
2218,Possible,40,12.3,60,23.9,no,no,
2294,Doubtful,20,18.2,340,24.2,no,no,
```

Your answer and your note are corrections, like a split or a merge. They're saved in the browser, and the Corrections tab lets you take each one back.

### What else you can do

- **Look around.** Drag to travel, and scroll or pinch to zoom. The arrows beside "Boundary" visit each boundary in turn. "Level the ground" makes heights easy to compare, and `?` lists the keys.
- **Count trees.** Drag the cursors A and B, or type their places in whole meters from 0 to 2,400, to read the trees between them. Point at the bars, or Tab to them, for the count at each height.
- **Correct a stand.** Click it to split or merge it, or drag a boundary by its grip. The table of stands downloads as CSV.
- **Correct a tree.** Click it to see how it was measured, to merge its crown with a neighbor's, to split it at a lesser peak, or to say that it's no tree.
- **Add a stop** of your own, with the form at the end of the Walk tab.
- **Tune the detection.** The Detection tab has the settings, and can show what the forest was really made from. "Keep clearings whole" joins the Open stands that a few seed trees have cut a clearing into, and spares you the stops between them.

## What's proved, and what's only tested

These things are proved, for any laser points, settings and corrections, within the limits that the rules below give:

- Each tree is measured from the ground that was found beneath it, and its height is uncertain exactly when too few points reached the ground nearby.
- Each tree is in exactly one stand, and the figures for a stand or between the cursors are right for the trees there.
- No setting undoes a correction of yours. Two crowns that you merge stay one tree.
- The walk has just the stops that its rule calls for, and an answer changes no boundary 10 m or more from its stop.
- "Keep clearings whole" only takes boundaries away, and never one of yours.

These things are only tested, so they're checked just for the cases that were tried:

- **That the page finds the real ground, treetops and boundaries.** The proofs take those as they were found. The walk misses some of the page's mistakes, so look about you between the stops too.
- **That the controls and the pictures work.** That includes whether a press reaches what you meant, and whether the rules are given the right values. The tests use a mouse and an emulated finger, and no real phone has been tried.
- **That your work is saved,** and that Undo works. Saving has [one known fault](#saving).

The proofs also don't rule out a panic, which is an error that stops what the page was doing.

## The rules

Each rule is proved, except for its controls, its saving and what the note under it leaves out. The note also links to the rule's claims, which are the statements that `stet prove` proves.

### Rule 1: A tree's height is measured from the ground beneath that tree

The ground is taken at the top's own distance and offset, and is interpolated between its four nearest corners, to within 2 cm. A height is uncertain exactly when fewer than 10 points reached the ground within 2.5 m, and that number is a setting. A point counts if it's at most 15 cm above the ground. A mean height is uncertain exactly when more than half of its trees' heights are. Either one then has a question mark, wherever it's shown.

*Writing the question marks is only tested. Claims: [survey.stet](site/src/rules/survey.stet), [trees.stet](site/src/rules/trees.stet), [ground.stet](site/src/rules/ground.stet).*

### Rule 2: Each tree belongs to exactly one stand

That's the stand that its top is in. A top right on a boundary belongs to the stand that starts there, and is counted between the cursors in the same way.

- The stands lie end to end over the whole strip, no top is listed twice, and their counts add up to the total. Before you correct them, none is shorter than "Shortest stand".
- The count, tallest tree, mean height, density and classes of height are those of just the trees in the stand, or between the cursors.
- Picking a place picks the stand that it's in, even once it's rounded to a whole meter.
- A stand is Open exactly when it has fewer than 150 trees a hectare, rounded as the table shows it. Any other stage, such as Young, goes by mean height alone, so a stunted pine bog is called saplings.

*The stage of a stand that isn't Open is only tested. Claims: [survey.stet](site/src/rules/survey.stet), [stands.stet](site/src/rules/stands.stet), [trees.stet](site/src/rules/trees.stet), [detection.stet](site/src/rules/detection.stet).*

### Rule 3: Your splits and merges survive any change of settings

That goes for stands and for crowns, and also for a move and for "Not a tree". Only a later correction of yours can change one, and only where it says the opposite. So a merged stand that's split again doesn't get its old boundary back. Away from your corrections, the trees and boundaries are just those that were detected.

- Correcting a stand adds, removes or moves just the boundary that you meant, under the settings that you have then. Under others, a merge or a move also keeps out any boundary that's detected along its stretch. A merged stand keeps both of its ends, wherever the settings would now put them.
- Your boundaries keep 10 m clear of all others, and a detected one that comes closer gives way. So no stand is shorter than that, unless the save was edited by hand. A split or a move is made unless there's no room for it, or nothing would move.
- The tops that a split or a merge leaves stay trees, even under "Lowest tree". Boundaries are found from the tops as detected, so correcting a crown never moves one.
- Taking a correction back takes no other off the list, though a later one may still hold the same place. Taking back the first of two moves can leave both the detected boundary and the one that you last moved it to.

*No claim is about the example of two moves. Claims: [survey.stet](site/src/rules/survey.stet), [stand_choices.stet](site/src/rules/stand_choices.stet), [stand_fixes.stet](site/src/rules/stand_fixes.stet), [crown_fixes.stet](site/src/rules/crown_fixes.stet), [app.stet](site/src/app.stet).*

### Rule 4: Two merged crowns are exactly one tree under any settings

A merge keeps the higher top. It hides the other, all that's between the two, and the lesser peaks of both crowns as they were when you made it. Other crowns still follow the settings. Only you can make a tree of a hidden peak, by a later split, by Undo or by taking the merge back.

A lesser peak is part of a crown if it's within 3.5 m of that tree's top, seen from above, and no other tree's top is nearer, whether or not it's offered for a split. So a merge takes away just one tree when you make it, but one that's made at a wide Crown width can hide more trees at the usual one. The page doesn't say so.

- **A merged tree's peaks are its alone,** even where another top is nearer. Those are the tops that it absorbed and the lesser peaks of its crowns, but not a peak that only lay between two tops.
- **You're offered three merges and three splits,** or all of them if there are fewer. The merges are with the nearest trees within 5 m that have no third tree in between. The splits are at the crown's own peaks, however far away a merge has left them, with absorbed tops first.
- **Correcting one tree never takes hold of a top that another absorbed.** So two trees aren't offered for a merge while such a top lies between them. When you take a merge back, its absorbed top follows the settings again, unless you have since corrected that same tree or top.
- **A split makes a tree of just the peak that it names.** The merge still hides the others. Those that are within 3.5 m of the new tree, and nearer to it, are then that tree's alone.
- **A tree that's merged again keeps all that it had** and that you haven't split off, even if you then take back the earlier merge.
- **A top that's "Not a tree" is in no crown,** isn't offered for a split, and doesn't stop a merge across it. If you then take back "Not a tree", a top between two merged tops stays hidden until you take that merge back too. A merged tree that's "Not a tree" keeps all that it had, so its absorbed tops still stop a merge across them.

*This rule is proved only in these parts:*

- *The two crowns are one tree, whatever else you make or take back, until a later correction says otherwise. This leaves out a save that was edited by hand, and a merge [from before this rule](#saves-from-earlier-versions). It's only tested that a peak between them stays hidden if it was a third tree's, or "Not a tree". Claims: [merged_crown_claims.stet](site/src/rules/merged_crown_claims.stet).*
- *The offers, what's in a crown and what a merge covers are as above. The order of the splits after the absorbed tops, and so which make the three, is only tested. Claims: [crown_choices.stet](site/src/rules/crown_choices.stet).*
- *A top stays absorbed, or "Not a tree", until you correct that very top. A tree keeps each peak that a merge gave it, until you correct that peak, split off a top near it, or merge the tree into another. It holds no peak that no merge named, and loses those that go with a top that you split off it. That loss isn't proved for a top that's near an earlier split. Claims: [holds.stet](site/src/rules/holds.stet).*
- *No offer between other trees covers an absorbed top, so long as you have corrected neither that top nor the tree that absorbed it. That taking the merge back then gives the tree back is only tested. Claims: [absorbed_top_claims.stet](site/src/rules/absorbed_top_claims.stet).*

### Rule 5: The walk has a stop wherever a boundary is in doubt, or you have written something

The stops are listed in order along the strip, and one that you haven't answered changes no stand. Here "Sensitivity 3" and "Sensitivity 8" mean what would be detected there before any correction, with your other settings unchanged, "Keep clearings whole" among them.

- **Doubtful** is a boundary on the page with none within 10 m at Sensitivity 3, and exactly 10 m is within. One that you split at or moved to is never doubtful, even once a merge keeps it as an end. A merge's other ends can be.
- **Possible** is a boundary at Sensitivity 8 that's at least 20 m from every boundary on the page and every answered stop. There's none where a merge or a move keeps detected boundaries out. So a merge hides the Possible stops along its stretch, even when it only reverses a split.
- **Note** is an unanswered stop that has a note, and is neither Doubtful nor Possible.
- No two stops are less than 10 m apart. A Doubtful or Possible stop gives way to one that has a note or an answer.

*It's only tested that your own stops keep 10 m apart, and that the sensitivities are 3 and 8 with your other settings. Claims: [stops.stet](site/src/rules/stops.stet), [stop_claims.stet](site/src/rules/stop_claims.stet), [survey.stet](site/src/rules/survey.stet).*

### Rule 6: An answer changes no boundary 10 m or more from its stop

It also makes no other boundary yours, takes none of yours away but one at its own meter, and answers no other stop. "Boundary" puts a boundary of yours at that meter, and "No boundary" keeps out any that's less than 10 m away. A new answer replaces the stop's old one.

- An answer is refused just when a boundary of yours is at another meter less than 10 m away, and that includes the ends that a merge keeps. The refusal names that boundary, and changes nothing.
- While your later corrections undo an answer, its state is **Changed since**, which still counts as answered.

*Claims: [answers.stet](site/src/rules/answers.stet), [stop_claims.stet](site/src/rules/stop_claims.stet).*

### Rule 7: Your answers and notes survive any change of settings

Only you can change one, and its stop stays at its meter.

- A note is one line of up to 200 characters, which are counted as Unicode code points. A pasted line break becomes a space, and a blank note removes the old one. A note changes no other note.
- A note adds a stop at any whole meter from 10 to 2,390, unless it's blank or too long, or a stop is less than 10 m away. That includes a stop at the very same meter, so the form never overwrites a note.

*It's only tested that each stop shows its own note, that a note is kept to one line, and what counts as blank. Claims: [stop_claims.stet](site/src/rules/stop_claims.stet), [notes.stet](site/src/rules/notes.stet), [stops.stet](site/src/rules/stops.stet), [app.stet](site/src/app.stet).*

### Rule 8: While "Keep clearings whole" is on, each run of neighboring Open stands is one stand

What's Open goes by your other settings, and any other neighbors stay apart. The switch never adds a boundary, moves one, or changes a tree or its height. Turning it on and off again gives back the same stands and stops. It's a setting for every parcel, and is off at first.

- It joins the stands as they're detected, and your corrections go on top. So a boundary of yours stays, even between two Open stands, and that includes the ends of a stand that you merged.
- No correction changes which stands are joined, or an answer could break rule 6. So a stand that's Open only through your corrections stays apart from an Open neighbor, until you merge them. One that was Open as detected is joined, even if your corrections have brought it up to 150 trees a hectare.

*Which stands are joined is proved only for a parcel with no corrections, to stands or to trees. It's only tested that the switch starts off, that the walk follows it, and that turning it off gives back the same stands and stops. Claims: [clearing_claims.stet](site/src/rules/clearing_claims.stet).*

## The rest of the fine print

None of this section is proved.

### Saving

Corrections and settings are saved in the browser, and corrections outlast a crash of it. If corrections can't be saved or can't be read, the page says so. Settings that can't be read give the usual ones, with no warning. Undo goes back as far as a reload, or another tab's change to the same parcel. The test of a crash only wipes Stet's `:local` area, and a real one was tried by hand.

**There's one known fault.** If a tab's save has failed and another tab then saves, the first tab saves nothing more, even once there's room. Its warning stays up, and a reload loses what it couldn't save.

### Typing in a field

- **What you type is entered at Enter, or as you leave the field for anything else on the page.** It goes to the stop, boundary or cursor that you typed it for, or is refused with a message. A new stop waits for Enter or "Add the stop", and a note that's too long stays in its field until you mend it. Scrolling leaves a number as it is, and Escape in "Starts at" or "Ends at" drops it and closes the panel. A reload loses whatever isn't entered.
- **A press acts on the stop, stand or place that it named when you pressed,** and on no other. The page stays still until you let go, and then enters your typing and does what you pressed. So a tap on the sky picks the stand that was there, even if your typed end gives that place to its neighbor.
- **Typing an end keeps the place that you picked** while it's at least 10 m inside both ends, and otherwise the nearest such place is offered. If a press on "Split at" enters an end that leaves no room there, it moves the end, splits nothing, and says why.
- **Ctrl+Z and Ctrl+Shift+Z change only the field that you're in,** while it has typing that isn't entered. Otherwise they're the top bar's Undo and Redo. Once you've undone all of that typing, Ctrl+Shift+Z brings it back, and a new press of Ctrl+Z is the top bar's Undo. Typing in one field, or undoing it, never changes another's text.

### What the page draws and downloads

- The stops are diamonds in the picture and the overview, and are amber until they're answered.
- A crown's outline and colors go by its top's place and height, so they don't show all that a merged tree has. A split that's offered over 8 m along the strip is outside the tree panel's picture.
- A tree's height is written beside or under its top, with a line to it, where the height axis or the picture's upper edge would hide it. The view from above says how much it's flattened or stretched.
- Every field for a place shows any place whole, by touch or mouse, in a window from 320 pixels wide. On a phone the table shows each stand's stage, ends, trees and mean height, and scrolls sideways to the rest.
- The numbers in a CSV have no question marks. Instead, the stands' last column, `mean_is_uncertain`, says yes or no, and the walk has such a column for each side of a stop.
- In the walk's CSV, a note that a spreadsheet would run as a formula or turn into a number or a date, such as `=1+1`, `- oja` or `3-4`, gets a `'` in front. So does a formula right after a comma or a semicolon in it. Any other note is as you wrote it.

### Saves from earlier versions

What an earlier version saved still opens, with these limits:

- **A merge of crowns that was saved before rule 4** names only its two tops, and not its settings, so its crowns can't be worked out. It holds those tops and what's between them, but a lower Crown width or Lowest tree can still make a tree of a lesser peak elsewhere in its crowns. To have it hold those too, take it back and make it again. The page doesn't point out such merges.
- **Two earlier merges may hold one peak,** which is then hidden until both are taken back. An absorbed top is offered by the tree that absorbed it, and any other peak by the later of the two. The proof that a tree keeps its peaks leaves out a top that was already absorbed or "Not a tree" when such a merge listed it.
- **Those versions didn't save which of a crown's peaks had been trees.** So if one of them merged a tree twice, and the first merge is taken back, its absorbed top counts as just a lesser peak of that tree.
- **Settings that were saved without "Keep clearings whole"** open with it off.

Going back to an earlier version can lose work:

- Corrections are now saved in Stet's `:unsent` area. The first versions saved in `:local`, which is still read and never changed, so they show your corrections as they were before the upgrade.
- A version from before the Walk tab says that it can't read a save that has an answer, and drops the notes from one that has none.
- A version from before "Keep clearings whole" ignores the switch, and drops it when it next saves the settings.

### How much the detection gets right

The tests compare all 99 parcels with the forests that they were made from, under the usual settings and with no corrections.

- **The ground** is within half a meter under any tree that isn't marked uncertain. That's tested under every peak, so it holds under any settings. The worst is 0.497 m, in parcel 69, because the lowest twigs of a dense thicket pass for ground. Under an uncertain tree it can be further out.
- **Over 78% of the trees** are found in each parcel, and over 90% of its tops are real.
- **Over 90% of all the boundaries** are found to within 10 m. So are at least three quarters in each parcel, except for parcel 64, where 6 of 12 are. Three of its misses are between stands of nearly the same height, and three are edges of clearings with tall seed trees, which are put 15 to 51 m out.

A real boundary is missed if the page has none within 10 m, and one on the page is false if no real one is that near. So a boundary that's put further out counts once as each. The walk catches a mistake if it has a stop within 10 m of it.

| | Usual settings | "Keep clearings whole" |
|-|-|-|
| Missed boundaries caught | 65 of 110 | 65 of 110 |
| False boundaries caught | 31 of 44 | 10 of 23 |
| All mistakes caught | 96 of 154, or 62% | 75 of 133, or 56% |
| Stops | 415, or about four to a parcel | 230 |
| Stops at no mistake | 319 | 155 |

The share is lower with the switch on only because the 21 false boundaries that go were all caught before.

Other tests check which points are peaks, how the settings choose among them, and that the search for boundaries loses nothing by the cuts that it skips.

## The code

    stet test     # This needs Chromium, and takes about ten minutes.
    stet prove

In site/src, made_up/ grows the forest and flies the laser, rules/ has the detection and the rules, and picture/ has the geometry and painting. None of those has a var or a view. state/ holds what the page knows, and views/ shows it.

- **Claims** sit on their functions, or in `rules/*_claims.stet`. A search for "rule 3" finds that rule's main ones.
- **Every text field** is a `PlaceField` or a `NoteField`, which keeps its typing in state/drafts.stet. [entry_timing.stet](site/src/views/entry_timing.stet) says when that's entered, and why. A button that entering it could rename or remove has to be a `ButtonAsDrawn`.
- **A function that can refuse what's asked** returns an optional `Refusal`, and [refusal_messages.stet](site/src/views/refusal_messages.stet) has the words for each.
- **Saved corrections name places and peaks** in a parcel. So a change to made_up/, or one that finds other peaks, would strand them, and a test of every parcel guards against that.

The compiler also checks who can save, by the claims in [app.stet](site/src/app.stet) and [typing.stet](site/src/views/typing.stet). Only three functions save anything: one for corrections, one for settings and one for which parcel is open. The first is reached only by the controls that are listed there, and by entering typing as a note or a move. The second is reached only by the Detection tab, which can't reach the first. The claims don't say what those functions save, or where, so it's only tested that saving a setting or the parcel leaves the corrections alone.

The page uses Stet's look, data_table, gestures, undo, zoomable's buttons, icons, tabs, dialog, toasts, tooltips and shortcuts. These parts were left:

- extra/zoomable's frame scales a finished picture equally both ways. The strip is painted afresh at each zoom, with its own vertical scale.
- widgets/range_slider spans a fixed range, and its thumbs can't cross. The cursors stand on a chart that pans and zooms.
- extra/data_table's cards fit only three stands on a phone's screen, so there the table has narrower columns instead.
- extra/data_table isn't used for the stops, which are a short form each, in a fixed order, in a narrow panel.
- extra/panes keeps its panes side by side, and here they stack into one scrolling column on a phone.
