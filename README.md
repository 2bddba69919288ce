# A Slice of Forest

A web page for checking a parcel's stand boundaries before walking it. It makes up a strip of airborne laser points, 2.4 km long and 10 m wide, and from those alone finds the ground, the treetops and the places where one kind of growth gives way to another. There are 99 parcels, and no server.

    stet run --watch    # serves it at http://127.0.0.1:8080
    stet test           # most page tests need Chromium, and take a few minutes
    stet prove

It's written in Stet, whose pages are experimental. It has been tried only in Chromium.

## Using it

- **Look.** Drag to travel, and scroll or pinch to zoom. The arrows beside "Boundary" visit each boundary in turn. "Level the ground" makes heights easy to compare, and `?` lists the keys.
- **Count.** Drag the cursors A and B, or type their places in whole meters from 0 to 2,400, to read the trees between them. Point at the bars, or Tab to them, for the count at each height.
- **Correct a stand.** Click it to split or merge it, or drag a boundary by its grip. Parcel 1 has a boundary to find, at about 1,250 m, where pine gives way to spruce of the same height.
- **Correct a tree.** Click it to see how it was measured, to merge its crown with a neighbor's, to split it at a lesser peak, or to say that it's no tree.
- **Walk.** The Walk tab lists the places to check on foot, which are diamonds in the picture and the overview, and amber until they're answered. Click one to see it, answer "Boundary" or "No boundary", and write a note, which is saved at Enter or as you leave its field. The form at the end adds a stop of your own, and "Download the walk" gives the list as CSV.
- **Tune.** The Detection tab has the settings, and can show what the forest was really made from. "Keep clearings whole" joins the Open stands that a few seed trees have cut a clearing into, and spares you the stops between them.

Answers and notes are corrections too. Corrections and settings are saved in the browser, and corrections outlast a crash of it. If corrections can't be saved or can't be read, the page says so. Settings that can't be read give the usual ones, with no warning. Undo goes back as far as a reload, or another tab's change to the same parcel. The table of stands downloads as CSV. On a phone it shows each stand's stage, ends, trees and mean height, and scrolls sideways to the rest.

**A known fault:** if a tab's save has failed and another tab then saves, the first tab saves nothing more, even once there's room. Its warning stays up, and a reload loses what it couldn't save.

### Typing in a field

- **What you type is entered at Enter, or as you leave the field for anything else on the page.** It goes to the stop, boundary or cursor that you typed it for, or is refused with a message. A new stop waits for Enter or "Add the stop". Scrolling leaves a number as it is, and Escape in "Starts at" or "Ends at" drops it and closes the panel. A reload loses what you're still typing.
- **A press acts on the stop, stand or place that it named when you pressed,** and on no other. The page stays still until you let go, and then enters your typing and does what you pressed. So a tap on the sky picks the stand that was there, even if your typed end gives that place to its neighbor.
- **Typing an end keeps the place that you picked** while it's at least 10 m inside both ends, and otherwise the nearest such place is offered. If a press on "Split at" enters an end that leaves no room there, it moves the end, splits nothing, and says why.
- **Ctrl+Z and Ctrl+Shift+Z change only the field that you're in,** while it has typing that isn't entered. Otherwise they're the top bar's Undo and Redo. Once you've undone all of that typing, Ctrl+Shift+Z brings it back, and a new press of Ctrl+Z is the top bar's Undo. Typing in one field, or undoing it, never changes another's text.
- Every field for a place shows any place whole, by touch or mouse, in a window from 320 pixels wide.

### How many mistakes the walk catches

With the usual settings and no corrections, the 99 parcels have 154 mistaken boundaries, and **the walk has a stop within 10 m of 96 of them, or 62%.** That's 65 of the 110 real boundaries with none on the page within 10 m, and 31 of the 44 on the page with no real one within 10 m. A boundary that's put more than 10 m out counts once in each. There are 415 stops in all, about four to a parcel, and 319 of them are at no mistake.

With "Keep clearings whole" on, there are **23 false boundaries instead of 44, and 230 stops instead of 415.** The same 110 real ones are missed. The walk then catches 75 of the 133 mistakes, or 56%: 10 of the false boundaries and 65 of the missed. The share is lower only because the 21 false ones that go were all caught before. 155 of the stops are at no mistake.

## The rules

1. **A tree's height is measured from the ground beneath that tree,** at its top's own distance and offset. It's uncertain if fewer than 10 points reached the ground within 2.5 m, and that number is a setting. An uncertain height has a question mark. **So does a mean height, wherever it's shown, exactly when more than half of its trees' heights are uncertain.** The CSV's numbers are plain, and its last column, `mean_is_uncertain`, says yes or no. The walk's CSV has such a column for each side of a stop.
2. **Each tree belongs to exactly one stand,** the one that its top is in. A top right on a boundary belongs to the stand that starts there, and is counted between the cursors in the same way.
3. **The surveyor's splits and merges survive any change of settings,** for stands and for crowns. Only a later correction of her own can change one.
4. **Two merged crowns are exactly one tree under any settings.** A merge is about both whole crowns, as they were when she made it. A lesser peak is part of a crown if it was then within 3.5 m of that tree's top, seen from above, and no other tree's top was nearer, whether or not it was offered for a split. The exceptions are below. Only she can make a tree of one, by a later split, by Undo or by taking the merge back. The higher top is kept, no other top is counted between the two, and other crowns still follow the settings. So a merge that's made at a wide Crown width can hide more trees at the usual one, and the page doesn't say so.
   - **All that a merged tree has is that tree's alone,** even where another top is nearer. That's the tops that it absorbed and the lesser peaks of the crowns, but not a peak that only lay between two tops. No other crown includes it. The merged tree offers to split it off, however far away it is, with absorbed tops first and three splits at most.
   - **Correcting one tree never takes hold of a top that another tree absorbed.** So two trees aren't offered for a merge while such a top lies between them. When she takes a merge back, the absorbed top follows the settings again, unless she has since corrected that same tree or top.
   - A top that's "Not a tree" is in no crown, and isn't offered for a split. It doesn't stop a merge across it. **If she then takes back "Not a tree", a top between two merged tops stays hidden,** until she takes that merge back too.
   - A tree that's merged again keeps all that it had, even if she then takes back the earlier merge. That leaves out any top that she split off in between, and the peaks within 3.5 m of that top that are nearer to it.
   - A split makes a tree of just the peak that it names. The merge still hides the others, and those that go with the new tree are then that tree's alone.
   - A merged tree that's "Not a tree" keeps all that it had, so its absorbed tops still stop a merge across them.
   - Two merges that an earlier version saved may hold one peak, which is then hidden until both are taken back. An absorbed top is offered by the tree that absorbed it, and any other peak by the later of the two. Nor did those versions save which of a crown's peaks had been trees. So if one of them merged a tree twice, and the first merge is taken back, its absorbed top counts as just a lesser peak of that tree.
   - **A merge that was saved before this rule** names only its two tops, and not the settings that it was made under, so its crowns can't be worked out. It holds those tops and what's between them, but a lower Crown width or Lowest tree can still make a tree of a lesser peak elsewhere in its crowns. To have it hold them too, take it back and make it again. The page doesn't point out such merges.
5. **The walk has a stop wherever a boundary is in doubt, or she has written something.** "Sensitivity 3" and "Sensitivity 8" mean what would be detected there, with her other settings unchanged, "Keep clearings whole" among them, and before any correction.
   - **Doubtful** is a boundary on the page with none within 10 m at Sensitivity 3, and exactly 10 m is within. One that she split at or moved to is never doubtful, even once a merge keeps it as an end. A merge's other ends can be.
   - **Possible** is a boundary at Sensitivity 8 that's at least 20 m from every boundary on the page and every answered stop. There's none where a merge or a move keeps detected boundaries out. So a merge hides the Possible stops along its stretch, even when it only reverses a split.
   - A stop with a note or an answer stays at its meter under any settings, and a Doubtful or Possible stop less than 10 m from it gives way. If it's unanswered, and neither Doubtful nor Possible, its state is **Note**.
   - **A stop that she hasn't answered changes no stand.**
6. **An answer changes no boundary 10 m or more from its stop, makes no other boundary hers, and answers no other stop.** "Boundary" puts a boundary of hers at that meter, and "No boundary" keeps out any that's less than 10 m away. A new answer replaces the stop's old one. An answer is refused if a boundary of hers is at another meter less than 10 m away, and that includes the ends that a merge keeps. While later corrections undo an answer, its state is **Changed since**, which still counts as answered.
7. **Her answers and notes survive any change of settings.** Only she can change one. A note is one line of up to 200 characters, and a blank one removes it. A note adds a stop at any whole meter from 10 to 2,390, unless a stop is less than 10 m away.
8. **While "Keep clearings whole" is on, each run of neighboring Open stands is one stand.** Open is fewer than 150 trees a hectare under her settings, rounded as the table shows it. Any other neighbors stay apart. The switch never adds a boundary, moves one, or changes a tree or its height, and turning it on and off again gives back the same stands and stops. It's a setting, for every parcel, and is off at first and in settings that were saved without it.
   - **It joins the stands as they're detected, and her corrections go on top.** So a boundary of hers stays, even between two Open stands, as rules 3 and 7 need. That includes the ends of a stand that she merged.
   - Nor does a correction change which stands are joined, or an answer could take away a boundary far from its stop, against rule 6. So a stand that's Open only through her corrections stays apart from an Open neighbor, until she merges them. One that was Open as detected is joined, even if her corrections have brought it up to 150.

The brief left these open:

- A merged stand keeps both of its ends, even if the settings would now put them elsewhere.
- Her boundaries keep 10 m clear of others. A detected boundary that comes closer gives way.
- Taking back the first of two moves of a boundary can leave both the detected boundary and the one that she last moved it to.
- The tops that a split or a merge leaves stay trees, even under "Lowest tree".
- Boundaries are found from the tops as detected, so correcting a crown never moves one.
- A crown's outline and colors go by its top's place and height, so they don't show all that a merged tree has. A split that's offered over 8 m along the strip is outside the tree panel's picture.
- A tree's height is written beside or under its top, with a line to it, where the height axis or the picture's upper edge would hide it. The view from above says how much it's flattened or stretched.
- A note's characters are Unicode code points, and a pasted line break becomes a space. One that's too long stays in its field until she mends it or reloads.
- The form for a new stop also refuses the very meter of a stop, so that it never overwrites a note.
- In the walk's CSV, a note that a spreadsheet would run as a formula or turn into a number or a date, such as `=1+1`, `- oja` or `3-4`, gets a `'` in front. So does a formula right after a comma or a semicolon in it. Any other note is as she wrote it.
- A stand's stage, such as "Young", goes by mean height and density alone. So a stunted pine bog is called saplings.

## What's proved

These hold for any laser points, any settings and any corrections, unless a limit is given. Three gaps apply to them all:

- They're about the rules, and not the controls. That a click or a tap reaches the stop, stand or tree that she meant, and that her work is saved, are only tested. Saving has the known fault above.
- They take the ground, the peaks and the detected boundaries as they were found. Finding those well is only tested.
- They don't rule out a panic.

The claims are in site/src/rules, most of them on `resolve` in survey.stet.

- **Heights.** A tree's height is its top's elevation less that of the ground beneath it, which is interpolated between the ground's four nearest corners, to within 2 cm. It's uncertain exactly when too few points reached the ground within 2.5 m. A point counts if it's at most 15 cm above the ground.
- **Stands.** They lie end to end over the whole strip. Each tree is in exactly one, no top is listed twice, and their counts add up to the total. Picking a place picks the stand that it's in, even once it's rounded to a whole meter. Before she corrects them, no stand is shorter than "Shortest stand". A stand is called Open exactly when it has under 150 trees a hectare, to the nearest tree.
- **"Keep clearings whole"** changes no tree or height, adds or moves no boundary, and takes away none of hers. In a parcel with no corrections, to stands or to trees, it joins two neighbors exactly when both are Open. After a correction, two Open neighbors can stay apart, as rule 8 says. That the walk follows the switch, and that turning it off gives back the same stands and stops, are only tested. This is in clearing_claims.stet.
- **Corrections survive.** Every split, merge, move, answer and "Not a tree" holds wherever no later correction says the opposite. So a merged stand that's split again doesn't get its old boundary back. Away from her corrections, the trees and boundaries are just those that were detected. Taking one back takes no other off the list, though a later one may still hold the same place.
- **Correcting a stand** adds, removes or moves just the boundary that she meant, under the settings that she has then. Under others, a merge or a move also keeps out any boundary that's detected along its stretch. A split or a move is refused only if there's no room for it, or nothing would move. Her boundaries keep 10 m clear of all others, and no stand is shorter than that, unless the save was edited by hand.
- **Correcting a crown.** She's offered merges with the three nearest trees within 5 m that have no third tree between them, and no top that a third has absorbed. She's offered splits at three of the crown's peaks, with absorbed tops first. Where there are fewer than three, she's offered them all. The rest of the order, and so which other peaks make the three, is only tested.
- **A crown merge** covers both crowns and what's between their tops, and nothing else. It takes away just one tree when she makes it. Under other settings it can hide more, since a lesser peak of either crown may be a tree there.
- **Two merged crowns are one tree,** under any settings and whatever else she has made or taken back. The higher top is counted once, and no other tree stands in either crown or between the tops, unless a later correction of hers says so. This doesn't cover merges that were saved before rule 4, or a save that was edited by hand. A peak that was a third tree's, or was "Not a tree", is no part of either crown, and it's only tested that it stays hidden. This is in merged_crown_claims.stet.
- **What a merged tree has** is in its crown and in no other, and a top that's "Not a tree" is in none. This is in holds.stet.
  - A top stays absorbed, or stays "Not a tree", until she corrects that very top.
  - A tree keeps each peak that a merge gave it, until she corrects that peak, splits off a top near it, or merges the tree into another. That leaves out a top that was already absorbed or "Not a tree" when an earlier version's merge listed it.
  - A tree holds no peak that no merge named, and loses those that go with a top that she splits off it. That loss isn't proved for a top that's near an earlier split.
- **No other tree takes hold of an absorbed top.** No merge or split that's offered between other trees covers it, so long as she has corrected neither that top nor the tree that absorbed it. That taking the merge back then gives the tree back is only tested. This is in absorbed_top_claims.stet.
- **The walk's stops** are just those that rule 5 gives, in order, each with its state. A stop with a note or an answer is listed under any settings, and only her own boundaries can make an answer "Changed since". Two stops that are less than 10 m apart are both hers. It's only tested that her own keep 10 m apart too, that each stop shows its own note, and that the two sensitivities are 3 and 8 with her other settings. This is in stops.stet and stop_claims.stet.
- **An answer** does what rule 6 says, under any settings, and takes no boundary of hers away but one at its own meter. It's refused just when one of hers is in the way, and then names that one and changes nothing. This is in answers.stet.
- **A note** changes no other note, and no boundary. It's refused just when it's over 200 characters and not blank. A new stop is also refused when its note is blank, or a stop is less than 10 m away. Telling what's blank, and keeping a note to one line, are only tested.
- **Figures.** The trees between two cursors are exactly those whose tops are there. The tallest tree, mean height, density and count in each class of height are right for those trees, and for a stand's. A mean is uncertain exactly when more than half of its heights are. Writing the question mark in each place is only tested.

The compiler also checks these claims about the whole page, in site/src/app.stet and views/typing.stet:

- Only the stand, tree, Walk and Corrections panels, a boundary's grip, the top bar's buttons, the keyboard's shortcuts and the function that enters her typing can call the function that saves corrections.
- The function that enters her typing saves only through the code for a note or a move. Only the stand and Walk panels, the picture, the cursors' fields and the end of a press can call it.
- Only the Detection tab can call the one that saves settings, and it can't reach any of those controls.
- Nothing is saved in the browser but by those two functions, and the one that saves which parcel is open.

They don't say what those functions save, or where. So it's only tested that saving a setting or the parcel leaves the corrections alone.

## What's only tested

- **The ground,** against the terrain that the points were made from. Under a tree that isn't marked uncertain it's within half a meter. That's tested under every peak of all 99 parcels, so it holds under any settings. The worst is 0.497 m, in parcel 69, because the lowest twigs of a dense thicket pass for ground. Under an uncertain tree it can be further out.
- **The trees and boundaries that are detected,** in all 99 parcels, but only with the usual settings. Mistakes and stops are also counted with "Keep clearings whole" on. In each parcel it finds over 78% of the trees, and over 90% of its tops are real. Of all the parcels' boundaries together it finds over 90% to within 10 m. In each parcel it finds at least three quarters, except for parcel 64, where it finds 6 of 12. Three of its misses are between stands of nearly the same height, and three are edges of clearings with tall seed trees, which it puts 15 to 51 m out.
- **That the search for boundaries finds the best cuts,** though it skips those that can't win. It's compared with a search that skips none.
- Which points are peaks, how "Lowest tree" and "Crown width" choose among them, and the stage of a stand that isn't Open.
- **All of "Typing in a field",** in Chromium, with a mouse and an emulated finger. No real phone has been tried.
- The rest of the page: that it passes the right values to the rules, what it draws and writes, its gestures, Undo, and saving, including from two tabs and reading what earlier versions saved. The test of a crash only wipes `:local`, and a real one was tried by hand.

## The code

In site/src, made_up/ grows the forest and flies the laser, rules/ has the detection and the rules, and picture/ has the geometry and painting. None of those has a var or a view. state/ holds what the page knows, and views/ shows it. Every text field is a `PlaceField` or a `NoteField`, which keeps its typing in state/drafts.stet until views/typing.stet enters it. A button that entering it could rename or remove has to be a `ButtonAsDrawn`. Saved corrections name places and peaks in a parcel. So a change to made_up/, or one that finds other peaks, would strand them, and a test of every parcel guards against that. They're saved in Stet's `:unsent` area. Earlier versions saved in `:local`, which is still read and never changed, so a rollback to one of those shows her corrections as they were before the upgrade. A version from before the Walk tab says that it can't read a save that has an answer, and drops the notes from one that has none. One from before "Keep clearings whole" ignores the switch, and drops it when it next saves the settings.

It uses Stet's look, data_table, gestures, undo, zoomable's buttons, icons, tabs, dialog, toasts, tooltips and shortcuts. These parts were left:

- extra/zoomable's frame scales a finished picture equally both ways. The strip is painted afresh at each zoom, with its own vertical scale.
- widgets/range_slider spans a fixed range, and its thumbs can't cross. The cursors stand on a chart that pans and zooms.
- extra/data_table's cards fit only three stands on a phone's screen, so there the table has narrower columns instead.
- extra/data_table isn't used for the stops, which are a short form each, in a fixed order, in a narrow panel.
- extra/panes keeps its panes side by side, and here they stack into one scrolling column on a phone.
