# Reviews

The bugs below have since been fixed, except for the tab that stops saving, which README.md gives as a known fault. The owner has answered all the questions, and README.md has the answers.

## 2027-01-09, at b2b70f3

Tried in headless Chromium, with a mouse at 1280 by 800 and by emulated touch at 390 by 800. No real phone was used.

These found nothing:

- "Keep clearings whole" in all 99 parcels, each under drawn settings. The stands and stops matched a separate model of rules 5 and 8, and turning it off gave back the same ones.
- 326 drawn corrections to crowns and stands in four parcels, among changes of settings and takings back. Each changed one tree or one boundary, Undo and Redo of the crowns' were exact, and all outlasted a reload.
- 37 odd notes through the walk's CSV and a reload, such as formulas, quotes, tabs and 200 emoji. No spreadsheet opened the file.
- A double click on an answer that shifts the list, and a failed save that's tried again in a single tab.

### Bugs

**1. After she erases a note, her next tap answers the wrong stop.**

- **Input.** By touch, in parcel 1 with the usual settings, add a stop at 500 m with the note "ditch". With that stop in the middle of the screen, tap its note and erase the text, without pressing Enter. Tap "Boundary" at 1,248 m.
- **Right answer.** The note goes, and 1,248 m is answered. By rule 6, an answer "changes no boundary 10 m or more from its stop" and "answers no other stop".
- **What it did.** It saved *Answered "Boundary" at 2,170 m*, and left 1,248 m unanswered, with no warning. "No boundary" goes astray in the same way, even after a pause of two seconds.
- Tapping "Boundary" at 500 m itself answers 1,248 m instead, or 294 m if the note was near the top of the screen.
- With a mouse no wrong stop is answered, but the click is lost. With the note near the top of the window, both a tap and a click on 1,248 m worked.

**2. A tab whose save has failed stops saving for good once another tab saves.**

- **Input.** With the browser's storage full, answer "Boundary" at 1,248 m in parcel 1, which brings the warning. Free the storage. In a second tab, add a stop in parcel 3, which is saved. Back in the first, answer "Boundary" at 294 m and at 2,170 m, and reload.
- **Right answer.** All three answers are there. The warning says "It tries again at your next correction", there's room, and the other tab changed another parcel. Without the second tab, all three are saved.
- **What it did.** Nothing more was saved from the first tab, and the reload lost all three. The warning stayed up, so she's told, but making room and correcting again doesn't rescue her work. It's the same if the second tab changes parcel 1.

**3. A stand's end that she has typed is dropped when she taps another stand in the picture.**

- **Input.** By touch, in parcel 1, pick stand 8 and type 1400 in "Ends at". Without pressing Enter, tap the sky over stand 9.
- **Right answer.** The boundary moves from 1,416 m to 1,400 m. It does when she leaves the field by a click at that same spot, or by a tap on stand 9's name, the Walk tab or the sky over stand 8.
- **What it did.** The boundary stayed at 1,416 m, no correction was listed, and nothing was said.

### For the owner to decide

README.md allows each of these, or leaves it unclear. Each was seen.

1. **Should two Open neighbors ever stay apart with "Keep clearings whole" on?** The ticket makes no exception, and rule 8 makes two. The page explains neither.
   - In parcel 53, merge stands 1 and 2 and turn it on. The clearing stays in two Open stands, 0–186 m and 186–234 m, and the walk still has a Doubtful stop at 186 m. With no merge it's one stand and has no stop.
   - In parcel 28 at Sensitivity 8 with it on, mark the tree at 432.6 m "Not a tree". Then 248–404 m and 404–444 m are both Open, and stay apart.
2. **Should a merge that's made at a wide Crown width hide trees at the usual one?** In parcel 1 at 200%, merge the tree at 1,419.7 m with the 4.7 m top that's 3.1 m away, and reset the settings. There are 2,071 trees, where there were 2,075, so one merge has taken four. That follows from rule 4, but she never saw the other three as trees, and isn't told.
3. **Should the page point out a merge that was saved before rule 4?** Parcel 1's old merge at 1,391.2 m is two trees again at Crown width 60%, where a new one stays one. Both are listed in the same words, so she can't tell which to make again.
4. **Should a note that's still being typed outlast a reload?** Today it's lost, and the page doesn't ask first.
5. **Should the page say when the settings can't be read?** With the saved settings cut short, it opened with the usual ones and said nothing. README.md's "If they can't be saved or can't be read, the page says so" reads as covering settings too.
6. **Is a rollback to before the Walk tab ruled out?** Given a save with a note and no answers, 28c3878 dropped the note at her next correction, with no warning. The old text stayed only in a spare key of the browser's storage.

## 2027-01-09, at b99883f

A second look at the same code, where the review above didn't go. Its bugs and questions are still open. Tried in headless Chromium, with a mouse at 1280 by 800 and by emulated touch from 320 to 1,180 pixels wide. No real phone, other browser or spreadsheet was used.

These found nothing:

- Killing the browser 0.1 to 3 seconds after a note, an Undo or a taking back, and twice in a row. The corrections came back just as she'd left them.
- Storage that's blocked altogether, and going Back to the page after another tab had changed its parcel and the settings.
- About 2,000 drawn clicks, taps, drags, pinches, keys and resizings. Nothing panicked, and the stands' trees always added up to the total.
- 1,100 corrections to crowns in one parcel. A slider's step went from about 0.05 to 0.13 seconds, and a reload took under a second.
- Sorting the table by each column, and its CSV with a stand that has no trees. Double clicks on "Add the stop", on "Not a tree", and on a stop while the page scrolls under the pointer.

### Bugs

Each starts in parcel 1, with the usual settings and no corrections.

**1. After she types a stand's end, "Split at 1,355 m" splits at 1,255 m.**

- **Input.** In the first view, click stand 8's name over the picture. Type 1400 in "Ends at", without pressing Enter. The button below still reads "Split at 1,355 m". Click it.
- **Right answer.** The end moves to 1,400 m, and the stand is split at 1,355 m. That's the place that she picked and that the button named, and there's still room for it.
- **What it did.** It saved the move and a split at 1,255 m, 100 m from her place, with no warning. Typing 1120 in "Starts at" instead gives a split at 1,268 m. It's the same by mouse and by touch.
- If she does press Enter, her place is lost too, but the button then says 1,255 m before she clicks it.

**2. Ctrl+Z in one stop's field erases another stop's saved note.**

- **Input.** In the Walk tab, type "spruce" at 294 m, key by key, and press Enter. Answer "Boundary" at 1,248 m, and click that stop's empty note. Press Ctrl+Z once, and open the Corrections tab.
- **Right answer.** The note at 294 m stays. Either nothing happens, since she has typed nothing in this field, or her last correction is undone, which is the answer. The help lists Ctrl+Z as Undo.
- **What it did.** The focus jumped to the note at 294 m and emptied it, and leaving the field removed the saved note, with no warning. The answer stayed.
- It also happens when she tries to undo a new stop. Write a note at 2,294 m, add a stop at 500 m by Enter, and press Ctrl+Z three times. The new stop stays, and the note at 2,294 m goes. The top bar's Undo brings it back, if she notices in time.

**3. On a touch screen, the cursors' places can't be read.**

- **Input.** Open the page by touch at 390 by 800, and look at the fields A and B under the picture.
- **Right answer.** 1340 and 1400, as with a mouse at 1280 by 800. The figures beside them are for the trees between those places, which are written nowhere else.
- **What it did.** Both read "1… m". No place from 1,000 m on fits, and that's over half of the strip. The fields are just as narrow by touch at all seven sizes that were tried, from a small phone to a tablet.

### For the owner to decide

README.md allows each of these, or leaves it unclear. Each was seen in parcel 1.

1. **Should taking back the first of two moves add a stand?** Move 1,416 m to 1,440 m, and then on to 1,460 m. Take back the first move, and there are boundaries at both 1,416 m and 1,460 m, and 15 stands. The list has only "Moved 1,440 m to 1,460 m", though nothing is at 1,440 m to move.
2. **Should merging a split away again cost her a stop?** Split stand 8, and at once press "Merge with next". The stands are as they were, but the Possible stop at 1,248 m is gone, and that's the parcel's real missed boundary. It follows from rule 5, and the Walk tab doesn't say that a merge is hiding a stop.
3. **Should Ctrl+Z in "Ends at" undo the move?** Type 1400, press Enter and then Ctrl+Z, and leave the field. The boundary is back at 1,416 m, but by a second move. So there are two corrections instead of none, and that boundary no longer follows the settings.
