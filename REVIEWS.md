# Reviews

## 2027-01-09, at b2b70f3

Tried in headless Chromium, with a mouse at 1280 by 800 and by emulated touch at 390 by 800. No real phone was used.

These found nothing:

- "Keep clearings whole" in all 99 parcels, each under drawn settings. The stands and stops matched a separate model of rules 5 and 8, and turning it off gave back the same ones.
- 326 drawn corrections to crowns and stands in four parcels, among changes of settings and takings back. Each changed one tree or one boundary, Undo and Redo of the crowns' were exact, and all outlasted a reload.
- 37 odd notes through the walk's CSV and a reload, such as formulas, quotes, tabs and 200 emoji. No spreadsheet opened the file.
- A double click on an answer that shifts the list, and a failed save that's tried again in a single tab.

### Bugs

**1. After she erases a note, her next tap answers the wrong stop.**

- **Input.** By touch, in parcel 1 with the usual settings, add a stop at 500 m with the note "ditch". With that stop in the middle of the screen, tap its note and erase the text, without pressing Enter. Tap "Boundary" at 1,248 m.
- **Right answer.** The note goes, and 1,248 m is answered. By rule 6, an answer "changes no boundary 10 m or more from its stop" and "answers no other stop".
- **What it did.** It saved *Answered "Boundary" at 2,170 m*, and left 1,248 m unanswered, with no warning. "No boundary" goes astray in the same way, even after a pause of two seconds.
- Tapping "Boundary" at 500 m itself answers 1,248 m instead, or 294 m if the note was near the top of the screen.
- With a mouse no wrong stop is answered, but the click is lost. With the note near the top of the window, both a tap and a click on 1,248 m worked.

**2. A tab whose save has failed stops saving for good once another tab saves.**

- **Input.** With the browser's storage full, answer "Boundary" at 1,248 m in parcel 1, which brings the warning. Free the storage. In a second tab, add a stop in parcel 3, which is saved. Back in the first, answer "Boundary" at 294 m and at 2,170 m, and reload.
- **Right answer.** All three answers are there. The warning says "It tries again at your next correction", there's room, and the other tab changed another parcel. Without the second tab, all three are saved.
- **What it did.** Nothing more was saved from the first tab, and the reload lost all three. The warning stayed up, so she's told, but making room and correcting again doesn't rescue her work. It's the same if the second tab changes parcel 1.

**3. A stand's end that she has typed is dropped when she taps another stand in the picture.**

- **Input.** By touch, in parcel 1, pick stand 8 and type 1400 in "Ends at". Without pressing Enter, tap the sky over stand 9.
- **Right answer.** The boundary moves from 1,416 m to 1,400 m. It does when she leaves the field by a click at that same spot, or by a tap on stand 9's name, the Walk tab or the sky over stand 8.
- **What it did.** The boundary stayed at 1,416 m, no correction was listed, and nothing was said.

### For the owner to decide

README.md allows each of these, or leaves it unclear. Each was seen.

1. **Should two Open neighbors ever stay apart with "Keep clearings whole" on?** The ticket makes no exception, and rule 8 makes two. The page explains neither.
   - In parcel 53, merge stands 1 and 2 and turn it on. The clearing stays in two Open stands, 0–186 m and 186–234 m, and the walk still has a Doubtful stop at 186 m. With no merge it's one stand and has no stop.
   - In parcel 28 at Sensitivity 8 with it on, mark the tree at 432.6 m "Not a tree". Then 248–404 m and 404–444 m are both Open, and stay apart.
2. **Should a merge that's made at a wide Crown width hide trees at the usual one?** In parcel 1 at 200%, merge the tree at 1,419.7 m with the 4.7 m top that's 3.1 m away, and reset the settings. There are 2,071 trees, where there were 2,075, so one merge has taken four. That follows from rule 4, but she never saw the other three as trees, and isn't told.
3. **Should the page point out a merge that was saved before rule 4?** Parcel 1's old merge at 1,391.2 m is two trees again at Crown width 60%, where a new one stays one. Both are listed in the same words, so she can't tell which to make again.
4. **Should a note that's still being typed outlast a reload?** Today it's lost, and the page doesn't ask first.
5. **Should the page say when the settings can't be read?** With the saved settings cut short, it opened with the usual ones and said nothing. README.md's "If they can't be saved or can't be read, the page says so" reads as covering settings too.
6. **Is a rollback to before the Walk tab ruled out?** Given a save with a note and no answers, 28c3878 dropped the note at her next correction, with no warning. The old text stayed only in a spare key of the browser's storage.
