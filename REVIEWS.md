# Reviews

## 2027-01-09, at 1d4b84b

I used the built page in Chromium, at desktop and phone sizes. An independent model, written from
README.md, agreed with it on 257 random searches, 219 plans, 136 renames and 63 releases: the counts
of positions, the finalists, cables, marks, refusals, and when the limit is blamed. So no proved rule
was seen to fail. I also tried odd names and figures, double clicks and taps, 400 holds, full and
cut-short storage, and a second tab that was open, frozen, or left and returned to.

### Bugs

Each starts with nothing saved. All three need a rename to meet a release.

**1. Undo brings a twin back no longer apart from its renamed original.**

- Input: choose Web and hold A2 U31. Place a twin of web-124, and hold A7 U5. Release web-124, and
  then web-125. Undo web-124's release, rename it to www-01, and undo web-125's release. That took
  6 of Undo's 10 seconds at a person's pace.
- Right: web-125 is "Apart from www-01". README.md says "What was kept apart from it still is", and
  includes the marks "of a hold that Undo brings back". That's what happens if web-125 is released
  first.
- Seen: web-125 is "Apart from web-124", which no machine is called, in the list and the work order.
  There's no warning, and a reload doesn't mend it. A twin of www-01 is then offered A7 U11 first,
  in web-125's rack. If www-01 is released and placed again, it can be held there too.

**2. A twin's form misses its original's rename, and the two can be held in one rack.**

- Input: in tab 1, choose Web, hold A2 U31, and press "Place a twin". In tab 2, release web-124.
  Send tab 1 to another page. In tab 2, press Undo, and rename web-124 to www-01. Press Back in
  tab 1, which returns with its form. Open rack A2, and press "Hold here".
- Right: the form is marked apart from www-01, and A2 is ruled out. README.md says that marks "in
  any tab's form" take the new name. That's what happens if tab 1 stays on the page.
- Seen: the form still says "Twins are all kept apart", but its mark is "web-124, not in the hall".
  A2 has 14 positions, and the twin is held at A2 U34, in the rack of its original at A2 U31.

**3. In a tab that's out of date, Release takes a different server from the one in its row.**

- Input: choose Web, and hold A2 U31 and then A7 U5. Another tab releases web-124 and renames web-125
  to web-124, and this tab hasn't seen that. Press Release in the row "web-124, A2 U31".
- Right: nothing is released, since that hold has gone. README.md says that in such a tab Release
  goes "to the hold that the tab was showing".
- Seen: the hold at A7 U5, which this tab showed as web-125, is released, and no holds are left. The
  notice says only "Released web-124", so there's no reason to press Undo.
- I had to write the other tab's change to storage unheard, as the tests do for the ticket's case 6.
  Real tabs caught up before I could click, so this should be rare.

### For the owner to decide

These look deliberate, and README.md gives the rule behind each, but they could hurt a user.

- **Renaming back doesn't undo a rename, and can take away another server's protection.** Hold
  web-124 at A2 U31, its twin web-125 at A7 U5, and "spare" at B2 U7. Release web-124. Rename spare
  to web-124 by mistake, and back. Now web-125 is apart from spare, and not from web-124, even after
  Undo. Placed again, web-124 can be held at A7 U11, beside its twin. Nothing warns of this, and the
  ticket does without Undo because "I can rename it back". Should the first rename warn, or be refused?
- **Placing a released server again forgets its own marks and its order's limit.** Release the twin
  web-125 and choose Web: the form is web-125 again, and can be held at A2 U34, beside web-124. In an
  order of 6 Web with a limit of 2, the released web-124 can be held as a third in B2.

The owner has already accepted the limits below. I tried each, and it's as README.md says.

- A refused Undo can't be tried again. Release an order of 8 Storage, rename another hold to
  store-58, and press Undo: all eight are gone, though only a name was in the way.
- Two tabs that held at the same instant lost one of the holds, in 5 of 5 scripted tries.
- With storage full, a rename shows under a warning and isn't saved. That tab then stops following
  another, and both held A2 U31. Saved text that's cut short loses every hold, and order 1 is reused.
- Ports aren't counted as stranding. A Web server with 15 copper cables at D7 U9 "wins back 1U", and
  takes D8 from 29 positions for Web to none.
- A plan can stop early. It places 21 of 40 Storage servers, and the page accepts an arrangement of 22.
