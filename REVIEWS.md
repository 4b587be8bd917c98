# Reviews

Bugs 1 to 5 below have been fixed, and README.md's "Reserved names" answers each review's first
question for the owner.

## 2027-01-09, at 1d4b84b

I used the built page in Chromium, at desktop and phone sizes. An independent model, written from
README.md, agreed with it on 257 random searches, 219 plans, 136 renames and 63 releases: the counts
of positions, the finalists, cables, marks, refusals, and when the limit is blamed. So no proved rule
was seen to fail. I also tried odd names and figures, double clicks and taps, 400 holds, full and
cut-short storage, and a second tab that was open, frozen, or left and returned to.

### Bugs

Each starts with nothing saved. All three need a rename to meet a release.

**1. Undo brings a twin back no longer apart from its renamed original.**

- Input: choose Web and hold A2 U31. Place a twin of web-124, and hold A7 U5. Release web-124, and
  then web-125. Undo web-124's release, rename it to www-01, and undo web-125's release. That took
  6 of Undo's 10 seconds at a person's pace.
- Right: web-125 is "Apart from www-01". README.md says "What was kept apart from it still is", and
  includes the marks "of a hold that Undo brings back". That's what happens if web-125 is released
  first.
- Seen: web-125 is "Apart from web-124", which no machine is called, in the list and the work order.
  There's no warning, and a reload doesn't mend it. A twin of www-01 is then offered A7 U11 first,
  in web-125's rack. If www-01 is released and placed again, it can be held there too.

**2. A twin's form misses its original's rename, and the two can be held in one rack.**

- Input: in tab 1, choose Web, hold A2 U31, and press "Place a twin". In tab 2, release web-124.
  Send tab 1 to another page. In tab 2, press Undo, and rename web-124 to www-01. Press Back in
  tab 1, which returns with its form. Open rack A2, and press "Hold here".
- Right: the form is marked apart from www-01, and A2 is ruled out. README.md says that marks "in
  any tab's form" take the new name. That's what happens if tab 1 stays on the page.
- Seen: the form still says "Twins are all kept apart", but its mark is "web-124, not in the hall".
  A2 has 14 positions, and the twin is held at A2 U34, in the rack of its original at A2 U31.

**3. In a tab that's out of date, Release takes a different server from the one in its row.**

- Input: choose Web, and hold A2 U31 and then A7 U5. Another tab releases web-124 and renames web-125
  to web-124, and this tab hasn't seen that. Press Release in the row "web-124, A2 U31".
- Right: nothing is released, since that hold has gone. README.md says that in such a tab Release
  goes "to the hold that the tab was showing".
- Seen: the hold at A7 U5, which this tab showed as web-125, is released, and no holds are left. The
  notice says only "Released web-124", so there's no reason to press Undo.
- I had to write the other tab's change to storage unheard, as the tests do for the ticket's case 6.
  Real tabs caught up before I could click, so this should be rare.

### For the owner to decide

These look deliberate, and README.md gives the rule behind each, but they could hurt a user.

- **Renaming back doesn't undo a rename, and can take away another server's protection.** Hold
  web-124 at A2 U31, its twin web-125 at A7 U5, and "spare" at B2 U7. Release web-124. Rename spare
  to web-124 by mistake, and back. Now web-125 is apart from spare, and not from web-124, even after
  Undo. Placed again, web-124 can be held at A7 U11, beside its twin. Nothing warns of this, and the
  ticket does without Undo because "I can rename it back". Should the first rename warn, or be refused?
- **Placing a released server again forgets its own marks and its order's limit.** Release the twin
  web-125 and choose Web: the form is web-125 again, and can be held at A2 U34, beside web-124. In an
  order of 6 Web with a limit of 2, the released web-124 can be held as a third in B2.

The owner has already accepted the limits below. I tried each, and it's as README.md says.

- A refused Undo can't be tried again. Release an order of 8 Storage, rename another hold to
  store-58, and press Undo: all eight are gone, though only a name was in the way.
- Two tabs that held at the same instant lost one of the holds, in 5 of 5 scripted tries.
- With storage full, a rename shows under a warning and isn't saved. That tab then stops following
  another, and both held A2 U31. Saved text that's cut short loses every hold, and order 1 is reused.
- Ports aren't counted as stranding. A Web server with 15 copper cables at D7 U9 "wins back 1U", and
  takes D8 from 29 positions for Web to none.
- A plan can stop early. It places 21 of 40 Storage servers, and the page accepts an arrangement of 22.

## 2027-01-09, a second review, at e854d24

The code is as it was above, so bugs 1 to 3 are still open, and the numbers go on from there. I used
the built page in Chromium, and looked at what the first review didn't report on.

A separate model agreed with the page, for 120 random servers as holds and orders built up, on each
rack's verdict, the views of stranded space and of a feed failing, the figures and drawn slots of 580
rack dialogs, and 30 work orders. I also found no bug in the tables' sorting, filter and pages, in
held-down keys, in composed text in "Keep apart from", in a dialog left open while another tab holds,
in storage that's cleared or damaged twice, or in screens from 320 px wide. Undoing the release of
160 single holds took 0.5 s.

### Bugs

Each starts with nothing saved.

**4. Once the warning is dismissed, holds that can't be saved get no warning, and are lost.**

- Input: have the browser block the site's data, or fill its storage. Choose Web, and hold A2 U31.
  Press Dismiss on "Your changes couldn't be saved on this device". Choose Storage, ask for 8, and
  hold the order. Rename store-58 to nas-04, and reload.
- Right: the order is shown under a warning too. README.md says that with storage full a hold counts
  "under a warning that it wasn't saved", and the owner accepted unsaved holds on those terms.
- Seen: the page says only "Holding 8 servers as order 1", and lists them like saved holds. Nothing
  on it says that saving failed, for the order or the rename, though I held the order over a minute
  after dismissing. After the reload there are no holds.
- On a phone (390 by 700) there's good reason to dismiss it, since the warning covers Undo.

**5. A twin's form says "Twins are all kept apart", but puts two twins in one rack.**

- Input: in tab 1, choose Web, hold A2 U31, place a twin of web-124, and name it web-126. In tab 2,
  place a twin of web-124, and hold A7 U5. Back in tab 1, which now lists web-125, hold the first
  finalist.
- Right: web-126 stays out of A7, and its best position is B2 U7, as it is if "Place a twin" is
  pressed after tab 2's hold. The form promises this, and README.md says that "the twins are kept
  apart from each other too". At the least, the form shouldn't promise it here.
- Seen: web-126 is held at A7 U11, in web-125's rack and on its switch, with no warning.
- One tab is enough. Hold web-124 and its twin web-125 as above. Release web-125, place a twin of
  web-124, and press Undo. Name the new twin web-126, and it's held at A7 U11 too.
- No proved rule fails, since neither twin marks the other. The ticket "Keep twins really apart"
  asked only for marks on holds made from that form, but it called this outcome a fault.

### For the owner to decide

These follow the rules as they're written, but they could hurt a user.

- **A preset's name can carry off another server's protection, with no mistake made.** Hold web-124
  at A2 U31 and its twin at A7 U5, and release web-124 to place it later. Choose Web for an unrelated
  server, which the form calls web-124. Hold B2 U7, and rename it to mail-01. The twin is now apart
  from mail-01 alone, and web-124 can be held beside it at A7 U11. This is the first question above,
  but no rename takes the released name, so a warning there wouldn't catch it. Should the form's
  suggested names skip any that a hold still marks?
- **A limit that's shown does nothing for a single server.** Choose Database, ask for 10 with a limit
  of 2, lower "How many" to 9, and hold the order. Set "How many" to 1 for the tenth. The limit still
  reads 2, but db-58's best position is D7 U21–23, which makes three in D7. Should the field say that
  it counts only the servers of one order?
- **The next name counts up whatever digits end the name.** An order of 3 from web-01.lon1 goes on
  with web-01.lon2 and web-01.lon3, which read as other sites' machines. The plan does show them.
