# Reviews

## 2027-01-08, at c61d3aa

**No bug found.**

### What was tried

All of it was on the built page in Chromium, mostly by real mouse and key events.

- About 780 random steps: verdicts, choices, consent, drags, stop edits, guards, limits, Undo, Redo, Mark as sent, Start over and reloads. After each, the CSV, stop lists, pickup gaps, "Chosen stops", notices, a preview's loads and hold warnings, and the editor's loads agreed with a separate model of README's rules. About 220 of those states had a followed choice. None had a family to call, so calls were tried by hand.
- Double clicks on Move, Mark as sent, Mark as called and a guard's Remove; Enter and Backspace held down; keys behind a dialog; Undo during a drag.
- Two tabs, a killed browser, and a saved review and record that were cut short.
- Searching for every family by surname, child and address, and clicking every home.
- Widths from 320 to 1920, and the printed stop lists in dark mode.
- A stop at every corner, with 56 choices and 93 changes. A verdict took 1.6 s.

### For the owner to decide

README.md allows each of these, but each could hurt a family. The worst is first, and each starts from a fresh page.

1. **Mark as sent records what's on screen, and not what was printed.** Accept "Ivy & 9th → Ivy & 8th", and Ortiz's notice says 7:35. Suppose that she prints and mails it. Accept "Hazel & 4th", and only then press Mark as sent. The record has 7:30 and no notice is due, so the family comes five minutes after the bus. The question gives only a count, 12, though 2 were printed.
2. **An edit nearby withdraws an accepted change, with no warning but the Notices count.** Accept "Hazel & 4th", and mark the notices sent. In the editor, set Hazel & 6th to "No stop". The two become one undecided change, "Hazel & 6th → Hazel & 4th". Hazel & 4th leaves the revised routes at once, Rahman and Vargas are unserved, and 12 corrections are due. Declining the new change doesn't bring it back.
3. **A choice follows the page's grouping, which may not be what she did.** Choose Hazel & 6th for Okafor, and drag that stop to Ivy & 7th. The list has "Hazel & 6th → Hazel & 4th", and Ivy & 7th as added. On accepting the move, Okafor is at "Hazel & 4th (moved from Hazel & 6th)". Likewise, choose Elm & 2nd for Flores, and set it to "No stop". That joins the merger into Cedar & 2nd, and on accepting it the choice follows there, with no hold.
4. **Consent doesn't follow a stop, even to a nearer corner.** Shah's parent agrees to walk 0.90 mi to Ivy & 9th. Accept "Ivy & 9th → Ivy & 8th", which brings the stop a block nearer. The choice goes on hold with "The stop is closed", and Shah is sent to Ginkgo & 8th. The heading does warn of it. README.md has this as still to be confirmed.
5. **Nothing warns that declining puts a choice on hold.** Accept "Cedar & 1st + Cedar & 3rd", and choose Cedar & 2nd for Yang. The change's heading says nothing of Yang, before or after she declines it. No notice is due either (the ticket's case 5), so a parent who was told "Cedar & 2nd" by phone goes to a corner with no stop.
6. **A family isn't told of a much shorter walk.** Choose Fir & 4th for Rahman, at 0.85 mi, and mark the notice sent. Post a guard on the railway at 4th Ave. The doorstep says 0.35 mi, but there's no notice or call, so the children keep walking 0.85 mi.
7. **The order of stops can cost children ten minutes.** Accepting "Alder & 6th + Birch & 5th" makes Cedar & 4th the first stop of Bus 2, and Eriksen's pickup goes from 7:46 to 7:36. Today's order would keep 7:46, and drive 11 blocks in place of 12. The ticket's cases rely on the page's order.

## 2027-01-08, a second review, at 3dec2e4

**No bug found.**

### What was tried

This looked where the first review didn't, on the built page in Chromium.

- Calls: 360 random steps of guards, verdicts, Undo, Redo, notices, calls and reloads, with families who remember only the words. There was someone to call after 195 of them, and the list was right each time.
- Work saved by four earlier builds (c0d6c6b, 0532215, 73f155b and 47cb142), and then the old tab used beside the new one. The new page lost nothing. The oldest tab's later verdict didn't reach it, and the next two tabs said that they couldn't save.
- Coming back by the Back button, a frozen tab, a crash after forgetting the record, and two crashes in a row.
- The table of children, sorted both ways and searched. The family search, with names as people write them.
- Taps and a drag by touch, zooming, a drag off the map's edge, and a click on each of the 27 crossings.
- Typing a name straight after `/` on a slow processor, Ctrl+A and Ctrl+D, and double clicks on Choose and "Yes, start over".
- Printing with a toast showing, and 47 stops scrolled and printed at a phone's width.

### For the owner to decide

README.md rules none of these out, but each could hurt a family. The worst is first, and each starts from a fresh page.

1. **A correction cancels a call, and doesn't say that the crossing has closed.** Post guards on Mill Creek at Dogwood St and at 10th Ave. Choose Fir & 10th for Olsen, with consent, and mark the notice sent. It names both crossings. Remove the Dogwood St guard, and Olsen is listed to be called. Accept "Cedar & 10th → Cedar & 8th", and the call goes. The correction has the same stop, the same 0.75 mi and a new time, and no word of any crossing. Once it's marked sent, nothing is due, and the family has never been told to stop crossing there.
2. **A walk can cross the creek twice, when one just as short doesn't cross it at all.** In the first notice above, Olsen is sent over both crossings, for 0.75 mi. The call then shows that there's a walk of 0.75 mi with none. She can't pick it, except by removing a guard. In a separate model, this arose only with an added guard and a walk of 0.45 mi or more.
3. **Nothing warns that children lose a bus that they were promised.** Accept "Hazel & 4th", mark the notices sent, and decline it. Three children of Rahman and Vargas lose the bus. The change's heading and the heading of Notices have no warning, since neither looks at what was sent. Only two of the 12 corrections say so.
4. **The doorstep says "No change" of a family that holds a wrong notice.** After the steps in 3, search for Novak. It says "No change", with Hazel & 6th at 7:42. Their letter says Hazel & 4th at 7:39, and nothing on the doorstep shows that a correction is due. A parent who is told "no change" goes to a corner with no stop.
5. **"This stop closes, with no other within 2 blocks" is true only of the whole proposal.** Decline "Cedar & 10th → Cedar & 8th", and set Alder & 10th to "No stop". Its heading has that sentence, while the table below sends Gupta to Cedar & 10th, two blocks away.
6. **The search misses names as the page itself prints them.** "Wes and Sam Becker", from the driver's list, and "Becker family", from a notice, match nobody. Nor do "Becker, Wes", "431 Birch St." and "431 Birch Street". "Becker" alone works.
