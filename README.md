# Bus Route Change Impact

A web page for a school district's router, who has a proposed set of bus routes and expects calls from parents. It compares the current and proposed routes from each rider's doorstep. The town, its 56 families and its crossings are invented, and there's no way to load real ones.

It's written in Stet, whose pages are experimental. It has no server, and has only been tried in Chromium.

    stet run --watch    # serves it at http://127.0.0.1:8080
    stet test --scripts # the scripts print and crash the page, with Node and Chromium
    stet prove

## Using it

- **Review** lists the stops that are moved, merged, transferred, added or removed. Pick one, and twin maps and a table show who walks farther, rides or waits longer, or loses the bus. Then accept or decline it. Each change is judged on top of those already accepted: Hazel & 2nd overloads Bus 4, until you accept Hazel & 11th.
- **When a parent calls,** search for the family, to see its trip and its walk as accepted so far. Click a home to see it in the comparison on show. If they ask for another stop, press **Choose a stop**.
- **Edit proposal** lets you drag, add, transfer and remove stops, post crossing guards, and set the longest walk.
- **Stop lists** and **Notices** follow what you've accepted, and can be printed or downloaded. The CSV flags an overloaded bus in the Warning column of each of its rows, and **Find seats** lists the families who could leave it. Once the notices are in the mail, press **Mark as sent**, so that a later change brings a correction.

Your work is saved in the browser, where it outlasts a crash and is shared by every tab. So are the record of what was sent and your last printout. Your review can be undone until you reload or another tab saves it. The page says so if any of them can't be saved or read. Press `?` for the keys.

## Keeping families informed

These must always hold:

- A family has a notice due exactly when its stop, bus or pickup time differs from what it was last told. So none is due just after marking them sent.
- A family whose latest notice or call sends it over a crossing that's now forbidden has that crossing named, in its due notice or its call.
- Notices that differ from the last printout are never marked without asking which she sent.
- No edit takes back an accepted change without saying so.
- Only marking notices sent, marking a call, or choosing to forget alters the record of what was sent.

The rules behind them:

- **The search** answers from "Accepted so far", on every screen. Clicking a home, or a name in the table, uses the comparison on show.
- **What a family was last told** is its latest sent notice, or else today's trip. Losing or gaining a bus is a difference, and a different walk alone isn't. The tab's count, printing and the download follow the notices that are due.
- **Under "Accepted so far", the doorstep** of a family that has been sent a notice adds "Last told: Bus 4 from Hazel & 4th at 7:39." or "Last told: no bus." Then comes "A correction is due." or "A call is due.", if one is. While a correction is due, that doorstep's "No change" reads "Same as today". The rest of Review ignores the record, and so do the stop lists.
- **Mark as sent** asks first, and then records each notice that was on the list when she pressed it. Printing, copying and downloading record nothing, and Undo and Redo never alter the record. A review that was saved before there was a record opens with nothing sent.
- **The printout** is the notices that **Print** or **Download text** last put out. Undo can't alter it, and it tells nobody until it's marked. Any marking of notices clears it, and so does forgetting the record. Marking a call doesn't.
- **If the notices now due differ from the printout** by so much as a word, even if none is due, Mark as sent says "The notices have changed since you last printed or downloaded them." It offers "Mark the 2 printed", "Mark the 12 on screen" if there are any, and Cancel. With no printout, or one that reads the same, it asks as usual. The printed ones are recorded as they read, and corrections and calls follow from that. If another tab prints other notices while she's being asked, she's asked again.
- **Only the latest printout counts,** so mark one batch before you print the next. Copying a notice doesn't count, and nor does the browser's own Print. The page's Print counts even if it's then cancelled, since a page can't tell.
- **A notice's "was" values** are what the family was last told. If one was sent before, it says "This replaces our earlier notice."
- **A notice names each guarded crossing** on the walk, in walking order: "Cross only with the guard: Mill Creek at Cedar St." With none, it has no such line.
- **A notice names each crossing that has closed** since the family's latest notice or call sent it that way, even if it loses the bus: "Do not cross: Mill Creek at Dogwood St has no guard now." There's a line for each, in walking order.
- **Call these families,** on Notices, lists a family that was told to use a crossing that's now forbidden, and has no notice due. It gives the closed crossing, and the new walk's length and crossings. The entry stays until the guard is back, a notice is due, or she marks it called, which records the new walk as told. It isn't printed or downloaded. The Notices tab counts these families apart from the notices, when there are any.
- **The heading of Notices warns** "3 children lose a bus that they were promised", beside its other warnings. That counts the children of each unserved family whose latest sent notice gave it a bus, so it goes once their corrections are marked.
- **A change's heading warns of declining too,** whatever the verdict, for each bus that's overloaded without the change and carries fewer children with it: "Without this change, Bus 4 is overloaded by 3". If it's overloaded either way, it adds "(by 1 with it)".
- **An edit that takes back an accepted change names it** at once: "No longer accepted: Hazel & 4th". That stays until she dismisses it, leaves the editor, or the change is accepted again. Undoing or redoing an edit of the stops counts as one, and is named on whichever screen she's on. Undoing a verdict and starting over name nothing, and nor do other tabs.
- **Start over** asks first, and cancelling changes nothing. It keeps the record and the printout, unless she ticks "Also forget which notices were sent", which starts unticked and can't be undone.

## Choosing a family's stop

These must always hold:

- A family boards at its chosen stop whenever that stop is open within its permitted safe walk, or at the corner that its choice has followed the stop to. Otherwise it's served as if it had no choice, and the choice is listed as on hold.
- No walk uses a forbidden crossing, or exceeds both the limit and what that parent agreed to for that stop.
- One family's choice never alters another family's stop, bus or pickup time.
- A choice follows only its own stop's move or merger, and only on routes that have that change.
- Taking a change back leaves every choice as if that change had never been accepted.

The rules behind them:

- **Choose a stop** is on every doorstep under "Accepted so far". It lists each revised stop within a safe walk of 1.00 mi, nearest first with the usual ties, and gives its bus, pickup, walk, guarded crossings and load with this family aboard. An overload is flagged, but allowed. Brothers and sisters move together. A family has one choice at most, which may be its nearest stop, and **Use the nearest stop** removes it.
- **A stop beyond the walking limit needs consent,** by ticking "The parent agrees to walk 0.65 mi". The box starts unticked, and clears if that walk's length changes. The permitted walk to that stop is the greater of the limit in force and any agreed length. Consent goes when the choice is removed or replaced, even by choosing the same stop again.
- **A choice names a corner,** whichever bus calls there. It's on hold while that corner has no stop and the choice can't follow it ("The stop is closed"), or else while no safe walk is short enough ("No safe walk within 0.40 mi", giving the permitted walk). It returns by itself when it can. The doorstep shows the choice and any hold, as they are on the right-hand map.
- **A choice of one of today's stops follows it** to the corner that its move or merger names, even if that's on another bus. It's then in force, and the doorstep and "Chosen stops" give it as "Alder & 5th (moved from Birch & 5th)". It can't follow a stop that's removed, or one that a change created, or to a corner with no safe walk within the limit. What's saved is still the corner that she chose.
- **Consent doesn't follow a stop,** since the parent agreed to the walk to the old corner. It stays listed with the choice, and counts again if the stop comes back. Once the choice has followed, the doorstep and "Chosen stops" name the corner that was agreed to: "0.55 mi to Ivy & 9th". If the new corner is beyond the limit, she can choose it with fresh consent.
- **Choices apply at once to all revised routes,** as guards do: both sides of a preview, the whole proposal, the editor and what's accepted. Today's routes never have any. Whatever its verdict, a change's heading warns of each choice that's in force without it and on hold with it.
- **Find seats,** on an overloaded bus's stop list, has each of its families with no choice in force that could walk, within the limit, to another bus with seats for all its children. Each is given its nearest such stop. The least added walk comes first, and then they go by name. One click makes that choice, in place of any that's on hold. It isn't printed.
- **Chosen stops,** on Stop lists, has every choice by family name, with any agreed walk, and "In force" or the reason for its hold. It's printed unless it's empty. While a choice is in force, the driver's list says "(by arrangement)", the CSV's last column, Arranged, says "Yes", and any notice says "This stop is by arrangement with the transportation office."
- **Choices are saved and undone as verdicts are,** and Start over clears them. A review that was saved before there were choices opens with none.

## What the brief left open

The owner has accepted these.

- Unless it has a choice in force, a family walks to its nearest stop by road, up to 0.40 mi unless you change that. Brothers and sisters go together. In a tie, a stop that exists today beats a new one. After that the more northerly wins, and then the more westerly.
- The page puts each bus's stops in order, since a half-accepted proposal has no order of its own. The route is sensible, but not always the shortest or in today's order. A block and a stop each take a minute.
- Each bus reaches school at its own fixed time, and "waits longer" means the wait there for the bell.
- A closed stop has moved or merged if the proposal has one within two blocks. Otherwise it's removed. Changes are grouped by place, so two stops that move side by side can read as a merger and an added stop.
- Editing one of a change's own corners takes back its verdict. An edit nearby may regroup its stops into another change, which is undecided. If the first comes back as it was, so does its verdict.
- Guards and the walking limit apply to the revised routes at once, with nothing to accept. The current routes keep today's.
- A lower limit can put a choice on hold with no further warning, and a hold that alters no stop, bus or time needs no notice.
- A change isn't warned of for an overload that it makes no worse. The maps, the stop lists and the CSV still flag that bus.

## The rules, and what's proved

These are proved in site/src/rules, for any families, stops, choices and forbidden crossings on this grid. Working out the trips for a preview, the whole proposal or what's accepted is proved to end without a panic. The other proofs say that an answer is right, but not that the page always reaches one.

| Rule | What's proved | Where |
|-|-|-|
| Every child is assigned to one stop or listed as unserved. | Each family boards at exactly one stop or else is unserved. Its bus does call there, and that stop is on that bus's list and no other. Unless it has a choice in force, no other stop is a shorter allowed walk away. It's unserved only if there's no allowed walk to any stop. | service, walks |
| Nobody is moved for nothing. | Ties are settled as above. While the walking rules are today's, a family with no choice whose stop stays open keeps it, unless it gets a nearer one. | service, walks |
| No assigned walk uses a forbidden crossing. | A walk runs along the roads from the door to the stop without a gap, touches no forbidden crossing, and is within the limit, or else within what that family's parent agreed to for that very stop. | walks, service |
| A family boards at its chosen stop whenever it can. | The choice is in force exactly when its corner has a stop within the permitted safe walk or it has followed that stop, and the family then takes the shortest walk there. Otherwise it's on hold for a reason that's true, and the family has the trip that it would if nobody had a choice. What's accepted and the whole proposal have every choice, and today's routes have none. | service, choices, review |
| A choice follows only its own stop's move or merger. | In what's accepted, a choice follows exactly when an accepted change closes that very stop of today and names another corner, and the family has a safe walk there within the limit. It's then in force at that corner. With no such walk, it's on hold as closed. The same goes for previews and the whole proposal. | review, changes, service |
| Taking a change back leaves no trace. | Once a change is declined or undecided again, every choice, hold and trip is as if that change had never been accepted, with the rest of her work the same. No verdict alters the choices that are saved. | review |
| One family's choice never alters another's trip. | Whatever is chosen for the others, a family has the same stop, bus, time and walk. Making or removing a choice leaves the rest of the review alone. | service, review |
| She's offered the right stops. | Just the stops within a safe walk of 1.00 mi are offered, nearest first with the usual ties, each with its real bus and time, shortest walk and load. One needs consent exactly when it's beyond the limit, and then gives no choice without it. Taking an offer gives that stop, bus, time and length of walk. | offers |
| Finding seats overloads no other bus. | Each family that's listed rides that bus with no choice in force, and is given a safe walk within the limit to another bus that has seats for all its children. No such family is left out or sent past a nearer such stop, and the least added walk comes first. | offers |
| Any overloaded bus is flagged. | A bus is counted as overloaded exactly when it has more children than seats, and its list's flag has the right number. | service, impact |
| A bus can keep its pickup times. | At a minute for each block and stop, a bus has time to get from each stop to every later one, and to school. It never idles, and arrives just when it's due. Every pickup is before that, and that's before the bell. | timetable, service |
| A notice is due exactly when a family's stop, bus or pickup time differs from what it was last told. | Just those families have one due, and it starts from what the family was last told. If a family has none due, the bus that it was told of still comes to that stop at that time. A family's trip is only ever compared with its own. While nothing is sent or accepted and the walking rules are today's, only a family with a choice can have one due. | record, impact, review |
| A sent notice is remembered. | Marking notices records each one's trip, and leaves every other family's alone. None is due just afterward, and any later difference from it brings a correction. | record |
| She's asked which notices she sent. | The page marks notices only after a yes in a dialog. If their text differs from the printout that it looked up, she was asked which she sent, and picked just those. | site/src/app.stet |
| Nobody is left to use a closed crossing. | If the walk in a family's latest notice or call touches a forbidden crossing, it has a notice due or is listed to be called, and that crossing is among the closed ones that are found for it. Putting those into words is only tested. Nobody else is listed, and nobody gets both. An entry has the family's real trip, and just the crossings that have closed. Marking it called records that walk and ends the entry, and never brings or cancels a notice. | record |
| She can see what a family was last told. | A family has a "Last told" exactly when it's on record, and that's the trip on record. A correction or a call is then given as due exactly when Notices has one for it. The doorstep's words, including "Same as today", are only tested. | record |
| The router knows who's worse off. | A family is marked as losing or gaining the bus, walking farther or less, or unchanged, exactly when it is. Among families with a bus on both sides, the totals count just the children who walk, ride or wait more or less, and give the largest increase. | impact |
| She's warned of the worst. | There's a warning, with the right number, exactly when children lose the bus, or a bus gains riders and ends up with more than it seats. There's one about declining, with the right numbers, exactly when a bus is overloaded without a change and carries fewer children with it. There's one about a choice exactly when it's in force without a change and on hold with it, so there's none for a hold that declining brings. The children who lose a promised bus are counted exactly. | impact, record |
| She gets what she's shown. | A change's preview is exactly what she has on accepting it, and its other side is what she has on declining it, down to each walk and time. The whole proposal is exactly what she has on accepting every change. | review |
| Only accepted changes alter the stops. | Each corner where the plans differ belongs to exactly one change. It follows the proposal if that change is accepted, and otherwise stays as it is. Editing one of a change's own corners takes back its verdict, and a change that's still listed after an edit keeps its verdict. Moving a stop alters no other, and loses none. | changes, review, plan |
| No edit silently takes back an accepted change. | After an edit of the stops, the changes to name are exactly those that were accepted or already named, and aren't accepted now. An accepted change that isn't among them still has just the stops that she accepted. That every control asks for these, and how long they show, is only tested. | review |

**Where the proofs stop:**

- Which stops make up a change, and so which corner a choice follows to, is only tested. It goes by place, and may not be where she dragged the stop.
- An accepted change may not outlast an edit nearby. If the edit regroups it, she's told, the new change is undecided, and the stop lists go back to today's stops there.
- What a family was "told" is what she marked: the printout, or the list when she pressed Mark as sent. Nothing checks that against what she mailed or said by phone.
- Pickup times are proved for whatever order the stops are put in. Any order would pass, however long the ride.
- A preview holds for the verdicts, choices and walking rules of that moment. Deciding another change can alter it.
- A family that has never been sent a notice isn't called if its crossing closes. That's safe in this town, where a test shows that none of today's walks uses a crossing.
- A new guard could make another of today's stops just as near, and move a family there for nothing. A test shows that none does in this town.
- Choices and the record go by a family's name, so their rules hold only if no two families share one. That's tested for this town.
- The warnings above the notices name every overloaded bus only because none is overloaded today, which is tested.
- The claims take the town, each bus's seats and arrival, and the grid's directions from the code.
- No claim says what's drawn, or that a screen is given the right comparison.

**Only tested:**

- The order of stops, and that a bus sent to every corner still starts after midnight.
- Which kind a change is, and where the roads and crossings are.
- That the search answers from what's accepted, and that Start over asks first.
- That nothing but marking or forgetting alters the record. A test tries each control that edits the review, and printing, copying and downloading.
- That Print and Download text keep the printout, that its text and its trips are those of the same notices, and when it's cleared. That the one looked up is the latest from any tab, and that the question shows and each of its buttons picks the right notices. site/src/models/printing_and_marking.tests works the page through drawn edits, printouts and markings, for families who know only what was mailed. It also reads their doorsteps, and the warning of a promised bus.
- That a followed choice reads "(moved from …)", names the corner that was agreed to, and follows in the editor, after a reload and through Undo. site/src/models/choosing.tests also compares following with a plain version.
- That "No longer accepted" shows and goes when it should. site/src/no_longer_accepted.tests also reads it after drawn edits, Undo and Redo.
- That a stop beyond the limit can't be chosen until its box is ticked, and that the tick goes if the walk changes.
- That an offer's crossings and load are the ones that the family then gets, and that choosing its own stop leaves its walk alone. In "Find seats", ties between stops, the order by name, that a family is listed once, and that a move comes true. site/src/models/choosing.tests compares these with a plain version, through generated verdicts, guards, limits and choices.
- Saving the review with its choices, saving the record, and undo, with two tabs and with storage that's full or unreadable. test/crash.mjs kills Chromium and looks for her verdicts, the record and the printout. The browser has no lock, so if two tabs save within a few milliseconds, one change may be lost.
- Which crossings a notice or a call names, and their order. site/src/models/notices_and_phone_calls.tests plays families who remember only the words, through generated verdicts, guards, choices, notices and calls.
- The wording of notices, calls and the CSV, that the CSV has its flags, that the paperwork marks just the choices in force, and that each notice gives the bus, time and stop that the CSV does.
- Everything that the page draws, including its lists, totals, flags and warnings. Page tests read those back.
- Printed notices come one family to a page. test/printed_notices.mjs prints the whole proposal's notices to PDF in Chromium, on Letter both ways and on A4, and reads each sheet back. It does the same for corrections, while there's a family to call.
- Printed stop lists have every stop, child and flag. test/printed_stop_lists.mjs checks the PDF's text against the CSV, but not how it looks. test/printed_choices.mjs chooses a stop for every family, and looks for each choice on paper, and for nothing of "Find seats". It looks for the choices again once stops have moved.

**Checked at run time:** a comparison's two sides are the same size, which is also proved.

## The code

In site/src, rules/ has no vars or views, town/ is the invented district, saved.stet, sent.stet and desk.stet hold the state, and views/ draws it.

The page uses Stet's look, data_table, zoomable, undo, tabs, combobox and MultiSelect, dialog, toasts, tooltips, shortcuts and icons. It leaves out these:

- **zoomable on the editor's map,** where a drag has to move a stop and not the picture.
- **panes,** since the twin maps have to stay the same size to be compared.
- **sortable,** since the order of stops is worked out and not chosen.
- **data_table for the families to call,** since each entry is a few sentences to read out, and has no columns.
- **toasts for "No longer accepted",** since each line has to go by itself when its change is accepted again.
- **diff_view,** since it compares text, and a notice compares four named facts.
