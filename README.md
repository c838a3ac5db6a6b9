# Bus Route Change Impact

This web page is for a school district's router, the person who plans its bus routes. The router has a proposed set of routes, and expects calls from parents. The page compares the current and proposed routes from each rider's doorstep, lets the router accept the changes one at a time, and writes the revised stop lists and the families' notices. This file and the code's comments call the router "she".

The town, its 56 families and its crossings are invented, and there's no way to load real ones.

## Running it

The page is written in Stet, whose pages are experimental. It has no server, and has only been tried in Chromium.

    stet run --watch    # serves it at http://127.0.0.1:8080
    stet test --scripts # the scripts print and crash the page, with Node and Chromium
    stet prove

## The main job

The page has four screens. **Review** lists the proposal's changes, and shows on twin maps and in a table who walks farther, rides or waits longer, or loses the bus. **Edit proposal** lets her drag, add, transfer and remove stops, post crossing guards, and set the longest walk. **Stop lists** and **Notices** follow what she has accepted, and can be printed or downloaded.

Try this on a fresh page:

1. On Review, pick "Hazel & 2nd" and press **Accept**. Its heading warns "Bus 4 is overloaded by 3".
2. Pick "Hazel & 11th" and accept that too. It takes other children off Bus 4.
3. Open Stop lists. The four buses fill 20 of 28, 18 of 24, 24 of 28 and 22 of 24 seats, and none is flagged.
4. Open Notices. Notices are due for 34 families. Abbott's gives Hazel & 11th, Bus 3 (was Bus 4) and 7:38 a.m. (was 7:30 a.m.).
5. She would now print and mail them. Press **Mark as sent** and say yes, so that a later change brings a correction.

When a parent calls, she searches for the family to open its *doorstep*, a panel with its trip and its walk. Pressing `?` lists the keys.

## Rules that must always hold

1. Every child is assigned to one stop or listed as unserved.
2. No walk uses a forbidden crossing, or exceeds both the limit and what that parent agreed to for that stop.
3. Any overloaded bus is flagged.
4. No edit leaves a change no longer accepted without saying so.
5. A family boards at its chosen stop whenever that's open within its permitted safe walk, or at the corner that its choice has followed the stop to. Otherwise it's served as if it had no choice, and the choice is listed as on hold.
6. One family's choice never alters another family's stop, bus or pickup time.
7. A choice follows only its own stop's move or merger, and only on routes that have that change.
8. Taking a change back leaves every choice as if that change had never been accepted.
9. A family has a notice due exactly when its stop, bus or pickup time differs from what it was last told, so none is due just after marking them sent.
10. If a family's latest notice or phone call sends it over a crossing that's now forbidden, its due notice or phone call names that crossing.
11. Notices that differ from the last printout are never marked without asking which she sent.
12. Only marking notices sent, marking a phone call, or choosing to forget alters the record of what was sent.

## The other rules

### Trips

- Unless it has a choice in force, a family walks to its nearest stop by road, up to a limit that starts at 0.40 mi. In a tie, a stop that exists today beats a new one, then the more northerly wins, and then the more westerly. Brothers and sisters always go together.
- The page puts each bus's stops in order, since a half-accepted proposal has no order of its own. A block and a stop each take a minute.
- Each bus reaches school at its own fixed time, and "waits longer" means the wait there for the bell.
- Guards, the walking limit and choices apply at once to all revised routes, with nothing to accept. Those are both sides of a change's preview, the whole proposal, the editor and what's accepted. Today's routes keep today's rules, and have no choices.

### Changes

- A change moves, merges, transfers, adds or removes stops. A closed stop has moved or merged if the proposal has one within two blocks, and is otherwise removed. Changes are grouped by place, so two stops that move side by side can read as a merger and an added stop.
- Each change is judged on top of those already accepted. Its heading warns if children lose the bus, or if a bus gains riders and ends up overloaded. An overload that gets no worse brings no warning there, but the maps, the stop lists and the CSV's Warning column, on each of that bus's rows, still flag it.
- Whatever its verdict, a change's heading also warns of each bus that's overloaded without it and carries fewer children with it: "Without this change, Bus 4 is overloaded by 3". If the bus is overloaded either way, it adds "(by 1 with it)". It likewise warns of each choice that's in force without the change and on hold with it.
- Editing one of a change's own corners clears its verdict. An edit nearby may regroup its stops into another change, which is undecided, so the stop lists go back to today's stops there. If the first change comes back as it was, so does its verdict.
- The message for rule 4 reads "No longer accepted: Hazel & 4th", and comes at once. It stays until she dismisses it or leaves the screen, or the change is accepted again. Undoing or redoing an edit of the stops counts as an edit, on any screen. Undoing a verdict, starting over and another tab's edits name nothing.
- The search answers from "Accepted so far", on every screen. Clicking a home, or a name in the table, uses the comparison on show.

### Chosen stops

- **Choose a stop** is on every doorstep under "Accepted so far". It lists each revised stop within a safe walk of 1.00 mi, nearest first with the usual ties, and gives its bus, pickup, walk, guarded crossings and load with this family aboard. An overload is flagged, but allowed.
- A family has one choice at most, which may be its nearest stop. **Use the nearest stop** removes it.
- A stop beyond the limit needs consent, which she gives by ticking "The parent agrees to walk 0.65 mi". The box starts unticked, and clears if that walk's length changes. The permitted walk is the greater of the limit and any agreed length. Consent goes when the choice is removed or replaced, even by the same stop.
- A choice names a corner, whichever bus calls there. Its hold reads "The stop is closed" if that corner has no stop and the choice can't follow, or else gives the permitted walk, as in "No safe walk within 0.40 mi". It returns by itself when it can. A lower limit can put it on hold with no further warning.
- A choice of one of today's stops follows it to the corner that its move or merger names, even on another bus. It's then in force, and reads "Alder & 5th (moved from Birch & 5th)", though the corner that she chose is still what's saved. It can't follow a stop that's removed or that a change created, or go to a corner with no safe walk within the limit.
- Consent doesn't follow a stop. It stays listed with the corner that it was for, as in "0.55 mi to Ivy & 9th", and counts again if the stop comes back. She can choose the new corner with fresh consent.
- A doorstep shows the choice and any hold as they are on the right-hand map. **Chosen stops**, on Stop lists, has every choice by family name, with any agreed walk and "In force" or the reason for its hold. It's printed unless it's empty.
- While a choice is in force, the driver's list says "(by arrangement)", the CSV's last column, Arranged, says "Yes", and any notice says "This stop is by arrangement with the transportation office."
- **Find seats**, on an overloaded bus's stop list, has each of its families with no choice in force that could walk, within the limit, to another bus with seats for all its children. Each is given its nearest such stop. The least added walk comes first, and then they go by name. One click makes that choice, in place of any that's on hold. The list isn't printed.

### Notices and phone calls

- What a family was last told is its latest sent notice, or else today's trip. Losing or gaining a bus is a difference. A different walk alone isn't, and nor is a hold that alters no stop, bus or time. The tab's count, printing and the download follow the notices that are due, and each family gets its own sheet.
- A notice's "was" values are what the family was last told. If one was sent before, it says "This replaces our earlier notice."
- A notice names any guarded crossings on the walk: "Cross only with the guard: Mill Creek at Cedar St." It also has a line for each crossing under rule 10, even if the family loses the bus: "Do not cross: Mill Creek at Dogwood St has no guard now." Both go in walking order.
- **Call these families**, on Notices, lists each family under rule 10 that has no notice due, with the closed crossing and the new walk's length and crossings. The entry stays until the guard is back, a notice is due, or she marks it called, which records the new walk as told. The list isn't printed or downloaded, and the tab counts it apart when it has anyone.
- Beside its other warnings, the heading of Notices may say "3 children lose a bus that they were promised". That counts the children of each unserved family whose latest sent notice gave it a bus.
- Under "Accepted so far", the doorstep of a family that has been sent a notice adds "Last told: Bus 4 from Hazel & 4th at 7:39." or "Last told: no bus." Then comes "A correction is due." or "A call is due.", if one is. While a correction is due, "No change" there reads "Same as today". The rest of Review ignores the record, and so do the stop lists.

### Printing and marking

- **Mark as sent** asks first, and then records each notice that was on the list when she pressed it.
- The *printout* is the notices that **Print** or **Download text** last put out from Notices, and it tells nobody until it's marked. Only the latest counts, so she should mark one batch before printing the next. Copying a notice doesn't count, and nor does the browser's own Print. The page's Print counts even if it's then cancelled, since a page can't tell.
- Marking any notices clears the printout, and so does forgetting the record. Undo and marking a phone call leave it alone.
- If the notices that are due differ from the printout by so much as a word, even if none is due, Mark as sent says "The notices have changed since you last printed or downloaded them." It offers "Mark the 2 printed", "Mark the 12 on screen" if there are any, and Cancel. The printed ones are recorded as they read. If another tab prints other notices while she's being asked, she's asked again.

### Saving

- Her review, the record and the printout are saved in the browser, where they outlast a crash and are shared by every tab. The page says so if any of them can't be saved or read. A review from before there were choices or a record opens with none.
- Her verdicts, edits and choices can be undone until she reloads or another tab saves the review.
- **Start over** asks first, and then clears her verdicts, edits and choices. Cancelling changes nothing. It keeps the record and the printout, unless she ticks "Also forget which notices were sent", which starts unticked and can't be undone.

## Known limits

- A choice follows the page's grouping of stops into changes, which may not be where she dragged the stop.
- Nothing warns that declining a change puts a choice on hold.
- A shorter walk alone brings no notice or phone call.
- The page's order of stops isn't always the shortest or today's, and can lengthen a ride.
- Of two equally short walks, a family may get the one with more guarded crossings.
- "No other within 2 blocks" speaks of the whole proposal, and not of what's accepted.
- The search needs every word to match, so "Becker family" finds nobody.
- The record has what she marked, and nothing checks that against what she mailed or said by phone.
- The browser has no lock, so if two tabs save within a few milliseconds, one change may be lost.

## What's proved

The proofs hold for any families, stops, choices and forbidden crossings on this grid. Working out the trips is proved to end without a panic. The other proofs say that an answer is right, but not that the page always reaches one. All but the last are in site/src/rules.

- **Trips.** Rules 1 and 2 are proved, and for rule 3, that each overload is found with the right number. A walk runs along the roads from the door to a stop where its bus does call. With no choice in force, that's the nearest stop, with ties settled as above, and a family is unserved only if it can reach none. Under today's walking rules, a family with no choice leaves an open stop only for a nearer one.
- **Times.** A bus can keep its pickup times, never idles, and arrives just when it's due, before the bell. Any order of stops would pass, however long the ride.
- **Changes.** Each corner where the plans differ belongs to one change, and follows the proposal just when that's accepted. A preview is exactly what she gets on accepting or declining, if she alters nothing else first, and the whole proposal is what she gets on accepting everything. Moving a stop alters no other, and an edit clears just the verdicts on its own corners. The list of names for rule 4 is exact.
- **Totals and warnings.** A family is labeled as losing or gaining the bus, walking farther or less, or unchanged, exactly when it is. The totals count just the right children. The warnings of a lost bus, an overload, a hold and a broken promise come exactly when the rules above say, with the right numbers.
- **Choices.** Rules 5 to 8 are proved, with the shortest walk to a chosen stop and a true reason for each hold. What's accepted and the whole proposal have every choice, and today's routes have none. The right stops are offered, in order, with their real bus, time, walk, load and need of consent. Taking one gives that stop, bus, time and length of walk. Find seats lists just the families that it should, each at its nearest such stop, with the least added walk first.
- **Notices and phone calls.** Rule 9 is proved, so a family with no notice due can rely on what it was last told. While nothing is sent or accepted and the walking rules are today's, only a family with a choice can have one due. For rule 10, it's proved that the family is written to or listed, and that the crossing is among those found for it. Nobody else is listed, and nobody gets both. Marking alters only those families' records, and marking a phone call ends its entry and neither brings nor cancels a notice. A doorstep's "last told" and what's due agree with the record and with Notices.
- **Marking.** site/src/app.stet proves that notices are marked only after a yes in a dialog, and proves rule 11 for the printout that the page looked up.

The claims take the town, each bus's seats and arrival, and the grid's directions from the code. That a comparison's two sides are the same size is proved, and also checked at run time.

## What's only tested

- No claim says what's drawn, or that a screen is given the right comparison. Page tests read back the lists, totals, flags, warnings and wording, and check that the search, the notices and the CSV agree.
- Which stops make up a change is only tested, and so which corner a choice follows to. So are a change's kind, the order of a bus's stops, where the roads and crossings are, and that no bus starts before midnight.
- For rule 4, it's only tested that every control asks for the names, and when the message comes and goes.
- For choices, it's only tested that the consent box works, that an offer's crossings and load come true, and that choosing its own stop leaves a family's walk alone. So are the ties and the order by name in Find seats, that it lists a family once, and that its moves come true.
- For rule 10, putting the crossings into words and in order is only tested.
- For rule 11, it's only tested that the printout is kept, is the latest from any tab and is cleared, that its text and trips are of the same notices, and that each button picks the right ones.
- Rule 12, saving, Undo and Start over are only tested, including with two tabs and with storage that's full or unreadable.
- The scripts in test/ kill Chromium and look for her work. They also print the notices and stop lists to PDF and read the text back, but don't check how it looks.

Some rules rest on four facts about this town, which are tested:

- No two families share a name. Choices and the record go by name.
- No bus is overloaded today, so the warnings above the notices name every overloaded bus.
- None of today's walks uses a crossing, so a family that was never sent a notice needs no phone call.
- No new guard makes another of today's stops win a tie, so a guard moves nobody for nothing.

## The code

Everything but the styles and the scripts is in site/src.

| Where | What it has |
|-|-|
| rules/ | The rules and their proofs, with no vars or views. Start at review.stet, which uses service.stet to work out the trips. record.stet decides who's written to or phoned. |
| town/ | The invented district. |
| saved.stet, sent.stet | The saved review with its Undo, and the saved record and printout. |
| desk.stet, no_longer_accepted.stet | What follows from those and what's on show, and the message for rule 4. |
| words.stet, letters.stet, roster.stet | The wording of the page, the notices and the CSV. |
| views/ | The screens. marking.stet prints the notices and marks them. |
| models/ | Tests that compare generated work with plain models, which are kept apart from the code that they check. |
| fixtures.tests, steps.tests | The reviews and the steps that tests share. The scripts share test/support/page.mjs. |

The page uses Stet's look, data_table, zoomable, undo, tabs, combobox and MultiSelect, dialog, toasts, tooltips, shortcuts and icons. It leaves out some other parts:

- The editor's map isn't zoomable, since a drag there has to move a stop.
- It has no panes, since the twin maps have to stay the same size.
- It has no sortable, since the order of stops is worked out and not chosen.
- The families to call aren't in a data_table, since each entry is a few sentences to read out.
- "No longer accepted" isn't a toast, since each line has to go by itself when its change is accepted again.
- It has no diff_view, since that compares text, and a notice compares four named facts.
