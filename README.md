# Bus Route Change Impact

A web page for a school district's router, who has a proposed set of bus routes and expects calls from parents. It compares the current and proposed routes from each rider's doorstep. The town, its 56 families and its crossings are invented, and there's no way to load real ones.

It's written in Stet, whose pages are experimental. It has no server, and has only been tried in Chromium.

    stet run --watch    # serves it at http://127.0.0.1:8080
    stet test
    stet prove

## Using it

- **Review** lists the stops that are moved, merged, transferred, added or removed. Pick one, and twin maps show who walks farther, rides or waits longer, or loses the bus. Then accept or decline it. Each change is judged on top of those already accepted: Hazel & 2nd overloads Bus 4, until you accept Hazel & 11th.
- **When a parent calls,** search for the family or click its home, to see its trip and its walk on both maps.
- **Edit proposal** lets you drag, add, transfer and remove stops, post crossing guards, and set the longest walk.
- **Stop lists** and **Notices** follow what you've accepted, and can be printed or downloaded.

Your work is saved in the browser, and can be undone. Press `?` for the keys.

## What the brief left open

- A family walks to its nearest stop by road, up to 0.40 mi unless you change that. Brothers and sisters go together. In a tie, a stop that exists today beats a new one.
- The page puts each bus's stops in order, since a half-accepted proposal has no order of its own. The route is sensible, but not always the shortest. A block and a stop each take a minute.
- Each bus reaches school at its own fixed time, and "waits longer" means the wait there for the bell.
- A closed stop has moved or merged if the proposal has one within two blocks. Otherwise it's removed.
- Guards and the walking limit apply to the revised routes at once, with nothing to accept. The current routes keep today's.
- Losing or gaining a bus brings a notice. A different walk to the same stop, bus and time doesn't, since the brief says "exactly when".

## The rules, and what's proved

These are proved in site/src/rules, for any families, stops and forbidden crossings on this grid. The proofs cover calls that return, and don't rule out a panic.

| Rule | What's proved | Where |
|-|-|-|
| Every child is assigned to one stop or listed as unserved. | Each family boards at exactly one stop or else is unserved. Its bus does call there. No other stop is a shorter allowed walk away, and it's unserved only if there's no allowed walk to any stop. | service, walks |
| No assigned walk uses a forbidden crossing. | A walk runs along the roads from the door to the stop without a gap, touches no forbidden crossing, and is within the limit. | walks, service |
| Any overloaded bus is flagged. | A bus is counted as overloaded exactly when it has more children than seats. | service |
| A family gets a notice exactly when its stop, bus or pickup time changes. | Just those families are picked for a notice. If a family with a bus isn't picked, that bus still comes to the same stop at the same time. | impact |
| Only accepted changes alter the stops. | Each corner where the plans differ belongs to exactly one change. It follows the proposal if that change is accepted, and otherwise stays as it is. Redrawing the proposal keeps the verdicts on just the changes that it leaves alone. | changes, review |

**Only tested:** the order of stops and the pickup times; which kind a change is, and which stops it groups; where the roads and crossings are; a single change's preview; the totals and warnings; the wording of notices and the CSV; saving and undo; and everything that the page draws, including its lists and flags. Page tests read those back and compare them with answers worked out separately.

## The code

In site/src, rules/ has no vars or views, town/ is the invented district, saved.stet and desk.stet hold the state, and views/ draws it.

The page uses Stet's look, data_table, zoomable, undo, tabs, combobox and MultiSelect, dialog, toasts, tooltips, shortcuts and icons. It leaves out these:

- **zoomable on the editor's map,** where a drag has to move a stop and not the picture.
- **panes,** since the twin maps have to stay the same size to be compared.
- **sortable,** since the order of stops is worked out and not chosen.
- **diff_view,** since it compares text, and a notice compares four named facts.
