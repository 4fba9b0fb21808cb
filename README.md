# Dividing Land Into Plots

A web page for trying housing layouts before anyone drafts them. You write an outline of nested cuts, and it divides a rectangular site into roads, parks and plots. The page draws the result, traces the roads from the entrance, and checks each piece against the requirements that you enter. It has no server, and keeps your work in the browser.

It's written in Stet, whose pages are experimental. It has only been tried in Chromium.

    stet run --watch    # serves it at http://127.0.0.1:8080 (needs Node 22.15 or later)
    stet prove          # proves the claims
    stet test           # runs the tests, many of them in Chromium
    stet release        # writes the site to site/dist

## Questions for the owner

The brief doesn't settle these. The first two can make a layout look better than it is, so decide them before anyone relies on the schedule.

1. **Should a road that's too narrow give access?** It does now. The road fails its own check, but plots whose only road is 1 cm wide read "Passes", and the CSV doesn't mention the road. They could fail instead.
2. **Should a plot that fails count as land left for building?** It does now, if it has access. If a building has to be 20 m wide, none of the first example's plots pass, and it still has 5,871 m². The total could count only those that pass.
3. **Should roads that lie end to end make one junction?** They don't now, though they do make one frontage. With a junction width of 6 m, splitting the first example's main road across changes nothing on the ground, but cuts off a street and 14 plots.
4. **Should parks that adjoin count as one?** Each is judged alone now, so splitting a park can leave its back half without access, and halve the open space.
5. **Should a trial be judged by the requirements that are entered now?** It keeps its own, and opening it brings them back. The page says so when they differ.
6. **Should a square plot face the way that leaves the most to build on?** It faces the first of north, east, south and west. So a 12 m square with roads on three sides has 48 m² or 45 m², depending on how it's turned.
7. **Should a turn or a mirror carry left-over land with it?** It stays at the south or east, so the result isn't a true reflection until that land is used.

## Using it

- **Outline.** Each branch cuts its rectangle across or lengthwise. Each of its parts has a fixed width or shares of what's left, and may have copies, as for a row of plots. Select a part to turn, mirror, split or resize it, and drag its row to move it, or press Alt, Shift and an arrow. Undo goes back 200 changes.
- **Plan.** Click a plot to see its way in from the entrance, its frontage and what its margins leave, or step through a part's pieces with Next copy. Drag a grip to change a width, and click a faint arrow to move the entrance.
- **Checks** says what fails and why. **Schedule** lists the plots, and downloads them as CSV.
- **Site and rules** has the site's size, its entrance and the requirements. Those that it starts with are only typical, and aren't any one state's.
- **Trials** keeps layouts to compare. **Sheet** is for printing, and **Save** and **Open** use a file.

## The rules that it keeps

The brief is in SPEC.md. Where that's silent, this is what was decided.

- Lengths are whole centimetres, so equal shares can differ by one.
- A cut doesn't fit if its fixed widths, plus a centimetre for each share, exceed its room. Its land is then left whole and reported. Land that fixed widths leave over is reported too.
- A road is connected if one piece of connected road, or the entrance, shares the junction width with it. A road's width is its shorter side. One that's too narrow fails a check, but still gives access.
- Frontage is one unbroken stretch of one side, though it may run along several pieces of connected road. If several sides have enough, the shortest is the front, and a tie goes to the first of north, east, south and west.
- Every side that touches a road, connected or not, keeps at least the front margin.
- A plot without access has no land for building. One that fails another check still counts toward that total.
- "Open space" is checked in both senses: the margins on each plot, and the parks' part of the whole site. A park counts only if it's wide enough and has a plot's frontage.
- A branch that's turned keeps its rectangle, so its shares stretch to fit. Land that's left over isn't turned or mirrored with the parts, and stays at the south or east. The odd centimetres of shares are dealt out afresh, so a part may gain or lose one.
- Giving a share a fixed width takes that of its narrowest copy, which may leave a few centimetres over.
- The entrance stays where it is when roads move, and the requirements carry over when you start from an example. A trial or a file has its own, and the page says so if they differ from yours.
- Opening an example, a file or a trial first keeps the layout that was open as a trial, unless it's kept already or is an example that hasn't been changed.
- If the layout or the trials that the browser has kept can't be read, the page says so and goes on without them. At the next save, their text is set aside in the browser's storage, under "layout.unread" or "trials.unread".
- A file is refused if it has anything that the page doesn't know. A requirement that it leaves out gets the typical figure.
- A site is at most 2,000 m each way. An outline has at most 12 levels, and 2,000 pieces counting its copies, but not the land that's left over beside them.

## What's proved

These hold for every input, for calls that return. That no call panics or runs out of memory isn't proved. The claims are in site/src/rules/, and in schedule.stet, findings.stet and figures.stet beside it.

- **The pieces cover the site exactly.** Every square centimetre of it is in one piece, and none outside it is in any, even if some cuts don't fit (cutting, survey).
- **The pieces are those that the outline asks for.** In a cut that fits, each part gets one strip for each of its copies, in order from north to south or west to east. A fixed width is met exactly, and a share to within a centimetre. Each piece has its own leaf's use (widths, cutting). That the pieces are listed in the outline's order, which decides their numbers, is only tested.
- **A cut is marked just when it doesn't fit,** with how much more it needs, at any depth, unless it's inside another that doesn't (cutting).
- **A road is connected just when a chain of roads leads to it from the entrance,** through junctions that are wide enough. The entrance lies where its side, offset and width put it (layout, roads, survey).
- **A plot has access just when enough of one side is on connected roads, and a corner never counts.** Its front is the shortest side that has enough, and its frontage is that side's longest stretch (geometry, access, survey). Which of two equal sides is the front is only tested.
- **The land for building is all that a plot's margins leave, and no more.** Each margin is exactly what's required, counting every road beside the plot, connected or not. Only a plot with access has any (margins, survey).
- **A piece has just the faults that it deserves, and each check lists just the pieces that break its own rule,** once each. The checklist is clear just when every piece passes, the entrance is sound and there's enough open space (survey, checks).
- **The headline figures are the right totals:** the land left for building, the plots that pass, the parks that count and the area under each use. The areas add up to the site (statement). Rounding never decides whether there's enough open space. Once rounded, the open space and the parks reach the required figure just when they really do (statement, figures).
- **The schedule has each plot once,** numbered 1, 2, 3 and so on, with its own size, area, frontage, facing and land for building. Its areas are rounded down, and it gives a reason just when the plot fails (schedule, findings).

Each proof stops at the values that these functions return. No claim covers handing one's result to the next in session.stet and the views, or writing it as text, as CSV or on the page.

## What's checked at run time

The limits on an outline's size, and that its ids differ, are checked on every edit and as a layout is read. So are the ranges of the numbers that are entered or read. Counting an outline's levels and pieces is only tested.

## What's only tested

- **Edits,** on outlines that are drawn at random. A turn or a mirror of each branch is compared with turning or reflecting its pieces. A move, a split, a deletion and a change to one field are compared with a plain model, so each other part has to keep its name, width, copies and contents. Adding a part is tested on examples.
- **On the same drawn layouts:** a part's rectangles, the way in to a plot, the openings for the entrance, setting a width by its grip, fixing a share's width, the CSV, and that a saved layout reads back.
- **The page:** its wording, the drawing, dragging, undo, saving, trials and the sheet. Page tests read the figures, lists and shapes back, and compare them with known answers. Those in reading.tests use a layout that fails all ten checks. Drawn sessions in two tabs check that opening a layout loses no work. The sheet has been printed to PDF by hand, but not on paper.

slow/planted_mistakes.py plants mistakes one at a time in a clone of the last commit, and sees that a named claim or test catches each. It takes a minute or two, so the gate doesn't run it.

## The code

site/src/rules/ has the rules, with no vars or views. site/src/session.stet has the state, site/src/views/ draws it, and site/styles/ styles it.

The page uses Stet's look, tree_view, data_table, panes, zoomable, undo, uploads, icons, dialog, toasts, tabs, menus, tooltips and shortcuts. It leaves out extra/panes on a narrow screen, where three columns don't fit, and extra/panes' divider for the grips, which are shapes inside a zoomed drawing. The area statement is a short list with nothing to sort, so it isn't a data table.
