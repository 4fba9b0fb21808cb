# Dividing Land Into Plots

A web page for trying housing layouts before anyone drafts them. You write an outline of nested cuts, and it divides a rectangular site into roads, parks and plots. The page draws the result, traces the roads from the entrance, and checks each piece against the requirements that you enter. It has no server, and keeps your work in the browser.

It's written in Stet, whose pages are experimental. It has only been tried in Chromium.

    stet run --watch    # serves it at http://127.0.0.1:8080 (needs Node 22.15 or later)
    stet prove          # proves the claims
    stet test           # runs the tests, many of them in Chromium
    stet release        # writes the site to site/dist

## Using it

- **Outline.** Each branch cuts its rectangle across or lengthwise. Each of its parts has a fixed width or shares of what's left, and may have copies, as for a row of plots. Select a part to turn, mirror, split or resize it, and drag its row to move it, or press Alt, Shift and an arrow. Undo goes back 200 changes.
- **Plan.** Click a plot to see its way in from the entrance, its frontage and what its margins leave, or step through a part's pieces with Next copy. Drag a grip, with the mouse or a finger, to change a width, and click a faint arrow to move the entrance.
- **Checks** says what fails and why. **Schedule** lists the plots, and downloads them as CSV.
- **Site and rules** has the site's size, its entrance, the setting-out step and the requirements. Those that it starts with are only typical, and aren't any one state's.
- **Classes** of plot, such as EWS, are added at the foot of Site and rules. Then select a plot part or a branch, and choose its class.
- **Trials** keeps layouts to compare. **Sheet** is for printing, and **Save** and **Open** use a file.

## The rules that it keeps

The brief is in SPEC.md. Where that's silent, this is what was decided.

- Lengths are whole centimetres, and shares are dealt out in setting-out steps, so equal shares can differ.
- A cut doesn't fit if its fixed widths, plus a centimetre for each share, exceed its room, or if a share's exact width is less than one step. Its land is then left whole and reported. Land that's left over by a cut with only fixed widths is reported too.
- A piece of road has a width if it lies wholly within a rectangle that's all road, in any number of pieces, and is at least that wide each way. It passes the width check if it has the general road width, or is a lane.
- A junction is one unbroken stretch of one side of a piece of road, or of the entrance, that lies along road and is at least the junction width long. It may run along several pieces, and joins that piece, or the entrance, to each of them, both ways. A corner never joins. A road is connected just when a chain of junctions leads to it from the entrance.
- A piece that's narrower than a junction or any class's road has to be, General's included, is measured with the road that adjoins it, for its label in the plan and for the entrances that are offered. One that fails is told the width of the widest rectangle of road that holds it, and the least width at which it would pass.
- A road that fails the width check gives no frontage, to a plot or a park. Nor does a road to a plot whose class needs a wider one, or a lane to a park. One that would have had access but for that is told that its road is too narrow. Such a road can still be connected, and still leads on to other roads.
- Frontage is one unbroken stretch of one side, though it may run along several pieces of connected road that are wide enough. If several sides have enough, the shortest is the front, and a tie goes to the first of north, east, south and west.
- Every side that touches a road, even one that's cut off or too narrow, keeps at least the front margin.
- A plot without access has no land for building. One that fails another check keeps its own figure in the schedule and the CSV, but the total left for building counts only plots that pass. The schedule and the sheet say how much is left out. Both totals are exact until they're rounded down, so they can be a little over the sum of the rounded column.
- "Open space" is checked in both senses: the margins on each plot, and the parks' part of the whole site. A park counts if it's wide enough by itself, and either has a plot's frontage or shares an edge of at least the least park width with one park that counts, and so on down a chain. A corner never does. A park that counts by a chain has no way in drawn. If the first park's road is too narrow, only that park is told so.
- A branch that's turned keeps its rectangle, so its shares stretch to fit. Land that's left over isn't turned or mirrored with the parts, and stays at the south or east. The odd steps and centimetres of shares are dealt out afresh, so a part may gain or lose a little.
- Giving a share a fixed width takes that of its narrowest copy, which may leave some land over. It takes one step less if its cut wouldn't otherwise fit, which never happens at 1 cm.
- The entrance stays where it is when roads move, and the requirements carry over when you start from an example. A trial or a file keeps its own, is judged by them, and brings them back when it's opened. The page says so if they differ from yours.
- Ctrl+Z and Ctrl+Shift+Z do just what Undo and Redo do, in a field too. But if the field that has the cursor holds typing that isn't entered yet, Ctrl+Z takes back all of that typing and nothing else, and Ctrl+Shift+Z does nothing. A new class's name isn't entered until the class is added.
- Opening an example, a file or a trial first keeps the layout that was open as a trial, unless it's kept already or is an example that hasn't been changed.
- If that layout can't be stored, as when the browser's storage is full, the page asks first. Cancel changes nothing. Save as a file leaves the question open, since the page can't tell that the file was saved. Open anyway gives the work up, though Undo brings it back until a reload. A change in another tab withdraws the question.
- Trials lists only what's stored. The page says so if a trial can't be kept, deleted or put back.
- If the layout or the trials that the browser has kept can't be read, the page says so and goes on without them. At the next save, their text is set aside in the browser's storage, under "layout.unread" or "trials.unread".
- A file is refused if it has anything that the page doesn't know. A requirement that it leaves out gets the typical figure.
- In any window of at least 360 px each way, the site's longer side is drawn at least 200 px long. So a site that's longer from north to south may be less than 200 px wide. In a short window the page scrolls, and selecting a part doesn't move it.
- A site is at most 2,000 m each way. An outline has at most 12 levels, and 2,000 pieces counting its copies, but not the land that's left over beside them.

### The setting-out step

- The step is 1, 5, 10, 25 or 50 cm, and starts at 1 cm, where every answer is what it was before there were steps.
- Each share but a cut's last is a whole number of steps, whatever its use, and in a branch too. Going from the north or west, each running total of the shares' exact widths is rounded down to whole steps, and a share gets the difference from the total before it. So it's less than one step from its exact width. Fixed widths aren't rounded, and aren't in the totals.
- A cut's last share also takes the odd centimetres, so a cut with shares leaves nothing over. The last is the southmost or eastmost, counting copies, even if fixed widths follow it. It too is less than one step from its exact width.
- A cut with a share that's too narrow for a step doesn't fit, and is told the least that would make it fit. This goes by each part's exact width, and not by where the rounding falls, so a mirror never changes whether a cut fits. Shares of 60 and 40 need 1.25 m at 50 cm, just as 3 and 2 do.
- The step is a requirement, so it carries over to examples and stays with trials and files. Changing it is one undo. Whatever was saved without one has 1 cm, and a file with any other step is refused. The sheet gives it if it's above 1 cm.

### Classes, lanes and shares

- There are at most six classes. Each has its own least frontage, plot area, building width and road width, three margins, an optional greatest area and a required share. A new one copies the general figures, with no greatest area and a share of 0%. A plot without a class is General, and has the general figures, as parks do.
- A name has 1 to 20 characters (Unicode code points), once its outer spaces are dropped. It can't be "General" or another class's, ignoring case and outer spaces. A greatest area is in whole square metres, and can't be below the least, whichever of the two is being changed.
- Classes are requirements, so they carry over to examples and stay with trials and files. A file is refused if it breaks these limits, or gives a plot an unknown class, or gives a class to anything but a plot.
- A plot keeps its class when it's moved, turned, mirrored, split, duplicated or separated, and when the class is renamed. It loses it if the class is deleted, or if it's made a road or a park. A new plot is General, even in a branch whose other plots aren't. Each change is one undo.
- A plot is judged by its class's figures, which its reasons quote. One above the greatest area fails the check on plot areas.
- A lane is a piece of road that's too narrow for the general width, but wide enough for some class, even one with no plots, and for every plot that shares an edge with it, General plots included. Each piece is judged by its own neighbours, so one half of a road may be a lane when the other isn't.
- Where there's a lane, even one that's cut off, a check lists each connected piece of the general width that can be reached only through a lane. Such a piece is marked as failing, but still gives frontage to plots and parks. A way round by a road that's too narrow isn't through a lane, and the width check reports that road.
- A share is of the number of plots or of their area. Only the class's passing plots count, out of all plots. Each share above zero has a check. Exactly enough is enough, and rounding never decides it. A layout with no plots needs none.
- Once there's a class, the headings of the checks on plots and road widths quote no figure. The outline, the details, the schedule, the CSV and the sheet then name each plot's class, and the area statement has a line for each class and for General. A line's land for building is that of its passing plots, and its areas are rounded down by themselves.
- In the outline, class names get only the room that a row's own name and width leave.
- Each class has its own colour in the plan. A plot that fails is red as any other is, with its class's colour in one corner.
- Where a check lists several pieces of the same name, each says how far its north-west corner is from the site's west and north sides.

## Limits

These follow from the rules above, and the owner has chosen to leave them. Check for them by eye.

- **A lane behind a narrower lane passes.** Plots that need a 6 m lane may have a 4.5 m one as their only way in.
- **Plots behind a narrow road or entrance pass.** If the only way to a 9 m street is a 4.5 m road, that road fails, but the street and its plots don't. An entrance need only have the junction width.
- **A street in quarters may be called cut off.** Where both sides of a meeting are in pieces, none of which has a stretch of the junction width, there's no junction. So at 6 m, two 4.5 m halves of a street don't join the two halves that carry on from them.
- **A tie for the front goes by the compass,** even if another side would leave more to build on. So turning a square plot's roads can change its land for building.
- **A street may narrow at a jog.** Two 9 m streets that are out of line pass if they share the junction width, which is typically 4.5 m.
- **The way in may be drawn along a lane or a failing road,** even if there's a way round by roads that suit the plot.
- **A park in narrow strips counts for nothing.** Each piece of park has to be wide enough by itself, though a road in strips is measured as a whole.

## What's proved

These hold for every layout. They're about the answers that the rules work out. Passing those answers on, and putting them into words, the drawing, the CSV or the sheet, is only tested. Nor is it proved that the page always finishes, without a panic or running out of memory.

The names in brackets are the files that have the claims, in site/src/rules/ or site/src/.

### Cutting the site

- **The pieces cover the site exactly.** Every square centimetre of it is in one piece, and nothing outside it is in any, even if some cuts don't fit (cutting, survey).
- **The pieces are those that the outline asks for.** In a cut that fits, each part gets one strip for each of its copies, in order from north to south or west to east. Each piece has the use and class that the outline gives it (widths, cutting). That pieces are numbered in the outline's order is only tested.
- **In a cut that fits, a fixed width is met exactly, and a share is less than one step from its exact width.** Each share but the last is whole steps, and the running total after it is the exact one, rounded down to the layout's own step (widths, cutting, survey).
- **A cut that fits and has a share leaves no land over** (widths, cutting, survey).
- **A cut is marked just when it doesn't fit,** with the least extra room that would make it fit. The cuts inside it aren't looked at (widths, cutting).

### Roads

- **A road is connected just when a chain of junctions leads to it from the entrance that you entered.** Two pieces of road that share an edge as long as the junction width are always joined. Two that share no edge never are (layout, junctions, chains, roads, survey).
- **A road passes the width check just when it lies within a rectangle that's all road and wide enough.** Wide enough is the general width, or for a lane, enough for some class and for every plot beside it. A road that fails is measured on the widest rectangle of road that holds it, and is told the least width that would pass (road_widths, lanes, ways, survey).
- **The check on lanes lists just the connected roads of the general width that can't be reached without a lane.** It never lists a lane, even one that's reached through a narrower lane (roads, lanes, ways, survey, checks).

### Plots and parks

- **A plot has access just when enough of one side lies, unbroken, along usable road. A corner never counts.** A usable road is connected, passes the width check and is wide enough for the plot's class. The roads that lead to it may be narrower. A park's access goes by the general figures, so a lane gives it none (geometry, access, survey).
- **A plot's front is the shortest side that has enough frontage,** and its frontage is that side's longest stretch (access, survey). Which of two equal sides is the front is only tested.
- **A plot passes just when it meets all of its own class's requirements:** access, the least and greatest area, and the building width inside its margins. Its road is blamed just when it would have had access if no road were too narrow (layout, survey).
- **The land for building is all that a plot's margins leave, and no more.** Only a plot with access has any. It keeps at least the front margin from every road that shares an edge with it, even one that's cut off or too narrow. That doesn't cover a road behind a strip that fixed widths leave over, however thin the strip is (margins, survey).
- **A park counts just when it's wide enough, and has access or is linked to a park that has.** The link is a chain of parks that are wide enough, each sharing an edge of at least the least park width with the one before (parks, chains, survey).

### Checks and totals

- **Each check finds just the pieces that break its own rule,** once each. The page names the first 40, and counts the rest (survey, checks).
- **Every check is met just when the layout is sound:** every piece passes, the entrance is within its side and opens onto a road, there's enough open space, and every class has its required share (survey, checks).
- **A class's required share is met just when its passing plots reach it,** by number or by area, with no rounding. Each share above zero has one check, which gives the least that would do (shares, checks).
- **The totals are right:** the number of plots that pass, their land for building, what's left out on the other plots, the open space, and the area under each use. Those areas add up to the site (statement).
- **The classes add up to the layout.** Every plot is in one class or is General. Before rounding, their plots, passing plots, areas and land for building add up to the layout's totals (cutting, survey, class_totals).
- **Rounding never decides whether there's enough open space.** The percentages for open space and for parks reach the required one just when the exact areas do (statement, figures).
- **The schedule has each plot once,** numbered 1, 2, 3 and so on, with its own class, size, area, frontage, facing and land for building. Its areas are rounded down, and it gives a reason just when the plot fails (schedule, findings).

## What's checked at run time

The limits on an outline's size, and that its ids differ, are checked on every edit and as a layout is read. So are the ranges of the numbers that are entered or read, the five steps, the limits on classes and their names, and that only a plot has a class, which is one of the layout's. The proofs about classes start from those limits. Counting an outline's levels and pieces is only tested.

## What's only tested

- **Edits,** on outlines that are drawn at random. A turn or a mirror of each branch is compared with turning or reflecting its pieces. A move, a split, a deletion and a change to one field are compared with a plain model, so each other part has to keep its name, width, copies, class and contents. So is choosing a class. Drawn series of changes to the classes show that only a deletion changes a plot's class. Adding a part, and what a new class copies or a name is refused for, are tested on examples.
- **On the same drawn layouts:** a part's rectangles, the way in to a plot, the openings for the entrance, setting a width by its grip, fixing a share's width, the CSV, and that a saved layout reads back.
- **With a step above 1 cm,** the drawn layouts test a part's rectangles, separating and duplicating, setting a width by its grip, and fixing a share's width. Drawn cuts are compared with a model of the running totals and the odd centimetres, and at 1 cm with the division as it was before there were steps. setting_out.tests follows the step through the page, the CSV, the sheet, trials and files.
- **On tiny drawn layouts,** a slow model that visits every square centimetre gives the same widths, connected roads, fronts and parks as the survey, and with drawn classes, the same lanes, widths needed and roads behind lanes. It also checks that the centre lines and the way in follow the junctions. What the reasons say of the roads beside a piece is tested on those layouts too.
- **The page:** its wording, the drawing, dragging, undo, saving, trials and the sheet. Page tests read the figures, lists and shapes back, and compare them with known answers. Those in reading.tests use a layout that fails all ten checks of a layout without classes, and those in colony.tests use a colony with EWS plots on a lane. A finger's drag is compared with the mouse's, by emulated touch and not on a real phone. Those in windows.tests measure the plan in windows of many shapes. The colours of the classes and of a failing road's label have only been looked at. The undo keys are tried in every field, and in drawn sessions against a plain list of states. Drawn sessions in two tabs, in which Chromium's storage is filled and emptied, check that Trials lists just what's stored, and that opening a layout loses no work unless that's agreed to. The sheet has been printed to PDF by hand, but not on paper.

slow/planted_mistakes.py plants mistakes one at a time in a clone of the last commit, and sees that a named claim or test catches each. It takes a few minutes, so the gate doesn't run it.

## The code

site/src/rules/ has the rules, with no vars or views. site/src/session.stet has the state, site/src/views/ draws it, and site/styles/ styles it.

The page uses Stet's look, tree_view, data_table, panes, zoomable, undo, uploads, icons, dialog, toasts, tabs, menus, tooltips and shortcuts. It leaves out extra/panes on a narrow screen, where three columns don't fit, and extra/panes' divider for the grips, which are shapes inside a zoomed drawing. The area statement's uses are a short list with nothing to sort, so only its lines for classes are a data table. A class or a step is chosen with a plain select and not a combobox, since there are at most seven choices.
