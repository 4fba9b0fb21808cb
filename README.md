# Dividing Land Into Plots

This is a web page on which a town planner can try housing layouts before anyone drafts them. You divide a rectangular site into roads, parks and plots, by an outline of nested cuts. The page draws the result, traces the roads from the entrance, and checks the layout against the requirements that you enter. It has no server, and keeps your work in the browser.

## Starting it

The page is written in Stet, whose pages are experimental, and it has only been tried in Chromium. With Node 22.15 or later, run this and open http://127.0.0.1:8080.

    stet run --watch

To publish it, run `stet release`, which writes the site to site/dist. That folder has to be served by a web server, at the top of its site. The page doesn't open from the disk.

## Trying a layout

These figures are for the requirements that the page starts with. Those are only typical, so enter your own state's afterwards, in **Site and rules**.

1. Choose **Start from**, and then **An uncut site**. The site is 90 by 60 m, and its entrance is in the middle of its west side.
2. Click **Row**, above the outline. Ten plots fill the site. **0 of 10** pass, since there's no road.
3. Click **Road**. A 9 m road runs along the south side, but it misses the entrance, so still **0 of 10** pass.
4. Click **Park**. The row and the park split what the road leaves, which brings the road to the entrance. Now **10 of 10** plots pass, with **1,470 m²** left for building, **42.5%** open space and **15.0%** under roads. Checks says "This layout meets every requirement."
5. Click plot 1 in the plan, to see its way in from the entrance. It's 9 × 25.5 m, and its margins leave 7 × 21 m to build on.

From there, select a line of the outline to turn, mirror, split or resize it. To move it, drag it, or press Alt, Shift and an arrow. In the plan, drag a grip with the mouse or a finger to change a width, and click a faint arrow to move the entrance. **Next copy** steps through a row's plots.

**Checks** says what fails and why. **Schedule** lists the plots, and downloads them as CSV. **Trials** keeps layouts to compare, **Sheet** is for printing, and **Save** and **Open** use a file.

## The rules

The owner's brief is in SPEC.md, and these rules settle what it leaves open. They use these words.

- A **part** is one line of the outline. It's a plot, a road, a park or a **branch**, which is a **cut** of its rectangle into further parts, across or lengthwise. A part may have **copies**, which lie side by side.
- A part's width is either fixed, or is a **share** of what the fixed widths in its cut leave. A part that's given two shares is twice as wide as one that's given one.
- A **piece** is one rectangle on the ground. A plot part with ten copies makes ten pieces.
- A **class** is a kind of plot, such as EWS, with requirements of its own. A plot without one is **General**, and has the general figures, as parks do.

### Cutting the site

- A site is at most 2,000 m each way. An outline has at most 12 levels and 2,000 pieces, not counting land that's left over.
- Lengths are whole centimetres. A fixed width is never rounded, but shares are dealt out in setting-out steps of 1, 5, 10, 25 or 50 cm, so equal shares can differ. The step starts at 1 cm, and the sheet gives it if it's more.
- Going from the north or west, each running total of the shares' exact widths is rounded down to whole steps, and a share gets the difference from the total before it. The last share, counting copies, also takes the odd centimetres, even if fixed widths follow it. So each share is less than one step from its exact width.
- Only a cut with no shares can leave land over. That land is reported, and stays at the south or east even if the cut is turned or mirrored.
- A cut doesn't fit if its fixed widths, plus a centimetre for each share, exceed its room, or if a part's shares are worth less than one step before any rounding. So shares of 60 and 40 need 1.25 m at 50 cm, in either order, just as 3 and 2 do. Such a cut's land is left whole, and it's told the least that would make it fit.
- A branch that's turned or mirrored keeps its rectangle, and its shares are dealt out afresh, so a part may gain or lose a little.
- Giving a share a fixed width takes that of its narrowest copy, or one step less if its cut wouldn't otherwise fit. That may leave some land over.

### Roads

- A piece of road is as wide as the widest rectangle that holds it and is all road, in any number of pieces. It passes the width check if it has the general road width, or is a lane. One that fails is told its width, and the least at which it would pass.
- A piece is measured with the road that adjoins it only if it's narrower than a junction or some class's road has to be, General's included. That measure gives its label in the plan, and the entrances that are offered.
- A lane is a piece of road that's too narrow for the general width, but wide enough for some class, even one with no plots, and for every plot that shares an edge with it. So one half of a road may be a lane when the other isn't.
- A junction is one unbroken stretch of one side of a piece of road, or of the entrance, that lies along road and is at least the junction width long. It joins that piece, or the entrance, to each piece that it runs along, both ways. A corner never joins.
- A road is connected just when a chain of junctions leads to it from the entrance, even through roads that are too narrow. The entrance stays where it is when roads move.
- Where there's a lane, even one that's cut off, a check fails each connected piece of the general width that can be reached only through a lane. Such a piece still gives frontage. A way round by a road that's too narrow isn't through a lane.

### Plots and parks

- A plot or a park has access if it has enough frontage, which is one unbroken stretch of one side along usable road, in any number of pieces. A usable road is connected, passes the width check and is wide enough for the plot's class, so a lane is of no use to a park. A piece that would have had access but for a road's width is told so.
- If several sides have enough frontage, the shortest is the front. A tie goes to the first of north, east, south and west.
- Every side that touches a road, even one that's cut off or too narrow, keeps at least the front margin.
- A plot without access has no land for building. One that fails another check keeps its own figure in the schedule and the CSV, but the total counts only plots that pass. The schedule and the sheet say how much is left out. Totals are exact until they're rounded down, so they can be a little over the sum of the column.
- Open space is checked both as the margins on each plot, and as the parks' part of the whole site. A park counts if it's wide enough by itself, and either has access or shares an edge of at least the park width with one park that counts.
- A park that counts only through another has no way in drawn. If the first park's road is too narrow, only that park is told so.
- A check names the first 40 pieces that fail it, and counts the rest. Where several have the same name, each says how far its north-west corner is from the site's west and north sides.

### Classes

- Add up to six classes at the foot of Site and rules, and then select a plot or a branch to choose its class. A name has 1 to 20 characters (Unicode code points) without its outer spaces. It can't be "General" or another class's, even with other capitals.
- A class has its own least frontage, plot area, building width and road width, and three margins. Its plots are judged by those, and their reasons quote them. A new class starts with a copy of the general figures.
- A class has no greatest area until it's given one, in whole square metres, and that can never be below its least. A plot above it fails the check on plot areas.
- A class's **required share**, which starts at 0%, is how much of all the plots its passing plots must make up, by number or by area. Each one above zero has a check. Exactly enough is enough, and a layout with no plots needs none.
- A new plot is General, whatever its neighbours are. A plot keeps its class through every change, until the class is deleted or the plot is made a road or a park.
- Once there's a class, the headings of the checks on plots and road widths quote no figure. The outline, the details, the schedule, the CSV and the sheet name each plot's class, though the outline gives that only the room that a line has spare. The area statement has a line for each class and for General, which counts the land for building on passing plots, and is rounded down by itself.
- Each class has its own colour in the plan. A plot that fails is red, with its class's colour in one corner.

### Undo

- Undo goes back 200 changes, one at a time, and that includes changes to the step and the classes.
- Ctrl+Z and Ctrl+Shift+Z do what Undo and Redo do, in a field too. But if the field with the cursor holds typing that isn't entered yet, Ctrl+Z takes back just that typing, and Ctrl+Shift+Z does nothing. A new class's name isn't entered until the class is added.

### Saving and opening

- The requirements, which include the step and the classes, carry over when you start from an example. A trial or a file keeps its own, is judged by them, and brings them back when it's opened. The page says so if they differ from yours.
- Opening an example, a file or a trial first keeps the open layout as a trial, unless it's kept already or is an unchanged example.
- If that trial can't be stored, as when the browser's storage is full, the page asks first. Cancel changes nothing. Save as a file leaves the question open, since the page can't tell that the file was saved. Open anyway gives the work up, though Undo brings it back until a reload. A change in another tab withdraws the question.
- Trials lists only what's stored, and the page says so if a trial can't be kept, deleted or put back.
- If the layout or the trials in the browser can't be read, the page says so and goes on without them. At the next save, their text is set aside in the browser's storage, under "layout.unread" or "trials.unread".
- A file is refused if it has anything that the page doesn't know, breaks a limit that's given here, gives a plot an unknown class, or gives a class to anything but a plot. A requirement that's left out of anything saved gets its typical figure.

### Small windows

- In any window of at least 360 px each way, the site's longer side is drawn at least 200 px long. Its shorter side may be less.
- In a short window the page scrolls, and selecting a part doesn't move it.

## Limits

These follow from the rules, and the owner has chosen to leave them. Check for them by eye.

- **A lane behind a narrower lane passes.** Plots that need a 6 m lane may have a 4.5 m one as their only way in.
- **Plots behind a narrow road or entrance pass.** If the only way to a 9 m street is a 4.5 m road, that road fails, but the street and its plots don't. An entrance need only have the junction width.
- **A street in quarters may be called cut off.** With a junction width of 6 m, two 4.5 m halves of a street don't join the two halves that carry on from them.
- **A tie for the front goes by the compass,** even if another side would leave more to build on.
- **A street may narrow at a jog.** Two 9 m streets that are out of line pass if they share the junction width, which is typically 4.5 m.
- **The way in may be drawn along a lane or a failing road,** even if there's a way round that suits the plot.
- **A park in narrow strips counts for nothing,** though a road in strips is measured as a whole.

These are flaws in the page's controls.

- **A number field drops what isn't part of a number,** with no notice. So 7,5 is read as 75, and 30'6 as 306.
- **A double click on the outline's Delete deletes the part and then its whole branch.** Two undos bring both back.
- **The Delete key deletes the selected part even while the Start from menu is open.**
- **Once there's a class, the schedule may cut a long size short,** such as 22.91 × 15.25. The CSV has it in full.
- **Printing without opening Sheet prints the working screen,** where the checks may be cut off.

## What's proved

These hold for every layout. They're about the answers that the rules work out, and not about how the page shows them. It isn't proved that the page always finishes, without a panic or running out of memory. The names in brackets are the files that have the claims, in site/src/rules or site/src.

- **The pieces cover the site exactly,** with no gap or overlap, even if some cuts don't fit (cutting, survey).
- **The pieces are those that the outline asks for.** In a cut that fits, each part gets one strip for each copy, in order, with its own use and class (widths, cutting).
- **Widths follow the rules for cutting.** In a cut that fits, fixed widths are met exactly, shares are rounded to the layout's own step as those rules say, and no land is left over if there's a share. A cut is marked just when it doesn't fit, with the least extra room that it needs, and the cuts inside it aren't looked at (widths, cutting, survey).
- **A road is connected just when a chain of junctions leads to it from the entrance that you entered.** Two pieces of road that share an edge as long as the junction width are always joined, and two that share no edge never are (layout, junctions, chains, roads, survey).
- **A road passes the width check just when it has the general width or is a lane.** One that fails is measured on the widest rectangle of road that holds it, and is told the least width that would pass (road_widths, lanes, road_facts, survey).
- **The check on lanes lists just the connected roads of the general width that can't be reached without a lane** (roads, lanes, road_facts, survey, checks).
- **A plot or a park has access just when enough of one side lies, unbroken, along usable road. A corner never counts.** Its front is the shortest side that has enough, and its frontage is that side's longest stretch (geometry, access, surroundings, survey).
- **A plot passes just when it meets all of its own class's requirements.** Its road is blamed just when it would have had access if no road were too narrow (requirements, measuring, survey).
- **The land for building is all that a plot's margins leave, and no more.** Only a plot with access has any. It keeps the front margin from every road that shares an edge with the plot, but not from one behind a left-over strip, however thin (margins, survey).
- **A park counts just when it's wide enough, and has access or is linked by a chain of such parks to one that has** (parks, chains, survey).
- **Each check finds just the pieces that break its own rule,** once each (survey, checks).
- **Every check is met just when the layout is sound.** That's when every piece passes, the entrance is within its side and opens onto a road, there's enough open space, and every class has its required share (survey, checks).
- **Rounding never decides a required share or the open space.** A required share's check gives the least that would do, and the percentages for open space and parks reach the required one just when the exact areas do (class_shares, checks, statement, figures).
- **The totals are right.** They are the plots that pass, their land for building, what's left out on the others, the open space and the area under each use. The uses add up to the site, and before rounding, the classes and General add up to the layout (statement, class_totals).
- **The schedule has each plot once,** numbered from 1, with its own class, size, area, frontage, facing and land for building. Its areas are rounded down, and it gives a reason just when the plot fails (schedule, findings).

The limits on numbers, outlines and classes, and that no two parts have the same id, are checked at run time, on every edit and whenever a layout is read. The proofs start from those limits.

## What's only tested

- **Edits are tested on random outlines.** Turns and mirrors are compared with turning or reflecting the pieces, and moves, splits, deletions and changes of a field or a class with a plain model. Adding a part, and adding or naming a class, are tested on examples.
- **Smaller jobs are tested on random layouts or on examples.** These are the order in which pieces are numbered, a tie for the front, counting an outline's levels and pieces, a part's rectangles, the way in, the entrances that are offered, grips, fixing a share's width, the CSV, and reading back what was saved.
- **Slow models check the proved rules a second time.** One visits every square centimetre of tiny layouts, and also checks the centre lines and the way in. Another deals out the shares of random cuts. What a reason says of the roads beside a piece is tested on the tiny layouts too.
- **The page is tested by reading it back.** Tests compare its figures, words and shapes with known answers, and follow the example above. Random sessions try the undo keys, and two tabs whose storage fills and empties.
- **A few things have had less.** Touch was emulated, and no real phone was used. The colours have only been looked at, and the sheet has been printed to PDF, but not on paper.

## Working on it

    stet prove                          # proves the claims
    stet test                           # runs the tests, many of them in Chromium
    python3 slow/planted_mistakes.py    # sees that a claim or a test catches each of some mistakes

The last works on a clone of the latest commit. It's slow, so the gate doesn't run it.

The rules are in site/src/rules, which has no vars or views. Start there with survey.stet, whose claims say what's known of every piece. In site/src, session.stet has the open layout, the selection and undo, saved_layout.stet and trials.stet keep work in the browser, opening.stet opens another layout without losing any, and entries.stet has the fields that are typed in. The views are in site/src/views, and their styles in site/styles.

A test file is named after its module or its subject. The page tests share their steps in driving.tests, and rules/helpers.tests has layouts for any test to use.

The page uses Stet's look, tree_view, data_table, panes, zoomable, undo, uploads, icons, dialog, toasts, tabs, menus, tooltips and shortcuts. It leaves out panes on a narrow screen, where three columns don't fit, and their divider for the grips, which are shapes inside a zoomed drawing. The area statement's uses are a short list with nothing to sort, so they aren't a data table. A class or a step is chosen with a plain select and not a combobox, since there are at most seven choices.
