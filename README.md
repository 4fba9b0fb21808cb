# Dividing Land Into Plots

A web page for trying housing layouts before anyone drafts them. You write an outline of nested cuts, and it divides a rectangular site into roads, parks and plots. The page draws the result, traces the roads from the entrance, and checks each piece against the requirements that you enter. It has no server, and keeps your work in the browser.

It's written in Stet, whose pages are experimental. It has only been tried in Chromium.

    stet run --watch    # serves it at http://127.0.0.1:8080 (needs Node 22.15 or later)
    stet prove          # proves the claims
    stet test           # runs the tests, many of them in Chromium
    stet release        # writes the site to site/dist

## Using it

- **Outline.** Each branch cuts its rectangle across or lengthwise. Each of its parts has a fixed width or shares of what's left, and may have copies, as for a row of plots. Select a part to turn, mirror, split or resize it, and drag its row to move it. Undo goes back 200 changes.
- **Plan.** Click a plot to see its way in from the entrance, its frontage and what its margins leave. Drag a grip to change a width, and click a faint arrow to move the entrance.
- **Checks** says what fails and why. **Schedule** lists the plots, and downloads them as CSV.
- **Site and rules** has the site's size, its entrance and the requirements. Those that it starts with are only typical, and aren't any one state's.
- **Trials** keeps layouts to compare. **Sheet** is for printing, and **Save** and **Open** use a file.

## The rules that it keeps

The brief is in SPEC.md. Where that's silent, this is what was decided.

- Lengths are whole centimetres, so equal shares can differ by one.
- A cut doesn't fit if its fixed widths, plus a centimetre for each share, exceed its room. Its land is then left whole and reported. Land that fixed widths leave over is reported too.
- A road is connected if one piece of connected road, or the entrance, shares the junction width with it. A road's width is its shorter side. One that's too narrow fails a check, but still gives access.
- Frontage is one unbroken stretch of one side, though it may run along several pieces of connected road. If several sides have enough, the shortest is the front.
- Every side that touches a road, connected or not, keeps at least the front margin.
- A plot without access has no land for building. One that fails another check still counts toward that total.
- "Open space" is checked in both senses: the margins on each plot, and the parks' part of the whole site. A park counts only if it's wide enough and has a plot's frontage.
- The entrance stays where it is when roads move, and the requirements carry over when you start from an example.
- A site is at most 2,000 m each way. An outline has at most 12 levels, and 2,000 pieces counting its copies.

## What's proved

These hold for every input, for calls that return. The claims are in site/src/rules/.

- **The pieces cover the site exactly.** Every square centimetre of it is in one piece, and none outside it is in any, even if some cuts don't fit (cutting, survey).
- **A cut's strips have the widths that were asked for:** a fixed one exactly, and a share to within a centimetre (widths, cutting). Repeating a part for its copies is only tested.
- **A cut that doesn't fit is marked,** at any depth, unless it's inside another that doesn't. A marked piece has a fault, and every fault is in the checklist (cutting, survey, checks).
- **A road is connected just when a chain of roads leads to it from the entrance,** through junctions that are wide enough (roads, survey). Placing the entrance from its side and offset is only tested.
- **A plot has access just when enough of one side is on connected roads, and a corner never counts** (geometry, access, survey). Which side is then its front is only tested.
- **The land for building stays inside its plot and clear of its margins,** and of the front margin on any side with a road (margins). That it's given the right roads, and that a margin is no larger than required, are only tested.
- **A piece passes just when it meets what's required of its use,** and the checklist is clear just when every piece passes, the entrance is sound and there's enough open space (survey, checks). Rounding never decides the last of those (statement), but adding up the parks that count is only tested.

The limits on an outline's size are checked on every edit, and as a layout is read.

## What's only tested

Moving, turning and the other edits, the totals, the wording of findings, the drawing, dragging, undo, saving, trials and the sheet. Page tests read the figures, lists and shapes back from the page, and compare them with known answers. The sheet has been seen in Chromium's print styles, but not on paper.

## The code

site/src/rules/ has the rules, with no vars or views. site/src/session.stet has the state, site/src/views/ draws it, and site/styles/ styles it.

The page uses Stet's look, tree_view, data_table, panes, zoomable, undo, uploads, icons, dialog, toasts, tabs, menus, tooltips and shortcuts. It leaves out extra/panes on a narrow screen, where three columns don't fit, and extra/panes' divider for the grips, which are shapes inside a zoomed drawing. The area statement is a short list with nothing to sort, so it isn't a data table.
