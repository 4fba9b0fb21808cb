#!/usr/bin/env python3
"""Plants one mistake at a time in a clone of HEAD, and sees that its own check catches it.

Run it from the project's top. With arguments, it plants just the mistakes whose names contain one.
"""
import pathlib
import subprocess
import sys
import tempfile


def claim(file, function):
    """The claims of one function, which have to be refused."""
    return ["prove", f"site/src/{file}", function]


def test(file, title):
    """The test whose title has these words, which has to fail."""
    return ["test", f"site/src/{file}", "--only", title]


# Each has a name, a file, the right code, the wrong code and what should catch it.
MISTAKES = [
    # Commands, entrances and figures, which tests check.
    ("Mirror turns", "commands.stet",
     "=> Edit.mirror", "=> Edit.turn",
     test("commands.tests", "a branch is mirrored")),
    ("a change of direction turns the branch", "rules/editing.stet",
     "cut => cut.direction = direction", "cut => if cut.direction != direction { turn(edit cut) }",
     test("commands.tests", "a branch is mirrored")),
    ("Split across cuts lengthwise", "commands.stet",
     "Edit.split(:across)", "Edit.split(:lengthwise)",
     test("commands.tests", "split the way")),
    ("Split lengthwise cuts across", "commands.stet",
     "Edit.split(:lengthwise)", "Edit.split(:across)",
     test("commands.tests", "split the way")),
    ("a part moved past the site goes to its start", "views/outline_tree.stet",
     "if before is none { none } else { first }", "first",
     test("commands.tests", "moved out past")),
    ("an opening is offered on a thin road", "rules/entrances.stet",
     "entrance.width >= layout.requirements.junction", "entrance.width > 0",
     test("rules/entrances.tests", "along the boundary")),
    ("an opening isn't in the middle", "rules/entrances.stet",
     "span.from + (span.length() - width) / 2", "span.from",
     test("rules/entrances.tests", "along the boundary")),
    ("short open space is rounded up", "figures.stet",
     "  area * 1000 / totals.site\n",
     "  nearest_thousandths(area, totals.site)\n",
     test("views/settings.tests", "falls just short")),
    ("the plan gives its width as its length", "views/drawing.stet",
     "{figures.metres(length)} m", "{figures.metres(width)} m",
     test("views/settings.tests", "falls just short")),

    # Cutting, margins, faults and totals, which claims check.
    ("margins are kept from connected roads only", "rules/measuring.stet",
     "front.side, around.roads)\n", "front.side, around.connected)\n",
     claim("rules/measuring.stet", "measure")),
    ("survey passes on connected roads only", "rules/measuring.stet",
     "roads = pieces.filter(piece => piece.is_used_as(:road)).map(piece => piece.rect)",
     "roads = Surroundings(pieces, all_facts, [], required.rules_for(none)).connected",
     claim("rules/measuring.stet", "parcels_of")),
    ("a side margin is too large", "rules/margins.stet",
     "{ @rear } else { @side }", "{ @rear } else { max(@side, @rear) }",
     claim("rules/margins.stet", "Margins.on_side")),
    ("the longer side is the front", "rules/access.stet",
     "enough.min_by", "enough.max_by",
     claim("rules/access.stet", "access_of")),
    ("a part gets at most 100 copies", "rules/cutting.stet",
     "List.filled(part.copies, index)", "List.filled(min(part.copies, 100), index)",
     claim("rules/cutting.stet", "repeated_indexes")),
    ("a park becomes a plot", "rules/cutting.stet",
     "land: :used(use), class: part.class }]",
     "land: :used(if use == :park { Use.plot } else { use }), class: part.class }]",
     claim("rules/cutting.stet", "pieces")),
    ("the east gate ignores its offset", "rules/layout.stet",
     "rect_at(site.x.to, offset, 1, width)", "rect_at(site.x.to, 0, 1, width)",
     claim("rules/layout.stet", "Layout.gate")),
    ("a small plot is said to lack room", "rules/faults.stet",
     "faults.push(:too_small)", "faults.push(:no_room_to_build)",
     claim("rules/measuring.stet", "measure")),
    ("a small plot is listed under access", "rules/checks.stet",
     "=> :plot_area", "=> :plot_access",
     claim("rules/checks.stet", "listed_for_its_own_rule")),
    ("a failing park counts as open space", "rules/statement.stet",
     "parcels.filter(parcel => parcel.passes())", "parcels",
     claim("rules/statement.stet", "usable_parks")),
    ("parks count as passing plots", "rules/statement.stet",
     "parcel.piece.is_used_as(:plot) and parcel.passes()",
     "not parcel.piece.is_used_as(:road) and parcel.passes()",
     claim("rules/statement.stet", "statement_of")),
    ("a failing plot has no land for building", "rules/parcel.stet",
     "{ @building?.area() else 0 }", "{ if @passes() { @building?.area() else 0 } else { 0 } }",
     claim("rules/statement.stet", "statement_of")),
    ("the schedule leaves out landlocked plots", "schedule.stet",
     "if not parcel.piece.is_used_as(:plot) {",
     "if not parcel.piece.is_used_as(:plot) or parcel.access is :landlocked {",
     claim("schedule.stet", "lines")),
    ("the schedule swaps two lengths", "schedule.stet",
     "width: Metres.units(rect.x.length())", "width: Metres.units(rect.y.length())",
     claim("schedule.stet", "lines")),

    # Roads as they lie, and what can be used.
    ("a narrow road gives frontage", "rules/surroundings.stet",
     "it => gives_access(it, rules)", "it => it.is_connected() or gives_access(it, rules)",
     claim("rules/surroundings.stet", "Surroundings.new")),
    ("a park widens the road beside it", "rules/road_widths.stet",
     "not piece.is_used_as(:road))", "piece.is_used_as(:plot))",
     claim("rules/road_widths.stet", "roadways_of")),
    ("a junction joins only one way", "rules/junctions.stet",
     "(@has_junction_with(other) or other.has_junction_with(self))", "@has_junction_with(other)",
     claim("rules/roads.stet", "Network.new")),
    ("a stretch of road jumps a gap", "rules/access.stet",
     "span.from <= last.to {", "span.from <= last.to + 1 {",
     claim("rules/access.stet", "runs_of")),
    ("a chain passes through a narrow park", "rules/parks.stet",
     "(from, into) => is_wide[into]", "(from, into) => pieces[into].is_used_as(:park)",
     claim("rules/parks.stet", "trace")),
    ("failing plots count for building", "rules/statement.stet",
     "if is_passing_plot(it) { it.building_area() } else { 0 }", "it.building_area()",
     claim("rules/statement.stet", "statement_of")),
    ("a corner is blamed though an edge is shared", "findings.stet",
     "not adjoins_a_connected_road(parcel)", "not parcel.passes()",
     test("findings.tests", "true of the plan")),

    # Classes, lanes and shares.
    ("every plot is judged as General", "rules/measuring.stet",
     "surroundings[pieces[at].class else 0]", "surroundings[0]",
     claim("rules/measuring.stet", "parcels_of")),
    ("exactly the greatest area is too large", "rules/faults.stet",
     "plot.area() > greatest * square_metre", "plot.area() >= greatest * square_metre",
     claim("rules/measuring.stet", "measure")),
    ("a road that fails gives frontage to a class that it's wide enough for", "rules/surroundings.stet",
     "max(rules.road_width.units, road.width_needed)", "rules.road_width.units",
     claim("rules/surroundings.stet", "Surroundings.new")),
    ("a General plot doesn't spoil a lane", "rules/lanes.stet",
     "and plot.is_used_as(:plot) {", "and plot.class is not none {",
     claim("rules/lanes.stet", "width_needed")),
    ("a road isn't measured far enough for a class", "rules/road_facts.stet",
     "max(widest, class.rules.road_width.units)", "max(widest, class.rules.frontage.units)",
     claim("rules/road_facts.stet", "widest_asked_for")),
    ("a way without lanes may begin with one", "rules/roads.stet",
     "      and not is_closed[index]\n", "",
     claim("rules/roads.stet", "Network.routes_avoiding")),
    ("failing plots count for a share", "rules/class_shares.stet",
     "if it.piece.class == class.id and it.passes() {", "if it.piece.class == class.id {",
     claim("rules/class_shares.stet", "standing_of")),
    ("a split drops the class", "rules/editing.stet",
     "content: leaf.content, class: leaf.class", "content: leaf.content",
     test("rules/editing.tests", "two plain halves")),
    ("deleting a class makes every plot General", "rules/class_editing.stet",
     "if class == id { none } else { class }", "if class is some(_) { none } else { class }",
     test("rules/class_editing.tests", "only a deletion")),

    # The setting-out step.
    ("what rounding takes isn't carried", "rules/widths.stet",
     "carry = due % (total_shares * unit)", "carry = due % total_shares",
     claim("rules/widths.stet", "divide")),
    ("the odd centimetres are left over if a fixed width comes last", "rules/widths.stet",
     "unit = if shares_left == 0 {", "unit = if at == widths.size - 1 {",
     claim("rules/widths.stet", "divide")),
    ("a cut is told too little for its narrowest share", "rules/widths.stet",
     "(step * total_shares).ceil_div(fewest)", "step * total_shares / fewest",
     claim("rules/widths.stet", "room_needed")),
    ("a branch's own cuts ignore the step", "rules/cutting.stet",
     "pieces(cut.parts[index], strip.rect, step)", "pieces(cut.parts[index], strip.rect, 1)",
     claim("rules/cutting.stet", "pieces")),
    ("the survey ignores the step", "rules/layout.stet",
     "cutting.pieces(@outline, @site(), @requirements.step_cm)", "cutting.pieces(@outline, @site(), 1)",
     claim("rules/survey.stet", "survey")),
    ("a selection ignores the step", "rules/layout.stet",
     "@outline, @site(), @requirements.step_cm)\n}\n\n// The entrance",
     "@outline, @site(), 1)\n}\n\n// The entrance",
     test("rules/cutting.tests", "those that hold its pieces")),

    # Edits, which are only tested.
    ("a turn stops one level down", "rules/editing.stet",
     "{ turn(edit inner) }", "{ inner.direction = inner.direction.other() }",
     test("rules/editing.tests", "turning any branch")),
    ("a mirror follows each cut's own direction", "rules/editing.stet",
     "mirror(edit inner, direction)", "mirror(edit inner, copy inner.direction)",
     test("rules/editing.tests", "mirroring any branch")),
    ("a move resets the width", "rules/editing.stet",
     "cut.parts.insert(at, part)", "cut.parts.insert(at, Part { ..part, width: :shares(1) })",
     test("rules/editing.tests", "a move changes")),
    ("a move resets the copies", "rules/editing.stet",
     "cut.parts.insert(at, part)", "cut.parts.insert(at, Part { ..part, copies: 1 })",
     test("rules/editing.tests", "a move changes")),

    # What the page says, which is only tested too.
    ("a check gives another check's reasons", "views/checklist.stet",
     "    .filter(fault => check_for(parcel.piece.land, fault) == check)\n",
     "    .filter(fault => check_for(parcel.piece.land, fault) == check or true)\n",
     test("fault_reports.tests", "each check lists")),
    ("a narrow road is told a park's width", "findings.stet",
     "        parcel.road_facts.width_needed\n", "        required.park_width.units\n",
     test("fault_reports.tests", "each check lists")),
    ("the area statement leaves out failing parks", "views/area_statement.stet",
     "area: totals.parks", "area: totals.open_space",
     test("fault_reports.tests", "the figures count")),
    ("the sheet gives a plot's width as its frontage", "views/sheet.stet",
     'column("frontage"', 'column("width"',
     test("fault_reports.tests", "its own line")),

    # Keys, storage, windows and touch.
    ("a field doesn't say what it has entered", "entries.stet",
     " data-entered={entered}", "",
     test("undo_keys.tests", "in every field")),
    ("the browser keeps its own history", "entries.stet",
     'starts_with("history")', 'starts_with("historyRedo")',
     test("undo_keys.tests", "nothing for the keys")),
    ("trials are listed as they were last written", "trials.stet",
     "all = @kept.value.trials", "all = @writer.value.trials",
     test("opening.tests", "as storage fills")),
    ("a tab that failed to save overlooks another's work", "saved_layout.stet",
     "if @slot.has_failed {", "if @slot.is_unreadable {",
     test("opening.tests", "has failed to save")),
    ("a selection scrolls the page", "app.stet",
     "restart on session.selected.id, session.layout.outline,", "restart on",
     test("windows.tests", "stays put")),
]


def stet(arguments, folder):
    return subprocess.run(
        ["stet", *arguments], cwd=folder, text=True, stdout=subprocess.PIPE, stderr=subprocess.STDOUT
    )


def verdict(folder, file, right, wrong, check):
    path = folder / "site/src" / file
    source = path.read_text()
    if source.count(right) != 1:
        return "its code has changed"
    if stet(check, folder).returncode != 0:
        return "its check fails without it"

    path.write_text(source.replace(right, wrong))
    try:
        if stet(["check"], folder).returncode != 0:
            return "it doesn't compile"
        return "missed" if stet(check, folder).returncode == 0 else "caught"
    finally:
        path.write_text(source)


def main(words):
    problems = 0
    with tempfile.TemporaryDirectory() as folder:
        subprocess.run(["git", "clone", "--quiet", ".", folder], check=True)
        for name, *mistake in MISTAKES:
            if words and not any(word in name for word in words):
                continue
            result = verdict(pathlib.Path(folder), *mistake)
            print(f"{result}: {name}", flush=True)
            problems += result != "caught"
    return 1 if problems else 0


if __name__ == "__main__":
    sys.exit(main(sys.argv[1:]))
