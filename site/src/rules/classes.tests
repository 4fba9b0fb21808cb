import ./helpers { colony, ews }
import ./layout { Layout, as_json }
import ./requirements { Requirements }

fn reads(text: Str) -> Bool {
  _ = json.decode_saved<Layout>(text) catch _ { return false }
  true
}

// The colony's file, with more classes after EWS.
fn with_more(classes: [(Int, Text)]) -> Text {
  more = classes.map(((id, name)) => json.fill(`{"id":?,"name":?}`, id, name)).join(",")
  as_json(colony()).replace(`"share_by":"number"}`, "\"share_by\":\"number\"\},{more}")
}

test "a layout with classes reads back as it was saved" {
  expect json.decode_saved<Layout>(as_json(colony())) == colony()
}

test "a figure that a class leaves out is the typical one" {
  expect json.decode_saved<Layout>(with_more([(2, "HIG")])).requirements.classes[1]
    == PlotClass { id: 2, name: "HIG", rules: Requirements {}.general(), share: 0 }
}

test "a file may have six classes, but not seven" {
  five: List<(Int, Text)> = [(2, "A"), (3, "B"), (4, "C"), (5, "D"), (6, "E")]
  expect reads(with_more(five))
  expect not reads(with_more(five + [(each(0, 6, 7), "F")]))
}

test "a name in a file has 1 to 20 characters, and is no other class's" {
  expect reads(with_more([(2, each("x", "x".repeat(20), "ग".repeat(20), "EWS 2"))]))
  expect not reads(with_more([(2, each("", "  ", "x".repeat(21), " ews", "general", "General "))]))
}

test "a file is refused if a class breaks a limit, or isn't known, or isn't a plot's" {
  (right, wrong) = each(
    (`"greatest_area":50`, `"greatest_area":29`),
    (`"share":20.0`, `"share":100.1`),
    (`"class":1`, `"class":2`),
    (`{"land":"road"}`, `{"land":"road"},"class":1`),
    (`"name":"Rows"`, `"name":"Rows","class":1`),
  )
  expect not reads(as_json(colony()).replace(right, wrong))
  expect reads(as_json(colony()).replace(`"greatest_area":50`, `"greatest_area":30`))
}
