import ./helpers { ews }

// What's saved may leave any figure out, so these can't change without changing what it means.
const typical_as_saved = `{"frontage":6.00,"plot_area":72,"building_width":4.00,`
  + `"margins":{"front":3.00,"rear":1.50,"side":1.00},`
  + `"open_space":10.0,"park_width":10.00,"road_width":9.00,"junction":4.50,`
  + `"classes":[{"id":1,"name":"LIG","rules":{"frontage":6.00,"plot_area":72,`
  + `"building_width":4.00,"road_width":9.00,"margins":{"front":3.00,"rear":1.50,"side":1.00}},`
  + `"share":0.0,"share_by":"number"}],"step_cm":1}`

test "every figure that's left out is read as the typical one" {
  class = each(`{"id":1,"name":"LIG"}`, `{"id":1,"name":"LIG","rules":{"margins":{}}}`)
  required = json.decode<Requirements>(`{"classes":[` + class + `]}`)
  expect json.encode(required) == typical_as_saved
}

test "a change to General's figures or to a class's reaches just those" (figures: PlotRules) {
  rules = PlotRules { ..figures, greatest_area: none }
  before = Requirements { open_space: 15, classes: [ews, PlotClass { id: 4, name: "MIG" }] }
  changed = each(before.classes_and_general())
  var after = copy before
  after.change_rules(changed, it => it = rules)
  for class in before.classes_and_general() {
    expect after.rules_for(class) == if class == changed { rules } else { before.rules_for(class) }
  }

  after.change_rules(changed, it => it = before.rules_for(changed))
  expect after == before
}
