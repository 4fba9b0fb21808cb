import ./drawn { entered, rough_layout, with_classes }

test "the classes and General add up to the layout" (seed: Int) {
  layout = with_classes(entered(rough_layout(seed)), seed)
  parcels = survey(layout)
  (lines, whole) = (totals_by_class(layout.requirements, parcels), statement_of(layout, parcels))
  expect lines.sum(line => line.plot_count) == whole.plot_count
  expect lines.sum(line => line.passing_plots) == whole.passing_plots
  expect lines.sum(line => line.area) == whole.plots
  expect lines.sum(line => line.buildable) == whole.buildable
}
