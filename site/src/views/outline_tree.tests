import test_tabs { css }
import ../driving { opened }
import ../rules/classes { PlotClass }
import ../rules/helpers { street_of }
import ../rules/layout { Layout }
import ../rules/outline { numbered }
import ../rules/sketch { across, lengthwise, plot, road }

with test_tabs

test "long class names give way to a row's own name, and its width stays on one line" {
  mixed = across([plot(class: 1), plot(class: 2), plot()], copies: 2)
  var layout = street_of(road())
  layout.requirements.classes = [
    PlotClass { id: 1, name: "Economically weaker" },
    PlotClass { id: 2, name: "Middle income group" },
  ]
  row = lengthwise([mixed, plot(:fixed(12.25), class: 1)])
  tab = opened(Layout { ..layout, outline: numbered(across([row, road(:fixed(9))])) })
  tab.resize(each(1280, 390), 800)
  expect tab.texts(css(".part-name"))[2] == "Cut across"
  expect tab.overflows_horizontally(css(".part-class"))
  expect tab.bounding_boxes(css(".part-class")).all(box => box.width > 20.0)
  expect not tab.overflows_horizontally(css(".part-name"))
  expect not tab.overflows_horizontally(css(".part"))

  line = tab.bounding_boxes(css(".part-name"))[0].height
  expect tab.bounding_boxes(css(".part-width")).all(box => box.height <= line)
}
