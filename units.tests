import ./samples { screen_units }

test "a unit is found by its exact name" {
  units = screen_units()
  expect units.find("px") == Unit { name: "px", size: Ratio(1), value_name: none }
  expect units.find("ex") == Unit { name: "ex", size: Ratio(1, 2), value_name: "font" }
  expect units.find("PX") is none
}

test "a name has no digits, spaces or symbols" {
  expect Units.new("µm").base == "µm"
  expect Units.new(each("", "p x", "px2", "half-em", "(")) fails :bad_name(_)
}

test "a refused unit changes nothing" {
  var units = screen_units()
  expect units.add_fixed("em", Ratio(16)) fails :already_declared("em")
  expect units.add_deferred("px", "width") fails :already_declared("px")
  expect units.add_fixed("pt", Ratio(0)) fails :size_not_positive("pt")
  expect units.add_deferred("vw", "width", Ratio(-1)) fails :size_not_positive("vw")
  expect units == screen_units()
}
