pub fn order_of(lines: [Str]) -> Order {
  var order = Order.new()
  for line in lines { order.add_line(line) }
  order
}

fn groups_of(lines: [Str]) -> Order {
  var order = Order.new()
  for line in lines { order.add_group(line) }
  order
}

test "a bad line in an order is refused" {
  expect order_of(["a", "b", "a "]) fails :repeated("a")
  expect order_of(["?"]) fails :mark_in_order
  expect order_of([""]) fails :blank
  expect order_of(["a\tb"]) fails :several_names
  expect order_of(["a\tb\u{7}"]) fails :several_names
}

test "tabs separate a group's names" {
  order = groups_of(["\tOak Hill\t\tAsh \t \t Elm\t\r", "Yew", "Fir\tBay"])
  expect order.groups == [3, 4, 6]
  expect order.into_precincts().into_names() == ["Oak Hill", "Ash", "Elm", "Yew", "Fir", "Bay"]
}

test "each name in a group follows the rules for an order's names" {
  expect groups_of(["a\tb\ta"]) fails :repeated("a")
  expect groups_of(["a\tb", "c\tb"]) fails :repeated("b")
  expect groups_of(["a\t?"]) fails :mark_in_order
  expect groups_of([each("", "\t", " \t \t")]) fails :blank
  expect groups_of(["a\tb\u{7}c"]) fails :control_character
  expect groups_of(["a\u{a0}\tb"]) fails :invisible('\u{a0}')
  expect groups_of(["a\t\u{feff}b"]) fails :invisible('\u{feff}')
}
