import ./formula

test "the screen shows the goal" {
  goal = formula.parse("P → P")
  var session = ui.Session.new((80, 24))
  frame = session.render((edit provider) => with ui.View = edit provider { show(goal) })
  expect frame.text().contains("Goal: P → P")
}
