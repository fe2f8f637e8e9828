// A Session runs the view with no terminal.
import ./samples { night_ferry }

test "the screen shows the requirement, and the folders of each drive" {
  var app = App { production: night_ferry() }, session = ui.Session.new((80, 24))
  frame = session.render((edit provider) => with ui.View = edit provider { show(edit app) })
  expect frame.text().contains("Night Ferry · 2 copies needed")
  expect frame.text().contains("/raid, /edit")
}
