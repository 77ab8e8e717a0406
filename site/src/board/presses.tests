// What a click or a drag marks when something else happens before it's let go.
import test_tabs { BrowserTab, open_tab }
import ../playing { click_edges, marks, point_at_edge, point_at_room, porch, press_keys }
import ../storing { put_missed_save, put_save, saved_text }

with test_tabs

test "a click that's held across Drop inks no wall" {
  tab = open_tab(porch)
  tab.click("Suppose")
  point_at_edge(tab, "A1-B1")
  tab.pointer_down()
  tab.press("x")
  tab.pointer_up()
  expect marks(tab) == ""
}

test "a drag that's begun in chalk marks nothing if the supposition ends before it's let go" {
  set_time_limit(120s)
  (key, left) = each(("x", ""), ("k", "wall A1-B1"), ("o", "open A1-B1"))
  tab = open_tab(porch)
  tab.click("Suppose")
  click_edges(tab, "A1-B1")
  point_at_room(tab, "A2")
  tab.pointer_down()
  point_at_room(tab, "C2")
  expect marks(tab) == "chalk-wall A1-B1; chalk-open A2-B2 B2-C2; premise A1-B1"
  tab.press(key)
  tab.pointer_up()
  expect marks(tab) == left
}

// A click is on A1-B1, and a drag has gone from A3 to B3.
fn begin_press(tab: BrowserTab, is_drag: Bool) {
  if is_drag { point_at_room(tab, "A3") } else { point_at_edge(tab, "A1-B1") }
  tab.pointer_down()
  if is_drag { point_at_room(tab, "B3") }
}

fn end_press(tab: BrowserTab, is_drag: Bool) {
  if is_drag { point_at_room(tab, "C3") }
  tab.pointer_up()
}

test "a press marks nothing if any supposition begins or ends during it, in this tab or another" {
  set_time_limit(120s)
  (before, during, is_elsewhere, left) = each(
    ("", "c", false, ""),
    ("", "c x", false, ""),
    ("c", "ctrl+z", false, ""),
    ("c ctrl+z", "ctrl+shift+z", false, ""),
    ("c w", "k", false, "wall B1-B2"),
    ("c w", "o", false, "open B1-B2"),
    ("c w", "x c", false, ""),
    ("c w", "x ctrl+z", false, "chalk-wall B1-B2; premise B1-B2"),
    ("c w x ctrl+z", "ctrl+shift+z", false, ""),
    ("", "c", true, ""),
    ("c w", "k", true, "wall B1-B2"),
    ("c w", "x c", true, ""),
  )
  is_drag = each(false, true)
  tab = open_tab(porch)
  actor = if is_elsewhere { open_tab(porch) } else { tab }
  press_keys(tab, before)
  begin_press(tab, is_drag)
  press_keys(actor, during)
  expect marks(tab) == left
  end_press(tab, is_drag)
  expect marks(tab) == left
}

test "a press still marks if no supposition begins or ends during it" {
  set_time_limit(120s)
  (before, during, is_drag, left) = each(
    ("c x", "x k o w", false, "wall A1-B1 B1-B2"),
    ("w", "ctrl+z", true, "open A3-B3 B3-C3"),
    ("c", "c k o", false, "chalk-wall A1-B1; premise A1-B1"),
    ("c x c", "w", true, "chalk-wall B1-B2; chalk-open A3-B3 B3-C3; premise B1-B2"),
  )
  tab = open_tab(porch)
  press_keys(tab, before)
  begin_press(tab, is_drag)
  press_keys(tab, during)
  end_press(tab, is_drag)
  expect marks(tab) == left
}

test "a drag in a tab that missed the end of its supposition inks nothing" {
  tab = open_tab(porch)
  press_keys(tab, "c x")
  ended = saved_text(tab)
  put_save(tab, none)
  tab.press("c")
  begin_press(tab, is_drag: true)
  put_missed_save(tab, ended)

  // Asking for a hint makes it catch up.
  press_keys(tab, each("", "h"))
  end_press(tab, is_drag: true)
  expect marks(tab) == ""
}
