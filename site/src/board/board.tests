import test_tabs { css, open_tab }
import ../playing {
  click_at, click_edges, click_start_over, drag_rooms, drag_through, drawn, point_at_edge, porch,
  right_click_edges,
}

with test_tabs

test "clicking an edge makes it a wall, an opening and then blank, from either side" {
  tab = open_tab(porch)
  click_at(tab, 50.0, 90.0)
  expect (drawn(tab, "wall"), drawn(tab, "opening")) == ("A1-A2", "")
  expect tab.texts(css(".tally span")) == ["1 of 4 walls", "0 of 8 openings"]
  click_at(tab, 50.0, 110.0)
  expect (drawn(tab, "wall"), drawn(tab, "opening")) == ("", "A1-A2")
  expect tab.texts(css(".tally span")) == ["0 of 4 walls", "1 of 8 openings"]
  click_edges(tab, "A1-A2")
  expect tab.count(css(".blank")) == 12
}

test "a click on an edge's line marks it, though the pointer slips across the line" {
  tab = open_tab(porch)
  drag_through(tab, [(50.0, 99.0), (50.0, 101.0)])
  expect drawn(tab, "wall") == "A1-A2"
}

test "a right click opens an edge at once, and another clears it" {
  tab = open_tab(porch)
  right_click_edges(tab, "B2-C2")
  expect (drawn(tab, "wall"), drawn(tab, "opening")) == ("", "B2-C2")
  right_click_edges(tab, "B2-C2")
  expect tab.count(css(".blank")) == 12
}

test "the mouse highlights an inner edge, except while its button is down" {
  tab = open_tab(porch)
  point_at_edge(tab, "A1-B1")
  expect drawn(tab, "hovered") == "A1-B1"
  tab.pointer_down()
  expect tab.count(css(".hovered")) == 0
  tab.pointer_up()
  expect drawn(tab, "hovered") == "A1-B1"

  // These are the middle of B2, and A1's west and north walls.
  (x, y) = each((150.0, 150.0), (2.0, 50.0), (50.0, 2.0))
  tab.point_at(css("#board"), x, y)
  expect tab.count(css(".hovered")) == 0
}

test "the outer wall and the gate can't be marked" {
  tab = open_tab(porch)
  click_at(tab, 2.0, 50.0)
  click_at(tab, 150.0, 298.0)
  drag_through(tab, [(100.0, 300.0), (200.0, 300.0)])
  expect tab.count(css(".outer-wall")) == 11 and tab.is_disabled("Undo")
}

test "dragging through rooms opens a path, spares a wall, and is one step to undo" {
  tab = open_tab(porch)
  click_edges(tab, "B1-C1")
  drag_rooms(tab, "C2 C1 A1")
  expect (drawn(tab, "wall"), drawn(tab, "opening")) == ("B1-C1", "A1-B1 C1-C2")
  tab.click("Undo")
  expect (drawn(tab, "wall"), drawn(tab, "opening")) == ("B1-C1", "")
  tab.click("Redo")
  expect drawn(tab, "opening") == "A1-B1 C1-C2"
}

test "dragging from a corner builds walls, even from the outer wall" {
  tab = open_tab(porch)
  drag_through(tab, [(3.0, 105.0), (100.0, 100.0), (100.0, 300.0)])
  expect (drawn(tab, "wall"), drawn(tab, "opening")) == ("A1-A2 A2-B2 A3-B3", "")
}

test "a diagonal jump marks nothing, and nor does a press that slides off its edge" {
  tab = open_tab(porch)
  drag_rooms(tab, "A1 B2")
  drag_through(tab, [(100.0, 50.0), (150.0, 50.0)])
  expect tab.count(css(".blank")) == 12
}

test "a finger can drag, and a second finger calls the drag off" {
  (tab, board) = (open_tab(porch), css("#board"))
  tab.finger_down(board, 50.0, 50.0)
  tab.finger_move(board, 50.0, 150.0)
  tab.finger_up()
  tab.finger_down(board, 150.0, 50.0)
  tab.finger_move(board, 150.0, 150.0)
  expect drawn(tab, "opening") == "A1-A2 B1-B2"
  tab.finger_down(board, 250.0, 200.0, finger: 2)
  tab.finger_up(finger: 2)
  tab.finger_up()
  expect (drawn(tab, "wall"), drawn(tab, "opening")) == ("", "A1-A2")
}

test "starting over asks first, and can be undone" {
  tab = open_tab(porch)
  click_edges(tab, "A1-A2")
  tab.click("Start over")
  tab.press("escape")
  expect drawn(tab, "wall") == "A1-A2"
  click_start_over(tab)
  expect drawn(tab, "wall") == ""
  tab.click("Undo")
  expect drawn(tab, "wall") == "A1-A2"
}
