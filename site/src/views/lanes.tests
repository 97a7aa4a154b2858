import test_tabs { BrowserTab, css, open_tab, wait }
import ../helpers {
  column, drag_card, new_board, open_with, paste, record, round_table, save_elsewhere,
  saved_answers,
}
import ../rules/fixtures { board_from }

with test_tabs

const zed_table = "z/a.c,Zed,900\nz/b.c,Vi,4\nz/b.c,Wu,3\nz/b.c,Xi,2\nz/b.c,Yo,1"
const not_moved = "The board changed while that card was being moved, so nothing was recorded."

// A press that hasn't moved yet has chosen its card too.
type Grip = keys | drag | press | handle
type Upset = nothing | undo | stranger | gone | joined

fn pick_up(tab: BrowserTab, title: Str, grip: Grip) {
  match grip {
    :keys => tab.press_in("Move {title}", "space")
    :handle => tab.click("Move {title}")
    :drag | :press => {
      tab.point_at(css(".lane .title", text: title), 4.0, 4.0)
      tab.pointer_down()
      if grip == :drag { tab.point_at(css(".lane.is-asked ul"), 60.0, 40.0) }
    }
  }
}

fn drop_on_agreed(tab: BrowserTab, grip: Grip) {
  match grip {
    :keys => for key in ["right", "right", "space"] { tab.press(key) }
    :handle => tab.click(css(".lane.is-agreed ul"))
    :drag | :press => {
      for x in [50.0, 60.0] { tab.point_at(css(".lane.is-agreed ul"), x, 40.0) }
      tab.pointer_up()
    }
  }
}

test "everyone begins unasked, with the most lines first" {
  tab = open_with()
  expect column(tab, "unasked") == ["Ann", "Bo", "Acme", "Cy", "alee", "Di"]
  expect tab.texts(css(".share"))[..3]
    == ["600 lines · 2 files", "500 lines · 2 files", "300 lines · 1 file"]
}

test "a dragged card stays in its column after a reload" {
  tab = open_with()
  expect tab.is_visible("Needs Acme")
  drag_card(tab, "Acme", "agreed")
  tab.reload()
  expect column(tab, "agreed") == ["Acme"]
  expect not tab.is_visible("Needs Acme")
}

test "the search finds a card by its address" {
  tab = open_with()
  tab.type("Find a card", "ANN@")
  expect column(tab, "unasked") == ["Ann", "alee"]
}

test "a long column is shown a part at a time" {
  tab = open_with(List.filled_by(35, n => "a.c,Person {n},1").join("\n"))
  expect column(tab, "unasked").size == 30
  expect tab.texts(css(".count")) == ["35", "0", "0", "0", "0"]
  tab.click("Show more (5 left)")
  expect column(tab, "unasked").size == 35
}

test "a drag that's canceled over Agreed records nothing" {
  tab = open_with()
  tab.point_at(css(".lane .title", text: "Di"), 4.0, 4.0)
  tab.pointer_down()
  tab.point_at(css(".lane.is-asked ul"), 60.0, 40.0)
  tab.point_at(css(".lane.is-agreed ul"), 60.0, 40.0)
  tab.press("escape")
  tab.pointer_up()
  expect column(tab, "agreed") == [] and tab.is_disabled("Undo the last change")
}

test "the keys move a card" {
  tab = open_with()
  tab.press_in("Move Di", "space")
  tab.press("right")
  tab.press("space")
  expect column(tab, "asked") == ["Di"] and tab.is_visible("Asked today")
}

test "a card that's dropped last in a long column stays in sight" {
  set_time_limit(120s)
  (title, key) = each(("Person 28", "down"), ("Ann", "left"))
  tab = open_with(List.filled_by(35, n => "a.c,Person {n},1").join("\n") + "\na.c,Ann,9")
  record(tab, "Ann", "Asked")
  tab.press_in("Move {title}", "space")
  tab.press(key)
  if title == "Ann" {
    for _ in 0..30 { tab.press("down") }
  }

  tab.press("space")
  expect column(tab, "unasked").last() == title
}

test "a card that's held while another tab starts a new board gives nobody its answer" {
  set_time_limit(120s)
  tab = open_with(round_table)
  tab.press_in("Move Ann", "space")
  for _ in 0..2 { tab.press("right") }
  paste(open_tab("/"), zed_table, choice: new_board)
  tab.press("space")
  expect column(tab, "unasked") == ["Zed", "Vi", "Wu", "Xi", "Yo"] and tab.is_visible(not_moved)
  expect saved_answers(tab).all(answer => answer == "Unasked")
}

test "an undo during a drag gives nobody its answer" {
  set_time_limit(120s)
  tab = open_with(round_table)
  paste(tab, zed_table, choice: new_board)
  tab.point_at(css(".lane .title", text: "Zed"), 4.0, 4.0)
  tab.pointer_down()
  for answer in ["asked", "agreed"] { tab.point_at(css(".lane.is-{answer} ul"), 60.0, 40.0) }
  tab.press("ctrl+z")
  tab.pointer_up()
  expect column(tab, "unasked").size == 6 and tab.is_visible(not_moved)
  expect saved_answers(tab).all(answer => answer == "Unasked")
}

test "however a card is held, and whatever replaces the board, a drop is for that card or for none" {
  set_time_limit(600s)
  (grip, upset) = (Grip.all[each(0..4)], Upset.all[each(0..5)])
  tab = open_with("a.c,Ann,9\na.c,Bo,5")
  if upset == :undo { paste(tab, "a.c,Zed,9\na.c,Bo,5", choice: new_board) }
  pick_up(tab, "Bo", grip)
  var joined = board_from("a.c,Ann,9\na.c,Bo,5")
  expect joined.join(1, 0)
  match upset {
    :nothing => {}
    :undo => tab.press("ctrl+z")
    :stranger => save_elsewhere(tab, board_from("a.c,Ann,9\na.c,Zed,5"), is_heard: true)
    :gone => save_elsewhere(tab, board_from("a.c,Ann,9"), is_heard: true)
    :joined => save_elsewhere(tab, joined, is_heard: true)
  }

  saved = tab.stored(:local, "project")
  drop_on_agreed(tab, grip)
  expect tab.is_visible(not_moved) == (upset != :nothing)
  if upset == :nothing {
    expect column(tab, "agreed") == ["Bo"]
  } else {
    expect tab.stored(:local, "project") == saved
    pick_up(tab, column(tab, "unasked")[0], :keys)
    drop_on_agreed(tab, :keys)
    expect column(tab, "agreed").size == 1
  }
}
