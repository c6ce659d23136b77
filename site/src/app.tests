import test_tabs { css, open_tab, role, wait }

test "the page opens with letters to steer toward, and no text" with test_tabs {
  tab = open_tab("/")
  wait(100ms)
  expect tab.texts(css("text")).has("h") and tab.texts(css("text")).has("t")
  expect tab.texts(role(:status)) == [""]
}

test "the help for a single axis mentions the wait" with test_tabs {
  tab = open_tab("/")
  expect not tab.has_text(css("p"), "wait")
  tab.click("Use a single axis")
  expect tab.has_text(css("p"), "the ends stop. Sliding and backing up begin after a short wait")
}

test "the circle that's drawn is the middle of the view, whatever the page's size" {
  event = PointerEvent { x: 200.0, y: 140.0, width: 432.0, height: 280.0 }
  expect input_at(event, false) is :pointer(x, y) and (x - 0.5).abs() < 1e-9 and y == 0.5
  expect input_at(event, true) == :axis(0.5)
}

test "the help explains both endings, which are in view from the start" with test_tabs {
  tab = open_tab("/")
  wait(100ms)
  expect tab.has_text(css("p"), "Done until it fills the view to add your message to the list")
  expect tab.has_text(css("p"), "Clear to discard it")
  expect tab.texts(css("text.ending")) == ["Done", "Clear"]
  expect tab.count(role(:log, "Finished messages")) == 1 and tab.count(css("li")) == 0
}

test "the help says how to finish, with either input" with test_tabs {
  tab = open_tab("/")
  expect tab.has_text(css("p"), "discard it. To finish, point to the right. Sliding up or down")
  tab.click("Use a single axis")
  expect tab.has_text(css("p"), "discard it. To finish, keep near the middle. Sliding up or down")
  expect not tab.has_text(css("p"), "to the right")
}

const room = "Room for unlikely letters"

test "the even share's slider covers the whole range, and says when it applies" with test_tabs {
  tab = open_tab("/")
  expect tab.value(room) == "0.05"
  expect tab.attribute(room, "min") == "0" and tab.attribute(room, "max") == "1"
  expect tab.has_text(css("p"), "The slider applies to boxes that open afterward.")
}

test "moving the even share's slider leaves the open boxes as they were" with test_tabs {
  tab = open_tab("/")
  wait(100ms)
  (labels, tiles) = (tab.texts(css("text")), tab.count(css("rect")))
  expect not labels.has("z")
  setting = each("0", "1")
  tab.type(room, setting)
  wait(100ms)
  expect tab.value(room) == setting
  expect tab.texts(css("text")) == labels and tab.count(css("rect")) == tiles
}
