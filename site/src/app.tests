import test_tabs { BrowserTab, css, open_tab, wait }

with test_tabs

fn rpm(tab: BrowserTab) -> Int {
  tab.texts(css("#rpm"))[0].to_int() else panic("the speed is a whole number")
}

test "kicks speed the wheel up, the brake slows it, and then it coasts" {
  tab = open_tab("/")
  tab.set_frame_rate(5)
  expect rpm(tab) == 0
  for _ in 0..3 { tab.click("Kick") }
  wait(1200ms)
  expect 68 <= rpm(tab) <= 70
  tab.click("Brake")
  wait(1s)
  expect 57 <= rpm(tab) <= 59
  wait(5s)
  expect 43 <= rpm(tab) <= 46
}
