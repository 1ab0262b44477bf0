// Pressing and dragging with either the mouse or a finger, anywhere in the window.
import test_tabs { BoundingBox, BrowserTab, css }
import ./rules/plane { Vec, vec }

pub type Pointer = mouse | finger

pub const mouse = Pointer.mouse
pub const finger = Pointer.finger

pub fn middle_of(box: BoundingBox) -> Vec { vec(box.x + box.width / 2.0, box.y + box.height / 2.0) }

pub fn Pointer.press(self, tab: BrowserTab, at: Vec) {
  (front, offset) = from_front(tab, at)
  if self == :finger { return tab.finger_down(front, offset.x, offset.y) }
  tab.point_at(front, offset.x, offset.y)
  tab.pointer_down()
}

pub fn Pointer.drag_to(self, tab: BrowserTab, at: Vec) {
  (front, offset) = from_front(tab, at)
  match self {
    :mouse => tab.point_at(front, offset.x, offset.y)
    :finger => tab.finger_move(front, offset.x, offset.y)
  }
}

pub fn Pointer.let_go(self, tab: BrowserTab) {
  match self {
    :mouse => tab.pointer_up()
    :finger => tab.finger_up()
  }
}

// A step can't name what's behind a dialog, so this measures from whatever is in front.
fn from_front(tab: BrowserTab, at: Vec) -> (Text, Vec) {
  front = css(if tab.count(css("dialog")) > 0 { "dialog" } else { "main" })
  box = tab.bounding_box(front)
  (front, at - vec(box.x, box.y))
}
