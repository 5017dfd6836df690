// A model of how a desktop turns button presses into clicks, double-clicks and drags.

pub data Settings {
  drag_distance: Size,          // A press that moves more pixels than this is a drag.
  double_click_delay: Size,     // Two clicks are a double-click if they start within this many ms,
  double_click_distance: Size,  // and within this many pixels.
}
