// Where each gesture on the sliders ends, and what a canceled touch has to put back. A gesture is
// one move by a key, one drag by the mouse, or all that one touch does. slider.stet tells this of
// the browser's events.

pub type SliderId = Text

// What each slider that a touch has moved was at before.
type Starts = Map<SliderId, Int>

// A touch lasts from the first finger down, anywhere on the page, to the last finger up.
type Touch =
  // No finger is down.
  | idle
  // The sliders follow these fingers, for now.
  | pressing(fingers: List<Int>)
  // The browser has taken the touch over, as it does to scroll. The sliders go back, and follow no
  // finger until a new touch. That touch's fingers are heard of just before it, so they wait here.
  | canceled(next_fingers: List<Int>)

pub type TouchEvent = finger_down(Int) | finger_up(Int) | cancel | new_touch

fn Touch.after(take self, event: TouchEvent) -> Touch {
  match (self, event) {
    (:idle, :finger_down(finger)) => :pressing([finger])
    (:pressing(down), :finger_down(finger)) => :pressing(down + [finger])
    (:pressing(down), :finger_up(finger)) => touch_by(without(down, finger))
    (_, :cancel) => :canceled([])
    (:canceled(next), :finger_down(finger)) => :canceled(next + [finger])
    (:canceled(next), :finger_up(finger)) => :canceled(without(next, finger))
    (:canceled(next), :new_touch) => touch_by(next)
    else => self
  }
}

fn touch_by(take fingers: List<Int>) -> Touch {
  if fingers.is_empty() { :idle } else { :pressing(fingers) }
}

fn without(fingers: [Int], lifted: Int) -> List<Int> { fingers.filter(finger => finger != lifted) }

pub type Tracker {
  // This goes up when a gesture ends, so moves belong to one gesture if they have the same number.
  pub readonly number: Int = 0,
  touch: Touch = :idle,
  starts: Starts = Map(),
  // The browser doesn't say what moved a slider, so a move of one of these counts as a finger's.
  under_fingers: Set<SliderId> = Set(),
}

pub fn Tracker.new() -> Tracker { Tracker {} }

fn Tracker.end_gesture(edit self) {
  @starts.clear()
  @number += 1
}

pub fn Tracker.hear(edit self, event: TouchEvent) {
  @touch = @touch.after(event)
  if @touch is :idle and not @starts.is_empty() { @end_gesture() }
}

pub fn Tracker.finger_on(edit self, slider: SliderId) { @under_fingers.add(slider) }

pub fn Tracker.finger_off(edit self, slider: SliderId) { @under_fingers.swap_remove(slider) }

// The browser has moved a slider away from this number. Returns false if that has to be ignored.
pub fn Tracker.accept_move(edit self, slider: SliderId, from: Int) -> Bool {
  if not @under_fingers.has(slider) { return true }
  if @touch is :pressing(_) and not @starts.has(slider) { @starts[slider] = from }
  @touch is not :canceled(_)
}

// A slider has been let go, or a key has moved it. A touch that has moved any slider outlasts this.
pub fn Tracker.release(edit self) {
  if @starts.is_empty() { @end_gesture() }
}

// The number that a slider has to go back to, if the touch that moved it has been canceled.
pub fn Tracker.way_back(self, slider: SliderId) -> Int? {
  if @touch is :canceled(_) { @starts.get(slider) } else { none }
}

// Going back is part of the touch's gesture, which therefore comes to nothing.
pub fn Tracker.went_back(edit self, slider: SliderId) {
  @starts.swap_remove(slider)
  @release()
}

// A button that's pressed by a key or the mouse builds on what the fingers have done, and may give
// the sliders other numbers to stand for. So a cancel no longer takes those moves back.
pub fn Tracker.keep_moves(edit self) { @starts.clear() }

// The sliders that were there before may have gone in the middle of a gesture, and can't end it.
pub fn Tracker.slider_appeared(edit self) { @end_gesture() }
