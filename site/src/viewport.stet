// Measuring what's on the screen, and scrolling to it. Elements are given by CSS selectors.
import browser

// Whether all of an element's height is on the screen, with this many pixels to spare at each end.
pub fn shows(selector: Str, margin: F64 = 0.0) -> Bool {
  box = document.element(selector).get_bounding_client_rect()
  box.top >= margin and box.bottom + margin <= F64(Window.size().1)
}

// Where they don't all fit, the later ones win.
pub fn scroll_to(selectors: [Str]) {
  for selector in selectors { document.element(selector).scroll_into_view(block: :nearest) }
}

pub fn focus_without_scrolling(selector: Str) {
  document.element(selector).focus(prevent_scroll: true)
}
