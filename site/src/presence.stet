// How long the page has been on screen. One that's frozen, or kept for the Back button, only hears
// what other tabs did once it's showing again, so it's no use asking whether it's showing now.
import browser

// It's none while the page is off the screen.
var shown_at: MonotonicTime? = if Window.is_visible() { Clock.monotonic() } else { none }

task follow_screen {
  document.on_visibilitychange(_ => note(Window.is_visible()))
  document.on("freeze", _ => note(false))
  document.on("resume", _ => note(Window.is_visible()))
  window.on_pagehide(_ => note(false))
  window.on_pageshow(_ => note(Window.is_visible()))
}

fn note(is_showing: Bool) {
  @shown_at = if is_showing { @shown_at else Clock.monotonic() } else { none }
}

// It compares two spans, since the device's clock may have been set while the page was showing.
pub fn has_shown_since(moment: Moment) -> Bool {
  Clock.now() - moment <= Clock.monotonic() - (@shown_at else return false)
}
