// Every page test opens its tab here.
import test_tabs { BrowserTab, open_blank_tab }

pub type Device = plain | touch_screen | gpu

// A test that only reads the page is quicker with few frames.
const frames_per_second = 4

// `window` is in pixels, and `saved` is the logbook's text from an earlier visit. Tabs share their
// storage unless they name different browsers. The first run has had no tick when this returns.
pub fn open_page(
  window: (Int, Int) = (1_280, 800),
  device: Device = :plain,
  saved: Text? = none,
  browser: Str = "tab",
) -> BrowserTab {
  tab = open_blank_tab(browser: browser)
  match device {
    :plain => {}
    :touch_screen => tab.add_touch_screen()
    :gpu => tab.add_gpu()
  }

  if device != :gpu { tab.set_frame_rate(frames_per_second) }
  if saved is some(text) { tab.store(:local, "logbook", text) }
  tab.resize(window.0, window.1)
  tab.visit("/")
  tab
}

pub fn reload(tab: BrowserTab) {
  tab.reload()
  tab.set_frame_rate(frames_per_second)
}
