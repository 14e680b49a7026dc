// A browser moves a slider to a finger as soon as that lands, even if it goes on to scroll.
import browser

// A finger has shown which way it's going once it has moved this many pixels.
const least_travel = 8.0

// It landed at `x` and `y`, when the setting was `kept`. The browser would make that `offered`.
data Finger<T> { id: Int, x: F64, y: F64, kept: T, offered: T, is_scrolling: Bool = false }

// Goes round a slider that's tied to `setting`. A finger can't change that until it has gone
// sideways, or has lifted without scrolling. Any change before then is taken back in the same
// event, so no tick sees it.
pub view SwipeGuard<T: Owned + Copy + Equal>(edit setting: T, children: view()) {
  var held_back: Finger<T>? = none

  fn land(event: EventHandle) {
    touch = changed_touches(event).first() else return
    (x, y) = (touch.client_x, touch.client_y)
    @held_back = Finger { id: touch.identifier, x, y, kept: @setting, offered: @setting }
  }

  fn take_back() {
    finger = @held_back else return
    (@held_back, @setting) = (Finger { ..finger, offered: @setting }, finger.kept)
  }

  fn move(event: EventHandle) {
    finger = @held_back else return
    touch = changed_touches(event).first_where(it => it.identifier == finger.id) else return
    (across, down) = ((touch.client_x - finger.x).abs(), (touch.client_y - finger.y).abs())
    if finger.is_scrolling or across.hypot(down) < least_travel { return }
    if across > down { @held_back = none } else { scroll() }
  }

  fn scroll() {
    if edit @held_back is some(finger) { finger.is_scrolling = true }
  }

  fn lift() {
    if @held_back.take() is some(finger) and not finger.is_scrolling { @setting = finger.offered }
  }

  <div
    class="swipe-guard"
    on.touchstart={land(event.handle)}
    on.input={take_back()}
    on.touchmove={move(event.handle)}
    on.pointercancel={scroll()}
    on.touchend={lift()}
    on.touchcancel={@held_back = none}
  >
    children()
  </div>
}

fn changed_touches(event: EventHandle) -> List<Touch> {
  browser.event_of(event)?.as<TouchEvent>()?.changed_touches else []
}
