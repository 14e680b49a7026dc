// The canvas, and the loop that plays and draws each frame.
import browser
import gpu
import graphics
import shading { Vec2, vec2 }
import ./desk
import ./labels { Labels }
import ./picture/layout
import ./session

var screen: HTMLCanvasElement? = none
var has_gpu: Bool? = none
var is_over_door = false

// The pointer that holds the lure. Other fingers are free to work the doors.
var luring_pointer: Int? = none

// A browser may take its GPU away, as after a long sleep, and then have none for a while.
task find_gpu {
  loop {
    @has_gpu = await gpu.start()
    if @has_gpu == true {
      await gpu.lost()
      @has_gpu = none
    }

    await sleep(2s)
  }
}

task play {
  run while @has_gpu is not none and @screen is some(canvas)

  var last_frame = await Window.next_frame()
  loop {
    now = await Window.next_frame()
    session.advance((now - last_frame) / 1000.0)
    last_frame = now
    if @has_gpu == true {
      graphics.resize_to_display(canvas)
      session.draw(canvas)
    }
  }
}

fn point_under(event: PointerEvent) -> Vec2 {
  size = vec2(F32(event.width), F32(event.height)).max(vec2(1, 1))
  camera = layout.camera(size.x / size.y)
  camera.top_left + camera.size * vec2(F32(event.x), F32(event.y)) / size
}

fn press(event: PointerEvent) {
  if event.button != 0 { return }
  match layout.door_at(point_under(event)) {
    some(door) => desk.toggle_door(door)
    none => @luring_pointer = @luring_pointer else event.id
  }

  move(event)
}

fn move(event: PointerEvent) {
  point = point_under(event)
  @is_over_door = layout.door_at(point) is not none
  if @luring_pointer == event.id { desk.hold_lure(layout.in_grains(point)) }
}

fn release(event: PointerEvent) {
  if @luring_pointer != event.id { return }
  @luring_pointer = none
  desk.hold_lure(none)
}

pub view Stage() {
  <div class="stage">
    <canvas
      role="img"
      aria-label="Two glass rooms of bouncing molecules, joined by an airlock that an imp keeps. An engine between them lifts a weight."
      class.over-door={@is_over_door}
      on.mount={@screen = element}
      on.pointerdown={press(event)}
      on.pointermove={move(event)}
      on.pointerup={release(event)}
      on.pointercancel={release(event)}
    ></canvas>
    <Labels/>
    if @has_gpu == false {
      <p class="alert">"The picture needs WebGPU, which this browser doesn't offer."</p>
    }
  </div>
}
