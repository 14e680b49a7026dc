// The canvas, and the loop that plays and draws each frame.
import browser
import gpu
import graphics
import ./labels { Labels }
import ./session

var screen: HTMLCanvasElement? = none
var has_gpu: Bool? = none

// A browser may take its GPU away, as after a long sleep, and then have none for a while.
task find_gpu {
  loop {
    @has_gpu = await gpu.start()
    if @has_gpu == true {
      await gpu.lost()
      @has_gpu = none
    }

    await sleep(2s)
  }
}

task play {
  run while @has_gpu is not none and @screen is some(canvas)

  var last_frame = await Window.next_frame()
  loop {
    now = await Window.next_frame()
    session.advance((now - last_frame) / 1000.0)
    last_frame = now
    if @has_gpu == true {
      graphics.resize_to_display(canvas)
      session.draw(canvas)
    }
  }
}

pub view Stage() {
  <div class="stage">
    <canvas
      role="img"
      aria-label="Two glass rooms of bouncing molecules, joined by an airlock."
      on.mount={@screen = element}
    ></canvas>
    <Labels/>
    if @has_gpu == false {
      <p class="alert">"The picture needs WebGPU, which this browser doesn't offer."</p>
    }
  </div>
}
