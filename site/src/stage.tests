import test_tabs { css, wait }
import ./testing/looking { hue_at, open_with_gpu, point_at, stage_window }
import ./testing/opening { open_page }
import ./testing/reading { amounts, logged_after_new_run, pressed_buttons }

with test_tabs

test "touching a door in the picture works it, and holding elsewhere lights the lure" {
  set_time_limit(10m)
  tab = open_with_gpu()
  for (x, door) in [(-6.5, "Left door"), (6.5, "Right door")] {
    point_at(tab, x, 0.0)
    tab.pointer_down()
    tab.pointer_up()
    expect pressed_buttons(tab) == ["By hand", door, "Normal"]
  }

  point_at(tab, -30.0, -10.0)
  tab.pointer_down()
  point_at(tab, 60.0, -52.0)
  wait(34ms)
  expect hue_at(tab, 60.0, -52.0) == :green
  tab.pointer_up()
  wait(34ms)
  expect hue_at(tab, 60.0, -52.0) == :dark
}

test "touching an open door's handle shuts it" {
  set_time_limit(5m)
  tab = open_page(window: stage_window)
  tab.press("a")
  wait(1s)
  point_at(tab, -6.5, -16.4)
  tab.pointer_down()
  expect pressed_buttons(tab) == ["By hand", "Normal"]
}

test "a right click on a door leaves the keeper on duty, and the run unmarked" {
  set_time_limit(5m)
  tab = open_with_gpu()
  tab.set_gpu_drawing(false)
  wait(2s)
  point_at(tab, -6.5, 0.0)
  tab.right_click(css("canvas"))
  expect pressed_buttons(tab) == ["Keeper", "Normal"]
  wait(2s)
  expect logged_after_new_run(tab)[0].starts_with("1 7 2 K 380 540 50% None Gave up 4 ")
}

test "a browser with no GPU is told so" {
  tab = open_page()
  expect tab.is_visible("The picture needs WebGPU, which this browser doesn't offer.")
}

test "a run carries on while the GPU is lost, and is drawn again when it's back" {
  set_time_limit(10m)
  tab = open_with_gpu()
  tab.lose_gpu(missing_for: 1s)
  looking.play(tab, 40s)
  expect amounts(tab).waste > 100
  expect hue_at(tab, -1.0, -31.0) == :green and hue_at(tab, 31.0, -25.5) == :violet
}
