import ../rules/keeper { Policy }
import ../rules/run { Run }
import ../rules/setup { Settings, Setup, usual_settings }

fn holding(door: Side?) -> Controls { Controls { operator: :student(door) } }

fn play(edit scene: Scene, edit lab: Lab, controls: Controls) {
  lab.tick(controls)
  scene.follow(lab, controls)
}

fn doors_shown_open(scene: Scene, progress: F32) -> Int {
  pose = scene.earlier_pose.mix(scene.pose, progress)
  Side.all.count(door => pose.door(door) > 0)
}

test "the last run's door isn't still shown open as the next run's other door lifts" {
  var lab = Lab(1), scene = Scene(lab)
  for _ in 0..4 { play(edit scene, edit lab, holding(Side.left)) }

  lab = Lab(2)
  scene = scene.restarted(lab)
  play(edit scene, edit lab, holding(Side.right))
  expect doors_shown_open(scene, 0.5) == 1
}

data Move { held: Side?, ticks: Int, starts_anew: Bool } where 1 <= ticks <= 6

test "whatever she does, no frame shows both doors open, and each tick ends with the lab's doors" (
  moves: [Move; 6],
) {
  set_time_limit(120s)
  var lab = Lab(1), scene = Scene(lab)
  for move in moves {
    if move.starts_anew {
      lab = Lab(1)
      scene = scene.restarted(lab)
    }

    for _ in 0..move.ticks {
      play(edit scene, edit lab, holding(move.held))
      for quarter in 0..=4 { expect doors_shown_open(scene, F32(quarter) / 4) <= 1 }
      for door in Side.all {
        expect scene.pose.door(door) * 4 == F32(lab.airlock.opening(door))
      }
    }
  }
}

test "after a run is played again, the chart is of the new run, and no trail crosses the jump" {
  (usual, fussy) = (Controls {}, Controls { policy: Policy { slow_below: 100, fast_above: 900 } })
  ticks = each(0, 539, 540, 541)
  var run = Run(Setup { gas: 7, settings: usual_settings }), scene = Scene(run.lab)
  for _ in 0..ticks {
    run.tick(usual)
    scene.follow(run.lab, usual)
  }

  run.tick(fussy)
  scene.jump(run.lab, run.replayed_seconds else panic("the run wasn't played again"))
  scene.follow(run.lab, fussy)

  var twin = Lab(7), twin_scene = Scene(twin)
  for _ in 0..=ticks { play(edit twin_scene, edit twin, fussy) }
  expect scene.recorder == twin_scene.recorder and scene.cleared == twin_scene.cleared
  expect scene.trails == Trails(twin.gas)

  run.tick(fussy)
  expect run.replayed_seconds is none
}

test "once a run is played again, the sparks and the flask show nothing of the run that it replaced" {
  set_time_limit(5m)
  (flask_kelvin, ticks) = (each(2, 300), each(1..=20) * 30 - 1)
  (usual, changed) = (Controls {}, Controls { policy: Policy { slow_below: 300 }, throttle: 100 })
  var run = Run(Setup { gas: 7, settings: Settings { ..usual_settings, flask_kelvin } })
  var scene = Scene(run.lab)
  for _ in 0..ticks {
    run.tick(usual)
    scene.follow(run.lab, usual)
  }

  run.tick(changed)
  each_second = run.replayed_seconds else panic("the run wasn't played again")
  var scenes = [scene, Scene(run.lab)]
  for edit shown in scenes {
    shown.jump(run.lab, each_second)
    shown.follow(run.lab, changed)
  }

  [watched, fresh] = scenes
  expect watched.sparks == fresh.sparks
  for pose in [watched.earlier_pose, watched.pose] { expect pose.waste == fresh.pose.waste }
}
