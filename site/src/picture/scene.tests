import ../rules/keeper { Policy }
import ../rules/setup { GasNumber, Settings, Setup, usual_settings }

fn holding(door: Side?) -> Controls { Controls { operator: :student(door) } }

fn usual_run(gas: GasNumber) -> Run { Run(Setup { gas, settings: usual_settings }) }

fn play(edit scene: Scene, edit run: Run, controls: Controls) {
  run.tick(controls)
  scene.follow(run, controls)
}

fn doors_shown_open(scene: Scene, progress: F32) -> Int {
  pose = scene.earlier_pose.mix(scene.pose, progress)
  Side.all.count(door => pose.door(door) > 0)
}

test "the last run's door isn't still shown open as the next run's other door lifts" {
  var run = usual_run(1), scene = Scene(run.lab)
  for _ in 0..4 { play(edit scene, edit run, holding(Side.left)) }

  run = usual_run(2)
  scene = scene.restarted(run.lab)
  play(edit scene, edit run, holding(Side.right))
  expect doors_shown_open(scene, 0.5) == 1
}

data Move { held: Side?, ticks: Int, starts_anew: Bool } where 1 <= ticks <= 6

test "whatever she does, no frame shows both doors open, and each tick ends with the lab's doors" (
  moves: [Move; 6],
) {
  set_time_limit(120s)
  var run = usual_run(1), scene = Scene(run.lab)
  for move in moves {
    if move.starts_anew {
      run = usual_run(1)
      scene = scene.restarted(run.lab)
    }

    for _ in 0..move.ticks {
      play(edit scene, edit run, holding(move.held))
      for quarter in 0..=4 { expect doors_shown_open(scene, F32(quarter) / 4) <= 1 }
      for door in Side.all {
        expect scene.pose.door(door) * 4 == F32(run.lab.airlock.opening(door))
      }
    }
  }
}

test "after a run is played again, the chart is of the new run, and no trail crosses the jump" {
  (usual, fussy) = (Controls {}, Controls { policy: Policy { slow_below: 100, fast_above: 900 } })
  ticks = each(0, 539, 540, 541)
  var run = usual_run(7), scene = Scene(run.lab)
  for _ in 0..ticks { play(edit scene, edit run, usual) }
  play(edit scene, edit run, fussy)
  expect run.replayed_seconds is not none

  // The twin is fussy from the start, and so is never played again.
  var twin = Run(Setup { gas: 7, settings: Settings.of(2, fussy) }), twin_scene = Scene(twin.lab)
  for _ in 0..=ticks { play(edit twin_scene, edit twin, fussy) }
  expect scene.recorder == twin_scene.recorder and scene.cleared == twin_scene.cleared
  expect scene.trails == Trails(twin.lab.gas)

  run.tick(fussy)
  expect run.replayed_seconds is none
}

test "once a run is played again, the sparks and the flask show nothing of the run that it replaced" {
  set_time_limit(5m)
  (flask_kelvin, ticks) = (each(2, 300), each(1..=20) * 30 - 1)
  (usual, changed) = (Controls {}, Controls { policy: Policy { slow_below: 300 }, throttle: 100 })
  var run = Run(Setup { gas: 7, settings: Settings { ..usual_settings, flask_kelvin } })
  var scene = Scene(run.lab)
  for _ in 0..ticks { play(edit scene, edit run, usual) }

  run.tick(changed)
  expect run.replayed_seconds is not none
  var scenes = [scene, Scene(run.lab)]
  for edit shown in scenes { shown.follow(run, changed) }

  [watched, fresh] = scenes
  expect watched.sparks == fresh.sparks
  for pose in [watched.earlier_pose, watched.pose] { expect pose.waste == fresh.pose.waste }
}
