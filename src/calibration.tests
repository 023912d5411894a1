import ./rig { Rig, draw, motors_of, square_motors }
import ./room { Leeway }

// A telescope that's being measured, from shifts in place of frames.
type Bench {
  rig: Rig,
  described: Motors,
  calibration: Calibration,
  // where the stars are lost
  edges: Leeway = Leeway { left: 99.0, right: 99.0, up: 99.0, down: 99.0 },
  time: F64 = 0.0,
  frames: Int = 0,
  farthest: F64 = 0.0,  // that the motors have moved the stars
  nearest: F64 = 99.0,  // that the stars have come to being lost
  progress: Progress = :trying(motors.still),
}

// The description has any direction, and from a quarter to four times the true length.
fn Bench.new(take telescope: Rig) -> Bench {
  ra = telescope.axes[0].step.length() * 4.0.pow(draw(edit telescope.rng, -1.0, 1.0))
  dec = telescope.axes[1].step.length() * 4.0.pow(draw(edit telescope.rng, -1.0, 1.0))
  described = motors_of(Vector(ra, 0.0), Vector(0.0, dec), telescope.limit)
  Bench { rig: telescope, described, calibration: Calibration(described) }
}

// Shows it clear frames, until it ends.
fn Bench.run(edit self, frames: Int = 150) {
  for _ in 0..frames {
    if @progress is not :trying(_) { return }
    @time += 1.0
    @frames += 1
    shift = @rig.look()
    gaps = [
      @edges.left + shift.x,
      @edges.right - shift.x,
      @edges.up + shift.y,
      @edges.down - shift.y,
    ]
    for gap in gaps { @nearest = min(@nearest, gap) }
    [left, right, up, down] = gaps.map(gap => gap.floor() - 1.0) else panic("there are four")
    space = Room { leeways: List.filled(3, Leeway { left, right, up, down }), guide_stars: 3 }
    @progress = @calibration.advance(@described, @time, shift, space)
    @rig.obey(if @progress is :trying(steps) { steps } else { motors.still })
    @farthest = max(@farthest, @rig.driven().length())
  }
}

fn Bench.cloud_over(edit self, frames: Int) {
  for _ in 0..frames {
    @time += 1.0
    _ = @rig.look()
    @rig.obey(motors.still)
  }
}

// The worse motor's error, as a share of its length. Returns none if there's no result.
fn Bench.error(self) -> F64? {
  :measured(mount) = @progress else return none
  [ra, dec] = @rig.axes
  max(
    mount.step(:ra).distance_to(ra.step) / ra.step.length(),
    mount.step(:dec).distance_to(dec.step) / dec.step.length(),
  )
}

fn Bench.expect_success(edit self) {
  @run()
  expect @error() is some(error) and error <= 0.1
  expect @frames <= 150 and @farthest <= 20.0 and @nearest > 0.0
}

test "any motors are measured to a tenth, within 150 frames and 20 pixels" {
  var bench = Bench(Rig(each(0..300)))
  bench.expect_success()
}

test "a cloud may come at any point of the measuring, while the drift goes on" {
  var bench = Bench(Rig(each(0..100)))
  bench.run(bench.rig.rng.below(100))
  bench.cloud_over(each(3, 60, 1000))
  bench.expect_success()
}

test "the trials stop short of an edge, and use the room on the other side" {
  var bench = Bench(Rig(each(0..200)))
  bench.rig.rate = vector.zero
  bench.edges.right = each(5.0, 8.0)
  bench.expect_success()
}

test "stars that are hemmed in on every side aren't lost" {
  var bench = Bench(Rig(each(0..100)))
  gap = each(4.0, 7.0)
  bench.rig.rate = vector.zero
  bench.edges = Leeway { left: gap, right: gap, up: gap, down: gap }
  bench.run()
  expect bench.nearest > 0.0
  expect bench.progress is :failed or (bench.error() is some(error) and error <= 0.1)
}

test "a stuck motor isn't measured, however the stars drift" {
  var bench = Bench(Rig(each(0..100)))
  bench.rig.axes[each(0..2)].strength = 0.0
  is_ordinary = each(true, false)
  if not is_ordinary { bench.rig.rate = bench.rig.rate.times(6.0) }
  bench.run()
  expect bench.progress is :failed
  if is_ordinary { expect bench.farthest <= 20.0 }
}

test "motors that a setup couldn't have aren't measured" {
  var telescope = Rig(each(0..20))
  telescope.limit = 1_000_000
  telescope.axes[0].step = Vector(0.0003, 0.0)
  telescope.axes[1].step = each(Vector(0.0003, 0.00005), Vector(0.0, 0.00008))
  described = square_motors(1_000_000, step: 0.0002)
  var bench = Bench { rig: telescope, described, calibration: Calibration(described) }
  bench.run()
  expect bench.progress is :failed
}

test "motors are measured when most frames are clouded" {
  var bench = Bench(Rig(each(0..50)))
  gap = each(1, 3)
  for _ in 0..150 {
    bench.run(1)
    bench.cloud_over(gap)
  }

  bench.expect_success()
}

test "a knock may cost the measuring its result, but doesn't make it wrong" {
  var bench = Bench(Rig(each(0..200)))
  bench.run(bench.rig.rng.below(100))
  bench.rig.knock(5.0 + 15.0 * bench.rig.rng.float())
  bench.run()
  expect bench.progress is :failed or (bench.error() is some(error) and error <= 0.1)
}

test "coarse steps are measured, unless a single one might go beyond 20 pixels" {
  var telescope = Rig(each(0..20))
  length = each(2.0, 4.75, 4.8)
  telescope.limit = 1
  telescope.axes[0].step = Vector(length, 0.0)
  telescope.axes[1].step = Vector(0.0, length)
  described = telescope.description()
  var bench = Bench { rig: telescope, described, calibration: Calibration(described) }
  if length <= 4.75 { return bench.expect_success() }
  bench.run()
  expect bench.progress is :failed and bench.farthest == 0.0
}
