const good = "SETUP size=64x48 saturation=4095 ra=0.2,0.05 dec=-0.05,0.2 limit=20"

// The reason that the good line is refused, once `from` in it is replaced by `to`.
fn refusal(from: Str, to: Str) -> SetupError? {
  if parse_request(good.replace(from, to)) is some(:bad_setup(error)) { error } else { none }
}

test "a setup gives the camera and the limit" {
  some(:set_up(setup)) = parse_request(good) else panic("it was refused")
  expect setup.camera == Camera { width: 64, height: 48, saturation: 4095 }
  expect Reply.ready(setup).line() == "READY bytes=6144 limit=20"
}

test "each number of a setup has a range" {
  expect refusal("64x48", each("16x2048", "2048x16")) is none
  expect refusal("64x48", each("15x48", "64x2049", "64", "x", "-64x48")) == :size
  expect refusal("4095", each("1", "65535")) is none
  expect refusal("4095", each("0", "65536", "high")) == :saturation
}

test "the limit is a whole number of steps" {
  expect refusal("=20", each("=1", "=1000000")) is none
  expect refusal("=20", each("=0", "=-3", "=2.5", "=1000001", "=")) == :limit
}

test "motors that can't steer the image are refused" {
  step =
    each("0,0", "0.00001,0", "101,0", "1e308,1e308", "nan,1", "inf,0", "0.2", "0.05,-0.2", "0,1")
  expect refusal("0.2,0.05", step) == :motors
}

expect refusal(" limit=20", "") == :form
expect refusal("limit=20", "limit=20 gain=1") == :form
expect refusal("ra=", "az=") == :form
expect parse_request("") is none
expect parse_request("setup") is none
expect parse_request("FRAME 7 512") is some(:frame(7, 512))
expect parse_request("FRAME 7 -512") is none
expect parse_request("FRAME 7") is none
expect parse_request("CALIBRATE") is some(:calibrate)
expect parse_request("CALIBRATE now") is none

test "a dither is just two numbers from -20 to 20" {
  expect parse_request("DITHER  +2e1,-20 ") is some(:dither(home)) and home == Vector(20.0, -20.0)
  rest = each("", "1", "1,", "1, 1", "1,1,1", "1,1 now", "nan,0", "0,inf", "21,0", "0,-20.5")
  expect parse_request("DITHER {rest}") is some(:bad_dither)
}

test "a setup takes measured motors just as they're printed" (x: i16, y: i16) {
  scale = each(1.1e-8, 1.3e-6, 0.003)
  ra = Vector(
    (F64(x) * scale).round_to(calibration.places),
    (F64(y) * scale).round_to(calibration.places),
  )
  mount = Motors.new(ra, Vector(-ra.y, ra.x), 20) else return
  line = "SETUP size=64x48 saturation=4095{results(Answer { note: :calibrated, measured: mount })} limit=20"
  expect parse_request(line) is some(:set_up(setup)) and setup.motors == mount
}
