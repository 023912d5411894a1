"""A simulated mount and camera, which obey the built server."""
import array
import random

from .controller import Controller

SIDE, LIMIT, SHIMMER = 128, 50, 0.3
SETUP = f"size={SIDE}x{SIDE} saturation=60000 ra=0.1,0 dec=0,0.1 limit={LIMIT}"
FIELD = [32 + 34j, 63 + 31j, 94 + 45j, 38 + 71j, 68 + 62j, 85 + 95j]  # as complex numbers

rng = random.Random(1)
SKY = array.array("H", (round(rng.gauss(1000, 10)) for _ in range(2 * SIDE * SIDE)))
QUIET_SKY = array.array("H", [1000] * len(SKY))


def paint(pixels, side, place, peak=20000, width=3):
    """Adds a star that's `width` pixels wide at half its height."""
    column, row, reach = int(place.real), int(place.imag), int(2.5 * width)
    for y in range(max(row - reach, 0), min(row + reach + 1, side)):
        for x in range(max(column - reach, 0), min(column + reach + 1, side)):
            away = abs(complex(x, y) - place) / (width / 2)
            pixels[y * side + x] += int(peak * 0.5 ** away**2)


def expose(places, sky=SKY, width=3, faint=()):
    start = rng.randrange(SIDE * SIDE)
    pixels = sky[start : start + SIDE * SIDE]
    for place in places:
        paint(pixels, SIDE, place, width=width)
    for place in faint:
        paint(pixels, SIDE, place, peak=700, width=width)
    return pixels.tobytes()


class Motor:
    def __init__(self, step, slack):
        self.step, self.slack, self.play, self.is_stuck = step, slack, rng.uniform(0, slack), False

    def turn(self, steps):
        """Returns how far the stars move."""
        wanted = self.play + (0 if self.is_stuck else steps * abs(self.step))
        self.play = min(max(wanted, 0), self.slack)
        return (wanted - self.play) * self.step / abs(self.step)


class Telescope(Controller):
    """A worn one has a pixel of slack, and makes each movement a frame late."""

    setup, sky, shimmer = SETUP, SKY, SHIMMER

    def __init__(self, ra=0.1, dec=0.1j, is_worn=False, stars=FIELD, drift=0.04 + 0.03j, width=3):
        super().__init__(self.setup)
        self.limit = int(self.setup.split("limit=")[1])
        self.ra, self.dec = Motor(ra, int(is_worn)), Motor(dec, int(is_worn))
        self.stars, self.drift, self.width = stars, drift, width
        self.owed = [(0, 0)] if is_worn else []
        self.error = self.driven = 0j
        self.lock()

    def lock(self):
        assert self.ask(self.expose(0)) == (0, 0, "locked")

    def expose(self, shift):
        return expose([star + shift for star in self.stars], self.sky, self.width)

    def look(self, frame=None):
        """Sends the stars, or else the given frame, and obeys the answer. Returns its note."""
        self.error += self.drift
        shift = self.error + complex(rng.gauss(0, self.shimmer), rng.gauss(0, self.shimmer))
        *steps, note = self.ask(frame or self.expose(shift))
        self.steps = tuple(steps)
        assert max(map(abs, steps)) <= self.limit
        if note not in ("guiding", "recovered", "limited"):
            assert 0 in steps if note == "calibrating" else steps == [0, 0], (note, steps)
        if note in ("calibrating", "halted"):
            assert list(self.fields) == ["stars", "shift"]
        self.owed.append(steps)
        movement = sum(motor.turn(n) for motor, n in zip((self.ra, self.dec), self.owed.pop(0)))
        self.error += movement
        self.driven += movement
        return note

    def calibrate(self, interruption=lambda: None):
        """Returns the note that ends the measuring. The interruption follows the tenth answer."""
        assert self.say("CALIBRATE") == "CALIBRATING"
        start = self.driven
        for count in range(1, 151):
            note = self.look()
            assert abs(self.driven - start) <= 20
            if note != "calibrating":
                return note
            if count == 10:
                interruption()

    def check_measuring(self, interruption=lambda: None):
        assert self.calibrate(interruption) == "calibrated"
        assert list(self.fields) == ["stars", "shift", "ra", "dec"]
        ra, dec = self.fields["ra"], self.fields["dec"]
        for text, motor in (ra, self.ra), (dec, self.dec):
            assert abs(complex(*map(float, text.split(","))) - motor.step) <= abs(motor.step) / 10
        Controller(SETUP.replace("ra=0.1,0 dec=0,0.1", f"ra={ra} dec={dec}"))

    def check_coming_home(self):
        notes = [self.look() for _ in range(40)]
        assert "halted" not in notes and notes[-1] == "guiding", notes
        assert abs(self.error) < 1, self.error
