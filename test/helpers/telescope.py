"""A simulated mount and camera, which obey the built server."""
import array
import dataclasses
import random

from .controller import Controller, Setup

SIDE = 128

rng = random.Random(1)


@dataclasses.dataclass(frozen=True)
class Star:
    """A Gaussian spot that's `width` pixels wide at half its height."""

    place: complex
    peak: int = 20000
    width: float = 3

    def paint(self, pixels, side, shift=0):
        place = self.place + shift
        column, row, reach = int(place.real), int(place.imag), int(2.5 * self.width)
        for y in range(max(row - reach, 0), min(row + reach + 1, side)):
            for x in range(max(column - reach, 0), min(column + reach + 1, side)):
                away = abs(complex(x, y) - place) / (self.width / 2)
                pixels[y * side + x] += int(self.peak * 0.5 ** away**2)


def stars_at(*places, width=3):
    return [Star(place, width=width) for place in places]


FIELD = stars_at(32 + 34j, 63 + 31j, 94 + 45j, 38 + 71j, 68 + 62j, 85 + 95j)


@dataclasses.dataclass(frozen=True)
class Night:
    """Each frame's background is cut from `sky`, which is two frames long."""

    sky: array.array
    shimmer: float
    drift: complex

    def expose(self, stars, shift=0):
        start = rng.randrange(SIDE * SIDE)
        pixels = self.sky[start : start + SIDE * SIDE]
        for star in stars:
            star.paint(pixels, SIDE, shift)
        return pixels.tobytes()


NOISY_SKY = array.array("H", (round(rng.gauss(1000, 10)) for _ in range(2 * SIDE * SIDE)))
ORDINARY = Night(NOISY_SKY, shimmer=0.3, drift=0.04 + 0.03j)
PERFECT = Night(array.array("H", [1000] * len(NOISY_SKY)), shimmer=0, drift=0)


class Motor:
    def __init__(self, step, slack):
        self.step, self.slack, self.play, self.is_stuck = step, slack, rng.uniform(0, slack), False

    def turn(self, steps):
        """Returns how far the stars move."""
        wanted = self.play + (0 if self.is_stuck else steps * abs(self.step))
        self.play = min(max(wanted, 0), self.slack)
        return (wanted - self.play) * self.step / abs(self.step)


class Telescope(Controller):
    """`ra` and `dec` are its real steps, whatever the setup says. A worn one has a pixel of slack,
    and makes each movement a frame late."""

    def __init__(self, ra=0.1, dec=0.1j, is_worn=False, stars=FIELD, night=ORDINARY, setup=Setup()):
        super().__init__(setup)
        self.ra, self.dec = Motor(ra, int(is_worn)), Motor(dec, int(is_worn))
        self.stars, self.night, self.setup = stars, night, setup
        self.owed = [(0, 0)] if is_worn else []
        self.error = self.driven = 0j
        self.lock()

    def lock(self):
        assert self.ask(self.night.expose(self.stars)) == (0, 0, "locked")

    def look(self, frame=None):
        """Sends the stars, or else the given frame, and obeys the answer. Returns its note."""
        self.error += self.night.drift
        shimmer = complex(rng.gauss(0, self.night.shimmer), rng.gauss(0, self.night.shimmer))
        *steps, note = self.ask(frame or self.night.expose(self.stars, self.error + shimmer))
        self.steps = tuple(steps)
        assert max(map(abs, steps)) <= self.setup.limit
        if note not in ("guiding", "recovered", "limited"):
            assert 0 in steps if note == "calibrating" else steps == [0, 0], (note, steps)
        if note in ("calibrating", "halted"):
            assert list(self.fields) == ["stars", "shift"]
        self.owed.append(steps)
        movement = sum(motor.turn(n) for motor, n in zip((self.ra, self.dec), self.owed.pop(0)))
        self.error += movement
        self.driven += movement
        return note

    def look_at_cloud(self):
        return self.look(self.night.expose([]))

    def next_steps(self, frames):
        """Returns the steps of that many answers."""
        steps = []
        for _ in range(frames):
            self.look()
            steps.append(self.steps)
        return steps

    def run(self, frames):
        assert all(self.look() != "halted" for _ in range(frames))

    def dither(self, place):
        """Returns the steps that it leads to."""
        assert self.say(f"DITHER {place}") == "DITHERING"
        assert self.look() == "guiding"
        return self.steps

    def refusal(self, line):
        """Returns the code of the error that the line gets."""
        word, code, _reason = self.say(line).split(" ", 2)
        assert word == "ERROR"
        return code

    def calibrate(self, interruption=lambda: None):
        """Returns the note that ends the measuring. The interruption follows the tenth answer."""
        assert self.say("CALIBRATE") == "CALIBRATING"
        return self.finish_measuring(interruption)

    def finish_measuring(self, interruption=lambda: None):
        start = self.driven
        for count in range(1, 151):
            note = self.look()
            assert abs(self.driven - start) <= 20
            if note != "calibrating":
                return note
            if count == 10:
                interruption()

    def check_measuring(self, interruption=lambda: None):
        assert self.calibrate(interruption) == "calibrated"
        assert list(self.fields) == ["stars", "shift", "ra", "dec"]
        self.check_results(within=0.1)
        ra, dec = self.fields["ra"], self.fields["dec"]
        as_printed = f"SETUP size=128x128 saturation=60000 ra={ra} dec={dec} limit=50"
        assert Controller().say(as_printed).startswith("READY")

    def check_results(self, within):
        """The last answer gave each real step, to within that share of its length."""
        for name, motor in ("ra", self.ra), ("dec", self.dec):
            measured = complex(*map(float, self.fields[name].split(",")))
            assert abs(measured - motor.step) <= within * abs(motor.step)

    def check_coming_home(self):
        notes = [self.look() for _ in range(40)]
        assert "halted" not in notes and notes[-1] == "guiding", notes
        assert abs(self.error) < 1, self.error
