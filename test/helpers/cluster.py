"""Three guide stars that were chosen through haze, and the cluster that appears around them."""
import array
import random

from .controller import Controller, Setup
from .telescope import Star

SIDE = 512
GUIDE_STARS = [240 + 240j, 270 + 250j, 250 + 280j]


def members(seed):
    rng, places = random.Random(seed), []
    while len(places) < 60:
        place = complex(256 + rng.uniform(-150, 150) / 2, 256 + rng.uniform(-150, 150) / 2)
        if all(abs(place - star) >= 12 for star in GUIDE_STARS):
            places.append(place)
    return places


def expose(bright, faint):
    pixels = array.array("H", [1000]) * (SIDE * SIDE)
    for places, peak in (bright, 20000), (faint, 1000):
        for place in places:
            Star(place, peak).paint(pixels, SIDE)
    return pixels.tobytes()


def guide(seed):
    """Sends frames 0 to 3. Returns the controller, a clear frame, and one with a star hidden."""
    controller = Controller(Setup(SIDE, SIDE))
    assert controller.ask(expose(GUIDE_STARS, [])) == (0, 0, "locked")
    clear = expose(GUIDE_STARS, members(seed))
    for _ in range(3):
        assert controller.ask(clear) == (0, 0, "guiding"), seed
    return controller, clear, expose(GUIDE_STARS[1:], members(seed))


def is_refusal(answer):
    return answer in [(0, 0, "lost"), (0, 0, "clouded")]
