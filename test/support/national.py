"""An election the size of Ghana's, whose stations and regions go by their numbers."""
import random
from .broker import configure

STATIONS, REGIONS = 41_000, 16
COLUMNS = [f"party-{n}" for n in range(13)] + ["rejected"]
POSTED = [random.Random(station).sample(range(400), len(COLUMNS)) for station in range(STATIONS)]


def stations_in(region):
    return range(region, STATIONS, REGIONS)


def configure_nation(teams):
    configure(COLUMNS, {f"r{region}": [f"s{n}" for n in stations_in(region)] for region in range(REGIONS)}, teams)
