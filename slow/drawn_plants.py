#!/usr/bin/env python3
# Times drawn searches on the largest plants, and on drawn ones. After `stet build`, run it with:
#
#   DATA=$(mktemp -d) PROGRAM=$PWD/tmp/main PORT=8091 kit/bin/with-database slow/drawn_plants.py [SEED]
import random
import sys
from pathlib import Path

sys.path.insert(0, str(Path(__file__).resolve().parent.parent / "test"))
from drawn_search_times import check_plants
from support.plants import Plant

JOINTS = ("wrist", "hand", "finger")


def draw_plant(rng):
    poses = rng.choice([45, 900, 10_000, 20_000, 50_000, 100_000])
    cells, uploads = rng.choice([1, 2, 10, 20, 40]), rng.choice([1, 1, 3, 6, 100])
    uploads = min(uploads, poses // cells)
    return Plant(
        cells,
        poses // cells // uploads,
        uploads,
        bad_every=rng.choice([1, 4, 100]),
        joints=JOINTS[: rng.randint(1, 3)],
        waivers=rng.choice([0, 100, 900, 10_000]) // cells,
        hours_apart=rng.choice([0, 1, 1]),
    )


def main():
    rng = random.Random(int(sys.argv[1]) if sys.argv[1:] else 1)
    largest = [[Plant(n, 100_000 // n, bad_every=1, joints=JOINTS, waivers=10_000 // n)] for n in [1, 40]]
    for plants in largest + [[draw_plant(rng) for _ in range(3)] for _ in range(5)]:
        print(*plants, sep="\n", flush=True)
        check_plants(plants, rng, searches=25)


if __name__ == "__main__":
    main()
