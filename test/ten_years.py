#!/usr/bin/env python3
"""Runs the built program on ten years of records, and checks its settings against the truth."""
import datetime
import math
import os
import random
import subprocess
import time

BATCHES = 10_000
PRODUCTS = 200

rng = random.Random(1)
flows = [rng.uniform(0.3, 0.7) for _ in range(PRODUCTS)]
effects = [rng.uniform(0, 0.012) for _ in range(PRODUCTS)]
biases = [rng.gauss(0, 0.02) for _ in range(12)]
margins = [["", 4.5, 1][product % 3] for product in range(PRODUCTS)]
targets = [209 if margin == 4.5 else 204 for margin in margins]  # The plant's 2% is the least.


def grams_per_step(product, nozzle, temperature):
    warmth = (1 + effects[product]) ** (temperature - 25)
    return flows[product] * (1 + biases[nozzle]) * warmth * 1.02


sheets = {
    "plant": ["margin_percent,dial_max,scale_step", "2,999,0.1"],
    "products": ["product,label,unit,ml_per_step,margin_percent"]
    + [f"P{p},200,g,0.5,{margins[p]}" for p in range(PRODUCTS)],
    "batches": ["batch,product,density,temperature"],
    "samples": ["time,batch,nozzle,setting,temperature,weights"],
    "maintenance": ["time,nozzle,action"],
}

for batch in range(BATCHES):
    started = datetime.datetime(2015, 1, 1) + datetime.timedelta(hours=8 * batch)
    product, temperature = rng.randrange(PRODUCTS), rng.randint(18, 34)
    if product % 2 == 0:
        temperature = 25  # So these go on borrowing their effect.
    sheets["batches"].append(f"B{batch},P{product},1.02,{temperature}")
    if batch % 100 == 50:
        nozzle = rng.randrange(12)
        biases[nozzle] = rng.gauss(0, 0.02)
        sheets["maintenance"].append(f"{started},{nozzle + 1},replaced")

    thickness = rng.gauss(1, 0.002)
    for hour in range(1, 5):
        sampled = started + datetime.timedelta(hours=hour)
        for nozzle in range(12):
            per_step = grams_per_step(product, nozzle, temperature) * thickness
            setting = math.ceil(targets[product] / per_step)
            weights = " ".join(f"{per_step * setting * rng.gauss(1, 0.002):.1f}" for _ in range(3))
            sheets["samples"].append(
                f"{sampled},B{batch},{nozzle + 1},{setting},{temperature},{weights}"
            )

sheets["batches"].append("Next,P7,1.02,31")
for name, rows in sheets.items():
    with open(f"{name}.csv", "w") as file:
        file.write("\n".join(rows) + "\n")

began = time.monotonic()
lines = subprocess.check_output([os.environ["PROGRAM"], "."], text=True).splitlines()
print(f"{len(sheets['samples']) - 1} samples took {time.monotonic() - began:.1f} s")

assert lines[0].startswith("Next batch: Next, P7"), lines[0]
assert lines[1].startswith("Target: 209.00 g (200 g + 4.5%,"), lines[1]
for nozzle, line in enumerate(lines[3:15]):
    fill = grams_per_step(7, nozzle, 31) * int(line.split()[1])
    assert abs(fill / targets[7] - 1) < 0.006, (line, fill)
assert lines[-1] == "Servicing: none is called for.", lines[-1]
