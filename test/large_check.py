#!/usr/bin/env python3
# Checks a table against 3 million rows, and compares the report with one made from apply's answers.
import random
from collections import defaultdict
from math import fsum, log
from pathlib import Path

from harness import output_of

SIZE = 3_000_000
BINS = 1000

# A row's one feature is its margin. Those beyond the table make two very large ties.
random.seed(1)
margins = [random.uniform(-3, 3) for _ in range(SIZE)]
labels = [int(random.random() < (margin + 3) ** 2 / 100) for margin in margins]
texts = [f"{margin}\n" for margin in margins]
rows = [f"{label},{text}" for label, text in zip(labels, texts)]
Path("weights").write_text("bias 0\n1\n")
Path("margins").write_text("".join(texts))
Path("sample").write_text("".join(rows))
Path("table").write_text("margin,probability\n-2,0.01\n0,0.1\n2.5,0.7\n")

answers = output_of("apply --table table margins", timeout=None)
pairs = sorted(zip(map(float, answers.split()), labels))
bins = defaultdict(list)
for at, pair in enumerate(pairs):
    if at == 0 or pairs[at - 1][0] < pair[0]:
        lower = at
    bins[lower * BINS // SIZE].append(pair)

bin_lines, distances = [], []
for members in bins.values():
    size, positives = len(members), sum(label for _, label in members)
    predicted, observed = fsum(p for p, _ in members) / size, positives / size
    distances.append(size * abs(predicted - observed))
    bounds = f"{members[0][0]:.6f},{members[-1][0]:.6f}"
    bin_lines.append(f"{bounds},{size},{positives},{predicted:.6f},{observed:.6f}")

share = sum(labels) / SIZE
expected = [
    f"examples,{SIZE}",
    f"positives,{sum(labels)}",
    f"below_table,{sum(margin < -2 for margin in margins)}",
    f"above_table,{sum(margin > 2.5 for margin in margins)}",
    "certain_and_wrong,0",
    f"brier,{fsum((p - label) ** 2 for p, label in pairs) / SIZE:.6f}",
    f"baseline_brier,{fsum((share - label) ** 2 for label in labels) / SIZE:.6f}",
    f"log_loss,{fsum(-log(p if label else 1 - p) for p, label in pairs) / SIZE:.6f}",
    f"calibration_error,{fsum(distances) / SIZE:.6f}",
    "",
    "lowest,highest,examples,positives,predicted,observed",
    *bin_lines,
]
report = output_of(f"check --weights weights --table table --bins {BINS} sample", timeout=None)
for line, wanted in zip(report.decode().splitlines(), expected, strict=True):
    assert line == wanted, (line, wanted)
