#!/bin/sh
# Compares the fit with an exact one in 200 worlds, which takes about five minutes on four cores.
# Run it from the project's top after any change to the model's arithmetic.
set -e
stet build test/exact_fit.stet -o tmp/exact_fit
for first in 0 50 100 150; do echo $first $((first + 50)); done | xargs -P 4 -L 1 tmp/exact_fit
