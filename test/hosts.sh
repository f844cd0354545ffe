#!/bin/sh
# Builds the package for Python, and runs the tests that call it from there.
set -e

work=$(mktemp -d)
trap 'rm -rf "$work"' EXIT

stet build --lib python subtree.stet -o "$work/python"
python3 -m zipfile -e "$work"/python/*.whl "$work/site-packages"
PYTHONPATH="$work/site-packages" python3 -B -m unittest discover -s hosts/python
