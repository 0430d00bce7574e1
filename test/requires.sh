#!/bin/sh
# Checks that the tests only make calls that the code could. These two files call functions that have
# a `proved require`, which `stet prove` doesn't check for a test, and which only runs with --coverage.
set -eu
stet test paths.tests --coverage
stet test plain.tests --coverage
