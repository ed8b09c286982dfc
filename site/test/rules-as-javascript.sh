#!/bin/sh
# The rules' tests run natively, but the page runs the rules as JavaScript, and the two have been
# seen to compare verdicts differently. So this runs the same tests on the JavaScript.
cd "$(dirname "$0")/../.." && exec stet test --js site/src/rules/
