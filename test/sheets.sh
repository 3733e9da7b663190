#!/bin/sh
# Runs the huge style sheets, one at a time.
. test/common
run_own_tests -parallel 1
