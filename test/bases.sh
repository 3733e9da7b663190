#!/bin/sh
# Runs the huge bases, one at a time.
. test/common
run_own_tests -parallel 1
