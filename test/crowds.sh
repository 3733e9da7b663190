#!/bin/sh
# Runs the crowds of calls, which count their process's threads.
. test/common
run_own_tests
