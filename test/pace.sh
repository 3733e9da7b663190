#!/bin/sh
# Runs the tests that time one message against another.
. test/common
run_own_tests
