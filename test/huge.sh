#!/bin/sh
# Runs the huge messages. Each may need 1.5 GB, so only two run at a time.
. test/common
run_own_tests -parallel 2
