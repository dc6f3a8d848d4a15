#!/usr/bin/env python3
"""Checks that memory stays small where a center allows both pieces of only some of the primes."""
from program import MB, expect_start

primes = """
    5 10301 19801 20201 21013 21017 41213 41333 41617 41893 102217 103837 162413 163337 164837
    165437 185441 186601 202409 202817 205237 206897 263009 263489 267049 267569 344213 346601
    347041 347257 348253 348661 366029 367261 368453 369133 508237 508637 511873 512497 530861
    531701 588229 589109 595097 595949 690037 690889
""".split()

# The exit code is only 0 if all of the predicted points were printed.
for count, center in [(48, "52/101,3/101"), (44, "57/101,93/101"), (40, "14/101,56/101")]:
    arguments = ["--center", center, "1/10201", *primes[:count]]
    read_for = 1 if count == 48 else None
    expect_start(arguments, 200 * MB, seconds=120, read_for=read_for)
