#!/bin/sh
# Prints many more drawn reports than the gate does, which takes about six minutes.
# Run it from the project's top.
set -e
stet build
SITE=site/tmp/site test/print.mjs 40
