#!/bin/sh
# Runs test/exports.sh with a real release, which proves the package again and takes a minute or two.
exec test/exports.sh release
