#!/bin/sh
# Runs every case of slow/many_parts.stet on two million rows, and one on all 20 million.
set -e
stet build slow/many_parts.stet -o tmp/many_parts
tmp/many_parts 2000000
tmp/many_parts 20000000 ten_rows_each 200000
