#!/bin/sh
# Audits the same season with a round trip on both sets of forms.
exec python3 "$(dirname "$0")/season.py" 40 450.25
