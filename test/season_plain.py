#!/usr/bin/env python3
"""Audits a season with no protection and no trips."""
import season

total = season.audit()
assert total == season.PLAIN_TOTAL, total
