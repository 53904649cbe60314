#!/usr/bin/env python3
"""Audits a season with every pour protected."""
import season

total = season.audit(protect=True)
assert total == season.PROTECTED_TOTAL, total
