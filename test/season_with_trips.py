#!/usr/bin/env python3
"""Audits a season with a round trip on both sets of forms."""
from decimal import Decimal

import season

total = season.audit(round_trip=Decimal("450.25"))
assert total < season.PLAIN_TOTAL, "no trip was taken"
