#!/usr/bin/env python3
"""A full family with a full memoir, in the letters that are largest to save."""
from support.large_family import check

check("🌹", "w" * 15_000)
