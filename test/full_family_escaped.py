#!/usr/bin/env python3
"""A full family with a full memoir, in a letter that takes six bytes in a reply."""
from support.large_family import check

check("\x01", "\x01" * 15_000)
