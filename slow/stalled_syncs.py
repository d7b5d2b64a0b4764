#!/usr/bin/env -S python3 -B
"""Alarms and check-ins go on while syncs hang, for longer than the minute between two rounds of
the store's upkeep. Run it in an empty folder, with PROGRAM and PORT set."""
import os
import sys

sys.path.insert(0, os.path.join(os.path.dirname(__file__), "..", "test"))
from harness import check_alarms_while_stalled

check_alarms_while_stalled("fsync,fdatasync", interval=50)
