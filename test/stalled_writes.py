#!/usr/bin/env -S python3 -B
"""Alarms and check-ins go on while every write to the data files and the log hangs.

A scene can't show this, since a blocked write there stops all of the simulated cores.
"""
from harness import check_alarms_while_stalled

check_alarms_while_stalled("write,writev,pwrite64,pwritev", interval=12)
