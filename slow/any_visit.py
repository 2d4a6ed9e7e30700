#!/usr/bin/env python3
"""Carries test/any_visit.py on for some minutes. Run it in an empty folder, with $PROGRAM set."""
import pathlib
import sys

sys.path.append(str(pathlib.Path(__file__).resolve().parent.parent / "test"))
import crowds

crowds.expect_answers(range(32, 400))
crowds.expect_answers(range(32, 400), has_credit=True)
crowds.expect_answers(range(24, 400), has_long_names=True)
crowds.expect_answers(range(4, 60), is_habit=True)
