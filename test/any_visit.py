#!/usr/bin/env python3
"""Whatever the visit, the built program, $PROGRAM, has to answer promptly and in 1 GB."""
import crowds

crowds.expect_answers(range(24))
