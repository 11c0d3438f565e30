#!/usr/bin/env python3
"""Runs real jobs that keep giving memory back. size_checks.py says where other cases go."""
import sys

sys.dont_write_bytecode = True
from queue_harness import case
from size_checks import expect_done, submit_alone


@case()
def memory_that_brief_workers_have_freed_does_not_count():
    script = "x = fill(300); repeat_for(8, lambda: run_workers(1, lambda: repeat_for(0.15, lambda: fill(40))))"
    expect_done(submit_alone("400M", script))


@case()
def a_file_that_workers_keep_mapping_and_unmapping_does_not_add_up():
    script = "file = temporary_file(200); run_workers(3, lambda: repeat_for(5, lambda: read_all(view_of(file))))"
    expect_done(submit_alone("250M", script))


@case()
def views_that_come_and_go_do_not_add_up():
    script = "file = temporary_file(100); repeat_for(5, lambda: (read_views(file, 4), time.sleep(0.01)))"
    expect_done(submit_alone("150M", script))
