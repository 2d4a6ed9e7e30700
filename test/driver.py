"""Helps the scripts to run the built program, $PROGRAM."""
import json
import os
import resource
import subprocess

from samples import sale, visit


def save(name, value):
    with open(name, "w") as file:
        json.dump(value, file)
    return name


def run(*arguments):
    command = [os.environ["PROGRAM"], *arguments]
    return subprocess.run(command, check=True, stdout=subprocess.PIPE, text=True, timeout=60).stdout


def save_visit(items, receipts=()):
    return save("visit", visit(items, receipts))


def buy(history, **details):
    run("buy", history, save("sale", sale(**details)))


TOO_HARD = (
    "returns: this visit is too hard to decide at once; enter it in parts, which may refund less\n"
)


def answer(*arguments, seconds=20):
    """The lines of a decision, or None if it's too hard. Either has to come promptly, in 1 GB."""
    with open("stdout", "w+") as stdout, open("stderr", "w+") as stderr:
        # This is processor time. The default has room for a machine that's half as fast.
        limit = lambda: resource.setrlimit(resource.RLIMIT_CPU, (seconds, seconds))
        command = [os.environ["PROGRAM"], *arguments]
        child = subprocess.Popen(command, stdout=stdout, stderr=stderr, preexec_fn=limit)
        _, status, usage = os.wait4(child.pid, 0)
        child.returncode = os.waitstatus_to_exitcode(status)
        stdout.seek(0), stderr.seek(0)
        printed, complaint = stdout.read(), stderr.read()

    assert usage.ru_maxrss < 1_000_000, (arguments, f"{usage.ru_maxrss} kB")
    if (child.returncode, printed, complaint) == (1, "", TOO_HARD):
        return None

    assert (child.returncode, complaint) == (0, ""), (arguments, child.returncode, complaint)
    return printed.splitlines()
