"""Helps the scripts to run the built program, $PROGRAM."""
import datetime
import json
import os
import subprocess

TODAY = datetime.date(2027, 1, 8)


def save(name, value):
    with open(name, "w") as file:
        json.dump(value, file)
    return name


def run(*arguments):
    command = [os.environ["PROGRAM"], *arguments]
    return subprocess.run(command, check=True, stdout=subprocess.PIPE, text=True, timeout=60).stdout


def buy(history, **lines):
    run("buy", history, save("sale", {"receipt": "R0", "date": str(TODAY), **lines}))


def item(product, condition="sealed", reason="unwanted", **more):
    return {"product": product, "condition": condition, "reason": reason, **more}
