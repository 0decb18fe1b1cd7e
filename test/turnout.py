#!/usr/bin/env python3
# Has the built server end an interest check that a great many members have answered. A scene would
# take too long to get that many answers.
import collections, os, pathlib, re, shutil, subprocess, time
from built_server import PASSWORD, Client, running

ID = "0123456789abcdef0123456789abcdef"
PROJECT = pathlib.Path(__file__).resolve().parent.parent


def build_seed():
    (PROJECT / "tmp").mkdir(exist_ok=True)
    shutil.copy(PROJECT / "test/seed.stet.in", PROJECT / "tmp/seed.stet")
    command = ["stet", "build", "tmp/seed.stet", "-o", os.path.abspath("seed")]
    subprocess.run(command, cwd=PROJECT, check=True)


def seed(answer_count, closes_in):
    settings = {"ANSWERS": str(answer_count), "CLOSES_IN": str(closes_in), "SURVEY_ID": ID}
    subprocess.run(["./seed"], env=os.environ | settings, check=True, capture_output=True)


def within(seconds, condition):
    deadline = time.monotonic() + seconds
    while not condition():
        assert time.monotonic() < deadline, pathlib.Path("log").read_text()[-1000:]
        time.sleep(0.2)


def mailed():
    return re.findall(r'mail: not sent, to "(\w+)@', pathlib.Path("log").read_text())


def check(answer_count):
    seed(answer_count, closes_in=2)
    with running():
        dee = Client()
        dee.send("account/sign_in", email="dee@example.com", password=PASSWORD)
        within(30, lambda: dee.send("closing/report", id=ID))
        report = dee.send("closing/report", id=ID)
        assert report["answer_count"] == answer_count, report
        run = dee.send("surveys/one", id=ID)["phase"]["closed"][1]
        assert run == {"minimum": 8, "price": 250, "units": answer_count}, run
        within(600, lambda: len(mailed()) > answer_count)

    everyone = ["dee"] + [f"member{number}" for number in range(answer_count)]
    assert collections.Counter(mailed()) == collections.Counter(everyone)


build_seed()
check(100_000)
