#!/usr/bin/env python3
# Has the built server end an interest check that a great many members have answered. A scene would
# take too long to get that many answers. Given a number, it tries each ending with that many.
import collections, os, pathlib, re, shutil, subprocess, sys, time
from built_server import PASSWORD, Client, running

ID = "0123456789abcdef0123456789abcdef"
PROJECT = pathlib.Path(__file__).resolve().parent.parent


def build_seed():
    (PROJECT / "tmp").mkdir(exist_ok=True)
    shutil.copy(PROJECT / "test/seed.stet.in", PROJECT / "tmp/seed.stet")
    command = ["stet", "build", "tmp/seed.stet", "-o", os.path.abspath("seed")]
    subprocess.run(command, cwd=PROJECT, check=True)


def seed(answer_count, disabled_count, closes_in):
    shutil.rmtree("data", ignore_errors=True)
    numbers = {"ANSWERS": answer_count, "DISABLED": disabled_count, "CLOSES_IN": closes_in}
    settings = {name: str(number) for name, number in numbers.items()} | {"SURVEY_ID": ID}
    subprocess.run(["./seed"], env=os.environ | settings, check=True, capture_output=True)


def read_log():
    return pathlib.Path("log").read_text()


def within(seconds, condition):
    deadline = time.monotonic() + seconds
    while not condition():
        assert time.monotonic() < deadline, read_log()[-1000:]
        time.sleep(0.05)


# Each mail's recipient and first line.
def mails_in(log):
    return re.findall(r'mail: not sent, to "(\w+)@.*\n.* mail:   "(.*)"', log)


def end(ending, answer_count):
    dee = Client()
    dee.send("account/sign_in", email="dee@example.com", password=PASSWORD)
    if ending == "canceled":
        dee.send("designs/cancel", id=ID)
        return "Heron has been called off."

    if ending == "early":
        dee.send("closing/close_early", id=ID)
    within(30, lambda: dee.send("closing/report", id=ID))
    report = dee.send("closing/report", id=ID)
    assert report["answer_count"] == answer_count, report
    _, run = dee.send("surveys/one", id=ID)["phase"]["closed"]
    assert run == {"minimum": 8, "price": 250, "units": answer_count}, run
    return "A run of Heron works at 250.00 USD each."


def check(ending, answer_count, disabled_count=0):
    print(f"{ending}, with {answer_count} answers", flush=True)
    counted = range(disabled_count, answer_count)
    seed(answer_count, disabled_count, closes_in=2 if ending == "on_time" else 3600)
    with running():
        news = end(ending, len(counted))

    # The server was stopped as soon as it had ended, so most of the mail has to outlast that.
    earlier = read_log()
    with running():
        unsent = len(counted) + 1 - len(mails_in(earlier))
        within(600, lambda: read_log().count("mail: not sent") >= unsent)
        time.sleep(0.5)  # for any that would be sent twice

    log = earlier + read_log()
    everyone = ["dee"] + [f"member{number}" for number in counted]
    assert collections.Counter(mails_in(log)) == {(name, news): 1 for name in everyone}

    # A change that grows with the turnout would meet one of the store's limits at some size. The
    # store warns of one long before that.
    warnings = re.findall(r"store: a change edited.*|jobs: .*", log)
    assert not warnings, warnings


build_seed()
if sys.argv[1:]:
    for ending in ["on_time", "early", "canceled"]:
        check(ending, int(sys.argv[1]))
else:
    check("early", 20_001, disabled_count=2_500)  # Whole batches of mail are then left out.
    check("canceled", 19_999)
    check("on_time", 100_000)
