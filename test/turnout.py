#!/usr/bin/env python3
# Has the built server end an interest check or a group buy with a great many members in it. A scene
# would take too long to get that many. Given a number, it tries each ending with that many.
import collections, concurrent.futures, csv, datetime, io, os, pathlib, re, shutil, subprocess, sys, time
from built_server import PASSWORD, Client, running

ID = "0123456789abcdef0123456789abcdef"
LEAVER_COUNT = 100
PROJECT = pathlib.Path(__file__).resolve().parent.parent

# The queues say this when they're two minutes behind, and again when they've caught up. That's no
# fault with so much mail, which `check_mail` counts. Any other line about a job is one.
MAIL_HAS_WAITED = re.compile(
    r"jobs: ending_(notices|batches): (the oldest pending item has waited|the queue has recovered)"
)


def build_seed():
    (PROJECT / "tmp").mkdir(exist_ok=True)
    shutil.copy(PROJECT / "test/seed.stet.in", PROJECT / "tmp/seed.stet")
    command = ["stet", "build", "tmp/seed.stet", "-o", os.path.abspath("seed")]
    subprocess.run(command, cwd=PROJECT, check=True)


def seed(answer_count, disabled_count, closes_in, as_pledges):
    shutil.rmtree("data", ignore_errors=True)
    numbers = {"ANSWERS": answer_count, "DISABLED": disabled_count, "CLOSES_IN": closes_in}
    numbers |= {"AS_PLEDGES": int(as_pledges), "SIGNING_IN": LEAVER_COUNT}
    settings = {name: str(number) for name, number in numbers.items()} | {"SURVEY_ID": ID}
    subprocess.run(["./seed"], env=os.environ | settings, check=True, capture_output=True)


def read_log():
    return pathlib.Path("log").read_text()


def within(seconds, condition):
    deadline = time.monotonic() + seconds
    while not condition():
        assert time.monotonic() < deadline, read_log()[-1000:]
        time.sleep(0.05)


# Each mail's recipient and first line.
def mails_in(log):
    return re.findall(r'mail: not sent, to "(\w+)@.*\n.* mail:   "(.*)"', log)


def signed_in(name):
    member = Client()
    member.send("account/sign_in", email=f"{name}@example.com", password=PASSWORD)
    return member


def signed_in_as_dee():
    return signed_in("dee")


def end_interest_check(ending, names):
    dee, answer_count = signed_in_as_dee(), len(names)
    if ending == "canceled":
        dee.send("designs/cancel", id=ID)
        return "Heron has been called off."

    if ending == "early":
        dee.send("closing/close_early", id=ID)
    within(30, lambda: dee.send("closing/report", id=ID))
    report = dee.send("closing/report", id=ID)
    assert report["answer_count"] == answer_count, report
    _, run = dee.send("surveys/one", id=ID)["phase"]["closed"]
    assert run == {"minimum": 8, "price": 250, "units": answer_count}, run
    return "A run of Heron works at 250.00 USD each."


def end_group_buy(ending, names):
    dee = signed_in_as_dee()
    if ending == "canceled":
        dee.send("group_buys/call_off", id=ID)
        return "The group buy for Heron has been called off."

    if ending == "early":
        dee.send("group_buys/close_early", id=ID)
    within(30, lambda: "closed" in dee.send("surveys/one", id=ID)["group_buy"])
    check_buyers(dee, names)
    return f"The group buy for Heron goes ahead at 250.00 USD each, for {len(names):,} units."


def check_buyers(dee, names):
    for viewer in [dee, Client()]:
        _, run = viewer.send("surveys/one", id=ID)["group_buy"]["closed"]
        assert run == {"minimum": 8, "price": 250, "units": len(names)}, run

    in_order = sorted(names)
    assert [buyer["name"] for buyer in dee.send("buyers/list", id=ID)["buyers"]] == in_order
    header, *rows = csv.reader(io.StringIO(dee.download(f"/buyer-lists/{ID}")))
    assert header == ["name", "email", "units", "price", "amount", "currency"], header
    assert rows == [[n, f"{n}@example.com", "1", "250.00", "250.00", "USD"] for n in in_order]


def check_withholding(buyers):
    print(f"the list of {len(buyers)} buyers is withheld", flush=True)
    with running(ADMIN_EMAIL="admin@example.com", ADMIN_PASSWORD=PASSWORD):
        admin, dee = signed_in("admin"), signed_in_as_dee()
        admin.send("moderation/set_hidden", id=ID, is_hidden=True)
        assert dee.post("buyers/list", id=ID)[0] == 403
        assert "@" not in dee.download(f"/buyer-lists/{ID}", status=403)
        admin.send("moderation/set_hidden", id=ID, is_hidden=False)
        check_buyers(dee, buyers)


# The last of the buyers drop out, several at a time.
def check_dropping_out(buyers):
    print(f"{LEAVER_COUNT} of {len(buyers)} buyers drop out", flush=True)
    staying, leaving = buyers[:-LEAVER_COUNT], buyers[-LEAVER_COUNT:]
    with running():
        with concurrent.futures.ThreadPoolExecutor(4) as pool:
            list(pool.map(lambda name: signed_in(name).send("pledges/drop_out", id=ID), leaving))
        check_buyers(signed_in_as_dee(), staying)

    assert not mails_in(read_log())
    with running():
        check_buyers(signed_in_as_dee(), staying)


def open_group_buy():
    tomorrow = datetime.datetime.now(datetime.timezone.utc) + datetime.timedelta(days=1)
    noon = tomorrow.replace(hour=12, minute=0, second=0, microsecond=0)
    signed_in_as_dee().send("group_buys/open", id=ID, closes_at=noon.isoformat())
    return f"A group buy for Heron is open until {noon:%b} {noon.day}, {noon.year}, 12:00 PM (UTC)."


# `make_news` returns the first line of the mail, which everyone has to get once.
def check_mail(make_news, everyone):
    with running():
        news = make_news()

    # The server was stopped as soon as there was news, so most of the mail has to outlast that.
    earlier = read_log()
    with running():
        unsent = len(everyone) - len(mails_in(earlier))
        within(600, lambda: read_log().count("mail: not sent") >= unsent)
        time.sleep(0.5)  # for any that would be sent twice

    log = earlier + read_log()
    assert collections.Counter(mails_in(log)) == {(name, news): 1 for name in everyone}, log[-1000:]

    # A change that grows with the turnout would meet one of the store's limits at some size. The
    # store warns of one long before that.
    warnings = re.findall(r"store: a change edited.*|jobs: .*", log)
    faults = [warning for warning in warnings if not MAIL_HAS_WAITED.match(warning)]
    assert not faults, faults


# Returns the names of those who were counted.
def check(end, ending, turnout, disabled_count=0):
    print(f"{end.__name__}, {ending}, with {turnout} members", flush=True)
    counted = [f"member{number}" for number in range(disabled_count, turnout)]
    closes_in = 2 if ending == "on_time" else 3600
    seed(turnout, disabled_count, closes_in, as_pledges=end is end_group_buy)
    check_mail(lambda: end(ending, counted), ["dee"] + counted)
    return counted


build_seed()
if sys.argv[1:]:
    for end in [end_interest_check, end_group_buy]:
        for ending in ["on_time", "early", "canceled"]:
            counted = check(end, ending, int(sys.argv[1]))
            if end is end_interest_check and ending == "early":
                check_mail(open_group_buy, counted)
            if end is end_group_buy and ending == "early":
                check_withholding(counted)
                check_dropping_out(counted)
else:
    # Whole batches of mail are left out here.
    counted = check(end_interest_check, "early", 20_001, disabled_count=2_500)
    check_mail(open_group_buy, counted)
    check(end_interest_check, "canceled", 19_999)
    check(end_interest_check, "on_time", 100_000)

    buyers = check(end_group_buy, "on_time", 10_000)
    check_withholding(buyers)
    check_dropping_out(buyers)
    check(end_group_buy, "early", 3_001, disabled_count=1_500)
    check(end_group_buy, "canceled", 2_000)
