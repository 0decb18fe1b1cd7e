#!/usr/bin/env python3
# Has strangers fill their quotas on the built server, and checks that it still works for everyone
# else. A scene can't show this, since it has no real memory or time.
import datetime, pathlib, re, time
from concurrent.futures import ThreadPoolExecutor
from built_server import PASSWORD, Client, running, wait_for_log

QUOTA = 200

LARGEST = {
    "name": "é" * 60,
    "pitch": "é" * 140,
    "story": "😀" * 5000,
    "breaks": [{"minimum": 3, "price": 400}],
}


def joined(name):
    client = Client()
    form = {"name": name, "email": f"{name}@example.com", "password": PASSWORD}
    client.send("account/join", **form)
    code = wait_for_log(rf'to "{name}@example.com".*?mail:   (\S+)\n')[1]
    client.send("account/join", **form, code=code)
    return client


def tomorrow():
    return (datetime.datetime.now(datetime.timezone.utc) + datetime.timedelta(days=1)).isoformat()


def propose(designer, opens):
    id = designer.send("designs/add", proposal=LARGEST)
    if opens:
        designer.send("designs/open", id=id, seen={"proposal": LARGEST}, closes_at=tomorrow())
    return id


def answered(designer, member):
    id = propose(designer, opens=True)
    member.send("answers/give", id=id, change={"now": {"quantity": 3, "limit": 400}})
    return id


def went_ahead(designer, member):
    id = answered(designer, member)
    designer.send("closing/close_early", id=id)
    designer.send("group_buys/open", id=id, closes_at=tomorrow())
    member.send("pledges/give", id=id, change={"now": {"quantity": 3, "limit": 400}})
    designer.send("group_buys/close_early", id=id)
    return id


# They take nearly half of the memory, which is all that rows are meant to. A fifth open theirs.
def add_crowd():
    def fill_quota(number, stranger):
        for _ in range(QUOTA):
            propose(stranger, opens=number % 5 == 0)

    strangers = [joined(f"stranger{number}") for number in range(50)]
    with ThreadPoolExecutor(16) as pool:
        list(pool.map(fill_quota, range(len(strangers)), strangers))


# What each query in the privacy proof replies. A test there fails if one is left out.
def replies_to(client, ids):
    arguments = {
        "catalog/browse": {"shelf": "open", "search": "heron", "cursor": ""},
        "discussion/thread": {"cursor": ""},
    }
    without_id = "catalog/browse moderation/hidden designs/mine answers/all_mine pledges/all_mine"
    without_id += " account/me account/is_admin"

    proof = (pathlib.Path(__file__).parent / "../src/privacy.stet").read_text()
    routes = re.findall(r'\| "(\w+/\w+)"', proof)
    assert routes
    replies = {}
    for route in routes:
        choices = [{}] if route in without_id.split() else [{"id": id} for id in ids]
        replies[route] = [client.post(route, **arguments.get(route, {}), **it) for it in choices]
    return replies


# The best of several, so that a busy machine doesn't matter.
def seconds_to_search(search):
    visitor, times = Client(), []
    for _ in range(9):
        start = time.perf_counter()
        visitor.send("catalog/browse", shelf="open", search=search, cursor="")
        times.append(time.perf_counter() - start)
    return min(times)


def check():
    admin, dee, ann = Client(), joined("dee"), joined("ann")
    admin.send("account/sign_in", email="admin@example.com", password=PASSWORD)
    id = answered(dee, ann)
    admin.send("moderation/set_hidden", id=id, is_hidden=True)

    everyone = [admin, dee, ann, Client()]
    ids = [id, propose(dee, opens=False), went_ahead(dee, ann)]
    when_quiet = [replies_to(client, ids) for client in everyone]

    # If a query were always refused, as for a missing argument, comparing it would show nothing.
    for route in when_quiet[0]:
        statuses = [status for replies in when_quiet for status, _ in replies[route]]
        assert 200 in statuses, (route, statuses)

    add_crowd()
    for client, expected in zip(everyone, when_quiet):
        for route, reply in replies_to(client, ids).items():
            assert reply == expected[route], (route, reply)

    assert [listing["id"] for listing in admin.send("moderation/hidden")] == [id]

    # Each "l" is found late in every keyboard's text, and "q" never is.
    longest, shortest = seconds_to_search("l " * 49 + "q"), seconds_to_search("q")
    assert longest < 10 * shortest, (longest, shortest)

    dee.send("closing/close_early", id=id)
    assert dee.send("closing/report", id=id)["totals"][0]["wanted"] == 3


with running(STET_MEMORY="512M", ADMIN_EMAIL="admin@example.com", ADMIN_PASSWORD=PASSWORD):
    check()
