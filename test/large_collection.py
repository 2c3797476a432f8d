#!/usr/bin/env python3
# Puts a large collection through the built server, with several reports in flight at once. It then
# kills the server, and compares what a new one shows with answers that are worked out here.
import http.client
import json
import os
import random
import subprocess
import time
from concurrent.futures import ThreadPoolExecutor

SHERDS = 10_000
PAIRS = 5_000
LEAD = {"email": "lead@example.com", "password": "a long password"}


def start(**settings):
    server = subprocess.Popen([os.environ["PROGRAM"]], env={**os.environ, **settings},
                              stdout=subprocess.PIPE, stderr=subprocess.DEVNULL, text=True)
    assert server.stdout.readline().startswith("ready"), "the server didn't start"
    return server


def post(export, arguments, cookie="", status=200):
    connection = http.client.HTTPConnection("127.0.0.1", int(os.environ["PORT"]), timeout=30)
    headers = {"Content-Type": "application/json", "Origin": os.environ["URL"], "Cookie": cookie}
    connection.request("POST", f"/_calls/{export}", json.dumps(arguments), headers)
    answer = connection.getresponse()
    body = answer.read()
    connection.close()
    assert answer.status == status, (export, answer.status, body)
    return answer, json.loads(body)


def lead_cookie():
    return post("account/sign_in", LEAD)[0].getheader("Set-Cookie").split(";")[0]


def sign_in():
    cookie = lead_cookie()
    return lambda export, **arguments: post(export, arguments, cookie)[1]


def make_collection():
    """Returns each sherd's rim, and the findings on each pair. Pairs stay within bags of 25."""
    chance = random.Random(1)
    rims = {number: chance.choice([0, 0, 0, 12.5, 30, 45]) for number in range(1, SHERDS + 1)}
    outcomes = [["joins"]] * 6 + [["might_join"], ["no_join"]] * 2 + [["joins", "no_join"]]
    findings = {}
    while len(findings) < PAIRS:
        bag = chance.randrange(SHERDS // 50) * 25
        low, high = sorted(chance.sample(range(bag + 1, bag + 26), 2))
        findings[low, high] = chance.choice(outcomes)
    return rims, findings


def clusters_by_sherd(rims, findings):
    clusters = {number: {number} for number in rims}
    for (low, high), found in findings.items():
        if found == ["joins"]:
            united = clusters[low] | clusters[high]
            clusters.update((number, united) for number in united)
    return clusters


def check(call, rims, findings):
    clusters = clusters_by_sherd(rims, findings)

    def rim_of(sherds):
        return sum(rims[number] for number in sherds)

    listed = [(row.get("cluster"), row["is_flagged"]) for row in call("sherds/list")]
    assert listed == [(min(it) if len(it) > 1 else None, rim_of(it) > 100) for it in clusters.values()]

    unions = [clusters[low] | clusters[high] for (low, high), found in findings.items()
              if found == ["might_join"] and high not in clusters[low]]
    sizes = sorted((len(union) for union in unions if rim_of(union) <= 100), reverse=True)
    assert [it["pieces"] for it in call("suggestions/next")["suggested"]] == sizes

    trials = call("trials/list")
    assert len(trials) == PAIRS
    assert {(it["pair"]["low"], it["pair"]["high"]) for it in trials if it["has_failed"]} == {
        pair for pair, found in findings.items() if "no_join" in found}
    assert len(call("pairs/disputes")) == sum(len(found) == 2 for found in findings.values())

    began = time.monotonic()
    bench = call("clusters/bench", page=1)
    print(f"The bench took {time.monotonic() - began:.3f} s.")
    assert bench["flagged_count"] == len({min(it) for it in clusters.values() if rim_of(it) > 100})
    flagged = bench["clusters"][0]["number"]
    assert call("clusters/vessel", sherd=flagged)["suggested"] == []


def check_suspects_at_their_limit(call):
    """Joins 501 new sherds in a chain, in an order that makes the server's search for suspects slow."""
    first = SHERDS + 1
    rims = [70] + [0] * 248 + [40] + [0] * 250 + [40, 0]
    call("sherds/register_list", list="\n".join(f"{first + i},{rim}" for i, rim in enumerate(rims)))
    hooks = [(i, 500 - i) for i in range(250)]
    spine = [(i, i + 1) for i in range(250, 500)]
    for low, high in hooks + spine:
        call("pairs/report", first=first + low, second=first + high, finding="joins")

    began = time.monotonic()
    vessel = call("clusters/vessel", sherd=first)
    print(f"The suspects among 500 joins took {time.monotonic() - began:.3f} s.")
    assert len(vessel["sketch"]["joins"]) == 500
    assert [it["pair"] for it in vessel["suspects"]] == [{"low": first, "high": first + 500}]

    call("pairs/report", first=first + 500, second=first + 501, finding="joins")
    vessel = call("clusters/vessel", sherd=first)
    assert vessel["sketch"]["is_flagged"] and vessel["suspects"] == [] and vessel["suggested"] == []


def timed(what, work):
    began = time.monotonic()
    result = work()
    print(f"{what} took {time.monotonic() - began:.3f} s.")
    return result


def accept(call, sherd, name):
    return call("vessels/accept", seen=call("clusters/vessel", sherd=sherd)["proposal"], name=name)


def check_catalog(call, rims, findings):
    """Accepts every cluster that can be a vessel."""
    clusters = clusters_by_sherd(rims, findings)
    disputed = {min(clusters[low]) for (low, high), found in findings.items()
                if len(found) == 2 and high in clusters[low]}
    sound = [sorted(it) for number, it in clusters.items() if number == min(it) and len(it) > 1
             and number not in disputed and sum(rims[sherd] for sherd in it) <= 100]
    with ThreadPoolExecutor(8) as pool:
        list(pool.map(lambda sherds: accept(call, sherds[0], f"Pot {sherds[0]}"), sound))

    catalog = timed(f"The list of {len(sound)} vessels", lambda: call("vessels/list"))
    assert [it["sherds"] for it in catalog["standing"]] == sound
    names = {number: f"Pot {sherds[0]}" for sherds in sound for number in sherds}
    assert {it["sherd"]["number"]: it["vessel"]["name"] for it in call("sherds/list") if it.get("vessel")} == names
    advice = call("suggestions/next")
    assert not any(it["pair"]["low"] in names and it["pair"]["high"] in names for it in advice["suggested"])
    assert any(it["hold"] == "two_vessels" for it in advice["held_back"])


def check_large_vessel(call, size=2_000):
    """Accepts and reopens a pot in rings of 100, with two joins for nearly every sherd."""
    numbers = list(range(900_000, 900_000 + size))
    call("sherds/register_list", list="\n".join(f"{number},0,Pit {number}" for number in numbers))
    joins = [(it, it - it % 100 + (it + 1) % 100) for it in numbers] + [(it - 100, it) for it in numbers[100:]]
    with ThreadPoolExecutor(8) as pool:
        list(pool.map(lambda join: call("pairs/report", first=join[0], second=join[1], finding="joins"), joins))

    tag = timed(f"Accepting {size} sherds", lambda: accept(call, numbers[0], "Pithos"))
    record = timed("Their vessel's screen", lambda: call("vessels/one", id=tag["id"]))
    assert record["row"]["sherds"] == numbers and len(record["joins"]) == len(joins)
    timed("Reopening it", lambda: call("vessels/reopen", seen=record["edition"], reason="Too large"))
    assert call("vessels/list")["reopened"] == [tag]


def docket(call, pair):
    return call("pairs/history", first=pair[0], second=pair[1])["docket"]


def rule_by_mistake(call, findings, many=300):
    """Rules against the reports and withdraws that, on many pairs and then many times on one."""
    def rule(pair):
        verdict = "no_join" if "joins" in findings[pair] else "joins"
        call("pairs/rule", seen=docket(call, pair), verdict=verdict, reason="é" * 500)

    def withdraw(pair):
        call("pairs/withdraw_ruling", seen=docket(call, pair), reason="é" * 500)

    pairs = list(findings)[:many]
    for step in [rule, withdraw]:
        with ThreadPoolExecutor(8) as pool:
            list(pool.map(step, pairs))

    for _ in range(many):
        rule(pairs[0])
    timed(f"Withdrawing {many} rulings on one pair", lambda: [withdraw(pairs[0]) for _ in range(many)])


def check_long_texts(cookie):
    """No export may be kept busy by the longest text that a request can hold, whatever is in it."""
    sherd = post("vessels/one", {"id": 1}, cookie)[1]["row"]["sherds"][0]
    proposal = post("clusters/vessel", {"sherd": sherd}, cookie)[1]["proposal"]
    exports = [("sherds/search", "typed", {}), ("sherds/register_list", "list", {}),
               ("pairs/report", "note", {"first": 1, "second": 2, "finding": "joins"}),
               ("pairs/withdraw_ruling", "reason", {"seen": {"pair": {"low": 1, "high": 2}, "revision": 1}}),
               ("vessels/accept", "name", {"seen": proposal}),
               ("vessels/reopen", "reason", {"seen": {"id": 1, "revision": 1}}),
               ("people/invite", "name", {"email": "ann@example.com", "role": "student"})]
    for export, field, others in exports:
        for unit in ["é", "\u0301", "\ufdfa", "x", "1", " x", ",", '"\t', "\n", '",', ', "a"', ", “",
                     " ‘a", ",‘a’", "\u00a0", ",\u00a0"]:
            text = unit * (1_800_000 // len(json.dumps(unit)[1:-1]))
            began = time.monotonic()
            post(export, {field: text, **others}, cookie, 200 if export == "sherds/search" else 400)
            seconds = time.monotonic() - began
            assert seconds < 5, f"{export} took {seconds:.1f} s for many of {unit!r}."
    assert post("sherds/search", {"typed": "é" * 300_000}, cookie)[1] == []


def main():
    rims, findings = make_collection()
    server = start(ADMIN_EMAIL=LEAD["email"], ADMIN_PASSWORD=LEAD["password"])
    try:
        call = sign_in()
        rows = "\n".join(f"{number}\t{rim}\tPit 4\tTray A\tRed slip" for number, rim in rims.items())
        assert call("sherds/register_list", list=rows) == SHERDS
        reports = [{"first": high, "second": low, "finding": finding}
                   for (low, high), found in findings.items() for finding in found]
        with ThreadPoolExecutor(8) as pool:
            list(pool.map(lambda report: call("pairs/report", **report), reports))
        rule_by_mistake(call, findings)

        server.kill()
        server.wait()
        server = start()
        call = sign_in()
        check(call, rims, findings)
        check_suspects_at_their_limit(call)
        check_catalog(call, rims, findings)
        check_large_vessel(call)
        check_long_texts(lead_cookie())
    finally:
        server.kill()
        server.wait()


main()
