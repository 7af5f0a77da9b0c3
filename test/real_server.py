#!/usr/bin/env python3
"""Runs two copies of the built program on one database: races between them, the largest inputs,
a restart, and a start with no usable ADMIN_TOKEN."""
import json
import os
import secrets
import subprocess
import time
import urllib.error
import urllib.request
from collections import Counter
from concurrent.futures import ThreadPoolExecutor
from datetime import datetime

ADMIN = secrets.token_hex(16)
PORTS = [int(os.environ["PORT"]), int(os.environ["PORT"]) + 1]
OPENER = urllib.request.build_opener(urllib.request.ProxyHandler({}))
servers = []


def call(token, path, body=None, copy=0, key=None):
    headers = {"authorization": f"Bearer {token}", "content-type": "application/json"}
    if key:
        headers["idempotency-key"] = key
    data = None if body is None else json.dumps(body).encode()
    request = urllib.request.Request(f"http://127.0.0.1:{PORTS[copy]}{path}", data, headers)
    try:
        with OPENER.open(request, timeout=60) as reply:
            return reply.status, json.load(reply)
    except urllib.error.HTTPError as refusal:
        return refusal.code, json.load(refusal)


def add(token, path, body):
    status, reply = call(token, path, body)
    assert status == 201, (path, status, reply)
    return reply


def start(copy):
    settings = {**os.environ, "PORT": str(PORTS[copy]), "ADMIN_TOKEN": ADMIN}
    with open("server.log", "a") as log:
        servers.append(subprocess.Popen([os.environ["PROGRAM"]], env=settings, stderr=log))
    for _ in range(600):
        try:
            return call(ADMIN, "/me", copy=copy)
        except OSError:
            time.sleep(0.1)
    raise SystemExit("the server didn't start:\n" + open("server.log").read())


def stop_all():
    while servers:
        server = servers.pop()
        server.kill()
        server.wait()


def start_without_a_usable_admin_token():
    settings = {name: value for name, value in os.environ.items() if name != "ADMIN_TOKEN"}
    for token in [{}, {"ADMIN_TOKEN": ADMIN[:15]}]:
        ended = subprocess.run(
            [os.environ["PROGRAM"]], env={**settings, **token}, capture_output=True, text=True, timeout=60)
        assert ended.returncode == 2 and "ADMIN_TOKEN" in ended.stderr, ended


def hire(role):
    account = add(ADMIN, "/accounts", {"name": role, "role": role})
    return add(ADMIN, f"/accounts/{account['id']}/token", {})["token"]


def add_mold(toolmaker, name, cavities, shot_limit):
    mold = add(toolmaker, "/molds", {"name": name, "cavities": cavities, "shot_limit": shot_limit})
    return f"/molds/{mold['id']}"


def at_once(count, send):
    with ThreadPoolExecutor(count) as pool:
        return list(pool.map(send, range(count)))


def run_of(shots, cavities):
    return {"press_id": 1, "shots": shots, "good_parts": shots * cavities, "scrap_parts": 0}


def race_for_the_last_shots(operators, toolmaker, name):
    mold = add_mold(toolmaker, name, 4, 1000)
    add(toolmaker, f"{mold}/releases", {"extra_shots": 250, "reason": "rush order"})
    replies = at_once(40, lambda i: call(operators[i % 4], f"{mold}/runs", run_of(100, 4), i % 2))
    outcomes = Counter((status, reply.get("code")) for status, reply in replies)
    assert outcomes == {(201, None): 12, (409, "over_limit"): 28}, outcomes
    assert call(toolmaker, mold)[1]["shots_since_maintenance"] == 1200


def time_of(record):
    text = record.get("voided_at") or record["recorded_at"]
    return datetime.fromisoformat(text.replace("Z", "+00:00"))


def race_runs_with_a_change(operators, toolmaker, supervisor, kind, turn):
    """The mold has room for 12 more runs of 100, unless the change gets there first."""
    mold = add_mold(toolmaker, f"{kind} {turn}", 4, 1000)
    release = add(toolmaker, f"{mold}/releases", {"extra_shots": 500, "reason": "rush order"})
    first = add(operators[0], f"{mold}/runs", run_of(300, 4))
    token, path, body = {
        "correction": (supervisor, f"runs/{first['id']}/correction", run_of(800, 4)),
        "maintenance": (toolmaker, "maintenance", {}),
        "lowered limit": (toolmaker, "limit-changes", {"shot_limit": 500}),
        "voided release": (toolmaker, f"releases/{release['id']}/void", {}),
    }[kind]
    body["work" if kind == "maintenance" else "reason"] = "raced"
    place = 5 * turn

    def send(i):
        if i == place:
            return call(token, f"{mold}/{path}", body, i % 2)
        return call(operators[i % 4], f"{mold}/runs", run_of(100, 4), i % 2)

    replies = at_once(25, send)
    status, change = replies.pop(place)
    accepted = [reply for code, reply in replies if code == 201]
    refused = [reply for code, reply in replies if code != 201]
    assert all(reply.get("code") == "over_limit" for reply in refused), refused

    if kind == "correction" and len(accepted) > 7:
        assert (status, change.get("code"), len(accepted)) == (409, "over_limit", 12), change
        count = lifetime = 1500
    else:
        assert status == (200 if kind == "voided release" else 201), change
        before = sum(time_of(run) < time_of(change) for run in accepted)
        after = len(accepted) - before
        count = lifetime = (800 if kind == "correction" else 300) + 100 * len(accepted)
        if kind == "maintenance":
            # Once the old period was full, any number may have been refused before the new began.
            assert (before < 12 and after == 10) or (before == 12 and after <= 10), (before, after)
            count = 100 * after
        else:
            assert before <= 12 and after == max(7 - before, 0), (kind, before, after)

    saved = call(toolmaker, mold)[1]
    assert (saved["shots_since_maintenance"], saved["lifetime_shots"]) == (count, lifetime), saved


def race_one_run_with_its_retries(operator, toolmaker):
    mold = add_mold(toolmaker, "Retried", 4, 1000)
    replies = at_once(8, lambda i: call(operator, f"{mold}/runs", run_of(100, 4), i % 2, "once"))
    assert replies[0][0] == 201 and replies == [replies[0]] * 8, replies
    assert call(toolmaker, mold)[1]["lifetime_shots"] == 100


def race_to_enter_one_run(operators, toolmaker, name):
    mold = add_mold(toolmaker, name, 4, 1000)
    run = {**run_of(450, 4), "started_at": call(toolmaker, mold)[1]["tracked_from"]}
    replies = at_once(16, lambda i: call(operators[i % 4], f"{mold}/runs", run, i % 2))
    outcomes = Counter((status, reply.get("code")) for status, reply in replies)
    assert outcomes == {(201, None): 1, (409, "duplicate_run"): 15}, outcomes
    assert call(toolmaker, mold)[1]["lifetime_shots"] == 450


def race_jobs(operators, toolmaker, supervisor, name):
    """Eight molds race for one press, and the winner's job is then finished eight times."""
    press = add(supervisor, "/presses", {"name": name})["id"]
    molds = [add_mold(toolmaker, f"{name} {i}", 4, 1000) for i in range(8)]
    job = {"press_id": press, "planned_shots": 600}
    replies = at_once(8, lambda i: call(operators[i % 4], f"{molds[i]}/jobs", job, i % 2))
    outcomes = Counter((status, reply.get("code")) for status, reply in replies)
    assert outcomes == {(201, None): 1, (409, "press_busy"): 7}, outcomes

    started = next(reply for status, reply in replies if status == 201)
    mold = f"/molds/{started['mold_id']}"
    made = {"shots": 400, "good_parts": 1600, "scrap_parts": 0}
    finish = f"{mold}/jobs/{started['id']}/finish"
    replies = at_once(8, lambda i: call(operators[i % 4], finish, made, i % 2))
    outcomes = Counter((status, reply.get("code")) for status, reply in replies)
    assert outcomes == {(201, None): 1, (409, "job_ended"): 7}, outcomes

    # The last 600 shots go to a job or to an earlier run.
    run = {**run_of(600, 4), "started_at": call(toolmaker, mold)[1]["tracked_from"]}
    rivals = [(f"{mold}/jobs", job), (f"{mold}/runs", run)]
    replies = at_once(2, lambda i: call(operators[i], *rivals[i], i))
    outcomes = Counter((status, reply.get("code")) for status, reply in replies)
    assert outcomes == {(201, None): 1, (409, "over_limit"): 1}, outcomes
    assert call(toolmaker, mold)[1]["free_shots"] == 0


def race_a_late_job_with_maintenance(operator, toolmaker, supervisor, name):
    press = add(supervisor, "/presses", {"name": name})["id"]
    mold = add_mold(toolmaker, name, 4, 1000)
    began = call(toolmaker, mold)[1]["tracked_from"]
    rivals = [
        (operator, f"{mold}/jobs", {"press_id": press, "planned_shots": 600, "started_at": began}),
        (toolmaker, f"{mold}/maintenance", {"work": "raced"}),
    ]
    outcomes = [(status, reply.get("code")) for status, reply in at_once(2, lambda i: call(*rivals[i], i))]
    if outcomes[0] == (201, None):
        assert outcomes[1] == (409, "mold_busy"), outcomes
        assert call(toolmaker, mold)[1]["held_shots"] == 600
    else:
        assert outcomes == [(403, "before_maintenance"), (201, None)], outcomes


def race_for_one_name(toolmaker, supervisor, turn):
    names = [f"{first} {second} {turn}" for first in ["Gießform", "GIESSFORM"] for second in ["ΟΔΟΣ", "οδος"]]
    for token, path, rest in [(toolmaker, "/molds", {"cavities": 4, "shot_limit": 1000}), (supervisor, "/presses", {})]:
        replies = at_once(4, lambda i: call(token, path, {"name": names[i], **rest}, i % 2))
        assert sorted(status for status, _ in replies) == [201, 409, 409, 409], replies


def send_the_largest_inputs(operator, toolmaker, supervisor):
    shots, cavities = 10**9, 10**4
    mold = add_mold(toolmaker, "\U0001f527" * 100, cavities, shots)
    add(toolmaker, f"{mold}/releases", {"extra_shots": shots, "reason": "\U0001f527" * 2000})
    add(operator, f"{mold}/runs", run_of(shots, cavities))
    plan = {"press_id": 1, "planned_shots": shots}
    job = add(operator, f"{mold}/jobs", plan)
    assert call(operator, f"{mold}/jobs/{job['id']}/cancel", {"reason": "\U0001f527" * 2000})[0] == 200
    job = add(operator, f"{mold}/jobs", plan)
    made = {"shots": shots, "good_parts": shots * cavities, "scrap_parts": 0}
    run = add(operator, f"{mold}/jobs/{job['id']}/finish", made)
    assert call(supervisor, f"{mold}/runs/{run['id']}/void", {"reason": "typo"})[0] == 200
    add(operator, f"{mold}/runs", {**run_of(shots, 0), "scrap_parts": shots * cavities})
    nearest = call(supervisor, "/reports/nearest-limits")[1]["items"][0]
    assert nearest["shots_to_limit"] == -shots, nearest
    assert nearest["scrap_by_press"][0]["scrap_rate"] == 0.5, nearest


try:
    start_without_a_usable_admin_token()
    start(0)
    start(1)
    operators = [hire("operator") for _ in range(4)]
    toolmaker, supervisor = hire("toolroom"), hire("supervisor")
    add(supervisor, "/presses", {"name": "P1"})

    for turn in range(5):
        race_for_the_last_shots(operators, toolmaker, f"Raced {turn}")
        race_to_enter_one_run(operators, toolmaker, f"Entered {turn}")
        race_jobs(operators, toolmaker, supervisor, f"Jobs {turn}")
        race_a_late_job_with_maintenance(operators[0], toolmaker, supervisor, f"Late {turn}")
        race_for_one_name(toolmaker, supervisor, turn)
        for kind in ["correction", "maintenance", "lowered limit", "voided release"]:
            race_runs_with_a_change(operators, toolmaker, supervisor, kind, turn)
    race_one_run_with_its_retries(operators[0], toolmaker)
    send_the_largest_inputs(operators[0], toolmaker, supervisor)

    before = call(supervisor, "/molds")
    stop_all()
    start(0)
    assert call(supervisor, "/molds") == before
finally:
    stop_all()
