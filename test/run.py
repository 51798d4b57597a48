#!/usr/bin/env python3
"""Runs the built server: the largest uploads that it allows, a restart after a kill, and a run that
an earlier release stored."""
import json
import math
import os
import random
import subprocess
import tarfile
import time
import urllib.error
import urllib.request
from concurrent.futures import ThreadPoolExecutor

MAX_FORM_BYTES = 4 << 20
MAX_FILE_BYTES = MAX_FORM_BYTES - 1000  # The rest of the form takes less than the difference.
opener = urllib.request.build_opener(urllib.request.ProxyHandler({}))


def start():
    server = subprocess.Popen([os.environ["PROGRAM"]], stdout=subprocess.PIPE)
    assert server.stdout.readline(), "the server didn't start"
    return server


def call(path, body=None, content_type="application/json", token=None):
    headers = {"Content-Type": content_type} if body else {}
    if token:
        headers["Authorization"] = f"Bearer {token}"
    try:
        reply = opener.open(urllib.request.Request(os.environ["URL"] + path, body, headers), timeout=60)
    except urllib.error.HTTPError as refusal:
        reply = refusal
    return reply.status, reply.read()


def post_form(token, path, name, fields, export=None):
    part = '--edge\r\nContent-Disposition: form-data; name="{}"{}\r\n\r\n{}\r\n'
    form = "".join(part.format(key, "", value) for key, value in fields.items())
    if export is not None:
        form += part.format("file", '; filename="run.csv"', export)
    form += "--edge--\r\n"
    began = time.monotonic()
    status, body = call(path, form.encode(), "multipart/form-data; boundary=edge", token)
    print(f"{name}: {status} in {time.monotonic() - began:.2f} s")
    return status, json.loads(body)


def upload(token, name, export):
    fields = {"sample": name, "concentration": "0.1", "spacing": "0.000001"}
    return post_form(token, "/runs", name, fields, export)


def reanalyze(token, run, **fields):
    return post_form(token, f"/runs/{run['id']}/reanalyze", f"{run['sample']}, again", fields)


def largest(row):
    """An export with as many of row(0), row(1) and so on as fit."""
    lines, size = ["V,pH\n"], 5
    while size + len(line := row(len(lines) - 1) + "\n") <= MAX_FILE_BYTES:
        lines.append(line)
        size += len(line)
    return "".join(lines)


def noisy_row(i):
    volume = i / 10_000
    ph = 6 + 2 * math.tanh((volume - 10) * 5) + 2 * math.tanh((volume - 11) * 5) + volume / 10
    return f"{volume:.4f},{ph + random.gauss(0, 0.01):.3f}"


def sinking_row(i):
    """Fifteen jumps, and then the pH sinks and climbs back every eight readings."""
    sag = 0.5 if i > 200 and i % 8 > 3 else 0
    return f"{i}e-3,{2.4 * min(i // 8, 15) - 18 - sag:.1f}"


def stair_row(i):
    """The pH jumps at 100 mL, and the meter updates at every fifth reading."""
    return f"{i}e-3,{6 + 4 * math.tanh((i // 5 * 5 - 100_000) / 20) + i // 5 / 100_000:.3f}"


def check_old_run():
    """The data folder is from before there were copies or decimals, and has one run of Ann's."""
    token = json.loads(call("/login", b'{"name":"ann","password":"a long password"}')[1])["token"]
    [run] = json.loads(call("/runs", token=token)[1])["runs"]
    results = [run[name] for name in ["analyte_mmol", "analyte_mol_per_l", "analyte_mg", "purity_percent"]]
    assert results == [2.018749, 0.08074996, 121.229915, 101.0249], run
    assert [endpoint["volume_ml"] for endpoint in run["endpoints"]] == [20.23749], run
    assert run["method"]["decimals"] == 6, run

    phs = """4.76 4.80 4.84 4.89 4.93 4.97 5.02 5.07 5.12 5.17 5.23 5.29 5.35 5.42 5.50 5.58 5.69
        5.82 5.99 6.25 6.95 10.72 11.09 11.28 11.41 11.51 11.59""".split()
    export = "Volume (mL),pH\n" + "".join(f"{10 + i / 2},{ph}\n" for i, ph in enumerate(phs))
    assert call(f"/runs/{run['id']}/original", token=token) == (200, export.encode())

    status, reply = reanalyze(token, run, decimals=2)
    assert status == 409 and reply["error"] == "upload_again", reply
    assert json.loads(call("/runs", token=token)[1])["runs"] == [run]
    assert os.listdir("data/copies") == []


random.seed(1)
with tarfile.open(os.path.join(os.path.dirname(__file__), "data", "old_run.tar.gz")) as archive:
    archive.extractall()

server = start()
try:
    check_old_run()
    token = json.loads(call("/join", b'{"name":"bo","password":"a long password"}')[1])["token"]

    dense = largest(noisy_row)
    with ThreadPoolExecutor(3) as pool:
        for status, run in pool.map(lambda _: upload(token, "dense", dense), range(3)):
            volumes = [round(endpoint["volume_ml"], 1) for endpoint in run["endpoints"]]
            assert status == 201 and volumes == [10, 11], run

    status, reply = upload(token, "most readings", largest(lambda i: f"{i}e-3,7"))
    assert status == 201 and reply["endpoints"] == [], reply
    status, reply = reanalyze(token, reply)
    assert status == 201 and reply["no_amount"] == "too_few_endpoints", reply

    status, reply = upload(token, "most sinkings", largest(sinking_row))
    steps = [int(endpoint["volume_ml"] * 1000) for endpoint in reply["endpoints"]]
    assert status == 201 and steps == list(range(7, 120, 8)), reply

    status, reply = upload(token, "most glitches", largest(lambda i: f"{i}e-3,{7 + (i % 9 == 4)}"))
    assert status == 201 and reply["endpoints"] == [], reply

    status, reply = upload(token, "most stairs", largest(stair_row))
    assert status == 201 and [round(it["volume_ml"], 2) for it in reply["endpoints"]] == [100], reply

    status, reply = upload(token, "most jumps", largest(lambda i: f"{i}e-3,{i // 20 % 20}"))
    assert status == 422 and reply["error"] == "too_many_jumps", reply

    for row, error, first_row in [("1,7", "volumes_not_increasing", 3), ("x", "unreadable_rows", 2)]:
        export = largest(lambda _: row)
        status, reply = upload(token, error, export)
        assert status == 422 and reply["error"] == error, (status, reply["error"])
        assert reply["rows"] == list(range(first_row, export.count("\n") + 1))

    for filler in ["x\n", "\n", ",", "v ", "a," * 900 + "\n"]:
        status, reply = upload(token, "no table", filler * (MAX_FILE_BYTES // len(filler)))
        assert status == 422 and reply["error"] == "no_table", reply

    for filler in ["/1", "(", "\ufdfa"]:
        heading = filler * (MAX_FILE_BYTES // len(filler.encode()) - 10)
        status, reply = upload(token, "longest heading", f"pH,V drops {heading}")
        assert status == 422 and reply["error"] == "no_table", reply

    for filler in ["±", "±1", "± 1 µL ", "+-", "#", "#1", "Run #1 ", "/1", "v ", "("]:
        heading = filler * (MAX_FILE_BYTES // len(filler.encode()) - 40)
        status, reply = upload(token, "longest heading beside a total", f"pH,Total volume,V drops {heading}\npH,mL")
        assert status == 422 and reply["error"] == "no_table", reply

    status, again = reanalyze(token, run, expected=2, endpoint="last", ratio=2)
    assert status == 201 and again["endpoints"] == run["endpoints"], again
    assert round(again["analyte_mmol"], 2) == 0.55, again

    status, reply = reanalyze(token, again, decimals=1)
    assert status == 201 and [endpoint["volume_ml"] for endpoint in reply["endpoints"]] == [10, 11], reply

    server.kill()
    server.wait()
    server = start()
    for saved in [run, again]:
        path = f"/runs/{saved['id']}"
        assert json.loads(call(path, token=token)[1]) == saved
        assert call(f"{path}/original", token=token) == (200, dense.encode())
        assert len(call(f"{path}/results.csv", token=token)[1].splitlines()) == 3

    server.terminate()
    assert server.wait(20) == 0
finally:
    server.kill()
