#!/usr/bin/env python3
"""Runs the built server: the largest uploads that it allows, a restart after a kill, and a run that
an earlier release stored."""
import json
import math
import os
import random
import subprocess
import tarfile
import time
import urllib.error
import urllib.request
from concurrent.futures import ThreadPoolExecutor

MAX_FORM_BYTES = 4 << 20
MAX_FILE_BYTES = MAX_FORM_BYTES - 1000  # The rest of the form takes less than the difference.
opener = urllib.request.build_opener(urllib.request.ProxyHandler({}))


def start():
    server = subprocess.Popen([os.environ["PROGRAM"]], stdout=subprocess.PIPE)
    assert server.stdout.readline(), "the server didn't start"
    return server


def call(path, body=None, content_type="application/json", token=None):
    headers = {"Content-Type": content_type} if body else {}
    if token:
        headers["Authorization"] = f"Bearer {token}"
    try:
        reply = opener.open(urllib.request.Request(os.environ["URL"] + path, body, headers), timeout=60)
    except urllib.error.HTTPError as refusal:
        reply = refusal
    return reply.status, reply.read()


def post_form(token, path, name, fields, export=None):
    part = '--edge\r\nContent-Disposition: form-data; name="{}"{}\r\n\r\n{}\r\n'
    form = "".join(part.format(key, "", value) for key, value in fields.items())
    if export is not None:
        form += part.format("file", '; filename="run.csv"', export)
    form += "--edge--\r\n"
    began = time.monotonic()
    status, body = call(path, form.encode(), "multipart/form-data; boundary=edge", token)
    print(f"{name}: {status} in {time.monotonic() - began:.2f} s")
    return status, json.loads(body)


def upload(token, name, export):
    fields = {"sample": name, "concentration": "0.1", "spacing": "0.000001"}
    return post_form(token, "/runs", name, fields, export)


def reanalyze(token, run, **fields):
    return post_form(token, f"/runs/{run['id']}/reanalyze", f"{run['sample']}, again", fields)


def largest(row):
    """An export with as many of row(0), row(1) and so on as fit."""
    lines, size = ["V,pH\n"], 5
    while size + len(line := row(len(lines) - 1) + "\n") <= MAX_FILE_BYTES:
        lines.append(line)
        size += len(line)
    return "".join(lines)


def noisy_row(i):
    """A dense curve, with jumps at 10 mL and 11 mL."""
    volume = i / 10_000
    ph = 6 + 2 * math.tanh((volume - 10) * 5) + 2 * math.tanh((volume - 11) * 5) + volume / 10
    return f"{volume:.4f},{ph + random.gauss(0, 0.01):.3f}"


def sinking_row(i):
    """Fifteen jumps, and then the pH sinks and climbs back every eight readings."""
    sag = 0.5 if i > 200 and i % 8 > 3 else 0
    return f"{i}e-3,{2.4 * min(i // 8, 15) - 18 - sag:.1f}"


def stair_row(i):
    """The pH jumps at 100 mL, and the meter updates at every fifth reading."""
    return f"{i}e-3,{6 + 4 * math.tanh((i // 5 * 5 - 100_000) / 20) + i // 5 / 100_000:.3f}"


def sign_in(route, name):
    body = json.dumps({"name": name, "password": "a long password"}).encode()
    return json.loads(call(route, body)[1])["token"]


def volumes_of(run):
    return [endpoint["volume_ml"] for endpoint in run["endpoints"]]


def check_old_run():
    """The data folder is from before there were copies or decimals, and has one run of Ann's."""
    token = sign_in("/login", "ann")
    [run] = json.loads(call("/runs", token=token)[1])["runs"]
    results = [run[name] for name in ["analyte_mmol", "analyte_mol_per_l", "analyte_mg", "purity_percent"]]
    assert results == [2.018749, 0.08074996, 121.229915, 101.0249], run
    assert volumes_of(run) == [20.23749], run
    assert run["method"]["decimals"] == 6, run

    phs = """4.76 4.80 4.84 4.89 4.93 4.97 5.02 5.07 5.12 5.17 5.23 5.29 5.35 5.42 5.50 5.58 5.69
        5.82 5.99 6.25 6.95 10.72 11.09 11.28 11.41 11.51 11.59""".split()
    export = "Volume (mL),pH\n" + "".join(f"{10 + i / 2},{ph}\n" for i, ph in enumerate(phs))
    assert call(f"/runs/{run['id']}/original", token=token) == (200, export.encode())

    status, reply = reanalyze(token, run, decimals=2)
    assert status == 409 and reply["error"] == "upload_again", reply
    assert json.loads(call("/runs", token=token)[1])["runs"] == [run]
    assert os.listdir("data/copies") == []


def check_uploads_at_once(token, dense):
    """Returns the three runs."""
    with ThreadPoolExecutor(3) as pool:
        replies = list(pool.map(lambda _: upload(token, "dense", dense), range(3)))
    for status, run in replies:
        assert status == 201 and [round(volume, 1) for volume in volumes_of(run)] == [10, 11], run
    return [run for _, run in replies]


def check_largest_curves(token):
    status, reply = upload(token, "most readings", largest(lambda i: f"{i}e-3,7"))
    assert status == 201 and reply["endpoints"] == [], reply
    status, reply = reanalyze(token, reply)
    assert status == 201 and reply["no_amount"] == "too_few_endpoints", reply

    status, reply = upload(token, "most sinkings", largest(sinking_row))
    steps = [int(volume * 1000) for volume in volumes_of(reply)]
    assert status == 201 and steps == list(range(7, 120, 8)), reply

    status, reply = upload(token, "most glitches", largest(lambda i: f"{i}e-3,{7 + (i % 9 == 4)}"))
    assert status == 201 and reply["endpoints"] == [], reply

    status, reply = upload(token, "most stairs", largest(stair_row))
    assert status == 201 and [round(volume, 2) for volume in volumes_of(reply)] == [100], reply

    status, reply = upload(token, "most jumps", largest(lambda i: f"{i}e-3,{i // 20 % 20}"))
    assert status == 422 and reply["error"] == "too_many_jumps", reply


def check_most_bad_rows(token):
    for row, error, first_row in [("1,7", "volumes_not_increasing", 3), ("x", "unreadable_rows", 2)]:
        export = largest(lambda _: row)
        status, reply = upload(token, error, export)
        assert status == 422 and reply["error"] == error, (status, reply["error"])
        assert reply["rows"] == list(range(first_row, export.count("\n") + 1))


def check_largest_without_table(token):
    def expect_no_table(name, export):
        status, reply = upload(token, name, export)
        assert status == 422 and reply["error"] == "no_table", reply

    for filler in ["x\n", "\n", ",", "v ", "a," * 900 + "\n"]:
        expect_no_table("no table", filler * (MAX_FILE_BYTES // len(filler)))

    for filler in ["/1", "(", "\ufdfa"]:
        heading = filler * (MAX_FILE_BYTES // len(filler.encode()) - 10)
        expect_no_table("longest heading", f"pH,V drops {heading}")

    for filler in ["±", "±1", "± 1 µL ", "+-", "#", "#1", "Run #1 ", "/1", "v ", "("]:
        heading = filler * (MAX_FILE_BYTES // len(filler.encode()) - 40)
        expect_no_table("longest heading beside a total", f"pH,Total volume,V drops {heading}\npH,mL")


def check_analyzing_again(token, dense_run):
    """Returns the first new run."""
    status, again = reanalyze(token, dense_run, expected=2, endpoint="last", ratio=2)
    assert status == 201 and again["endpoints"] == dense_run["endpoints"], again
    assert round(again["analyte_mmol"], 2) == 0.55, again

    status, rounded = reanalyze(token, again, decimals=1)
    assert status == 201 and volumes_of(rounded) == [10, 11], rounded
    return again


def check_still_saved(token, dense_runs, dense):
    for run in dense_runs:
        path = f"/runs/{run['id']}"
        assert json.loads(call(path, token=token)[1]) == run
        assert call(f"{path}/original", token=token) == (200, dense.encode())
        assert len(call(f"{path}/results.csv", token=token)[1].splitlines()) == 3


def main():
    random.seed(1)
    with tarfile.open(os.path.join(os.path.dirname(__file__), "data", "old_run.tar.gz")) as archive:
        archive.extractall()

    server = start()
    try:
        check_old_run()
        token = sign_in("/join", "bo")
        dense = largest(noisy_row)
        dense_runs = check_uploads_at_once(token, dense)
        check_largest_curves(token)
        check_most_bad_rows(token)
        check_largest_without_table(token)
        again = check_analyzing_again(token, dense_runs[0])

        server.kill()
        server.wait()
        server = start()
        check_still_saved(token, dense_runs + [again], dense)

        server.terminate()
        assert server.wait(20) == 0
    finally:
        server.kill()


main()
