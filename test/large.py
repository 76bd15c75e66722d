#!/usr/bin/env python3
"""Surveys large made-up archives, whose files are sparse, and compares each report with the truth.

The optional argument is the number of days of broadcasts, at 24 recordings a day.
"""
import filecmp
import json
import os
import random
import subprocess
import sys
import time
import zlib

DAYS = int(sys.argv[1]) if len(sys.argv) > 1 else 500
START = 1_000_000_000


def wreck(heap, sizes, dates_kept, is_messy, days=DAYS):
    """Writes an inventory and a recovery. Returns each file's true path, or None if it has none."""
    rng, clock = random.Random(1), random.Random(2)
    numbers = iter(rng.sample(range(10**7), days * 60))
    rows, truth, months = ["path,size,modified,checksum"], {}, {}

    def recover(path, original, head, size, modified):
        os.makedirs(os.path.dirname(f"{heap}/{path}"), exist_ok=True)
        with open(f"{heap}/{path}", "wb") as file:
            file.write(head)
            file.truncate(size)
        if clock.random() < dates_kept:
            os.utime(f"{heap}/{path}", (modified, modified))
        truth[path] = original

    for day in range(days):
        month = months.setdefault(day // 30, f"#{next(numbers)}")
        number = f"#{next(numbers)}"
        folder = rng.choice([f"{month}/day{day % 30}/", f"{month}/{number}/", f"{number}/", ""])
        keeps_names = folder and rng.random() < 0.5
        for hour in range(24):
            original = f"month{day // 30}/day{day % 30}/hour{hour}.wav"
            size, modified = rng.choice(sizes), START + 3600 * (24 * day + hour)
            head = original.encode() if rng.random() < 0.1 else b""
            checksum = "%08x" % zlib.crc32(head.ljust(size, b"\0")) if head else ""
            date = time.strftime("%FT%TZ", time.gmtime(modified))
            rows.append(f"{original},{size},{date},{checksum}")
            if rng.random() < 0.9:
                name = f"hour{hour}.wav" if keeps_names else f"#{next(numbers)}"
                recover(folder + name, original, head, size, modified)
            if is_messy and rng.random() < 0.01:
                recover(f"#{next(numbers)}", original, head, size, modified)
        if is_messy and rng.random() < 0.2:
            recover(f"{folder}#{next(numbers)}", None, b"", rng.choice(sizes), 2 * START)

    with open(f"{heap}.csv", "w") as file:
        file.write("\n".join(rows))
    return truth


def listen(heap, truth):
    """Writes a true decision on every file, most of them a `not`. Returns the option for them."""
    rng, entries = random.Random(3), list(truth.values())
    rows = ["recovered,verdict,entry"]
    for path, original in truth.items():
        draw, other = rng.random(), rng.choice(entries)
        if draw < 0.05 or other == original:
            rows.append(f"{path},is,{original}")
        elif draw < 0.2:
            rows.append(f"{path},in,{original.rsplit('/', rng.randint(1, 2))[0]}/")
        else:
            rows.append(f"{path},not,{other}")

    with open(f"{heap}-heard.csv", "w") as file:
        file.write("\n".join(rows))
    return ["--decisions", f"{heap}-heard.csv"]


def check_restore(heap, days):
    """With their dates kept, all of the files are identified."""
    truth = wreck(heap, range(100, 3000), dates_kept=1, is_messy=False, days=days)
    subprocess.check_output([os.environ["PROGRAM"], f"{heap}.csv", heap, "--restore", f"{heap}-out"])
    assert sum(len(files) for _, _, files in os.walk(f"{heap}-out")) == len(truth), "stray copies"
    for path, entry in truth.items():
        source, copy = f"{heap}/{path}", f"{heap}-out/{entry}"
        assert filecmp.cmp(source, copy, shallow=False), f"{copy} has other bytes"
        assert os.stat(source).st_mtime_ns == os.stat(copy).st_mtime_ns, f"{copy} has another time"


def check_damage(heap):
    """All days look alike and have no dates. Half have checksums, and 1% of the files are damaged."""
    rng, rows, intact = random.Random(4), ["path,size,checksum"], set()
    for day in range(DAYS):
        os.makedirs(f"{heap}/{day}")
        for hour in range(24):
            entry = f"day{day}/hour{hour}.wav"
            contents = entry.encode().ljust(100)
            rows.append(f"{entry},100,{'%08x' % zlib.crc32(contents) if day % 2 else ''}")
            if rng.random() < 0.01:
                contents = contents.upper()
            else:
                intact.add(entry)
            with open(f"{heap}/{day}/hour{hour}.wav", "wb") as file:
                file.write(contents)

    with open(f"{heap}.csv", "w") as file:
        file.write("\n".join(rows))
    report = subprocess.check_output([os.environ["PROGRAM"], f"{heap}.csv", heap, "--json"])
    lost = {lost["entry"] for lost in json.loads(report)["findings"]["lost"]}
    assert not lost & intact, f"{len(lost & intact)} intact recordings seem lost"


def check(heap, sizes, dates_kept, is_messy, least_share, is_heard=False):
    """`dates_kept` is the share of the files whose dates survive."""
    truth = wreck(heap, sizes, dates_kept, is_messy)
    options = ["--json"] + (listen(heap, truth) if is_heard else [])
    began = time.monotonic()
    report = subprocess.check_output([os.environ["PROGRAM"], f"{heap}.csv", heap, *options])
    seconds = time.monotonic() - began
    findings = json.loads(report)["findings"]

    named = {found["recovered"]: found["original"]["entry"] for found in findings["identified"]}
    assert len(set(named.values())) == len(named), "an entry was given twice"
    named = {path: entry for path, entry in named.items() if path in truth}
    print(f"{heap}: {len(named)} of {len(truth)} files identified in {seconds:.1f} s")
    wrong = [path for path, entry in named.items() if entry != truth[path]]
    assert not wrong, f"{len(wrong)} wrong names, such as {wrong[0]}"
    assert not {lost["entry"] for lost in findings["lost"]} & set(truth.values()), "a false loss"
    assert len(named) >= least_share * len(truth), "too few files were identified"


check("varied", range(100, 3000), dates_kept=0, is_messy=False, least_share=0.7)
check("one-size", [100], dates_kept=0, is_messy=False, least_share=0.35)
check("copies-and-newcomers", [100], dates_kept=1, is_messy=True, least_share=0.95)
check("varied-half-reset", range(100, 3000), dates_kept=0.5, is_messy=False, least_share=0.5)
check("one-size-half-reset", [100], dates_kept=0.5, is_messy=True, least_share=0.5)
check("one-size-heard", [100], dates_kept=0, is_messy=False, least_share=0.4, is_heard=True)
check_damage("damaged")
check_restore("restored", DAYS // 5)  # It's smaller, since each copy waits for the disk.
