#!/usr/bin/env python3
# Takes the built program, $PROGRAM, through the rearrangements of a very large portfolio, and
# follows every address that it ever handed out. It runs in an empty folder.
import csv
import datetime
import hashlib
import os
import shutil
import subprocess
import time
import urllib.parse

PHOTOS = int(os.environ.get("PHOTOS", 50_000))
used_for = {}


def run(*arguments, code=0):
    started = time.time()
    done = subprocess.run([os.environ["PROGRAM"], *arguments], capture_output=True, text=True)
    assert done.returncode == code, (done.returncode, done.stderr)
    print(f"{time.time() - started:.1f} s: {''.join(done.stdout.splitlines()[-1:])}")


def table(name):
    with open(f"links/{name}.csv", encoding="utf-8") as file:
        return list(csv.DictReader(file))


def checksum(photo, export):
    return hashlib.sha256(f"{photo} {export}".encode()).hexdigest()


# All have one title, and their file names come round again every 100.
def publish(photos, gallery_of, export, has_times=True, code=0, clock_error=0):
    with open("listing.csv", "w", encoding="utf-8") as file:
        file.write("gallery,file,title,checksum,taken,camera\n")
        for photo in photos:
            taken = datetime.datetime(2015, 1, 1) + datetime.timedelta(minutes=photo, seconds=clock_error)
            file.write(f"{gallery_of(photo)},{photo % 100}.jpg,Untitled,{checksum(photo, export)},")
            file.write(f"{taken if has_times else ''},X100V\n")
    run("publish", "listing.csv", code=code)

    photo_of = {checksum(photo, export): photo for photo in photos}
    live = {row["address"]: photo_of[row["checksum"]] for row in table("addresses")}
    for address, photo in live.items():
        assert used_for.setdefault(address, photo) == photo, address
    if code != 0:
        return

    assert len(live) == len(photos)
    shown = set(photos)
    rules = {row["from"]: row for row in table("redirects")}
    for address, photo in used_for.items():
        if address in live:
            assert address not in rules, address
        elif photo in shown:
            assert rules[address]["status"] == "301" and live[rules[address]["to"]] == photo, address
        else:
            assert rules[address]["status"] == "410", address


def bring_in(photo_at):
    with open("old.csv", "w", encoding="utf-8") as file:
        file.write("address,target\n")
        for address, photo in photo_at.items():
            file.write(f"https://example.com{urllib.parse.quote(address, '/?=')},{checksum(photo, 1)}\n")
    run("import", "old.csv")
    used_for.update(photo_at)


everything = range(PHOTOS)
most = [photo for photo in everything if photo % 10]
run("init")
publish(everything, lambda photo: "Archive", export=1)
publish(everything, lambda photo: f"Trip {photo // 100}", export=2, code=1)
run("settle", "/archive/=/trip-0/")
publish(most, lambda photo: f"Été {photo // 100}", export=2)

# An export that strips the capture details makes a question of every picture.
publish(most, lambda photo: f"Été {photo // 100}", export=3, has_times=False, code=1)
address_of = {photo: address for address, photo in used_for.items()}
for start in range(0, len(most), 10_000):
    batch = most[start : start + 10_000]
    run("settle", *(f"{checksum(photo, 3)[:16]}={address_of[photo]}" for photo in batch))
publish(most, lambda photo: f"Été {photo // 100}", export=3, has_times=False)

# Each gallery is emptied in stages: all but one of its pictures move, and that one is withdrawn.
publish(most, lambda photo: f"{'Été' if photo % 100 == 1 else 'Coast'} {photo // 100}", export=2)
moved = [photo for photo in most if photo % 100 != 1]
publish(moved, lambda photo: f"Coast {photo // 100}", export=2)
targets = {row["from"]: row["to"] for row in table("redirects")}
for number in range(PHOTOS // 100):
    assert targets[f"/ete-{number}/"] == f"/coast-{number}/", number

# The clock is corrected, and then a new export has the old time.
publish(moved, lambda photo: f"Coast {photo // 100}", export=2, clock_error=30)
publish(moved, lambda photo: f"Coast {photo // 100}", export=4, code=1)
assert len(table("uncertain")) >= len(moved) and not table("addresses")

# Those questions are answered a gallery at a time, and every picture is found again.
run("settle", *(f"/coast-{number}/=likeliest" for number in range(PHOTOS // 100)))
publish(moved, lambda photo: f"Coast {photo // 100}", export=4)

# A ledger from before the last renaming is refused.
shutil.copy("links/ledger.json", "backup.json")
publish(moved, lambda photo: f"Shore {photo // 100}", export=2)
shutil.copy("backup.json", "links/ledger.json")
run("publish", "listing.csv", code=2)

# An earlier site is brought into a new ledger. It numbered its pages in the other direction.
shutil.rmtree("links")
used_for.clear()
run("init")
bring_in({f"/archive/untitled-{PHOTOS + 1 - photo}/": photo for photo in everything})
publish(everything, lambda photo: "Archive", export=1)
assert sum(row["status"] == "301" for row in table("redirects")) == 1
bring_in({f"/Photos/été.php?p={photo}": photo for photo in everything})
shutil.copy("links/ledger.json", "backup.json")
publish(most, lambda photo: f"Trip {photo // 100}", export=2, code=1)
run("settle", "/archive/=/trip-0/")
publish(most, lambda photo: f"Trip {photo // 100}", export=2)
shutil.copy("backup.json", "links/ledger.json")
run("import", "old.csv", code=2)


# Every photograph gets a second export, which has the same title.
def publish_exports(gallery, exports, code=0):
    with open("listing.csv", "w", encoding="utf-8") as file:
        file.write("gallery,file,title,checksum\n")
        for export in exports:
            for photo in range(PHOTOS // 2):
                file.write(f"{gallery},{photo}.jpg,Untitled,{checksum(photo, export)}\n")
    run("publish", "listing.csv", code=code)
    return {row["address"]: row["checksum"] for row in table("addresses")}


shutil.rmtree("links")
run("init")
publish_exports("Sea", [1])
publish_exports("Sea", [1, 2], code=1)

# Their candidates are still listed, so likeliest skips them all.
run("settle", "/sea/=likeliest")
assert len(publish_exports("Sea", [1, 2], code=1)) == PHOTOS // 2
answers = [f"{row['question'][:16]}={row['candidate']}" for row in table("uncertain")]
for start in range(0, len(answers), 10_000):
    run("settle", *answers[start : start + 10_000])

# Each file keeps its links when the rows are swapped, and when the gallery is renamed.
in_sea = publish_exports("Sea", [1, 2])
assert publish_exports("Sea", [2, 1]) == in_sea
in_coast = publish_exports("Coast", [2, 1])
targets = {row["from"]: row["to"] for row in table("redirects")}
assert {address: in_coast[targets[address]] for address in in_sea} == in_sea
