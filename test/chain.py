#!/usr/bin/env python3
"""Lets 200 branches drift from one layout, mends them with $PROGRAM, and compares with the truth."""
import calendar
import os
import random
import re
import shutil
import subprocess
import sys
import time
from pathlib import Path

BRANCHES = 200
FILES_PER_FOLDER = int(sys.argv[1]) if len(sys.argv) > 1 else 2
rng = random.Random(1)
PEOPLE = "Ann Bob Cy Dee Eve Flo Gus Hal Ivy Jo April June".split()

# Each folder of the lost template: other names for it, how its files are named, and if it's dated.
LAYOUT = {
    "Finance": (["Accounts", "Money", "Finances", "01 Finance"], None, False),
    "Finance/Invoices": (["Bills", "Invoces", "Supplier invoices"], "invoice-{n}.pdf", True),
    "Finance/Takings": (["Till", "takings", "Daily takings"], "till report {n}.csv", True),
    "Finance/Payroll": (["Wages", "Pay roll", "Payrol"], "payslip {person} {n}.pdf", False),
    "Staff": (["Team", "HR", "STAFF", "Our staff"], None, False),
    "Staff/Rotas": (["Shifts", "Rota", "Staff rotas"], "rota week {n}.xlsx", False),
    "Staff/Contracts": (["Agreements", "Contract"], "{person} contract {n}.docx", False),
    "Marketing": (["Promo", "Marketting"], None, False),
    "Marketing/Photos": (["Pics", "Pictures", "Photo"], "IMG_{n}.jpg", False),
    "Marketing/Price lists": (["Prices", "Pricelists", "Menu"], "prices v{n}.pdf", False),
    "Health & Safety": (["H&S", "Health and Safety", "Safety"], "risk assessment {n}.pdf", False),
}
LOCAL = {
    "Raffle": "tickets {n}.xlsx",
    "Xmas party/Photos": "IMG_{n}.jpg",
    "Refit 2022": "quote {n}.pdf",
    "Landlord": "letter {n}.docx",
}
ODD_DATES = [
    lambda year, month: f"{year}/{calendar.month_name[month]}",
    lambda year, month: f"Year {year}/{month:02} {calendar.month_abbr[month]}",
    lambda year, month: f"{year}-{month:02}",
    lambda year, month: f"{calendar.month_abbr[month]}/{year}",
    lambda year, month: f"{calendar.month_abbr[month]} {year % 100}",
    lambda year, month: f"{calendar.month_name[month].upper()}{year % 100}",
]


def add_files(branch, folder, home, pattern):
    """Each file holds its branch, the folder that it starts in, and the one where it belongs."""
    Path("all", branch, folder).mkdir(parents=True, exist_ok=True)
    for n in range(rng.randint(FILES_PER_FOLDER, 2 * FILES_PER_FOLDER)):
        name = pattern.format(n=n, person=rng.choice(PEOPLE))
        Path("all", branch, folder, name).write_text(f"{branch}\n{folder}\n{home}")


def make_branch(branch):
    places = {"": ""}
    for home, (other_names, pattern, is_dated) in LAYOUT.items():
        parent, name = os.path.split(home)
        if rng.random() < 0.25:
            name = rng.choice(other_names)
        place = places[home] = os.path.join("" if rng.random() < 0.05 else places[parent], name)
        if is_dated:
            spell = rng.choice(ODD_DATES) if rng.random() < 0.3 else "{}/{:02}".format
            for year in range(rng.randint(2024, 2026), 2027):
                for month in range(1, 13):
                    dated_home = f"{home}/{year}/{month:02}"
                    add_files(branch, f"{place}/{spell(year, month)}", dated_home, pattern)
        elif pattern:
            add_files(branch, place, home, pattern)
            if rng.random() < 0.05:
                add_files(branch, f"{place} - Copy", home, pattern)
    for folder, pattern in LOCAL.items():
        if rng.random() < 0.2:
            add_files(branch, folder, folder, pattern)


def survey(root="all"):
    """Returns each file's branch and folder, and the three things that it holds."""
    return [
        (path.parts[1], "/".join(path.parts[2:-1]), *path.read_text().split("\n"))
        for path in Path(root).rglob("*")
        if path.is_file()
    ]


def strays_in(plans):
    """Returns what strays should print, from the words of the plans alone."""
    spellings, outcomes = {}, {}
    for plan in sorted(plans, key=lambda plan: plan.stem):
        text = plan.read_text()
        guessed = re.findall(r'^# [^"\n]* position, .*\nmove "(.*)" -> "(.*)"', text, re.M)
        staying = re.findall(r'^# "(.*)" stays: (?!line |the template has no)', text, re.M)
        for path, target in sorted(guessed + [(path, None) for path in staying]):
            name = re.sub(r" 20\d\d$", "", os.path.basename(path))
            key = re.sub(r"\W", "", name.lower().replace("&", "and"))
            spellings.setdefault(key, name)
            outcomes.setdefault(key, {}).setdefault(target, set()).add(plan.stem)

    rows = []
    for key, by_target in outcomes.items():
        count = len(set.union(*by_target.values()))
        targets = sorted(filter(None, by_target))
        parts = [f'{len(by_target[target])} to "{target}"' for target in targets]
        parts += [f"{len(by_target[None])} staying"] if None in by_target else []
        noun = "branch" if count == 1 else "branches"
        name = spellings[key]
        rows.append((-count, name, f'"{name}" in {count} {noun}: {", ".join(parts)}\n'))
    return "".join(line for _, _, line in sorted(rows))


def mender(*arguments):
    start = time.monotonic()
    output = subprocess.check_output([os.environ["PROGRAM"], *arguments], text=True)
    print(f"{arguments[0]}: {time.monotonic() - start:.1f} s")
    return output


for number in range(BRANCHES):
    make_branch(f"Salon {number}")
before = survey()

template = mender("learn", "all")
Path("template.txt").write_text(template)
learned = {line.split('"')[1] for line in template.splitlines() if line.startswith("folder")}
dated = [home for home, (_, _, is_dated) in LAYOUT.items() if is_dated]
levels = {home + level for home in dated for level in ["/<YYYY>", "/<YYYY>/<MM>"]}
assert learned == set(LAYOUT) | levels, template


def mend(root, *options):
    """Returns the fraction of the stray files that are still astray."""
    report = mender("strays", root, "template.txt", *options)
    mender("plan", root, "template.txt", f"{root} plans", *options)
    assert sorted(survey(root)) == sorted(before), "something moved before it was approved"
    plans = sorted(Path(f"{root} plans").iterdir())
    assert len(plans) == BRANCHES
    assert report == strays_in(plans), report
    for plan in plans:
        plan.write_text(plan.read_text().replace("\napproved no", "\napproved yes"))
    mender("apply", root, *plans)
    after = survey(root)

    assert sorted(file[2:] for file in after) == sorted(file[2:] for file in before)
    for branch, folder, first_branch, first_folder, home in after:
        assert branch == first_branch
        if home in LOCAL:
            assert folder == home, f"{branch}: the local folder {home} is now {folder}"
        elif folder != home:
            # A folder that wasn't recognized may stay, but mustn't end up as some other folder.
            assert folder not in LAYOUT, f"{branch}: {first_folder} went to {folder}, not {home}"
            assert os.path.basename(folder) == os.path.basename(first_folder), (branch, folder)

    stray_before = sum(folder != home for _, folder, _, _, home in before)
    stray_after = sum(folder != home for _, folder, _, _, home in after)
    print(f"{len(after)} files, of which {stray_before} were astray and {stray_after} still are")
    return stray_after / stray_before


shutil.copytree("all", "decided")
left_by_guesses = mend("all")
assert left_by_guesses <= 0.02

# Head office decides every name, but only once if it differs just in case or punctuation.
names = [f'name "{name}" is local' for name in ["Raffle", "Xmas party", "Refit", "Landlord"]]
for home, (other_names, _, _) in LAYOUT.items():
    names += [f'name "{name}" means "{home}"' for name in other_names + [os.path.basename(home)]
              if name not in ["takings", "Pay roll", "STAFF", "Pricelists", "Health and Safety"]]
Path("names.txt").write_text("\n".join(names))
assert mend("decided", "--names", "names.txt") < left_by_guesses
