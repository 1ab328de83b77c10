#!/usr/bin/env python3
"""Takes a city with as many districts as São Paulo through the built server, and compares every
published amount with one that's worked out here, in exact fractions, and each theme's demand too."""
import csv, io, random
from datetime import datetime, timedelta, timezone
from fractions import Fraction

from built_server import PASSWORD, Client, download, running, signed_in, wait_for_log

YEAR = 2028

random.seed(1989)
POTS = {f"Theme {n:02}": random.randrange(10**6, 10**9) for n in range(16)}  # in reais
DISTRICTS = [f"District {n:02}" for n in range(96)]
# With None for its theme, a grade is for population.
GRADES = {(name, theme): random.randint(1, 4) for name in DISTRICTS for theme in [None, *POTS]}
RANKINGS = {name: random.sample(list(POTS), random.randint(1, 4)) for name in DISTRICTS}


def invitation_to(email):
    """A pattern for the code in an invitation's link, which is the mail's next line after its
    address. The server logs from several cores, so lines that aren't mail can come between them."""
    return email + r'.*\n(?:(?!.* mail: ).*\n)*.* mail: .*/reset#(\w+)"'


def enter_plan(admin):
    """Returns the id of each theme and district, by name."""
    admin.call("years/start", year=YEAR)
    ids = {None: None}
    for name, pot in POTS.items():
        ids[name] = admin.call("themes/add", year=YEAR, typed={"name": name, "pot": pot})
    for name in reversed(DISTRICTS):
        ids[name] = admin.call("districts/add", year=YEAR, typed={"name": name, "residents": 9000})
    for (name, theme), grade in GRADES.items():
        slot = {"year": YEAR, "district_id": ids[name], "theme_id": ids[theme]}
        admin.call("districts/set_grade", slot=slot, grade=grade)
    return ids


def seat_delegate(admin, district_id):
    """Returns the district's new delegate, signed in."""
    email = f"{district_id}@example.com"
    person_id = admin.call("people/invite", name="Ana", email=email, role="delegate")
    code = wait_for_log(invitation_to(email))[1]
    Client().call("reset/set_password", code=code, password=PASSWORD)
    delegate = signed_in(email)
    seat = {"year": YEAR, "district_id": district_id}
    admin.call("delegates/appoint", seen=seat, person_id=person_id)
    return delegate


def collect_rankings(delegates, ids):
    for name, themes in RANKINGS.items():
        change = {"was": None, "now": {"priorities": [ids[theme] for theme in themes]}}
        delegates[name].call("rankings/save", year=YEAR, district_id=ids[name], change=change)


def published_amounts(admin):
    ids = enter_plan(admin)
    delegates = {name: seat_delegate(admin, ids[name]) for name in DISTRICTS}
    plan = admin.call("budgets/of_year", year=YEAR)["plan"]
    admin.call("stages/lock", year=YEAR, seen=plan)
    deadline = (datetime.now(timezone.utc) + timedelta(days=4)).isoformat(timespec="seconds")
    admin.call("stages/open_ranking", year=YEAR, seen=plan, deadline=deadline)
    collect_rankings(delegates, ids)
    assert "demand" not in Client().call("budgets/of_year", year=YEAR)  # The rankings are sealed.
    admin.call("stages/publish", year=YEAR)
    assert Client().call("budgets/of_year", year=YEAR)["demand"] == expected_demand(ids)

    sheet = download(f"/budgets/{YEAR}/results.csv")
    _, *rows = csv.reader(io.StringIO(sheet.decode("utf-8-sig")), delimiter=";")
    return {(row[0], row[1]): int(row[-1].replace(",", "")) for row in rows}


def expected_demand(ids):
    tallies = {ids[theme]: {"ranked": 0, "first": 0} for theme in POTS}
    for themes in RANKINGS.values():
        tallies[ids[themes[0]]]["first"] += 1
        for theme in themes:
            tallies[ids[theme]]["ranked"] += 1
    return {"year": YEAR, "senders": len(DISTRICTS), "themes": tallies}


def expected_amounts():
    amounts = {}
    for theme, pot in POTS.items():
        points = {
            name: 4 - themes.index(theme) + GRADES[name, None] + GRADES[name, theme]
            for name, themes in RANKINGS.items()
            if theme in themes
        }
        exact = {name: Fraction(pot * 100 * n, sum(points.values())) for name, n in points.items()}
        leftover = sum(share % 1 for share in exact.values())
        queue = sorted(points, key=lambda name: (-(exact[name] % 1), -points[name], name))
        for turn, name in enumerate(queue):
            amounts[name, theme] = int(exact[name]) + (turn < leftover)
    return amounts


with running() as admin:
    published, expected = published_amounts(admin), expected_amounts()
    assert published == expected, sorted(published.items() ^ expected.items())
