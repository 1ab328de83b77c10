#!/usr/bin/env python3
"""Uploads the largest spreadsheet of figures that's allowed to the built server, and compares every
figure and grade with one that's worked out here."""
import base64, random
from decimal import Decimal

from built_server import download, running

YEAR = 2028

random.seed(1989)
THEMES = [f"Tema {n:03}" for n in range(120)]
DISTRICTS = [f"São João d’Água {n:03}" for n in range(500)]
RESIDENTS = {name: random.randint(1, 120_000) for name in DISTRICTS}
POPULATION_CUTS = [25_000, 45_000, 90_000]


def any_figure():
    return Decimal(random.randint(0, 10**11)) / 100


CUTS = {theme: sorted(any_figure() for _ in range(3)) for theme in THEMES}
MORE_NEED = {theme: random.choice(["higher", "lower"]) for theme in THEMES}
# Half of the figures are right at a cut.
FIGURES = {
    (name, theme): random.choice([any_figure(), random.choice(CUTS[theme])])
    for name in DISTRICTS
    for theme in THEMES
}


def add_scale(admin, theme_id, cuts, measure):
    named = dict(zip(["first", "second", "third"], cuts))
    typed = {"cuts": named, "source": "Censo", "measure": measure}
    admin.call("scales/add", year=YEAR, theme_id=theme_id, typed=typed)


def enter_themes(admin):
    """Returns each theme's id, by name."""
    add_scale(admin, None, POPULATION_CUTS, None)
    ids = {}
    for theme in THEMES:
        ids[theme] = admin.call("themes/add", year=YEAR, typed={"name": theme, "pot": 1000})
        add_scale(admin, ids[theme], CUTS[theme], {"name": "Índice", "more_need": MORE_NEED[theme]})
    return ids


def brazilian(number):
    return f"{number:,}".translate(str.maketrans(",.", ".,"))


def spreadsheet():
    columns = random.sample(THEMES, len(THEMES))
    lines = [";".join(["Região", "Moradores", *columns])]
    for name in reversed(DISTRICTS):
        numbers = [RESIDENTS[name], *(FIGURES[name, theme] for theme in columns)]
        lines.append(";".join([name, *map(brazilian, numbers)]))
    return "\r\n".join(lines).encode("cp1252").ljust(1_000_000)


def upload(admin, file):
    """Returns the plan before and after, as the preview has them."""
    encoded = base64.b64encode(file).decode()
    preview = admin.call("figure_uploads/preview", year=YEAR, file=encoded)
    admin.call("figure_uploads/confirm", year=YEAR, file=encoded, seen=preview)
    return tuple(preview["ready"])


def grade(figure, cuts, more_need):
    return 1 + sum(figure >= cut if more_need == "higher" else figure <= cut for cut in cuts)


def check(plan, ids):
    assert [district["name"] for district in plan["districts"]] == DISTRICTS
    for district in plan["districts"]:
        name = district["name"]
        assert district["residents"] == RESIDENTS[name], name
        assert district["population"] == grade(RESIDENTS[name], POPULATION_CUTS, "higher"), name
        for theme, theme_id in ids.items():
            figure = FIGURES[name, theme]
            assert district["figures"][theme_id] == figure, (name, theme)
            assert district["shortages"][theme_id] == grade(figure, CUTS[theme], MORE_NEED[theme])


with running() as admin:
    admin.call("years/start", year=YEAR)
    ids = enter_themes(admin)
    check(upload(admin, spreadsheet())[1], ids)
    plan = admin.call("budgets/of_year", year=YEAR)["plan"]
    check(plan, ids)

    downloaded = download(f"/budgets/{YEAR}/figures.csv")
    assert upload(admin, downloaded.ljust(1_000_000)) == (plan, plan)
    admin.call("stages/lock", year=YEAR, seen=plan)
    admin.call("stages/unlock", year=YEAR)
    admin.call("years/discard", year=YEAR, seen=plan)
