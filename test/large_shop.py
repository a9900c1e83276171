#!/usr/bin/env python3
"""Runs the built program over real HTTP, on shops with millions of combinations."""
import gc
import json

from fake_services import serving
from shops import image, only, product, view

gc.disable()  # The collector makes reading long JSON several times slower.

LEGS, LAYOUTS, FILLINGS = 10, 25, 4
VIEWS = [view("front", ["fabric", "legs", "layout"]), view("close-up", ["fabric"])]

# The number of fabrics for each sofa. The first has a million combinations before its rules.
FABRIC_COUNTS = {f"sofa-{number}": count for number, count in enumerate([1000] + [20] * 100)}


def sofa_sizes(fabrics):
    return {"fabric": fabrics, "legs": LEGS, "layout": LAYOUTS, "filling": FILLINGS}


def front_views():
    """Each sofa in every fabric and layout on the first leg finish, whether it's sold or not."""
    return [image(f"{name}-{fabric}-{layout}", name, "front", fabric=fabric, legs=0, layout=layout)
            for name, fabrics in FABRIC_COUNTS.items()
            for fabric in range(fabrics) for layout in range(LAYOUTS)]


def many_sofas():
    """Every tenth fabric has a rule of its own, which takes away the first leg finish."""
    sofas = []
    for name, fabrics in FABRIC_COUNTS.items():
        rules = [{"never": only(fabric=at, legs=0)} for at in range(0, fabrics, 10)]
        sofas.append(product(name, sofa_sizes(fabrics), rules, VIEWS))
    return serving(sofas, front_views())


def largest_sofa():
    """It has ten million combinations. A close-up fills 10,000 gaps, and a front view 40.

    The library is large too, but has only other sofas."""
    sizes = {**sofa_sizes(1000), "piping": 10}
    return serving([product("largest", sizes, [], VIEWS)], front_views())


def report_counts_every_combination(report):
    all_fabrics = sum(FABRIC_COUNTS.values())
    unsold_fronts = all_fabrics // 10 * LAYOUTS
    sold_fronts = all_fabrics * LEGS * LAYOUTS - unsold_fronts
    missing_fronts = all_fabrics * (LEGS - 1) * LAYOUTS
    assert sum(gallery["combinations"] for gallery in report["galleries"]) == sold_fronts * FILLINGS
    assert len(report["rejected"]) == unsold_fronts
    assert [shot["view"] for shot in report["shooting_list"]] == (
        ["close-up"] * all_fabrics + ["front"] * missing_fronts)


def plan_takes_each_shot_once(plan, shots):
    taken = [(build, picture) for build in plan["builds"] for picture in build["pictures"]]
    assert all(picture["shows"].items() <= build["options"].items() for build, picture in taken)
    assert sorted((build["product"], picture["view"], str(picture["shows"]), picture["gaps"])
                  for build, picture in taken) == (
        sorted((shot["product"], shot["view"], str(shot["shows"]), shot["gaps"]) for shot in shots))


def report_and_full_plan_for_many_sofas():
    with many_sofas() as run:
        report, plan = json.loads(run("--json")), json.loads(run("--plan", "--json"))
    report_counts_every_combination(report)
    plan_takes_each_shot_once(plan, report["shooting_list"])


def full_plan_for_a_million_combinations_within_30_s():
    with many_sofas() as run:
        lines = run("--plan", "--product", "sofa-0", timeout=30).splitlines()
    assert lines[0] == "Plan: 225,000 builds for 226,000 pictures to fill 1,890,000 gaps"
    assert lines[-4].startswith("  225000. sofa-0 ")
    assert lines[-2:] == ["Left: 0 pictures to fill 0 gaps",
                          "Complete combinations: 0 now, 990,000 after this plan, of 990,000"]


def twenty_builds_for_the_largest_sofa():
    with largest_sofa() as run:
        lines = run("--plan", "--builds", "20").splitlines()
    assert lines[0] == "Plan: 20 builds for 40 pictures to fill 200,800 gaps"
    assert lines[-2:] == ["Left: 250,960 pictures to fill 19,799,200 gaps",
                          "Complete combinations: 0 now, 800 after this plan, of 10,000,000"]


def a_thousand_samples_of_the_largest_sofa():
    """They take every close-up, which leaves each build with just a front view."""
    samples = [f"--sample=largest:fabric=fabric-{at},legs=legs-1,layout=layout-2,"
               "filling=filling-3,piping=piping-4" for at in range(1000)]
    with largest_sofa() as run:
        lines = run("--plan", "--builds", "20", *samples).splitlines()
    assert lines[0] == (
        "Plan: 1,000 samples and 20 builds for 2,020 pictures to fill 10,040,800 gaps")
    assert lines[-2:] == ["Left: 248,980 pictures to fill 9,959,200 gaps",
                          "Complete combinations: 0 now, 40,800 after this plan, of 10,000,000"]


report_and_full_plan_for_many_sofas()
full_plan_for_a_million_combinations_within_30_s()
twenty_builds_for_the_largest_sofa()
a_thousand_samples_of_the_largest_sofa()
