#!/usr/bin/env python3
"""Runs the built program over real HTTP, on a shop with millions of combinations."""
import gc
import json

from fake_services import collections, run

gc.disable()  # The collector makes reading long JSON several times slower.

LEGS, LAYOUTS, FILLINGS = 10, 25, 4

# The number of fabrics for each sofa. The first has a million combinations before its rules.
FABRIC_COUNTS = [1000] + [20] * 100


def option(name, count):
    return {"name": name, "values": [f"{name}-{at}" for at in range(count)]}


def sofa(name, fabrics):
    # Every tenth fabric has a rule of its own, which takes away one leg finish.
    rules = [{"never": {"fabric": [f"fabric-{at}"], "legs": ["legs-0"]}}
             for at in range(0, fabrics, 10)]
    options = [option("fabric", fabrics), option("legs", LEGS),
               option("layout", LAYOUTS), option("filling", FILLINGS)]
    views = [{"name": "front", "shows": ["fabric", "legs", "layout"]},
             {"name": "close-up", "shows": ["fabric"]}]
    return {"id": name, "revision": "B", "options": options, "rules": rules, "views": views}


def front_views(name, fabrics):
    """Yields every fabric and layout on the first leg finish, whether it's sold or not."""
    for fabric in range(fabrics):
        for layout in range(LAYOUTS):
            options = {"fabric": f"fabric-{fabric}", "legs": "legs-0", "layout": f"layout-{layout}"}
            tags = {"product": name, "revision": "B", "view": "front", "options": options}
            yield {"id": f"{name}-{fabric}-{layout}", "url": "front.jpg", "tags": tags}


for number, fabric_count in enumerate(FABRIC_COUNTS):
    collections["/products"].append(sofa(f"sofa-{number}", fabric_count))
    collections["/images"].extend(front_views(f"sofa-{number}", fabric_count))

report = json.loads(run("--json"))

all_fabrics = sum(FABRIC_COUNTS)
unsold_fronts = all_fabrics // 10 * LAYOUTS
sold_fronts = all_fabrics * LEGS * LAYOUTS - unsold_fronts
missing_fronts = all_fabrics * (LEGS - 1) * LAYOUTS
assert sum(gallery["combinations"] for gallery in report["galleries"]) == sold_fronts * FILLINGS
assert len(report["rejected"]) == unsold_fronts
assert [shot["view"] for shot in report["shooting_list"]] == (
    ["close-up"] * all_fabrics + ["front"] * missing_fronts)

# The full plan takes each picture on the shooting list once, on a build that has what it shows.
plan = json.loads(run("--plan", "--json"))
taken = [(build, picture) for build in plan["builds"] for picture in build["pictures"]]
assert all(picture["shows"].items() <= build["options"].items() for build, picture in taken)
assert sorted((build["product"], picture["view"], str(picture["shows"]), picture["gaps"])
              for build, picture in taken) == (
    sorted((shot["product"], shot["view"], str(shot["shows"]), shot["gaps"])
           for shot in report["shooting_list"]))

# A million combinations and over 100,000 missing pictures have to be planned within 30 s.
lines = run("--plan", "--product", "sofa-0", timeout=30).splitlines()
assert lines[0] == "Plan: 225,000 builds for 226,000 pictures to fill 1,890,000 gaps"
assert lines[-4].startswith("  225000. sofa-0 ")
assert lines[-2:] == ["Left: 0 pictures to fill 0 gaps",
                      "Complete combinations: 0 now, 990,000 after this plan, of 990,000"]

# This has ten million combinations. A close-up fills 10,000 gaps, and a front view 40.
largest = {**sofa("largest", 1000), "rules": []}
largest["options"].append(option("piping", 10))
collections["/products"] = [largest]
lines = run("--plan", "--builds", "20").splitlines()
assert lines[0] == "Plan: 20 builds for 40 pictures to fill 200,800 gaps"
assert lines[-2:] == ["Left: 250,960 pictures to fill 19,799,200 gaps",
                      "Complete combinations: 0 now, 800 after this plan, of 10,000,000"]

# A thousand samples take every close-up, which leaves each build with just a front view.
samples = [f"--sample=largest:fabric=fabric-{at},legs=legs-1,layout=layout-2,"
           "filling=filling-3,piping=piping-4" for at in range(1000)]
lines = run("--plan", "--builds", "20", *samples).splitlines()
assert lines[0] == "Plan: 1,000 samples and 20 builds for 2,020 pictures to fill 10,040,800 gaps"
assert lines[-2:] == ["Left: 248,980 pictures to fill 9,959,200 gaps",
                      "Complete combinations: 0 now, 40,800 after this plan, of 10,000,000"]
