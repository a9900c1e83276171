#!/usr/bin/env python3
"""Runs the built program on shops whose tags or rules make the work hard."""
import random
import resource

from fake_services import serving
from shops import image, only, product, view


def report_and_plan(sizes, rules, views, images=()):
    """Each has to take under 20 s and 4 GB."""
    with serving([product("sofa", sizes, rules, views)], images) as run:
        outputs = run(timeout=20), run("--plan", "--builds", "20", timeout=20)
    assert resource.getrusage(resource.RUSAGE_CHILDREN).ru_maxrss * 1024 < 4e9
    return outputs


def half_tagged_pictures():
    random.seed(1)
    sizes = dict(zip("abcdefghijkl", [50, 6, 5, 4, 4, 3, 2, 2, 2, 2, 2, 2]))
    views = [view("front", ["a", "b", "c"]), view("room", sizes, required=False)]
    images = []
    for at in range(1000):
        tagged = {name: random.randrange(size)
                  for name, size in sizes.items() if random.random() > 0.3}
        images.append(image(f"img-{at}", "sofa", "room", **tagged))

    report, plan = report_and_plan(sizes, [], views, images)
    assert "4,608,000 combinations sold" in report and "Would mislead" not in report
    assert "Left out until the tags are corrected: 986 images" in report
    assert "Shooting list: 1,500 pictures to fill 4,608,000 gaps" in report
    assert plan.startswith("Plan: 20 builds for 20 pictures to fill 61,440 gaps\n")


def matching_piping(order):
    sizes = {"fabric": 3000, "piping": 3000, "layout": 20, "legs": 10, "arms": 5}
    rules = [{"if": only(fabric=cloth), "then": only(piping=cloth)} for cloth in range(3000)]
    views = [view("close-up", ["fabric", "piping"])]
    report, plan = report_and_plan({name: sizes[name] for name in order.split()}, rules, views)
    assert "3,000,000 combinations sold" in report
    assert "Shooting list: 3,000 pictures to fill 3,000,000 gaps" in report
    assert plan.startswith("Plan: 20 builds for 20 pictures to fill 20,000 gaps\n")


def discontinued_combinations():
    sizes = dict.fromkeys("abcdefg", 10)
    rules = [{"never": only(**dict(zip(sizes, f"{at * 997:07}")))} for at in range(10000)]
    report, plan = report_and_plan(sizes, rules, [view("front", ["a", "b", "c"])])
    assert "9,990,000 combinations sold" in report
    assert "Shooting list: 1,000 pictures to fill 9,990,000 gaps" in report
    assert plan.startswith("Plan: 20 builds for 20 pictures to fill 199,830 gaps\n")
    assert "Left: 980 pictures to fill 9,790,170 gaps" in plan


half_tagged_pictures()
discontinued_combinations()
matching_piping("fabric piping layout legs arms")
matching_piping("fabric layout legs arms piping")
matching_piping("piping layout legs arms fabric")
