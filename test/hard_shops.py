#!/usr/bin/env python3
"""Runs the built program on shops whose tags or rules make the work hard."""
import random
import resource

from fake_services import collections, run


def report_and_plan(options, rules, views, images=()):
    """Each has to take under 20 s and 4 GB."""
    listed = [{"name": name, "values": values} for name, values in options.items()]
    collections["/products"] = [
        {"id": "sofa", "revision": "A", "options": listed, "rules": rules, "views": views}]
    collections["/images"] = images
    outputs = run(timeout=20), run("--plan", "--builds", "20", timeout=20)
    assert resource.getrusage(resource.RUSAGE_CHILDREN).ru_maxrss * 1024 < 4e9
    return outputs


def numbers(count):
    return [str(at) for at in range(count)]


def half_tagged_pictures():
    random.seed(1)
    sizes = dict(zip("abcdefghijkl", [50, 6, 5, 4, 4, 3, 2, 2, 2, 2, 2, 2]))
    views = [{"name": "front", "shows": ["a", "b", "c"]},
             {"name": "room", "shows": list(sizes), "required": False}]
    images = []
    for at in range(1000):
        options = {name: str(random.randrange(size))
                   for name, size in sizes.items() if random.random() > 0.3}
        tags = {"product": "sofa", "revision": "A", "view": "room", "options": options}
        images.append({"id": f"img-{at}", "url": f"{at}.jpg", "tags": tags})

    options = {name: numbers(size) for name, size in sizes.items()}
    report, plan = report_and_plan(options, [], views, images)
    assert "4,608,000 combinations sold" in report and "Would mislead" not in report
    assert "Left out until the tags are corrected: 986 images" in report
    assert "Shooting list: 1,500 pictures to fill 4,608,000 gaps" in report
    assert plan.startswith("Plan: 20 builds for 20 pictures to fill 61,440 gaps\n")


def matching_piping(order):
    cloths = numbers(3000)
    options = {"fabric": cloths, "piping": cloths,
               "layout": numbers(20), "legs": numbers(10), "arms": numbers(5)}
    rules = [{"if": {"fabric": [cloth]}, "then": {"piping": [cloth]}} for cloth in cloths]
    views = [{"name": "close-up", "shows": ["fabric", "piping"]}]
    report, plan = report_and_plan({name: options[name] for name in order.split()}, rules, views)
    assert "3,000,000 combinations sold" in report
    assert "Shooting list: 3,000 pictures to fill 3,000,000 gaps" in report
    assert plan.startswith("Plan: 20 builds for 20 pictures to fill 20,000 gaps\n")


def discontinued_combinations():
    names = "abcdefg"
    rules = [{"never": {name: [digit] for name, digit in zip(names, f"{at * 997:07}")}}
             for at in range(10000)]
    views = [{"name": "front", "shows": ["a", "b", "c"]}]
    report, plan = report_and_plan({name: numbers(10) for name in names}, rules, views)
    assert "9,990,000 combinations sold" in report
    assert "Shooting list: 1,000 pictures to fill 9,990,000 gaps" in report
    assert plan.startswith("Plan: 20 builds for 20 pictures to fill 199,830 gaps\n")
    assert "Left: 980 pictures to fill 9,790,170 gaps" in plan


half_tagged_pictures()
discontinued_combinations()
matching_piping("fabric piping layout legs arms")
matching_piping("fabric layout legs arms piping")
matching_piping("piping layout legs arms fabric")
