# Reviews

## 2027-01-08, at d7a262b
I found one bug, of speed, and no wrong report or plan.

### Bug: a long list of discontinued combinations takes minutes
**Input.** An empty library, and one product at README.md's limit of 10 million combinations, of which 10,000 are discontinued by a `never` rule each. Its page is 1 MB. Run this in an empty folder, and serve that as README.md serves demo/:

    import json
    names = "abcdefg"
    rules = [{"never": {n: [d] for n, d in zip(names, f"{k * 997:07}")}} for k in range(10000)]
    product = {"id": "sofa", "revision": "A", "rules": rules,
               "options": [{"name": n, "values": list("0123456789")} for n in names],
               "views": [{"name": "front", "shows": ["a", "b", "c"]}]}
    json.dump({"items": [product], "next": None}, open("products", "w"))
    json.dump({"items": [], "next": None}, open("images", "w"))

**The right answer** is a report or a plan in seconds. README.md gives 2 s and 8 s at this size, and a plain Python loop counts this product's sold combinations for each picture in 4 s. The warning under Size doesn't apply: nearly everything is on sale, and no option decides another.

**What it did.** It gave the right totals, but only after minutes with nothing printed:

| Rules | Report | `--plan --builds 20` |
|-|-|-|
| none | 2.5 s | 5 s |
| 1,000 (every tenth) | 16 s | 33 s |
| 10,000 | 168 s | 309 s |

With a million combinations and 10,000 such rules, the report took 20 s, against 0.3 s with none.

### For the owner to decide
None of these breaks a written rule, but each could hurt. The first five start from demo/.
1. **Should an image with an empty `url` fill a gap?** A well-tagged velvet close-up with `"url": ""` goes in the gallery, and that shot leaves the shooting list, with no warning. Shoppers would get no picture. A null `url` fails the run.
2. **Should one `url` with conflicting tags be flagged?** I added img-6's `url` under a new id, tagged revision B. The report says that img-6 would mislead, as revision A, and puts the same file in the gallery.
3. **Should an option that no view shows be flagged?** I added piping (red, none) and left the views alone. A front view tagged `piping=red` then stands for the sofa with no piping too. That's right for a filling, but it's an easy slip in a catalog.
4. **May a sample that isn't sold be photographed?** This is NOTES.md's open question. Velvet on steel legs takes nothing, though the ticket would give it the velvet close-up. The exit code is 0, and the JSON doesn't mention it: only standard error does.
5. **Do the real services' cursors survive a deletion?** With cursors that are offsets, and four images a page, I deleted img-1 after the first page. img-5 was never sent, so its picture went on the shooting list. The program can't detect that from these pages.
6. **Should Size warn about many options or views?** A report on 23 two-way options (8.4 million combinations) took 4.9 GB, where README.md gives 900 MB for 10 million. Planning 20 builds at 10 million with 36 required views took 54 s.

The two slow cases that README.md names are as it says. Eight options tied in a chain took 13 s for 40 sold combinations, and no time in the other order. 40,000 samples among 50,000 products took 18 s.

### What else I tried
All of it used the built program, over real HTTP to fake services.
- 3,000 random shops against a model of my own, for the JSON report and the plan, with samples, budgets, named products, ties, unset tags and odd names. All agreed.
- Odd arguments, addresses, tokens and cursors, control characters, and a full disk.
- Pages that are cut off, doubled, compressed or of the wrong shape, and pages of 16 MiB and one byte more.
- Refusals, redirects, Retry-After, a stalled page, a dripping one, and one service failing while the other hangs. A timeout comes after 30 s, as it should, though its message says "10 s by default".
- 500,000 images or 70,000 products on a page, a rule for each of 3,000 fabrics, and 5,000 images with tags missing at random. The last took 50 s, against 2 s when fully tagged, with ten visible options and a fifth of those tags missing.
