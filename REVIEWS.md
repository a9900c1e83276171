# Reviews

## 2027-01-08, at d7a262b
I found one bug, of speed, and no wrong report or plan.

### Bug: a long list of discontinued combinations takes minutes
**Input.** An empty library, and one product at README.md's limit of 10 million combinations, of which 10,000 are discontinued by a `never` rule each. Its page is 1 MB. Run this in an empty folder, and serve that as README.md serves demo/:

    import json
    names = "abcdefg"
    rules = [{"never": {n: [d] for n, d in zip(names, f"{k * 997:07}")}} for k in range(10000)]
    product = {"id": "sofa", "revision": "A", "rules": rules,
               "options": [{"name": n, "values": list("0123456789")} for n in names],
               "views": [{"name": "front", "shows": ["a", "b", "c"]}]}
    json.dump({"items": [product], "next": None}, open("products", "w"))
    json.dump({"items": [], "next": None}, open("images", "w"))

**The right answer** is a report or a plan in seconds. README.md gives 2 s and 8 s at this size, and a plain Python loop counts this product's sold combinations for each picture in 4 s. The warning under Size doesn't apply: nearly everything is on sale, and no option decides another.

**What it did.** It gave the right totals, but only after minutes with nothing printed:

| Rules | Report | `--plan --builds 20` |
|-|-|-|
| none | 2.5 s | 5 s |
| 1,000 (every tenth) | 16 s | 33 s |
| 10,000 | 168 s | 309 s |

With a million combinations and 10,000 such rules, the report took 20 s, against 0.3 s with none.

### For the owner to decide
None of these breaks a written rule, but each could hurt. The first five start from demo/.
1. **Should an image with an empty `url` fill a gap?** A well-tagged velvet close-up with `"url": ""` goes in the gallery, and that shot leaves the shooting list, with no warning. Shoppers would get no picture. A null `url` fails the run.
2. **Should one `url` with conflicting tags be flagged?** I added img-6's `url` under a new id, tagged revision B. The report says that img-6 would mislead, as revision A, and puts the same file in the gallery.
3. **Should an option that no view shows be flagged?** I added piping (red, none) and left the views alone. A front view tagged `piping=red` then stands for the sofa with no piping too. That's right for a filling, but it's an easy slip in a catalog.
4. **May a sample that isn't sold be photographed?** This is NOTES.md's open question. Velvet on steel legs takes nothing, though the ticket would give it the velvet close-up. The exit code is 0, and the JSON doesn't mention it: only standard error does.
5. **Do the real services' cursors survive a deletion?** With cursors that are offsets, and four images a page, I deleted img-1 after the first page. img-5 was never sent, so its picture went on the shooting list. The program can't detect that from these pages.
6. **Should Size warn about many options or views?** A report on 23 two-way options (8.4 million combinations) took 4.9 GB, where README.md gives 900 MB for 10 million. Planning 20 builds at 10 million with 36 required views took 54 s.

The two slow cases that README.md names are as it says. Eight options tied in a chain took 13 s for 40 sold combinations, and no time in the other order. 40,000 samples among 50,000 products took 18 s.

### What else I tried
All of it used the built program, over real HTTP to fake services.
- 3,000 random shops against a model of my own, for the JSON report and the plan, with samples, budgets, named products, ties, unset tags and odd names. All agreed.
- Odd arguments, addresses, tokens and cursors, control characters, and a full disk.
- Pages that are cut off, doubled, compressed or of the wrong shape, and pages of 16 MiB and one byte more.
- Refusals, redirects, Retry-After, a stalled page, a dripping one, and one service failing while the other hangs. A timeout comes after 30 s, as it should, though its message says "10 s by default".
- 500,000 images or 70,000 products on a page, a rule for each of 3,000 fabrics, and 5,000 images with tags missing at random. The last took 50 s, against 2 s when fully tagged, with ten visible options and a fifth of those tags missing.

## 2027-01-08, a second review, at 6589101
I found two more bugs of speed, a small one of retrying, and no wrong report or plan. The code is as the first review saw it, so its bug is still there.

For bugs 1 and 2, run the script in an empty folder, and serve that as README.md serves demo/. The times are from four cores, with up to three runs at once.

### Bug 1: half-tagged pictures take minutes and 12 GB
**Input.** A sofa with 12 options, 4.6 million combinations and no rules. Like demo/'s, it has an optional room view that shows every option. The library has 1,000 room pictures, each lacking about 30% of its option tags.

    import json, random
    random.seed(1)
    sizes = dict(zip("abcdefghijkl", [50, 6, 5, 4, 4, 3, 2, 2, 2, 2, 2, 2]))
    product = {"id": "sofa", "revision": "A", "rules": [],
               "options": [{"name": n, "values": [str(v) for v in range(k)]} for n, k in sizes.items()],
               "views": [{"name": "front", "shows": ["a", "b", "c"]},
                         {"name": "room", "shows": list(sizes), "required": False}]}
    images = [{"id": f"img-{i}", "url": f"https://media.example/{i}.jpg",
               "tags": {"product": "sofa", "revision": "A", "view": "room", "options":
                        {n: str(random.randrange(k)) for n, k in sizes.items() if random.random() > 0.3}}}
              for i in range(1000)]
    json.dump({"items": [product], "next": None}, open("products", "w"))
    json.dump({"items": images, "next": None}, open("images", "w"))

**The right answer** is a report or a plan in seconds, and in about the memory that it takes with the tags filled in. Finding badly tagged images is one of the program's jobs, the product is under half of README.md's limit, and Size doesn't say that tags matter. These pictures can't even change the plan, which is the same byte for byte either way.

**What it did.** It gave the right totals, but needed more memory than many laptops have:

| The 1,000 pictures | Report | `--plan --builds 20` |
|-|-|-|
| fully tagged | 5 s, 2.2 GB | 7 s, 2.6 GB |
| as above | 287 s, 12.5 GB | 265 s, 13.8 GB |

The first review saw a mild form of this, at 50 s. Just 200 such pictures took 59 s against 7 s, on seven options with ten values each.

### Bug 2: "the piping matches the fabric" takes minutes
**Input.** An empty library, and a sofa in 3,000 fabrics whose piping is of the same cloth. It has 3 million combinations on sale, and its page is 300 KB.

    import json
    cloths = [f"cloth-{k}" for k in range(3000)]
    options = {"fabric": cloths, "layout": [f"l{k}" for k in range(20)], "legs": list("abcdefghij"),
               "arms": list("abcde"), "piping": cloths}
    product = {"id": "sofa", "revision": "A",
               "options": [{"name": n, "values": v} for n, v in options.items()],
               "rules": [{"if": {"fabric": [c]}, "then": {"piping": [c]}} for c in cloths],
               "views": [{"name": "close-up", "shows": ["fabric", "piping"]}]}
    json.dump({"items": [product], "next": None}, open("products", "w"))
    json.dump({"items": [], "next": None}, open("images", "w"))

**The right answer** is a report or a plan in seconds. The catalog follows README.md's advice, since the one option that decides another is listed first, and there's no chain. I take the limit of 10 million to count what's sold, as the rest of Size does. Before the rules there are 9 billion.

**What it did.** It gave the right totals, after minutes with nothing printed. Moving piping up gives the same report, byte for byte:

| Piping is listed | Report | `--plan --builds 20` |
|-|-|-|
| second | 2.4 s | 4.2 s |
| last, as above | 345 s | 634 s |

Unlike the first review's bug, this needs no long list of `never` rules: each fabric has just one rule.

### Bug 3 (small): a 503 with a mislabelled body isn't tried again
**Input.** demo/, but the first call for images gets a 503 with `Content-Encoding: gzip` and the plain body `<h1>busy</h1>`, as from a gateway that swaps in its own error page. Later calls succeed.

**The right answer** is demo/report.txt, since NOTES.md says that a page is tried up to four times after a 503.

**What it did.** It made one call, and ended with exit code 1 and "the peer responded with 503". A 503 whose body is empty, cut off or too large is tried again.

### For the owner to decide
None of these breaks a written rule. All but the last start from demo/.
1. **Should two encodings of one accented name match?** I renamed linen to bouclé, with é as one character in the catalog, and as e and an accent in the tags. Three good images "would mislead", each with "shows fabric=bouclé, which isn't offered", and their pictures go on the shooting list. The two names look the same in the report.
2. **Should an option with no values, or an empty catalog, be flagged?** With `{"name": "piping", "values": []}` added, nothing is sold. All ten images "would mislead", there's "nothing to shoot", and the exit code is 0. An empty catalog does the same.
3. **Could a real service send an error as a last page?** A 200 with `{"items": [], "next": null, "error": "index unavailable"}` is taken as an empty library, so the list has 13 pictures, five of which we have.
4. **Do the real services ever keep one cursor for a whole listing?** Three pages with different images, the first two naming the cursor `scroll`, fail with "its pages go round in a circle". That's safe, but neither README.md nor NOTES.md gives the rule.
5. **Should Size say that optional views cost memory too?** Planning five builds for 30 products of a million combinations each took 137 MB. With an optional room view like demo/'s, and still no images, it took 5.3 GB for a plan with the same totals.

### What else I tried
All of it used the built program and fake services, and found nothing.
- 150 random shops with up to 73 options, 70 views or 300 values, against a brute-force count. I shot each plan in rounds, added its pictures to a shuffled, paged library, and checked the next report, what was left and complete, and the text plan's gaps against the JSON's.
- https with a trusted, an untrusted and a wrongly named certificate. Tokens for two services on one host, proxy settings, and secrets in a refusal's message.
- Chunked pages, gzip in several parts, a 103 before the page, other statuses, connections closed between calls, Retry-After as a date or up to two minutes, and cursors of 60,000 characters.
- Each of a product's fields absent or null, mistyped tags and `next`, a byte-order mark, and unknown fields that are deep, huge or repeated.
- 50,000 pages, 1 GB of ignored fields, a reader that pauses for 75 s, a pipe that doesn't block, a closed output, and signals while it fetches, computes and prints.
- A full plan of 240,000 builds for 6.4 million combinations with uneven rules, which took 10 s.
