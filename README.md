# Missing Furniture Photos

A retailer sells each sofa in many fabrics, legs and layouts, and can't photograph them all. This command reads what's sold from a catalog service, and the tagged images from a media library. It prints each product's gallery, the images that would mislead shoppers, and a shooting list. It can also plan which pieces to build for those pictures. It changes nothing in either service.

A picture stands for every combination that agrees with it in what can be seen, so one fabric close-up serves every leg finish. A *gap* is one required view of one sold combination that has no picture. The shooting list is the fewest pictures that fill every gap, with those that fill the most first.

## Getting a report
This builds the program, serves demo/ as both services for five minutes, and prints [demo/report.txt](demo/report.txt):

    stet build
    timeout 300 python3 -m http.server 8765 --bind 127.0.0.1 --directory demo >/dev/null 2>&1 &
    sleep 1
    export CATALOG_URL=http://127.0.0.1:8765 MEDIA_URL=http://127.0.0.1:8765
    tmp/main

If a service needs a bearer token, set CATALOG_TOKEN or MEDIA_TOKEN.

With `--json`, the report is an object with the lists `galleries`, `rejected` and `shooting_list`. A storefront should show a gallery's picture when the shopper's choices agree with all of its `shows`. A shot's `shoot_with` has values for the hidden options, which make it a combination that's sold.

The exit code is 0 after a report or a plan, even one with gaps. It's 1 if a service can't be read or its data is invalid, 2 for a wrong option or setting, and 3 if the output couldn't be written.

## Planning the shoot
`--plan` prints a plan for the studio in place of the report, such as [demo/plan.txt](demo/plan.txt). A *build* is one sold combination to make, and gives every missing picture whose visible options it has. Each build is the one that fills the most gaps that remain, which needn't lead to the fewest builds possible. A combination is *complete* when it has a picture in every required view.

- `--builds N` stops the plan after N builds, for all products together.
- `--product ID` limits the plan and its counts to that product. You can give it several times.
- `--sample ID:OPTION=VALUE,…` describes a *sample*, which is a showroom piece of the current revision, with a value for every option. You can give it several times too. Samples are photographed first, in the order given, and don't count as builds. One that isn't sold is left out, with a warning on standard error.
- `--json` prints an object with `builds`, `left` and `complete`, and with `samples` if any were given.

While the demo is being served, this command prints the plan below it:

    tmp/main --plan --builds 1 --sample harbor-sofa:fabric=leather,legs=oak,layout=straight

    Plan: 1 sample and 1 build for 5 pictures to fill 11 gaps
      Sample: harbor-sofa revision B (fabric=leather, legs=oak, layout=straight): 8 gaps
           leg-detail (legs=oak): 5 gaps
           close-up (fabric=leather): 2 gaps
           front (fabric=leather, legs=oak, layout=straight): 1 gap
      1. harbor-sofa revision B (fabric=velvet, legs=oak, layout=corner): 3 gaps
           close-up (fabric=velvet): 2 gaps
           front (fabric=velvet, legs=oak, layout=corner): 1 gap
    Left: 3 pictures to fill 3 gaps
    Complete combinations: 0 now, 5 after this plan, of 8

## What the services send
Both send pages of the form `{"items": […], "next": "abc"}`. The next page is fetched with `?cursor=abc`, until `next` is null or empty. A page with no `next` fails the run.

`GET $CATALOG_URL/products` lists products as in [demo/products](demo/products). A view names the options that it `shows`, and is required unless it has `"required": false`. Every combination of the options' values is sold, unless it breaks one of the `rules`:

| Rule | What isn't sold |
|-|-|
| `{"never": A}` | A combination that fits A |
| `{"if": A, "then": B}` | A combination that fits A and doesn't fit B |

A combination fits `{"fabric": ["linen", "velvet"], "legs": ["oak"]}` if it has one of the listed values for each option that's named.

`GET $MEDIA_URL/images` lists images as in [demo/images](demo/images). Each has a `url`, and is tagged with a `product`, a `revision`, a `view` and `options`. A url or a tag that's null or empty counts as missing.

[NOTES.md](NOTES.md) has the finer rules, such as how ties are broken and when a call is tried again.

## Limits
- The pictures are never fetched. So nothing checks that an address works, that an image's tags are true, or that the catalog is right about what a view shows.
- Names are compared exactly, including their case. Two encodings of one accented name don't match, so good images can be said to mislead.
- A cursor that comes twice fails the run. An image that a service skips between pages can't be noticed, nor can an `error` field on an otherwise valid page.
- `--sample` has no quoting. You can't give an id that has a colon, an option's name that has a comma or `=`, or a value that has a comma.

### Size
The program is meant for at most 10 million sold combinations in a product, though it doesn't refuse more. At that size, a report takes about 2 s and 1 GB, and a plan about 8 s and 2 GB. Some shops need much more:
- Many options and optional views cost memory. A report on 23 two-way options took 5.2 GB. Five builds for 30 products of a million combinations each took 5.4 GB with an optional view of every option, and 160 MB without.
- Each different picture that a view could need is kept in memory. With 10 million of those, a report took 4 GB and a full plan 6.5 GB.
- Rules that make two options match take memory by the square of their number of values. With 6,000 fabrics, a plan took 4 GB.
- A product with few combinations on sale can still take minutes, if its first options limit each other only through a chain of later ones. To avoid that, list the options that decide others first.
- Each sample is compared with each product, so 40,000 samples among 50,000 products added 29 s.

## What's proved
The proofs hold for any catalog and library. They start once a page's JSON has been decoded, and end where the results are handed over for printing. They say what's true of a report or a plan if you get one. [src/promises.stet](src/promises.stet) states the main ones for the report, and [src/plan.stet](src/plan.stet) those for the plan.

- **The services.** A report or a plan is only printed after each service has marked a page as its last, and never if a page couldn't be read. It's worked out from every item that was read, and no two products or images have the same id.
- **The catalog.** A combination is taken as sold exactly when it breaks none of its product's rules, and a view shows exactly the options that it names. A product is refused exactly when it's invalid, as when it repeats a name.
- **The galleries.** A gallery's picture has an address, and is tagged with the product, the revision, the view and the visible options of each combination that it stands for. Every image that has an address and matches something on sale in that way is in the gallery, unless it's also tagged with an option that its product lacks. An empty tag never counts as a match.
- **The rejected images.** Every other image is rejected, for a flaw that it really has. An image of a listed product counts as misleading exactly when it's tagged with another revision, or its view is known and nothing on sale matches its visible tags.
- **The shooting list.** Every shot is of a sold combination in a required view, and no shot repeats another or a usable image. The list fills every gap, with the shots that fill the most first. The counts of combinations that a product sells, and that a picture or a shot stands for, are right.
- **The plan.** It's for just the products that were asked for, and has no more builds than the budget. Every build and sample in it is sold, takes a picture, and has what its pictures show. Only pictures on the shooting list are taken, none twice, and all of them unless the budget is used up. A picture goes to the first sold sample that can give it, and no other build would fill more gaps than the next one. The counts of each piece's gaps and of the pictures left are right. A sample that doesn't fit the catalog is refused.

## What's only tested
- Reports and plans are compared in full with a plain model's, on random shops. That covers reading and writing the JSON and the text, which of an image's flaws is named, the order of views and ties, a shot's hidden options, the totals of gaps, and the counts of complete combinations. It also covers that an unlisted product's image counts as misleading, that a bigger budget only adds builds at the end, and that good data does get an answer.
- The calls are tested against fake services, with simulated faults. That covers asking for every page, retries, the limits on a page, redirects and where tokens are sent.
- The command line, the errors and the warnings are tested by examples.
- Scripts run the built program on up to 10 million combinations, and on shops with thousands of rules or a thousand half-tagged pictures. Nothing proves that a run ends or fits in memory. An index or a sum that the compiler can't prove safe is checked as it runs, and would stop it with exit code 101.

To check all of this, run `stet prove --thorough` and `stet test --thorough --scripts`.
