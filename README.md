# Missing Furniture Photos

Joins the combinations that a furniture catalog sells to a library of tagged images. It prints each product's gallery, the images that would mislead shoppers, and a shooting list. With `--plan`, it prints the pieces to build for those pictures instead. It changes nothing in either service.

A picture stands for every combination that agrees with it in what can be seen, so one fabric close-up serves every leg finish, and a front view serves just one. A *gap* is one required view of one sold combination that has no picture. The shooting list is the fewest pictures that fill every gap, with those that fill the most first.

## Running it
Build tmp/main with `stet build`. To try it, serve demo/ as both services:

    timeout 10 python3 -m http.server 8765 --bind 127.0.0.1 --directory demo &
    sleep 1
    export CATALOG_URL=http://127.0.0.1:8765 MEDIA_URL=http://127.0.0.1:8765
    tmp/main
    tmp/main --json

The first run prints [demo/report.txt](demo/report.txt). The second prints the same as JSON, in the lists `galleries`, `rejected` and `shooting_list`. A storefront should show a gallery's picture when the shopper's choices agree with all of its `shows`. A shot's `shoot_with` has values for the hidden options, which make it a combination that's sold.

If a service needs a bearer token, set CATALOG_TOKEN or MEDIA_TOKEN.

The exit code is 0 after a report or a plan, even one with gaps. It's 1 if a service can't be read or its data is invalid, 2 for a wrong option or setting, and 3 if the output couldn't be written. A pipe that's closed early, as by `head`, ends it with 141.

## Planning the shoot
`--plan` prints a plan for the studio in place of the report. A *build* is one sold combination of one product, and can give any picture on the shooting list whose visible options it has. A combination is *complete* when it has a picture in every required view. For demo/, the full plan is [demo/plan.txt](demo/plan.txt), and `tmp/main --plan --builds 2` prints:

    Plan: 2 builds for 5 pictures to fill 11 gaps
      1. harbor-sofa revision B (fabric=velvet, legs=oak, layout=corner): 8 gaps
           leg-detail (legs=oak): 5 gaps
           close-up (fabric=velvet): 2 gaps
           front (fabric=velvet, legs=oak, layout=corner): 1 gap
      2. harbor-sofa revision B (fabric=leather, legs=oak, layout=straight): 3 gaps
           close-up (fabric=leather): 2 gaps
           front (fabric=leather, legs=oak, layout=straight): 1 gap
    Left: 3 pictures to fill 3 gaps
    Complete combinations: 0 now, 5 after this plan, of 8

Builds are chosen one at a time, until no picture is left. The next is the one whose pictures fill the most gaps, counting only those that no earlier build gives, and all of those are taken on it. Ties go to the earlier product in the catalog, and then to the earlier combination. **This rule needn't find the fewest builds possible.** A build lists its pictures with the most gaps first, and ties in the catalog's order of views. Optional views play no part.

- **`--builds N`** stops after N builds at most, for all products together. N is a whole number, 0 or more.
- **`--product ID`** limits the plan and all of its counts to that product, and may be given several times. Both services are still read and checked in full. An id that isn't in the catalog gives exit code 2.
- **`--json`** prints one object. `builds` lists each build's `product`, `revision`, `options`, `gaps` and `pictures`, and each picture has `view`, `shows` and `gaps`. `left` has `pictures` and `gaps`, and `complete` has `now`, `after` and `of`.

A bad N, or `--builds` or `--product` without `--plan`, gives exit code 2 before any service is called.

### Showroom samples
**`--sample`** describes a piece that you already have, by its product and a value for every option, in any order. It's taken to be of the product's current revision. `tmp/main --plan --builds 1 --sample harbor-sofa:fabric=leather,legs=oak,layout=straight` prints:

    Plan: 1 sample and 1 build for 5 pictures to fill 11 gaps
      Sample: harbor-sofa revision B (fabric=leather, legs=oak, layout=straight): 8 gaps
           leg-detail (legs=oak): 5 gaps
           close-up (fabric=leather): 2 gaps
           front (fabric=leather, legs=oak, layout=straight): 1 gap
      1. harbor-sofa revision B (fabric=velvet, legs=oak, layout=corner): 3 gaps
           close-up (fabric=velvet): 2 gaps
           front (fabric=velvet, legs=oak, layout=corner): 1 gap
    Left: 3 pictures to fill 3 gaps
    Complete combinations: 0 now, 5 after this plan, of 8

The id ends at the first colon, commas part the options, and a name ends at its first `=`. **There's no quoting,** so you can't give an id that has a colon, an option's name that has a comma or `=`, or a value that has a comma. For a product with no options, nothing follows the colon.

It may be given several times. Samples come first, in the order given, and each takes every picture on the shooting list whose visible options it has, unless an earlier one took it. One that takes no picture isn't listed or counted. Builds are then chosen for the pictures that remain, and `--builds` counts only those. With `--product`, another product's sample is checked, but takes nothing.

**A sample whose combination isn't sold takes nothing,** since the studio is never asked to photograph one. The plan is made without it, and a line on standard error says so.

Whenever `--sample` is given, the first line counts the samples, and the JSON has a list `samples`, in the form of `builds`. The totals, what's left and what's complete after the plan all allow for the samples' pictures.

A malformed sample, one that repeats an option, or `--sample` without `--plan` gives exit code 2 before any service is called. An unknown product, option or value, or an option left out, gives exit code 2 once the services are read, and the error names it.

## The services
Both send pages of the form `{"items": […], "next": "abc"}`. The next page is fetched with `?cursor=abc`, until `next` is null or the empty text. Every page must have `next`, and one without it fails the run.

If 1,000 pages in a row from one service have no items and each names a next page, the run fails, and that service is asked for no more. Pages that have items are unlimited.

**`GET $CATALOG_URL/products`** lists products as in [demo/products](demo/products). A view names the options that it `shows`, and is required unless it has `"required": false`. Every combination of the options' values is sold, unless it breaks one of the `rules`:

| Rule | What isn't sold |
|-|-|
| `{"never": A}` | A combination that fits A |
| `{"if": A, "then": B}` | A combination that fits A and doesn't fit B |

A combination fits `{"fabric": ["linen", "velvet"], "legs": ["oak"]}` if it has one of the listed values for each option that's named.

**`GET $MEDIA_URL/images`** lists images as in [demo/images](demo/images), tagged with a `product`, a `revision`, a `view` and `options`. The tags are trusted, and the pictures themselves are never fetched.

An image whose `url` is empty, null or absent is in no gallery and fills no gap. Unless its tags have a flaw, it's listed with the images that are left out, as "has no url". In the JSON its `url` is the empty text. A `url` of another type fails the run. **Addresses aren't checked,** so any other text counts as one, even a space.

A tag that's null or the empty text is treated as if it were absent, even for an option that the product doesn't have. So are a null `tags` and a null `options`. Any other text is a name, even a space. A tag of another type, such as a number or a list, fails the run, and the error gives the image's id if it has one.

## What's proved
The proofs start from the pages once their JSON has been decoded, and end at the galleries, rejections, shots, samples and builds that are handed over for printing. They hold for any catalog and library. [src/promises.stet](src/promises.stet) states the main ones for the report and [src/plan.stet](src/plan.stet) those for the plan, and src/main.stet ties them to what's printed.

They say what's true of a report or a plan if you get one. That good data, options and samples always get one is only tested.

**The catalog**
- A combination is taken as sold exactly when it breaks none of its product's rules, and a view shows exactly the options that it names.
- A product's entry is refused exactly when it has an empty id, revision, view name or option value, repeats a name, names something that it lacks, or has a malformed rule.

**The images**
- A tag is taken as missing exactly when it's absent, null or empty, and otherwise as the text that was sent. So an empty tag is never compared with the catalog.
- Every image in a gallery has a `url` that was sent as text and isn't empty, and only such an image fills a gap.
- An image in a gallery is tagged with that product and revision, and with the same view and visible options as each combination that it stands for.
- Every image whose tags match something that's sold in that way is in the gallery, unless it has no address, or it's also tagged with an option that its product lacks.
- Every other image is rejected, so none is lost, and none is both shown and rejected. The flaw that's recorded for it is true of it.
- A rejected image of a listed product counts as misleading exactly when it's tagged with another revision, or its view is known and nothing on sale matches its tags for the visible options. An image of an unlisted product counts as misleading too, but that's only tested.

**The shooting list**
- Every shot is of a combination that's sold, in a required view.
- Every required view of every sold combination has a picture in the gallery or on the shooting list.
- No shot is listed twice, or repeats a usable image in the library.
- A shot's count of gaps is the number of sold combinations that it stands for, and the shots are in descending order of that. The counts of combinations for a product and for a picture are right too.

**The plan**
- It's for exactly the products that were named, or for all if none was. Below, the shooting list means just those products' part of it.
- It has no more builds than the budget, and samples use none of the budget.
- A sample is refused if it names an unknown product, option or value, or leaves an option out.
- Every sample in the plan is one that was given, is sold, takes at least one picture, and has what each of its pictures shows. They're in the order given.
- A picture on the shooting list that any sold sample can give is taken on the first such sample, and on no build.
- Every build is a combination that's sold, fills at least one gap, and has what each of its pictures shows.
- Every picture in the plan is on the shooting list, with the same count of gaps, and none is taken twice. A sample's or a build's gaps are the sum of its pictures'.
- The pictures that are taken and the count of those left add up to the whole list. Unless the budget is used up, every picture is taken.
- When a build is chosen, no other sold combination of any planned product would fill more of the gaps that remain.

**The services**
- A report or a plan is only printed after each service has marked a page as its last, by a null or empty `next`, and never if a page couldn't be read. It's worked out from every item of every page that was read. That no page is skipped is only tested.
- No two products or images in a report have the same id.

## What's only tested
- **Decoding the pages, and writing the reports.** Both reports are compared in full with a plain model's on random shops, including products with no options or views, and options with one value or none. The images' unset tags and addresses are sent absent, null and empty at random. Other tests check that decoding tells a null `next` from a missing one, and that an error names the malformed image or product.
- **Some of what the reports say,** by the same comparison: a gallery's total of gaps, which of an image's flaws is named, the order of views and of tied shots, and which hidden options a shot is given.
- **The rest of the plan.** That a bigger budget only adds builds at the end, how ties are broken, the order of a sample's or a build's pictures, the count of gaps that are left, the counts of complete combinations, reading the options and a sample's text, what an error names, the warning of a sample that isn't sold, and writing the plan. Plans for random shops are compared in full with a plain model's, with and without a budget, named products and samples. Other tests add a plan's pictures to the library, and check that what's then complete and left is what the plan said.
- **The calls.** That each page is asked for from the right service by the right cursor, that reading stops at a repeated id or after 1,000 empty pages in a row, and that healthy services do get a report. So are retries, whatever a failure's body is, decompressing a page, the limits on a page's time and size, that redirects aren't followed, and where tokens are sent. These run against fake services, with failures on any page of either one, and with simulated faults.
- **Size.** A script runs the built program over real HTTP on three million combinations, and plans 20 builds at ten million, with and without 1,000 samples. Another runs the three shops in the last table below, and holds each report and plan to 20 s and 4 GB. Products with many rules, and libraries with many tags missing, are tried with their options in several orders. Nothing proves that a run ends or fits in memory. Indexes and sums that the compiler can't prove safe are checked as it runs, and would stop it with exit code 101.

Nothing can check that an image's tags are true to the picture, or that the catalog is right about what a view shows.

## Size
The program is meant for at most 10 million sold combinations in a product, though it doesn't refuse more. One product's sold combinations are all in memory at once. A product with 10 million took 2 s and 1 GB, and one with 40 million took 7 s and 4 GB. Each different picture that a view could need is kept too, for all products: 10 million of those took 15 s and 4 GB.

Products are planned one at a time too. These plans were measured with an empty library:

| Combinations | Missing pictures | Required views | Plan | Time | Memory |
|-|-|-|-|-|-|
| 1 million | 100,120 | 4 | full, 100,000 builds | 1 s | 210 MB |
| 961,100 | 100,894 | 49 | full, 12,193 builds | 7 s | 580 MB |
| 1 million, in 50,000 products | 100,000 | 1 | full, 100,000 builds | 1 s | 240 MB |
| 10 million | 100,120 | 4 | 20 builds, or all 100,000 | 8 s | 1.7 GB |
| 10 million | 10 million | 3 | 20 builds | 12 s | 5.1 GB |
| 10 million | 10 million | 3 | full, 10 million builds | 34 s | 6.5 GB |

Adding 15,000 samples to a plan for 10 million combinations made little difference to its time or memory. Each sample is compared with each product, so with 50,000 products, 1,000 samples added 1 s and 40,000 added 29 s.

Missing tags and long lists of rules add little:

| Shop | Sold | Report | Plan of 20 builds |
|-|-|-|-|
| 12 options, and 1,000 pictures of them all that each lack 30% of their tags | 4.6 million | 4 s, 2.2 GB | 6 s, 2.7 GB |
| 3,000 fabrics whose piping has to match, listed second, last or first | 3 million | 2 s, 950 MB | 3 s, 1.3 GB |
| 10,000 combinations discontinued by a rule each | 10 million | 2 s, 1.4 GB | 3 s, 1.4 GB |

Rules that make two options match take memory by the square of their number of values, so with 6,000 fabrics a plan took 4 GB.

Combinations are listed an option at a time, in the catalog's order, looking one rule ahead. So a product with few on sale can still take minutes and gigabytes, if its first options limit each other only through a chain of later ones. To avoid that, list the options that decide others first.
