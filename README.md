# Missing Furniture Photos

Joins the combinations that a furniture catalog sells to a library of tagged images. It prints each product's gallery, the images that would mislead shoppers, and a shooting list. It changes nothing in either service.

A picture stands for every combination that agrees with it in what can be seen, so one fabric close-up serves every leg finish, and a front view serves just one. A *gap* is one required view of one sold combination that has no picture. The shooting list is the fewest pictures that fill every gap, with those that fill the most first.

## Running it
Build tmp/main with `stet build`. To try it, serve demo/ as both services:

    timeout 10 python3 -m http.server 8765 --bind 127.0.0.1 --directory demo &
    sleep 1
    export CATALOG_URL=http://127.0.0.1:8765 MEDIA_URL=http://127.0.0.1:8765
    tmp/main
    tmp/main --json

The first run prints [demo/report.txt](demo/report.txt). The second prints the same as JSON, in the lists `galleries`, `rejected` and `shooting_list`. A storefront should show a gallery's picture when the shopper's choices agree with all of its `shows`. A shot's `shoot_with` has values for the hidden options, which make it a combination that's sold.

If a service needs a bearer token, set CATALOG_TOKEN or MEDIA_TOKEN.

The exit code is 0 after a report, even one with gaps. It's 1 if a service can't be read or its data is invalid, 2 for a wrong option or setting, and 3 if the output couldn't be written.

## The services
Both send pages of the form `{"items": […], "next": "abc"}`. The next page is fetched with `?cursor=abc`, until `next` is missing, null or empty.

**`GET $CATALOG_URL/products`** lists products as in [demo/products](demo/products). A view names the options that it `shows`, and is required unless it has `"required": false`. Every combination of the options' values is sold, unless it breaks one of the `rules`:

| Rule | What isn't sold |
|-|-|
| `{"never": A}` | A combination that fits A |
| `{"if": A, "then": B}` | A combination that fits A and doesn't fit B |

A combination fits `{"fabric": ["linen", "velvet"], "legs": ["oak"]}` if it has one of the listed values for each option that's named.

**`GET $MEDIA_URL/images`** lists images as in [demo/images](demo/images), tagged with a `product`, a `revision`, a `view` and `options`. The tags are trusted, and the pictures themselves are never fetched.

## What's proved
For any product, once its rules have been read, and any images:
- An image in a gallery is tagged with that product and revision, and with the same view and visible options as each combination that it stands for.
- Every shot is of a combination that's sold.
- Every required view of every sold combination has a picture in the gallery or on the shooting list.
- No shot is listed twice, is of an optional view, or repeats a picture that's in the gallery.
- The shots are in descending order of their gap counts.

## What's only tested
- That the rules are read correctly from JSON, that every usable image gets into its gallery, that the counts of gaps and combinations are right, and that the JSON report says what was worked out. These are compared with a plain model on random shops.
- The text report, and the reason that's given for rejecting an image.
- Paging and tokens, and that there's no report if a service fails. These run against fake services with simulated faults.

## Size
One product's sold combinations are all in memory at once. A product with 10 million took 4 s and 750 MB, and one with 40 million took 14 s and 3 GB.
