# Notes

## Open questions
None.

## Rules that must always hold
1. A shopper is never shown a picture of another product or design revision, or one in which a visible option differs from what they chose.
2. The studio is never asked to photograph a combination that isn't sold, or a build or a sample that lacks what its picture is to show.
3. Once the shooting list is shot, every combination that's sold has a picture in every required view.
4. The studio is never asked for a picture that we already have, or for the same picture twice. In a plan, each picture on the planned products' shooting list is taken on exactly one sample or build, or counted as left, and no other picture is. With no budget, none is left.
5. The pictures that fill the most gaps come first, and no other build would fill more gaps than the one that's chosen next.
6. A bigger budget only adds builds at the end, and a sample never uses up the budget.
7. I get a report or a plan only after both services have been read in full, up to a page that says outright that it's the last. Otherwise I get an error.
8. A page that gets a 429, 500, 502, 503 or 504 is tried again within the limits below, whatever came as its body, unless the service says `x-should-retry: false`.
9. A tag that's absent, null or empty gives the same report or plan, and never counts as a match.
10. Every picture in a gallery has an address, and only such a picture fills a gap.

## Other rules
### Images
- Revisions are compared exactly and have no order, so a newer one is rejected like an older one.
- The catalog says what each view shows, and a picture is of one view. So a close-up that happens to catch a leg is still taken to hide the legs.
- A hidden option needs no tag, and its value is ignored, even if it's no longer sold.
- An option that the product doesn't have may be visible, so a tag for one keeps an image out, unless it's null or empty.
- A null `tags` or `options` counts as absent. Any text but the empty one is a name or an address, even a space. Images that share an address are each judged by their own tags.
- An image would mislead if it shows an unlisted product, another revision, or a visible value or combination that isn't sold. That's so even if it also lacks a tag, as long as those that it has are enough to tell. Any other with a missing tag, or an unknown view or option, or no address, is listed apart, to be corrected.
- One flaw is reported for an image: the first that would mislead, or else the first of all, looking at the product, the revision, the view, each visible option in the view's order, any unknown option, whether the combination is sold, and last its address.

### The report
- A gallery's images are in the catalog's order of views and combinations, and then in the library's order.
- An image with no address is listed as "has no url", and in the JSON its `url` is the empty text.
- All products share one shooting list, which is never cut off. Ties keep the catalog's order, and a shot's hidden options are those of the first sold combination that it stands for.
- A product with nothing on sale is reported with no combinations, and needs no pictures.
- In the text of a report or a plan, counts have commas, and the numbers of shots and builds don't.

### The plan
- Optional views play no part, so every sold combination of a product with no required view is complete already.
- A tie between builds goes to the earlier product in the catalog, and then to the earlier combination. A piece lists its pictures with the most gaps first, and ties in the catalog's order of views.
- A sample that takes no picture isn't listed or counted. Whenever `--sample` is given, the first line counts the samples, even if none is listed. The totals, what's left and what's complete after the plan all allow for their pictures.
- With `--product`, both services are still read and checked in full. Another product's sample is checked too, but takes nothing.
- In the JSON, a build or a sample has `product`, `revision`, `options`, `gaps` and `pictures`, and a picture has `view`, `shows` and `gaps`. `left` has `pictures` and `gaps`, and `complete` has `now`, `after` and `of`.

### The command line
- A budget is written in digits alone, and may be 0 or of any size. If `--builds` is given twice, the last one counts.
- A sample's id ends at its first colon, commas part its options, which may come in any order, and a name ends at its first `=`. For a product with no options, nothing follows the colon. An empty id, name or value is looked up like any other.
- A sample is malformed if it has no colon, repeats an option, or has a part with no `=`, as after a last comma.
- A bad budget, a malformed sample, or `--builds`, `--product` or `--sample` without `--plan`, gives exit code 2 before any service is called.
- A service's failure comes before an unknown `--product`, and that comes before a sample that doesn't fit the catalog. Those two give exit code 2.
- The error for `--product` names every unknown id. That for `--sample` is about the first that doesn't fit, and names one fault: its product, or else its first unknown option, or else the first option in the catalog's order that's left out or has an unknown value.
- A pipe that's closed early, as by `head`, ends the run with exit code 141.

### The services
- The whole run fails if an id or a name is repeated, if a rule or a view names something that its product lacks, or if a rule has an unknown part, or one that names no option. A repeated id ends it at that page. A tag that's given twice counts as a repeated name, even if one of the two is null or empty. Other unknown JSON fields are ignored.
- So that every shot can be tagged, the run also fails if a product's id, its revision, a view's name or an option's value is empty. The error names the product. An option's own name may be empty.
- A url or a tag of another type, such as a number or a list, fails the run. The error for a malformed image or product gives its id, if it has one.
- A rule may list no values for an option, and then no combination fits that part.
- If 1,000 pages in a row from one service have no items and each names a next page, the run fails, and that service is asked for no more. Pages that have items are unlimited.
- A page may be up to 16 MiB, before and after it's decompressed. It's tried up to four times, for 30 s each, after a lost call, damaged gzip or a status in rule 8, however many other pages needed that. Redirects aren't followed.
- A page isn't tried again if Retry-After asks for more than about two minutes in all. Nor is one that's cut off by a server that gives no length, since it looks malformed. Either fails the run.
- A token is only sent over https, or to this machine.
