# Notes

## Open questions
None.

## Rules that must always hold
1. A shopper is never shown a picture of another product or design revision, or one in which a visible option differs from what they chose.
2. The studio is never asked to photograph a combination that isn't sold, or a build or a sample that lacks what its picture is to show.
3. Once the shooting list is shot, every combination that's sold has a picture in every required view.
4. The studio is never asked for a picture that we already have, or for the same picture twice. In a plan, each picture on the planned products' shooting list is taken on exactly one sample or build, or counted as left, and no other picture is. With no budget, none is left.
5. The pictures that fill the most gaps come first, and no other build would fill more gaps than the one that's chosen next.
6. A bigger budget only adds builds at the end, and a sample never uses up the budget.
7. I get a report or a plan only after both services have been read in full, up to a page that says outright that it's the last. Otherwise I get an error.
8. A page that gets a 429, 500, 502, 503 or 504 is tried again within the limits below, whatever came as its body, unless the service says `x-should-retry: false`.
9. A tag that's absent, null or empty gives the same report or plan, and never counts as a match.
10. Every picture in a gallery has an address, and only such a picture fills a gap.

## Other rules
- Names and revisions are compared exactly, including case. Revisions have no order, so a newer one is rejected like an older one.
- A hidden option needs no tag, and its value is ignored, even if it's no longer sold.
- An image that's tagged with an option its product doesn't have is left out, since that option may be visible.
- An image would mislead if it shows an unlisted product, another revision, or a visible value or combination that isn't sold. That's so even if it also lacks a tag, as long as those that it has are enough to tell. Any other with a missing tag, or an unknown view or option, or no address, is listed apart, to be corrected.
- One flaw is reported for an image: the first that would mislead, or else the first of all, looking at the product, the revision, the view, each visible option in the view's order, any unknown option, whether the combination is sold, and last its address.
- Every image that fits is in the gallery. They're in the catalog's order of views and combinations, and then in the library's order.
- The catalog says what each view shows, and a picture is of one view. So a close-up that happens to catch a leg is still taken to hide the legs.
- All products share one shooting list, which is never cut off. Ties keep the catalog's order, and a shot's hidden options are those of the first sold combination that it stands for.
- A product with nothing on sale is reported with no combinations, and needs no pictures.
- The whole run fails if an id or a name is repeated, if a rule or a view names something that its product lacks, or if a rule has an unknown part, or one that names no option. A repeated id ends it at that page. A tag that's given twice counts as a repeated name, even if one of the two is null or empty. Other unknown JSON fields are ignored.
- So that every shot can be tagged, the run also fails if a product's id, its revision, a view's name or an option's value is empty. The error names the product. An option's own name may be empty.
- The error for a malformed product gives its id too, as for an image.
- A rule may list no values for an option, and then no combination fits that part.
- A page may be up to 16 MiB, before and after it's decompressed. It's tried up to four times, for 30 s each, after a lost call, damaged gzip or a 429, 500, 502, 503 or 504, however many other pages needed that. Redirects aren't followed.
- A page isn't tried again if Retry-After asks for more than about two minutes in all. Nor is one that's cut off by a server that gives no length, since it looks malformed. Either fails the run.
- A token is only sent over https, or to this machine.
- A plan's counts have commas, as the report's do, even in its last line. The builds are numbered without them, as the shots are.
- Every sold combination of a product with no required view is complete already.
- An unknown `--product` is only found once both services have been read, so a service's failure comes first. The error names every unknown id.
- A budget is written in digits alone, and may be of any size. If `--builds` is given twice, the last one counts.
- A sample that isn't sold takes no picture, by rule 2. The plan is made without it, and a line on standard error says so.
- A sample is malformed if it has no colon, or a part with no `=`, as after a last comma. An empty id, name or value is looked up like any other.
- A service's failure comes before a sample that doesn't fit the catalog, and so does an unknown `--product`. The error is for the first such sample, and names one fault: its product, or else its first unknown option, or else the first option in the catalog's order that's left out or has an unknown value.
