# Notes

## Open questions
- SPEC.md doesn't give the API of either service. README.md has the ones that were assumed. Do the real ones match?
- Who knows what a picture shows? It's taken that the catalog lists each product's views and the options visible in each, and that a picture is of exactly one view. So a close-up that happens to catch a leg is still taken to hide the legs.
- The shooting list has to be short, and also to complete every gallery. Where those conflict, it's complete: it's never cut off, and the most useful pictures come first.

## Rules that must always hold
1. A shopper is never shown a picture of another product or design revision, or one in which a visible option differs from what they chose.
2. The studio is never asked to photograph a combination that isn't sold.
3. Once the shooting list is shot, every combination that's sold has a picture in every required view.
4. The studio is never asked for a picture that we already have, or for the same picture twice.
5. The pictures that fill the most gaps come first.
6. If either service can't be read in full, I get an error, and never a report on part of the data.
