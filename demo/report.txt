Gallery of harbor-sofa revision B: 8 combinations sold, 14 gaps
  front (fabric=linen, legs=oak, layout=straight), for 1 combination
    img-1 https://media.example/1.jpg
  front (fabric=linen, legs=oak, layout=corner), for 1 combination
    img-2 https://media.example/2.jpg
  front (fabric=velvet, legs=oak, layout=straight), for 1 combination
    img-3 https://media.example/3.jpg
  close-up (fabric=linen), for 4 combinations
    img-4 https://media.example/4.jpg
  leg-detail (legs=steel), for 3 combinations
    img-5 https://media.example/5.jpg

Would mislead shoppers: 4 images
  img-6 shows revision A, but B is on sale
  img-7 shows a combination that isn't sold
  img-8 shows legs=brass, which isn't offered
  img-10 shows dune-futon, which isn't in the catalog

Left out until the tags are corrected: 1 image
  img-9 has no legs tag

Shooting list: 8 pictures to fill 14 gaps
  1. harbor-sofa revision B, leg-detail (legs=oak): 5 gaps
       shoot it with fabric=linen, layout=straight
  2. harbor-sofa revision B, close-up (fabric=velvet): 2 gaps
       shoot it with legs=oak, layout=straight
  3. harbor-sofa revision B, close-up (fabric=leather): 2 gaps
       shoot it with legs=oak, layout=straight
  4. harbor-sofa revision B, front (fabric=linen, legs=steel, layout=straight): 1 gap
  5. harbor-sofa revision B, front (fabric=linen, legs=steel, layout=corner): 1 gap
  6. harbor-sofa revision B, front (fabric=velvet, legs=oak, layout=corner): 1 gap
  7. harbor-sofa revision B, front (fabric=leather, legs=oak, layout=straight): 1 gap
  8. harbor-sofa revision B, front (fabric=leather, legs=steel, layout=straight): 1 gap
