Plan: 5 builds for 8 pictures to fill 14 gaps
  1. harbor-sofa revision B (fabric=velvet, legs=oak, layout=corner): 8 gaps
       leg-detail (legs=oak): 5 gaps
       close-up (fabric=velvet): 2 gaps
       front (fabric=velvet, legs=oak, layout=corner): 1 gap
  2. harbor-sofa revision B (fabric=leather, legs=oak, layout=straight): 3 gaps
       close-up (fabric=leather): 2 gaps
       front (fabric=leather, legs=oak, layout=straight): 1 gap
  3. harbor-sofa revision B (fabric=linen, legs=steel, layout=straight): 1 gap
       front (fabric=linen, legs=steel, layout=straight): 1 gap
  4. harbor-sofa revision B (fabric=linen, legs=steel, layout=corner): 1 gap
       front (fabric=linen, legs=steel, layout=corner): 1 gap
  5. harbor-sofa revision B (fabric=leather, legs=steel, layout=straight): 1 gap
       front (fabric=leather, legs=steel, layout=straight): 1 gap
Left: 0 pictures to fill 0 gaps
Complete combinations: 0 now, 8 after this plan, of 8
