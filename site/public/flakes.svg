<svg xmlns="http://www.w3.org/2000/svg" viewBox="0 0 800 330" preserveAspectRatio="none" fill="#8d7355" stroke="#54351f" stroke-width=".7">
  <path d="M-8,-4 -4,2 -14,3 -10,8 -2,10 2,15 -33,17 -29,22 45,22 41,17 30,16 26,10 22,9 18,3 20,2 16,-4Z"/>
  <path d="M49,-5 51,-2 54,-1 56,2 61,3 64,6 61,7 63,10 95,10 92,7 77,6 75,3 81,2 78,-1 80,-2 77,-5Z"/>
  <path d="M488,-10 491,-5 489,-4 492,1 504,2 507,6 491,8 494,12 553,13 550,8 546,7 543,2 533,1 529,-4 551,-5 548,-10Z"/>
  <path d="M770,101 773,105 777,106 779,109 779,110 782,113 780,114 782,118 803,118 801,114 805,114 803,110 817,109 814,106 803,105 801,101Z"/>
  <path d="M773,119 775,121 779,121 781,123 774,124 775,126 774,127 776,129 805,129 804,127 801,126 800,124 798,124 796,121 806,121 804,119Z"/>
  <path d="M-14,214 -11,217 -16,218 -13,221 -6,222 -4,225 -20,226 -18,229 8,229 5,226 13,225 11,222 16,221 14,218 16,217 13,214Z"/>
  <path d="M690,314 694,319 681,321 685,326 674,328 678,333 654,335 658,341 716,341 712,335 721,334 717,328 729,327 724,321 732,320 728,314Z"/>
  <path d="M757,315 760,317 753,318 755,321 759,322 761,325 759,326 761,329 785,329 783,326 789,325 787,322 780,321 778,318 778,318 776,315Z"/>
  <path d="M154,320 156,324 173,325 176,328 157,329 159,332 169,333 172,337 193,337 190,333 200,333 197,329 191,328 188,325 188,324 185,320Z"/>
  <path d="M13,107 14,108 14,108 15,110 7,110 8,111 8,112 9,113 26,113 25,112 26,111 25,110 23,110 23,108 22,108 21,107Z"/>
</svg>
