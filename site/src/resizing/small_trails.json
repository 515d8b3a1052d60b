{"routes":[{"animal":"dog","seed":4196761589,"points":[[-1,-324],[-1,-324],[-1,-323],[-1,-320],[-1,-316],[-1,-313],[-1,-310],[-1,-307],[-1,-303],[-1,-300],[-1,-297],[-1,-294],[-1,-290],[-1,-287],[-1,-284],[-1,-281],[-1,-278],[-1,-274],[-1,-271],[-1,-268],[-1,-265],[-1,-261],[-1,-258],[-1,-255],[-1,-252],[-1,-249],[-1,-245],[-1,-242],[-1,-239],[-1,-236],[-1,-232],[-1,-229],[-1,-226],[-1,-223],[-1,-220],[-1,-216],[-1,-213],[-1,-210],[-1,-207],[-1,-203],[-1,-200],[-1,-197],[-1,-194],[-1,-190],[-1,-187],[-1,-184],[-1,-181],[-1,-178],[-1,-174],[-1,-171],[-1,-168],[-1,-165],[-1,-161],[-1,-158],[-1,-155],[-1,-152],[-1,-149],[-1,-145],[-1,-142],[-1,-139],[-1,-136],[-1,-132],[-1,-129],[-1,-126],[-1,-123],[-1,-120],[-1,-116],[-1,-113],[-1,-110],[-1,-107],[-1,-103],[-1,-100],[-1,-97],[-1,-94],[-1,-90],[-1,-87],[-1,-84],[-1,-81],[-1,-78],[-1,-74],[-1,-71],[-1,-68],[-1,-65],[-1,-61],[-1,-58],[-1,-55],[-1,-52],[-1,-49],[-1,-45],[-1,-42],[-1,-39],[-1,-36],[-1,-32],[-1,-29],[-1,-26],[-1,-23],[-1,-20],[-1,-16],[-1,-13],[-1,-10],[-1,-7],[-1,-3],[-1,0],[-1,3],[-1,6],[-1,10],[-1,13],[-1,16],[-1,19],[-1,22],[-1,26],[-1,29],[-1,32],[-1,35],[-1,39],[-1,42],[-1,45],[-1,48],[-1,51],[-1,55],[-1,58],[-1,61],[-1,64],[-1,68],[-1,71],[-1,74],[-1,77],[-1,80],[-1,84],[-1,87],[-1,90],[-1,93],[-1,97],[-1,100],[-1,103],[-1,106],[-1,110],[-1,113],[-1,116],[-1,119],[-1,122],[-1,126],[-1,129],[-1,132],[-1,135],[-1,139],[-1,142],[-1,145],[-1,148],[-1,151],[-1,155],[-1,158],[-1,161],[-1,164],[-1,168],[-1,171],[-1,174],[-1,177],[-1,180],[-1,184],[-1,187],[-1,190],[-1,193],[-1,197],[-1,200],[-1,203],[-1,206],[-1,210],[-1,213],[-1,216],[-1,219],[-1,222],[-1,226],[-1,229],[-1,232],[-1,235],[-1,239],[-1,242],[-1,245],[-1,248],[-1,251],[-1,255],[-1,258],[-1,261],[-1,264],[-1,268],[-1,271],[-1,274],[-1,277],[-1,280],[-1,284],[-1,287],[-1,290],[-1,293],[-1,297],[-1,300],[-1,303],[-1,306],[-1,310],[-1,313],[-1,316],[-1,316]],"views":[[0,371,562,0.62]]},{"animal":"horse","seed":1236671816,"points":[[-904,0],[-902,0],[-896,0],[-890,0],[-884,0],[-877,0],[-871,0],[-865,0],[-859,0],[-852,0],[-846,0],[-840,0],[-833,0],[-827,0],[-821,0],[-815,0],[-808,0],[-802,0],[-796,0],[-790,0],[-783,0],[-777,0],[-771,0],[-764,0],[-758,0],[-752,0],[-746,0],[-739,0],[-733,0],[-727,0],[-720,0],[-714,0],[-708,0],[-702,0],[-695,0],[-689,0],[-683,0],[-677,0],[-670,0],[-664,0],[-658,0],[-651,0],[-645,0],[-639,0],[-633,0],[-626,0],[-620,0],[-614,0],[-608,0],[-601,0],[-595,0],[-589,0],[-582,0],[-576,0],[-570,0],[-564,0],[-557,0],[-551,0],[-545,0],[-538,0],[-532,0],[-526,0],[-520,0],[-513,0],[-507,0],[-501,0],[-495,0],[-488,0],[-482,0],[-476,0],[-469,0],[-463,0],[-457,0],[-451,0],[-444,0],[-438,0],[-432,0],[-425,0],[-419,0],[-413,0],[-407,0],[-400,0],[-394,0],[-388,0],[-382,0],[-375,0],[-369,0],[-363,0],[-356,0],[-350,0],[-344,0],[-338,0],[-331,0],[-325,0],[-319,0],[-313,0],[-306,0],[-300,0],[-294,0],[-287,0],[-281,0],[-275,0],[-269,0],[-262,0],[-256,0],[-250,0],[-243,0],[-237,0],[-231,0],[-225,0],[-218,0],[-212,0],[-206,0],[-200,0],[-193,0],[-187,0],[-181,0],[-174,0],[-168,0],[-162,0],[-156,0],[-149,0],[-143,0],[-137,0],[-131,0],[-124,0],[-118,0],[-112,0],[-105,0],[-99,0],[-93,0],[-87,0],[-80,0],[-74,0],[-68,0],[-61,0],[-55,0],[-49,0],[-43,0],[-36,0],[-30,0],[-24,0],[-18,0],[-11,0],[-5,0],[1,0],[8,0],[14,0],[20,0],[26,0],[33,0],[39,0],[45,0],[51,0],[58,0],[64,0],[70,0],[77,0],[83,0],[89,0],[95,0],[102,0],[108,0],[114,0],[121,0],[127,0],[133,0],[139,0],[146,0],[152,0],[158,0],[164,0],[171,0],[177,0],[183,0],[190,0],[196,0],[202,0],[208,0],[215,0],[221,0],[227,0],[233,0],[240,0],[246,0],[252,0],[259,0],[265,0],[271,0],[277,0],[284,0],[290,0],[296,0],[303,0],[309,0],[315,0],[321,0],[328,0],[334,0],[340,0],[346,0],[353,0],[359,0],[365,0],[372,0],[378,0],[384,0],[390,0],[397,0],[403,0],[409,0],[415,0],[422,0],[428,0],[434,0],[441,0],[447,0],[453,0],[459,0],[466,0],[472,0],[478,0],[485,0],[491,0],[497,0],[503,0],[510,0],[516,0],[522,0],[528,0],[535,0],[541,0],[547,0],[554,0],[560,0],[566,0],[572,0],[579,0],[585,0],[591,0],[598,0],[604,0],[610,0],[616,0],[623,0],[629,0],[635,0],[641,0],[648,0],[654,0],[660,0],[667,0],[673,0],[679,0],[685,0],[692,0],[698,0],[704,0],[710,0],[717,0],[723,0],[729,0],[736,0],[742,0],[748,0],[754,0],[761,0],[767,0],[773,0],[780,0],[786,0],[792,0],[798,0],[805,0],[811,0],[817,0],[823,0],[830,0],[836,0],[842,0],[849,0],[855,0],[861,0],[867,0],[874,0],[880,0],[886,0],[892,0],[899,0],[905,0],[911,0],[911,0]],"views":[[0,776,270,0.318668988440212]]},{"animal":"person","seed":3768558466,"points":[[-480,-1129],[-480,-1123],[-480,-1112],[-480,-1100],[-480,-1089],[-480,-1078],[-480,-1067],[-480,-1055],[-480,-1044],[-480,-1033],[-480,-1022],[-480,-1010],[-480,-999],[-480,-988],[-480,-977],[-480,-965],[-480,-954],[-480,-943],[-480,-932],[-480,-921],[-480,-909],[-480,-898],[-480,-887],[-480,-876],[-480,-864],[-480,-853],[-480,-842],[-480,-831],[-480,-819],[-480,-808],[-480,-797],[-480,-786],[-480,-775],[-480,-763],[-480,-752],[-480,-741],[-480,-730],[-480,-718],[-480,-707],[-480,-696],[-480,-685],[-480,-673],[-480,-662],[-480,-651],[-480,-640],[-480,-628],[-480,-617],[-480,-606],[-480,-595],[-480,-584],[-480,-572],[-480,-561],[-480,-550],[-480,-539],[-480,-527],[-480,-516],[-480,-505],[-480,-494],[-480,-482],[-480,-471],[-480,-460],[-480,-449],[-480,-438],[-480,-426],[-480,-415],[-480,-404],[-480,-393],[-480,-381],[-480,-370],[-480,-359],[-480,-348],[-480,-336],[-480,-325],[-480,-314],[-480,-303],[-480,-291],[-480,-280],[-480,-269],[-480,-258],[-480,-247],[-480,-235],[-480,-224],[-480,-213],[-480,-202],[-480,-190],[-480,-179],[-480,-168],[-480,-157],[-480,-145],[-480,-134],[-480,-123],[-480,-112],[-480,-100],[-480,-89],[-480,-78],[-480,-67],[-480,-56],[-480,-44],[-480,-33],[-480,-22],[-480,-11],[-480,1],[-480,12],[-480,23],[-480,34],[-480,46],[-480,57],[-480,68],[-480,79],[-480,90],[-480,102],[-480,113],[-480,124],[-480,135],[-480,147],[-480,158],[-480,169],[-480,180],[-480,192],[-480,203],[-480,214],[-480,225],[-480,237],[-480,248],[-480,259],[-480,270],[-480,281],[-480,293],[-480,304],[-480,315],[-480,326],[-480,338],[-480,349],[-480,360],[-480,371],[-480,383],[-480,394],[-480,405],[-480,416],[-480,428],[-480,439],[-480,450],[-480,461],[-480,472],[-480,484],[-480,495],[-480,506],[-480,517],[-480,529],[-480,540],[-480,551],[-480,562],[-480,574],[-480,585],[-480,596],[-480,607],[-480,618],[-480,630],[-480,641],[-480,652],[-480,663],[-480,675],[-480,686],[-480,697],[-480,708],[-480,720],[-480,731],[-480,742],[-480,753],[-480,765],[-480,776],[-480,787],[-480,798],[-480,809],[-480,821],[-480,832],[-480,843],[-480,854],[-480,866],[-480,877],[-480,888],[-480,899],[-480,911],[-480,922],[-480,933],[-480,944],[-480,955],[-480,967],[-480,978],[-480,989],[-480,1000],[-480,1012],[-480,1023],[-480,1034],[-480,1045],[-480,1057],[-480,1068],[-480,1079],[-480,1090],[-480,1102],[-480,1113],[-480,1113]],"views":[[0,371,562,0.1780345296358777]]}]}
