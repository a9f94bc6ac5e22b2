{
  "ring_reach": { "side": 106, "ahead": 555 },
  "phones": [
    [320, 568], [568, 320], [360, 700], [700, 360],
    [360, 740], [740, 360], [390, 844], [844, 390]
  ],
  "tablets_and_desktops": [
    [768, 1024], [1024, 768], [680, 520], [680, 600], [680, 680], [680, 760], [680, 840],
    [680, 920], [680, 1000], [900, 520], [900, 600], [900, 680], [900, 760], [900, 840],
    [900, 920], [900, 1000], [1000, 520], [1000, 600], [1000, 680], [1000, 760], [1000, 840],
    [1000, 920], [1000, 1000], [1900, 520], [1900, 600], [1900, 680], [1900, 760], [1900, 840],
    [1900, 920], [1900, 1000]
  ],
  "edge_cases": [
    [320, 640], [320, 660], [320, 661], [320, 980], [320, 981], [320, 1280], [370, 568],
    [370, 660], [370, 661], [370, 980], [370, 981], [370, 1480], [500, 568], [500, 660],
    [500, 661], [500, 980], [500, 981], [500, 1000], [500, 2000], [501, 568], [501, 660],
    [501, 661], [501, 980], [501, 981], [501, 1002], [501, 2004], [568, 569], [568, 660],
    [568, 661], [568, 980], [568, 981], [568, 1136], [568, 2272], [660, 661], [660, 980],
    [660, 981], [660, 1320], [660, 2640], [661, 662], [661, 980], [661, 981], [661, 1322],
    [661, 2644], [720, 1280], [980, 981], [1440, 1441], [1440, 2880], [1440, 5760]
  ],
  "drawn_at_random": [
    [346, 672], [381, 1128], [389, 762], [391, 625], [392, 901], [394, 1091], [400, 621],
    [418, 801], [445, 594], [447, 1173], [461, 951], [465, 1356], [472, 1011], [481, 573],
    [486, 893], [496, 1009], [538, 962], [545, 1070], [557, 896], [564, 1303], [569, 920],
    [595, 1215], [600, 1155], [611, 1299], [615, 996], [633, 1207], [636, 1013], [637, 1184],
    [667, 805], [682, 930], [692, 1353], [704, 614], [740, 1166], [767, 925], [771, 1298],
    [777, 1112], [791, 975], [813, 718], [818, 1206], [820, 1285], [833, 1020], [833, 1367],
    [844, 1071], [853, 696], [856, 835], [865, 967], [886, 1216], [891, 836], [906, 905],
    [918, 1303], [943, 1063], [948, 705], [950, 1048], [956, 1223], [967, 817], [990, 1335],
    [991, 862], [1007, 862], [1010, 810], [1011, 1280]
  ]
}
