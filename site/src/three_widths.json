{"seed":6,"number":4,"site":{"name":"Sample Bank","bank":{"ground":[0,3,6,9,12,15,18,21,24,27,
30,33,36,39,42,45,48,51,54,57,60,63,66,69,72,75,78,81,84,87,90,93,96,99,102,105,108,111,114,117,
120,123,126,129,132,135,138,141,144,147,150,153,156,159,162,165,168,171,174,177],"river":[60,60,
110,110,110,110,110,110,110,110,60,60,60,60,60,140,60,60,60,60,60,60,30,30,30,30,30,30,60,60]},
"orders":[{"species":"pewter_rush","width":4},{"species":"ferry_sedge","width":6},
{"species":"snipebell","width":3}],"answer":[{"first":21,"last":24},{"first":22,"last":27},
{"first":37,"last":39}]},"focus":"average","hint":"unaided","bands":[{"first":21,"last":24},
null,null],"runs":0,"is_marked":false,"progress":{"skills":[{"credits":1,"hint":"unaided"},
{"credits":0,"hint":"nudge"},{"credits":0,"hint":"unaided"},{"credits":0,"hint":"unaided"},
{"credits":0,"hint":"unaided"}]},"next_focus":"average","notebook":[{"number":1,
"site_name":"Grebe Ford","focus":"average","outcome":"unaided"},{"number":2,
"site_name":"Curlew Bend","focus":"spring","outcome":{"missed":"spring"}},{"number":3,
"site_name":"Vole Reach","focus":"spring","outcome":"hinted"}],"past_rivers":[[80,95,115,130,
125,130,125,120,120,120,110,90,80,80,75,75,70,70,105,65,60,55,55,55,50,55,50,55,65,70],[95,120,
145,145,140,140,140,135,135,125,105,90,90,90,120,85,90,85,80,75,70,65,65,65,65,65,65,75,70,75],
[80,95,110,120,155,120,120,115,110,105,90,85,80,75,80,75,75,75,75,65,70,70,65,65,65,65,65,70,70,
75]]}
