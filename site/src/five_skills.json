{"seed":156,"number":10,"site":{"name":"Osier Meadow","bank":{"ground":[2,6,11,16,23,29,36,41,43,
46,46,49,51,54,57,61,63,67,71,73,77,81,83,86,89,91,94,96,97,94,89,84,79,76,76,77,77,77,78,78,78,
79,79,82,86,91,94,97,101,107,113,121,128,137,146,153,161,166,172,176],"river":[65,75,90,100,100,
90,90,85,80,100,60,60,60,60,55,60,55,55,55,50,50,45,40,40,40,40,35,35,40,45],
"hollow":{"extent":{"first":29,"last":46},"levels":[65,75,90,100,100,95,95,90,90,100,95,95,90,90,
85,85,85,80,80,75,75,75,70,70,65,65,65,60,60,55]}},"orders":[{"species":"mudspade","width":2,
"fills_ground":true},{"species":"newtflower","width":6,"fills_ground":false},
{"species":"ottertongue","width":7,"fills_ground":false}],"answer":[{"first":14,"last":20},
{"first":22,"last":27},{"first":34,"last":40}]},"focus":"hollow","hint":"unaided",
"bands":[{"first":14,"last":20},{"first":22,"last":27},{"first":34,"last":40}],"runs":1,
"is_marked":true,"progress":{"skills":[{"credits":2,"hint":"unaided"},{"credits":2,
"hint":"unaided"},{"credits":2,"hint":"unaided"},{"credits":2,"hint":"unaided"},{"credits":2,
"hint":"unaided"}]},"next_focus":"average","notebook":[{"number":1,"site_name":"Grebe Ford",
"focus":"average","outcome":"unaided"},{"number":2,"site_name":"Tanner’s Bend","focus":"spring",
"outcome":"unaided"},{"number":3,"site_name":"Miller’s Reach","focus":"drawdown",
"outcome":"unaided"},{"number":4,"site_name":"Bittern Reach","focus":"peak","outcome":"unaided"},
{"number":5,"site_name":"Kingfisher Landing","focus":"hollow","outcome":"unaided"},{"number":6,
"site_name":"Tanner’s Reach","focus":"average","outcome":"unaided"},{"number":7,
"site_name":"Miller’s Landing","focus":"spring","outcome":"unaided"},{"number":8,
"site_name":"Plover Bend","focus":"drawdown","outcome":"unaided"},{"number":9,
"site_name":"Bittern Reach","focus":"peak","outcome":"unaided"},{"number":10,
"site_name":"Osier Meadow","focus":"hollow","outcome":"unaided"}],"past_rivers":[[80,95,115,130,
125,130,125,120,120,120,110,90,80,80,75,75,70,70,105,65,60,55,55,55,50,55,50,55,65,70],[95,125,
150,145,145,145,140,140,140,170,135,120,105,95,90,85,85,85,80,80,80,75,75,70,75,70,70,70,70,75],
[80,85,90,85,85,85,85,80,80,80,80,75,75,75,70,100,70,65,55,40,25,25,25,20,20,25,25,30,30,35],[75,
80,85,85,90,85,85,85,85,80,80,80,75,75,70,70,150,65,65,60,55,50,45,45,45,40,40,45,55,60],[90,110,
125,155,125,125,120,120,125,120,110,95,80,80,80,75,75,75,70,65,65,60,65,60,60,55,60,60,65,80],[85,
110,125,125,125,125,125,125,125,110,95,80,80,80,110,75,70,70,65,60,50,45,50,45,45,45,50,60,60,60],
[80,95,110,115,115,110,110,105,95,75,65,65,65,65,60,55,60,60,50,65,40,35,30,30,35,35,40,45,50,50],
[65,70,75,80,80,75,75,75,75,75,75,70,70,65,60,60,90,55,45,25,10,10,10,10,10,10,10,10,15,20],[75,
80,85,85,90,85,85,85,85,80,75,70,70,70,65,65,65,60,60,155,55,50,50,45,45,45,45,50,60,60]]}
