{"id":"0577d12e-b84a-4325-9be7-216fbd990606","place":"/book/MOVE_ID#changes","path":"/book/MOVE_ID","key":"MOVE_ID[]","presets":[],"changes":[[["text"],"{\"kind\":\"text\",\"isOptional\":false,\"names\":[],\"parts\":[],\"rowKey\":null,\"hasPassword\":false}",[0,"All about The move.","All about The move.",null,false,[]],[0,"We went by cart.","We went by cart.",null,false,[]]],[["when"],"{\"kind\":\"cases\",\"isOptional\":false,\"names\":[\"in_year\",\"relative\"],\"parts\":[{\"kind\":\"number\",\"isOptional\":false,\"names\":[],\"parts\":[],\"rowKey\":null,\"hasPassword\":false},{\"kind\":\"record\",\"isOptional\":false,\"names\":[\"years\",\"direction\",\"anchor_id\"],\"parts\":[{\"kind\":\"number\",\"isOptional\":false,\"names\":[],\"parts\":[],\"rowKey\":null,\"hasPassword\":false},{\"kind\":\"parsed\",\"isOptional\":false,\"names\":[],\"parts\":[],\"rowKey\":null,\"hasPassword\":false},{\"kind\":\"text\",\"isOptional\":false,\"names\":[],\"parts\":[],\"rowKey\":null,\"hasPassword\":false}],\"rowKey\":null,\"hasPassword\":false}],\"rowKey\":null,\"hasPassword\":false}",[0,"in_year","in_year",["in_year","relative"],false,[[2,"1960","1960",null,false,[]],[6,"","",null,false,[[0,"","",null,false,[]],[0,"after","after",null,false,[]],[0,"","",null,false,[]]]]]],[0,"in_year","in_year",["in_year","relative"],false,[[2,"1961","1961",null,false,[]],[6,"","",null,false,[[0,"","",null,false,[]],[0,"after","after",null,false,[]],[0,"","",null,false,[]]]]]]]],"fields":{"text":[{"label":"Your memory","text":"We went by cart."}],"when.in_year":[{"label":"Year","text":"1961"}]},"changedAt":1803891610442}
{"id":"1a682893-ce90-4cfc-907f-fd35ea95400e","place":"/write/decade/1#new memory","path":"/write/decade/1","key":"1[[[\"when\"],\"{\\\"kind\\\":\\\"cases\\\",\\\"isOptional\\\":false,\\\"names\\\":[\\\"in_year\\\",\\\"relative\\\"],\\\"parts\\\":[{\\\"kind\\\":\\\"number\\\",\\\"isOptional\\\":false,\\\"names\\\":[],\\\"parts\\\":[],\\\"rowKey\\\":null,\\\"hasPassword\\\":false},{\\\"kind\\\":\\\"record\\\",\\\"isOptional\\\":false,\\\"names\\\":[\\\"years\\\",\\\"direction\\\",\\\"anchor_id\\\"],\\\"parts\\\":[{\\\"kind\\\":\\\"number\\\",\\\"isOptional\\\":false,\\\"names\\\":[],\\\"parts\\\":[],\\\"rowKey\\\":null,\\\"hasPassword\\\":false},{\\\"kind\\\":\\\"parsed\\\",\\\"isOptional\\\":false,\\\"names\\\":[],\\\"parts\\\":[],\\\"rowKey\\\":null,\\\"hasPassword\\\":false},{\\\"kind\\\":\\\"text\\\",\\\"isOptional\\\":false,\\\"names\\\":[],\\\"parts\\\":[],\\\"rowKey\\\":null,\\\"hasPassword\\\":false}],\\\"rowKey\\\":null,\\\"hasPassword\\\":false}],\\\"rowKey\\\":null,\\\"hasPassword\\\":false}\",[0,\"\",\"\",[\"in_year\",\"relative\"],false,[[6,\"\",\"\",null,false,[]],[6,\"\",\"\",null,false,[[0,\"\",\"\",null,false,[]],[0,\"after\",\"after\",null,false,[]],[0,\"\",\"\",null,false,[]]]]]],[0,\"in_year\",\"in_year\",[\"in_year\",\"relative\"],false,[[2,\"\",\"\",null,false,[]],[6,\"\",\"\",null,false,[[0,\"\",\"\",null,false,[]],[0,\"after\",\"after\",null,false,[]],[0,\"\",\"\",null,false,[]]]]]]]]","presets":[[["when"],"{\"kind\":\"cases\",\"isOptional\":false,\"names\":[\"in_year\",\"relative\"],\"parts\":[{\"kind\":\"number\",\"isOptional\":false,\"names\":[],\"parts\":[],\"rowKey\":null,\"hasPassword\":false},{\"kind\":\"record\",\"isOptional\":false,\"names\":[\"years\",\"direction\",\"anchor_id\"],\"parts\":[{\"kind\":\"number\",\"isOptional\":false,\"names\":[],\"parts\":[],\"rowKey\":null,\"hasPassword\":false},{\"kind\":\"parsed\",\"isOptional\":false,\"names\":[],\"parts\":[],\"rowKey\":null,\"hasPassword\":false},{\"kind\":\"text\",\"isOptional\":false,\"names\":[],\"parts\":[],\"rowKey\":null,\"hasPassword\":false}],\"rowKey\":null,\"hasPassword\":false}],\"rowKey\":null,\"hasPassword\":false}",[0,"","",["in_year","relative"],false,[[6,"","",null,false,[]],[6,"","",null,false,[[0,"","",null,false,[]],[0,"after","after",null,false,[]],[0,"","",null,false,[]]]]]],[0,"in_year","in_year",["in_year","relative"],false,[[2,"","",null,false,[]],[6,"","",null,false,[[0,"","",null,false,[]],[0,"after","after",null,false,[]],[0,"","",null,false,[]]]]]]]],"changes":[[["text"],"{\"kind\":\"text\",\"isOptional\":false,\"names\":[],\"parts\":[],\"rowKey\":null,\"hasPassword\":false}",[0,"","",null,false,[]],[0,"Snow.","Snow.",null,false,[]]],[["when"],"{\"kind\":\"cases\",\"isOptional\":false,\"names\":[\"in_year\",\"relative\"],\"parts\":[{\"kind\":\"number\",\"isOptional\":false,\"names\":[],\"parts\":[],\"rowKey\":null,\"hasPassword\":false},{\"kind\":\"record\",\"isOptional\":false,\"names\":[\"years\",\"direction\",\"anchor_id\"],\"parts\":[{\"kind\":\"number\",\"isOptional\":false,\"names\":[],\"parts\":[],\"rowKey\":null,\"hasPassword\":false},{\"kind\":\"parsed\",\"isOptional\":false,\"names\":[],\"parts\":[],\"rowKey\":null,\"hasPassword\":false},{\"kind\":\"text\",\"isOptional\":false,\"names\":[],\"parts\":[],\"rowKey\":null,\"hasPassword\":false}],\"rowKey\":null,\"hasPassword\":false}],\"rowKey\":null,\"hasPassword\":false}",[0,"in_year","in_year",["in_year","relative"],false,[[2,"","",null,false,[]],[6,"","",null,false,[[0,"","",null,false,[]],[0,"after","after",null,false,[]],[0,"","",null,false,[]]]]]],[0,"in_year","in_year",["in_year","relative"],false,[[2,"1955","1955",null,false,[]],[6,"","",null,false,[[0,"","",null,false,[]],[0,"after","after",null,false,[]],[0,"","",null,false,[]]]]]]]],"fields":{"text":[{"label":"Your memory","text":"Snow."}],"when":[{"label":"When was this?","text":"I know the year"}],"when.in_year":[{"label":"Year","text":"1955"}]},"changedAt":1803891605388}
{"id":"41c5386c-6e89-45b8-83a8-f067a1b5bcee","place":"/write#new memory","path":"/write","key":"1[[[\"when\"],\"{\\\"kind\\\":\\\"cases\\\",\\\"isOptional\\\":false,\\\"names\\\":[\\\"in_year\\\",\\\"relative\\\"],\\\"parts\\\":[{\\\"kind\\\":\\\"number\\\",\\\"isOptional\\\":false,\\\"names\\\":[],\\\"parts\\\":[],\\\"rowKey\\\":null,\\\"hasPassword\\\":false},{\\\"kind\\\":\\\"record\\\",\\\"isOptional\\\":false,\\\"names\\\":[\\\"years\\\",\\\"direction\\\",\\\"anchor_id\\\"],\\\"parts\\\":[{\\\"kind\\\":\\\"number\\\",\\\"isOptional\\\":false,\\\"names\\\":[],\\\"parts\\\":[],\\\"rowKey\\\":null,\\\"hasPassword\\\":false},{\\\"kind\\\":\\\"parsed\\\",\\\"isOptional\\\":false,\\\"names\\\":[],\\\"parts\\\":[],\\\"rowKey\\\":null,\\\"hasPassword\\\":false},{\\\"kind\\\":\\\"text\\\",\\\"isOptional\\\":false,\\\"names\\\":[],\\\"parts\\\":[],\\\"rowKey\\\":null,\\\"hasPassword\\\":false}],\\\"rowKey\\\":null,\\\"hasPassword\\\":false}],\\\"rowKey\\\":null,\\\"hasPassword\\\":false}\",[0,\"\",\"\",[\"in_year\",\"relative\"],false,[[6,\"\",\"\",null,false,[]],[6,\"\",\"\",null,false,[[0,\"\",\"\",null,false,[]],[0,\"after\",\"after\",null,false,[]],[0,\"\",\"\",null,false,[]]]]]],[0,\"in_year\",\"in_year\",[\"in_year\",\"relative\"],false,[[2,\"\",\"\",null,false,[]],[6,\"\",\"\",null,false,[[0,\"\",\"\",null,false,[]],[0,\"after\",\"after\",null,false,[]],[0,\"\",\"\",null,false,[]]]]]]]]","presets":[[["when"],"{\"kind\":\"cases\",\"isOptional\":false,\"names\":[\"in_year\",\"relative\"],\"parts\":[{\"kind\":\"number\",\"isOptional\":false,\"names\":[],\"parts\":[],\"rowKey\":null,\"hasPassword\":false},{\"kind\":\"record\",\"isOptional\":false,\"names\":[\"years\",\"direction\",\"anchor_id\"],\"parts\":[{\"kind\":\"number\",\"isOptional\":false,\"names\":[],\"parts\":[],\"rowKey\":null,\"hasPassword\":false},{\"kind\":\"parsed\",\"isOptional\":false,\"names\":[],\"parts\":[],\"rowKey\":null,\"hasPassword\":false},{\"kind\":\"text\",\"isOptional\":false,\"names\":[],\"parts\":[],\"rowKey\":null,\"hasPassword\":false}],\"rowKey\":null,\"hasPassword\":false}],\"rowKey\":null,\"hasPassword\":false}",[0,"","",["in_year","relative"],false,[[6,"","",null,false,[]],[6,"","",null,false,[[0,"","",null,false,[]],[0,"after","after",null,false,[]],[0,"","",null,false,[]]]]]],[0,"in_year","in_year",["in_year","relative"],false,[[2,"","",null,false,[]],[6,"","",null,false,[[0,"","",null,false,[]],[0,"after","after",null,false,[]],[0,"","",null,false,[]]]]]]]],"changes":[[["title"],"{\"kind\":\"text\",\"isOptional\":false,\"names\":[],\"parts\":[],\"rowKey\":null,\"hasPassword\":false}",[0,"","",null,false,[]],[0,"The shop","The shop",null,false,[]]],[["text"],"{\"kind\":\"text\",\"isOptional\":false,\"names\":[],\"parts\":[],\"rowKey\":null,\"hasPassword\":false}",[0,"","",null,false,[]],[0,"We sold buttons.","We sold buttons.",null,false,[]]],[["when"],"{\"kind\":\"cases\",\"isOptional\":false,\"names\":[\"in_year\",\"relative\"],\"parts\":[{\"kind\":\"number\",\"isOptional\":false,\"names\":[],\"parts\":[],\"rowKey\":null,\"hasPassword\":false},{\"kind\":\"record\",\"isOptional\":false,\"names\":[\"years\",\"direction\",\"anchor_id\"],\"parts\":[{\"kind\":\"number\",\"isOptional\":false,\"names\":[],\"parts\":[],\"rowKey\":null,\"hasPassword\":false},{\"kind\":\"parsed\",\"isOptional\":false,\"names\":[],\"parts\":[],\"rowKey\":null,\"hasPassword\":false},{\"kind\":\"text\",\"isOptional\":false,\"names\":[],\"parts\":[],\"rowKey\":null,\"hasPassword\":false}],\"rowKey\":null,\"hasPassword\":false}],\"rowKey\":null,\"hasPassword\":false}",[0,"in_year","in_year",["in_year","relative"],false,[[2,"","",null,false,[]],[6,"","",null,false,[[0,"","",null,false,[]],[0,"after","after",null,false,[]],[0,"","",null,false,[]]]]]],[0,"relative","relative",["in_year","relative"],false,[[6,"","",null,false,[]],[2,"","",null,false,[[0,"2","2",null,false,[]],[0,"before","before",null,false,[]],[0,"The move (1960)","MOVE_ID",null,false,[]]]]]]],[["readers"],"{\"kind\":\"list\",\"isOptional\":false,\"names\":[],\"parts\":[{\"kind\":\"text\",\"isOptional\":false,\"names\":[],\"parts\":[],\"rowKey\":null,\"hasPassword\":false}],\"rowKey\":null,\"hasPassword\":false}",[0,"","",null,false,[]],[0,"","",null,false,[[0,"LENA_ID","LENA_ID",null,false,[]]]]]],"fields":{"text":[{"label":"Your memory","text":"We sold buttons."}],"title":[{"label":"A title for it","text":"The shop"}],"when":[{"label":"When was this?","text":"Count from another memory"}],"when.relative.years":[{"label":"How many years","text":"2"}],"when.relative.direction":[{"label":"Before or after","text":"before"}],"when.relative.anchor_id":[{"label":"Which memory","text":"The move (1960)"}],"readers":[{"label":"Who may read it?","text":"Lena"}]},"changedAt":1803891600334}
