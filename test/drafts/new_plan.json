{"id":"20bacf5a-8978-40aa-abfe-e1d286feac12","place":"/plan#plan","path":"/plan","key":"1[[[\"home\"],\"{\\\"kind\\\":\\\"text\\\",\\\"isOptional\\\":false,\\\"names\\\":[],\\\"parts\\\":[],\\\"rowKey\\\":null,\\\"hasPassword\\\":false}\",[0,\"\",\"\",null,false,[]],[0,\"Mission\",\"Mission\",null,false,[]]],[[\"capacity\"],\"{\\\"kind\\\":\\\"number\\\",\\\"isOptional\\\":false,\\\"names\\\":[],\\\"parts\\\":[],\\\"rowKey\\\":null,\\\"hasPassword\\\":false}\",[0,\"\",\"\",null,false,[]],[0,\"60\",\"60\",null,false,[]]],[[\"route\"],\"{\\\"kind\\\":\\\"list\\\",\\\"isOptional\\\":false,\\\"names\\\":[],\\\"parts\\\":[{\\\"kind\\\":\\\"record\\\",\\\"isOptional\\\":false,\\\"names\\\":[\\\"needed\\\",\\\"to\\\"],\\\"parts\\\":[{\\\"kind\\\":\\\"number\\\",\\\"isOptional\\\":false,\\\"names\\\":[],\\\"parts\\\":[],\\\"rowKey\\\":null,\\\"hasPassword\\\":false},{\\\"kind\\\":\\\"record\\\",\\\"isOptional\\\":true,\\\"names\\\":[\\\"village_id\\\",\\\"way\\\",\\\"day\\\"],\\\"parts\\\":[{\\\"kind\\\":\\\"text\\\",\\\"isOptional\\\":false,\\\"names\\\":[],\\\"parts\\\":[],\\\"rowKey\\\":null,\\\"hasPassword\\\":false},{\\\"kind\\\":\\\"parsed\\\",\\\"isOptional\\\":false,\\\"names\\\":[],\\\"parts\\\":[],\\\"rowKey\\\":null,\\\"hasPassword\\\":false},{\\\"kind\\\":\\\"parsed\\\",\\\"isOptional\\\":true,\\\"names\\\":[],\\\"parts\\\":[],\\\"rowKey\\\":null,\\\"hasPassword\\\":false}],\\\"rowKey\\\":null,\\\"hasPassword\\\":false}],\\\"rowKey\\\":null,\\\"hasPassword\\\":false}],\\\"rowKey\\\":null,\\\"hasPassword\\\":false}\",[0,\"\",\"\",null,false,[]],[0,\"\",\"\",null,false,[[0,\"\",\"\",null,false,[[0,\"20\",\"20\",null,false,[]],[1,\"\",\"\",null,false,[[0,\"ALTO\",\"ALTO\",null,false,[]],[0,\"up\",\"up\",null,false,[]],[5,\"\",\"\",null,false,[]]]]]],[0,\"\",\"\",null,false,[[0,\"25\",\"25\",null,false,[]],[1,\"\",\"\",null,false,[[0,\"BOCA\",\"BOCA\",null,false,[]],[0,\"up\",\"up\",null,false,[]],[5,\"\",\"\",null,false,[]]]]]],[0,\"\",\"\",null,false,[[0,\"15\",\"15\",null,false,[]],[1,\"\",\"\",null,false,[[0,\"CRUZ\",\"CRUZ\",null,false,[]],[0,\"up\",\"up\",null,false,[]],[5,\"\",\"\",null,false,[]]]]]],[0,\"\",\"\",null,false,[[0,\"40\",\"40\",null,false,[]],[5,\"\",\"\",null,false,[[0,\"\",\"\",null,false,[]],[0,\"up\",\"up\",null,false,[]],[5,\"\",\"\",null,false,[]]],[[0,\"\",\"\",null,false,[]],[0,\"up\",\"up\",null,false,[]],[5,\"\",\"\",null,false,[]]]]]]]]]]","presets":[[["home"],"{\"kind\":\"text\",\"isOptional\":false,\"names\":[],\"parts\":[],\"rowKey\":null,\"hasPassword\":false}",[0,"","",null,false,[]],[0,"Mission","Mission",null,false,[]]],[["capacity"],"{\"kind\":\"number\",\"isOptional\":false,\"names\":[],\"parts\":[],\"rowKey\":null,\"hasPassword\":false}",[0,"","",null,false,[]],[0,"60","60",null,false,[]]],[["route"],"{\"kind\":\"list\",\"isOptional\":false,\"names\":[],\"parts\":[{\"kind\":\"record\",\"isOptional\":false,\"names\":[\"needed\",\"to\"],\"parts\":[{\"kind\":\"number\",\"isOptional\":false,\"names\":[],\"parts\":[],\"rowKey\":null,\"hasPassword\":false},{\"kind\":\"record\",\"isOptional\":true,\"names\":[\"village_id\",\"way\",\"day\"],\"parts\":[{\"kind\":\"text\",\"isOptional\":false,\"names\":[],\"parts\":[],\"rowKey\":null,\"hasPassword\":false},{\"kind\":\"parsed\",\"isOptional\":false,\"names\":[],\"parts\":[],\"rowKey\":null,\"hasPassword\":false},{\"kind\":\"parsed\",\"isOptional\":true,\"names\":[],\"parts\":[],\"rowKey\":null,\"hasPassword\":false}],\"rowKey\":null,\"hasPassword\":false}],\"rowKey\":null,\"hasPassword\":false}],\"rowKey\":null,\"hasPassword\":false}",[0,"","",null,false,[]],[0,"","",null,false,[[0,"","",null,false,[[0,"20","20",null,false,[]],[1,"","",null,false,[[0,"ALTO","ALTO",null,false,[]],[0,"up","up",null,false,[]],[5,"","",null,false,[]]]]]],[0,"","",null,false,[[0,"25","25",null,false,[]],[1,"","",null,false,[[0,"BOCA","BOCA",null,false,[]],[0,"up","up",null,false,[]],[5,"","",null,false,[]]]]]],[0,"","",null,false,[[0,"15","15",null,false,[]],[1,"","",null,false,[[0,"CRUZ","CRUZ",null,false,[]],[0,"up","up",null,false,[]],[5,"","",null,false,[]]]]]],[0,"","",null,false,[[0,"40","40",null,false,[]],[5,"","",null,false,[[0,"","",null,false,[]],[0,"up","up",null,false,[]],[5,"","",null,false,[]]],[[0,"","",null,false,[]],[0,"up","up",null,false,[]],[5,"","",null,false,[]]]]]]]]]],"changes":[[["name"],"{\"kind\":\"text\",\"isOptional\":false,\"names\":[],\"parts\":[],\"rowKey\":null,\"hasPassword\":false}",[0,"","",null,false,[]],[0,"Easter round","Easter round",null,false,[]]],[["route"],"{\"kind\":\"list\",\"isOptional\":false,\"names\":[],\"parts\":[{\"kind\":\"record\",\"isOptional\":false,\"names\":[\"needed\",\"to\"],\"parts\":[{\"kind\":\"number\",\"isOptional\":false,\"names\":[],\"parts\":[],\"rowKey\":null,\"hasPassword\":false},{\"kind\":\"record\",\"isOptional\":true,\"names\":[\"village_id\",\"way\",\"day\"],\"parts\":[{\"kind\":\"text\",\"isOptional\":false,\"names\":[],\"parts\":[],\"rowKey\":null,\"hasPassword\":false},{\"kind\":\"parsed\",\"isOptional\":false,\"names\":[],\"parts\":[],\"rowKey\":null,\"hasPassword\":false},{\"kind\":\"parsed\",\"isOptional\":true,\"names\":[],\"parts\":[],\"rowKey\":null,\"hasPassword\":false}],\"rowKey\":null,\"hasPassword\":false}],\"rowKey\":null,\"hasPassword\":false}],\"rowKey\":null,\"hasPassword\":false}",[0,"","",null,false,[[0,"","",null,false,[[0,"20","20",null,false,[]],[1,"","",null,false,[[0,"ALTO","ALTO",null,false,[]],[0,"up","up",null,false,[]],[5,"","",null,false,[]]]]]],[0,"","",null,false,[[0,"25","25",null,false,[]],[1,"","",null,false,[[0,"BOCA","BOCA",null,false,[]],[0,"up","up",null,false,[]],[5,"","",null,false,[]]]]]],[0,"","",null,false,[[0,"15","15",null,false,[]],[1,"","",null,false,[[0,"CRUZ","CRUZ",null,false,[]],[0,"up","up",null,false,[]],[5,"","",null,false,[]]]]]],[0,"","",null,false,[[0,"40","40",null,false,[]],[5,"","",null,false,[[0,"","",null,false,[]],[0,"up","up",null,false,[]],[5,"","",null,false,[]]],[[0,"","",null,false,[]],[0,"up","up",null,false,[]],[5,"","",null,false,[]]]]]]]],[0,"","",null,false,[[0,"","",null,false,[[0,"20","20",null,false,[]],[1,"","",null,false,[[0,"ALTO","ALTO",null,false,[]],[0,"up","up",null,false,[]],[5,"","",null,false,[]]]]]],[0,"","",null,false,[[0,"40","40",null,false,[]],[1,"","",null,false,[[0,"CRUZ","CRUZ",null,false,[]],[0,"up","up",null,false,[]],[5,"","",null,false,[]]]]]],[0,"","",null,false,[[0,"40","40",null,false,[]],[5,"","",null,false,[[0,"","",null,false,[]],[0,"up","up",null,false,[]],[5,"","",null,false,[]]],[[0,"","",null,false,[]],[0,"up","up",null,false,[]],[5,"","",null,false,[]]]]]]]]]],"fields":{"name":[{"label":"Name","text":"Easter round"}],"route.0.needed":[{"label":"Liters from Mission","text":"20"}],"route.0.to.day":[],"route.1.needed":[{"label":"Liters from Alto","text":"40"}],"route.1.to.day":[],"route.2.needed":[{"label":"Liters from Cruz","text":"40"}],"-":[{"label":"","text":"You removed a row."}]},"changedAt":1803891600421}
