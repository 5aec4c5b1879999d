{"id":"0343ff99-e6f1-48dc-8972-188ed1b8f9cc","place":"/rounds/ROUND#receipt ROUND ALTO","path":"/rounds/ROUND","key":"32,ALTO,0[[[],\"{\\\"kind\\\":\\\"record\\\",\\\"isOptional\\\":true,\\\"names\\\":[\\\"given\\\",\\\"bought\\\"],\\\"parts\\\":[{\\\"kind\\\":\\\"number\\\",\\\"isOptional\\\":false,\\\"names\\\":[],\\\"parts\\\":[],\\\"rowKey\\\":null,\\\"hasPassword\\\":false},{\\\"kind\\\":\\\"number\\\",\\\"isOptional\\\":true,\\\"names\\\":[],\\\"parts\\\":[],\\\"rowKey\\\":null,\\\"hasPassword\\\":false}],\\\"rowKey\\\":null,\\\"hasPassword\\\":false}\",[5,\"\",\"\",null,false,[[0,\"\",\"\",null,false,[]],[5,\"\",\"\",null,false,[]]],[[0,\"\",\"\",null,false,[]],[5,\"\",\"\",null,false,[]]]],[5,\"\",\"\",null,false,[[0,\"40\",\"40\",null,false,[]],[5,\"\",\"\",null,false,[]]],[[0,\"\",\"\",null,false,[]],[5,\"\",\"\",null,false,[]]]]]]","presets":[[[],"{\"kind\":\"record\",\"isOptional\":true,\"names\":[\"given\",\"bought\"],\"parts\":[{\"kind\":\"number\",\"isOptional\":false,\"names\":[],\"parts\":[],\"rowKey\":null,\"hasPassword\":false},{\"kind\":\"number\",\"isOptional\":true,\"names\":[],\"parts\":[],\"rowKey\":null,\"hasPassword\":false}],\"rowKey\":null,\"hasPassword\":false}",[5,"","",null,false,[[0,"","",null,false,[]],[5,"","",null,false,[]]],[[0,"","",null,false,[]],[5,"","",null,false,[]]]],[5,"","",null,false,[[0,"40","40",null,false,[]],[5,"","",null,false,[]]],[[0,"","",null,false,[]],[5,"","",null,false,[]]]]]],"changes":[[["given"],"{\"kind\":\"number\",\"isOptional\":false,\"names\":[],\"parts\":[],\"rowKey\":null,\"hasPassword\":false}",[0,"40","40",null,false,[]],[0,"33","33",null,false,[]]]],"fields":{"given":[{"label":"Liters taken aboard","text":"33"}]},"changedAt":1803891600587}
