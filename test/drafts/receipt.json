{"id":"0343ff99-e6f1-48dc-8972-188ed1b8f9cc","place":"/receipt ROUND ALTO","path":"/rounds/ROUND","key":"32,ALTO,0[]","presets":[],"changes":[[[],"{\"kind\":\"cases\",\"isOptional\":false,\"names\":[\"unmarked\",\"saved\",\"entered\"],\"parts\":[{\"kind\":\"text\",\"isOptional\":false,\"names\":[],\"parts\":[],\"rowKey\":null,\"hasPassword\":false},{\"kind\":\"record\",\"isOptional\":false,\"names\":[\"given\",\"bought\"],\"parts\":[{\"kind\":\"number\",\"isOptional\":false,\"names\":[],\"parts\":[],\"rowKey\":null,\"hasPassword\":false},{\"kind\":\"number\",\"isOptional\":true,\"names\":[],\"parts\":[],\"rowKey\":null,\"hasPassword\":false}],\"rowKey\":null,\"hasPassword\":false},{\"kind\":\"record\",\"isOptional\":false,\"names\":[\"given\",\"bought\"],\"parts\":[{\"kind\":\"number\",\"isOptional\":false,\"names\":[],\"parts\":[],\"rowKey\":null,\"hasPassword\":false},{\"kind\":\"number\",\"isOptional\":true,\"names\":[],\"parts\":[],\"rowKey\":null,\"hasPassword\":false}],\"rowKey\":null,\"hasPassword\":false}],\"rowKey\":null,\"hasPassword\":false}",[0,"unmarked","unmarked",["unmarked","saved","entered"],false,[[2,"","",null,false,[]],[6,"","",null,false,[[0,"","",null,false,[]],[5,"","",null,false,[]]]],[6,"","",null,false,[[0,"40","40",null,false,[]],[5,"","",null,false,[]]]]]],[0,"entered","entered",["unmarked","saved","entered"],false,[[6,"","",null,false,[]],[6,"","",null,false,[[0,"","",null,false,[]],[5,"","",null,false,[]]]],[2,"","",null,false,[[0,"33","33",null,false,[]],[1,"5","5",null,false,[]]]]]]]],"fields":{"entered.given":[{"label":"Liters given by Alto","text":"33"}],"entered.bought":[{"label":"Liters bought here","text":"5"}]},"changedAt":1803891600587}
