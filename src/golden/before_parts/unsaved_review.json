{"id":"f049641c-98d5-4aa6-afca-3a6b0086928c","place":"/results/06648e5414f468f6725286303123d743#review","path":"/results/06648e5414f468f6725286303123d743","key":"06648e5414f468f6725286303123d743[]","presets":[],"changes":[[["answers","[\"./src/reviews.Answer\",\"06648e5414ec9811b3ccb753dcb8012f\"]","grade"],"{\"kind\":\"parsed\",\"isOptional\":true,\"names\":[],\"parts\":[],\"rowKey\":null,\"hasPassword\":false}",[1,"green","green",null,false,[]],[1,"amber","amber",null,false,[]],[2,[0],1426103520]],[["answers","[\"./src/reviews.Answer\",\"06648e5414ec9811b3ccb753dcb8012f\"]","reason"],"{\"kind\":\"text\",\"isOptional\":false,\"names\":[],\"parts\":[],\"rowKey\":null,\"hasPassword\":false}",[0,"","",null,false,[]],[0,"Two spacings","Two spacings",null,false,[]],[2,[0],1426103520]],[["chosen_for"],"{\"kind\":\"list\",\"isOptional\":false,\"names\":[],\"parts\":[{\"kind\":\"record\",\"isOptional\":false,\"names\":[\"numbers\",\"unit\"],\"parts\":[{\"kind\":\"record\",\"isOptional\":false,\"names\":[\"estimate\",\"terms\"],\"parts\":[{\"kind\":\"record\",\"isOptional\":false,\"names\":[\"value\",\"uncertainty\"],\"parts\":[{\"kind\":\"number\",\"isOptional\":false,\"names\":[],\"parts\":[],\"rowKey\":null,\"hasPassword\":false},{\"kind\":\"number\",\"isOptional\":false,\"names\":[],\"parts\":[],\"rowKey\":null,\"hasPassword\":false}],\"rowKey\":null,\"hasPassword\":false},{\"kind\":\"list\",\"isOptional\":false,\"names\":[],\"parts\":[{\"kind\":\"record\",\"isOptional\":false,\"names\":[\"size\",\"source_id\"],\"parts\":[{\"kind\":\"number\",\"isOptional\":false,\"names\":[],\"parts\":[],\"rowKey\":null,\"hasPassword\":false},{\"kind\":\"text\",\"isOptional\":true,\"names\":[],\"parts\":[],\"rowKey\":null,\"hasPassword\":false}],\"rowKey\":null,\"hasPassword\":false}],\"rowKey\":null,\"hasPassword\":false}],\"rowKey\":null,\"hasPassword\":false},{\"kind\":\"text\",\"isOptional\":false,\"names\":[],\"parts\":[],\"rowKey\":null,\"hasPassword\":false}],\"rowKey\":null,\"hasPassword\":false}],\"rowKey\":null,\"hasPassword\":false}",[0,"","",null,false,[]],[0,"","",null,false,[[0,"","",null,false,[[0,"","",null,false,[[0,"","",null,false,[[0,"10","10",null,false,[]],[0,"1","1",null,false,[]]]],[0,"","",null,false,[[0,"","",null,false,[[0,"1","1",null,false,[]],[5,"","",null,false,[]]]]]]]],[0,"MeV","MeV",null,false,[]]]]]]]],"fields":{"answers.0.grade":[{"label":"","text":"Amber for Spacing"}],"answers.0.reason":[{"label":"Reason for Spacing","text":"Two spacings"}]},"changedAt":1803891600195}
