{"id":"25aa5f2a-0855-4544-9582-a9139369903a","place":"/book/MEMORY_ID#changes","path":"/book/MEMORY_ID","key":"MEMORY_ID[]","presets":[],"changes":[[["text"],"{\"kind\":\"text\",\"isOptional\":false,\"names\":[],\"parts\":[],\"rowKey\":null,\"hasPassword\":false}",[0,"All about The divorce.","All about The divorce.",null,false,[]],[0,"Changed","Changed",null,false,[]]],[["readers"],"{\"kind\":\"list\",\"isOptional\":false,\"names\":[],\"parts\":[{\"kind\":\"text\",\"isOptional\":false,\"names\":[],\"parts\":[],\"rowKey\":null,\"hasPassword\":false}],\"rowKey\":null,\"hasPassword\":false}",[0,"","",null,false,[[0,"MAX_ID","MAX_ID",null,false,[]]]],[0,"","",null,false,[[0,"MAX_ID","MAX_ID",null,false,[]],[0,"LENA_ID","LENA_ID",null,false,[]]]]]],"fields":{"text":[{"label":"Your memory","text":"Changed"}],"readers":[{"label":"Who may read it?","text":"Lena"},{"label":"Who may read it?","text":"Max"}]},"changedAt":1803891600525}
