{
  "id": "9bbc500e-0ed0-4122-92dc-017f5541ee7c",
  "place": "/auctions/AUCTION/schedule#schedule",
  "path": "/auctions/AUCTION/schedule",
  "key": "AUCTION[]",
  "presets": [],
  "changes": [[["[\"./site/src/schedule_screen.Version\",\"1\"]", "steps"], "{\"kind\":\"list\",\"isOptional\":false,\"names\":[],\"parts\":[{\"kind\":\"record\",\"isOptional\":false,\"names\":[\"id\",\"tons\",\"price\"],\"parts\":[{\"kind\":\"number\",\"isOptional\":false,\"names\":[],\"parts\":[],\"rowKey\":null,\"hasPassword\":false},{\"kind\":\"number\",\"isOptional\":true,\"names\":[],\"parts\":[],\"rowKey\":null,\"hasPassword\":false},{\"kind\":\"number\",\"isOptional\":true,\"names\":[],\"parts\":[],\"rowKey\":null,\"hasPassword\":false}],\"rowKey\":null,\"hasPassword\":false}],\"rowKey\":null,\"hasPassword\":false}", [0, "", "", null, false, []], [0, "", "", null, false, [[0, "", "", null, false, [[0, "1100", "1100", null, false, []], [1, "700", "700", null, false, []], [1, "11.00", "11.00", null, false, []]]], [0, "", "", null, false, [[0, "1300", "1300", null, false, []], [1, "500", "500", null, false, []], [1, "13.00", "13.00", null, false, []]]], [0, "", "", null, false, [[0, "-832639637306253", "-832639637306253", null, false, []], [1, "100", "100", null, false, []], [1, "20", "20.00", null, false, []]]]]], [1, [0], 85101541]]],
  "fields": {"1.steps.0.tons": [{"label": "Step 1: tons", "text": "700"}], "1.steps.0.price": [{"label": "Step 1: price", "text": "11.00"}], "1.steps.1.tons": [{"label": "Step 2: tons", "text": "500"}], "1.steps.1.price": [{"label": "Step 2: price", "text": "13.00"}], "1.steps.2.tons": [{"label": "Step 3: tons", "text": "100"}], "1.steps.2.price": [{"label": "Step 3: price", "text": "20"}]},
  "changedAt": 1803891600485
}
