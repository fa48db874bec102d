{"accounts":{"NW":{"notices":[{"number":1,"issued":"2025-03-01","meal":{"name":"risotto","ingredients":[{"name":"rice","routes":["risotto"],"stocks":[{"product":"Po Arborio","sheet":{"contains":[],"may_contain":[],"suitable_for":["vegetarian","vegan","halal","kosher","gluten_free","dairy_free"]}}]},{"name":"vegetable stock","routes":["risotto"],"stocks":[{"product":"Goldpot Stock","sheet":{"contains":["soya"],"may_contain":[],"suitable_for":["vegetarian","vegan","halal","gluten_free","dairy_free"]}}]}]},"schedule":{"periods":[{"start":"2025-03-01","declaration":{"is_complete":true,"contains":["soya"],"may_contain":[],"suitable_for":["vegetarian","vegan","halal","gluten_free","dairy_free"]}}]}},{"number":2,"issued":"2025-03-02","meal":{"name":"risotto","ingredients":[{"name":"rice","routes":["risotto"],"stocks":[{"product":"Po Arborio","sheet":{"contains":[],"may_contain":[],"suitable_for":["vegetarian","vegan","halal","kosher","gluten_free","dairy_free"]}}]},{"name":"vegetable stock","routes":["risotto"],"stocks":[{"product":"Goldpot Stock","sheet":{"contains":["soya"],"may_contain":[],"suitable_for":["vegetarian","vegan","halal","gluten_free","dairy_free"]},"gone_on":"2025-03-10"},{"product":"Fenwick Stock","sheet":{"contains":["soya"],"may_contain":[],"suitable_for":["vegan","halal","gluten_free"]},"first_day":"2025-03-10"}]}]},"schedule":{"periods":[{"start":"2025-03-02","declaration":{"is_complete":true,"contains":["soya"],"may_contain":[],"suitable_for":["vegetarian","vegan","halal","gluten_free","dairy_free"]}},{"start":"2025-03-10","declaration":{"is_complete":true,"contains":["soya"],"may_contain":[],"suitable_for":["vegan","halal","gluten_free"]}}]},"baseline":1}],"acknowledgements":[[1,{"recorded":"2025-03-01"}],[2,{"recorded":"2025-03-02"}]],"batches":[{"number":1,"notice":1,"meal":"risotto","first_day":"2025-03-01","declaration":{"is_complete":true,"contains":["soya"],"may_contain":[],"suitable_for":["vegetarian","vegan","halal","gluten_free","dairy_free"]}},{"number":2,"notice":2,"meal":"risotto","first_day":"2025-03-10","declaration":{"is_complete":true,"contains":["soya"],"may_contain":[],"suitable_for":["vegan","halal","gluten_free"]}}]}}}