{"accounts":{"NW":{"notices":[{"number":1,"issued":"2025-03-01","meal":{"name":"soup","ingredients":[{"name":"broth","routes":["soup > base"],"stocks":[{"product":"Old","sheet":{"contains":["soya"],"may_contain":[],"suitable_for":["vegan"]}}]}]},"schedule":{"periods":[{"start":"2025-03-01","declaration":{"is_complete":true,"contains":["soya"],"may_contain":[],"suitable_for":["vegan"]}}]}},{"number":2,"issued":"2025-03-03","meal":{"name":"soup","ingredients":[{"name":"broth","routes":["soup > base"],"stocks":[{"product":"Old","sheet":{"contains":["soya"],"may_contain":[],"suitable_for":["vegan"]},"gone_on":"2025-03-13"},{"product":"New","sheet":{"contains":["celery"],"may_contain":["milk"],"suitable_for":["halal"]},"first_day":"2025-03-10"}]}]},"schedule":{"periods":[{"start":"2025-03-03","declaration":{"is_complete":true,"contains":["soya"],"may_contain":[],"suitable_for":["vegan"]}},{"start":"2025-03-10","declaration":{"is_complete":true,"contains":["celery","soya"],"may_contain":["milk"],"suitable_for":[]}},{"start":"2025-03-13","declaration":{"is_complete":true,"contains":["celery"],"may_contain":["milk"],"suitable_for":["halal"]}}]},"baseline":1},{"number":3,"issued":"2025-03-04","meal":{"name":"soup","ingredients":[{"name":"broth","routes":["soup > base"],"stocks":[{"product":"Old","sheet":{"contains":["soya"],"may_contain":[],"suitable_for":["vegan"]},"gone_on":"2025-03-13"},{"product":"New","sheet":{"contains":["celery"],"may_contain":["milk"],"suitable_for":["halal"]},"first_day":"2025-03-10"},{"product":"Market","first_day":"2025-03-20","gone_on":"2025-03-21"}]}]},"schedule":{"periods":[{"start":"2025-03-04","declaration":{"is_complete":true,"contains":["soya"],"may_contain":[],"suitable_for":["vegan"]}},{"start":"2025-03-10","declaration":{"is_complete":true,"contains":["celery","soya"],"may_contain":["milk"],"suitable_for":[]}},{"start":"2025-03-13","declaration":{"is_complete":true,"contains":["celery"],"may_contain":["milk"],"suitable_for":["halal"]}},{"start":"2025-03-20","declaration":{"is_complete":false,"contains":["celery"],"may_contain":[],"suitable_for":[]}},{"start":"2025-03-21","declaration":{"is_complete":true,"contains":["celery"],"may_contain":["milk"],"suitable_for":["halal"]}}]},"baseline":1,"replaces":2}],"acknowledgements":[[1,{"recorded":"2025-03-02","signer":"Ann"}]]}}}