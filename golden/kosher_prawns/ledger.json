{"accounts":{"NW":{"notices":[{"number":1,"issued":"2025-03-02","meal":{"name":"prawn rice","ingredients":[{"name":"prawn","routes":["prawn rice"],"stocks":[{"product":"Bay Prawn","sheet":{"contains":["crustaceans"],"may_contain":[],"suitable_for":["halal","kosher"]}}]},{"name":"rice","routes":["prawn rice"],"stocks":[{"product":"Po Arborio","sheet":{"contains":[],"may_contain":[],"suitable_for":["halal","kosher"]}}]}]},"schedule":{"periods":[{"start":"2025-03-02","declaration":{"is_complete":true,"contains":["crustaceans"],"may_contain":[],"suitable_for":["halal","kosher"]}}]}},{"number":2,"issued":"2025-03-02","meal":{"name":"prawn rice","ingredients":[{"name":"prawn","routes":["prawn rice"],"stocks":[{"product":"Bay Prawn","sheet":{"contains":["crustaceans"],"may_contain":[],"suitable_for":["halal","kosher"]}}]},{"name":"rice","routes":["prawn rice"],"stocks":[{"product":"Po Arborio","sheet":{"contains":[],"may_contain":[],"suitable_for":["halal","kosher"]},"gone_on":"2025-03-20"},{"product":"Delta Basmati","sheet":{"contains":[],"may_contain":[],"suitable_for":["halal"]},"first_day":"2025-03-20"}]}]},"schedule":{"periods":[{"start":"2025-03-02","declaration":{"is_complete":true,"contains":["crustaceans"],"may_contain":[],"suitable_for":["halal","kosher"]}},{"start":"2025-03-20","declaration":{"is_complete":true,"contains":["crustaceans"],"may_contain":[],"suitable_for":["halal"]}}]},"baseline":1}],"acknowledgements":[[1,{"recorded":"2025-03-02"}],[2,{"recorded":"2025-03-02"}]],"batches":[{"number":1,"notice":2,"meal":"prawn rice","first_day":"2025-03-02","declaration":{"is_complete":true,"contains":["crustaceans"],"may_contain":[],"suitable_for":["halal","kosher"]}},{"number":2,"notice":2,"meal":"prawn rice","first_day":"2025-03-20","declaration":{"is_complete":true,"contains":["crustaceans"],"may_contain":[],"suitable_for":["halal"]}}]}}}