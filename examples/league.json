{
  "teams": ["ATL", "BOS", "CHI", "DEN"],
  "drafts": [
    {"year": 2027, "rounds": [["ATL", "CHI", "DEN", "BOS"]]},
    {"year": 2028, "rounds": [["DEN", "ATL", "BOS", "CHI"], ["DEN", "ATL", "BOS", "CHI"]]}
  ],
  "agreements": [
    {
      "id": "okafor", "date": "2025-02-06", "from": "ATL", "to": "BOS",
      "terms": [
        {"year": 2027, "round": 1, "protected_top": 2},
        {"year": 2028, "round": 1, "protected_top": 1}
      ]
    },
    {
      "id": "reyes", "date": "2025-07-01", "from": "CHI", "to": "BOS",
      "terms": [{"year": 2027, "round": 1, "swap_for": "BOS"}]
    },
    {
      "id": "lindqvist", "date": "2026-02-05", "from": "ATL", "to": "DEN",
      "terms": [{"year": 2028, "round": 1}],
      "converts_to": [{"year": 2028, "round": 2}, {"year": 2029, "round": 2}]
    },
    {
      "id": "tanaka", "date": "2026-06-24", "from": "BOS", "to": "CHI",
      "terms": [{"year": 2028, "round": 1, "pick_of": "ATL"}]
    },
    {
      "id": "moreau", "date": "2026-07-09", "from": "DEN", "to": "CHI",
      "terms": [{"year": 2027, "round": 1, "protected_top": 3}]
    }
  ]
}
