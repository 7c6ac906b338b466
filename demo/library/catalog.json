{"volumes": [
  {"id": "hansard-412", "title": "Hansard 412", "runs": [
    {"pages": "i-xii", "at": 3},
    {"pages": "1-46", "at": 15},
    {"pages": "47-48", "missing": "the leaf was torn out"},
    {"pages": "49-400", "at": 61}
  ]},
  {"id": "acts-1998", "title": "Acts of 1998", "runs": [{"pages": "1-900", "at": 5}]}
]}
