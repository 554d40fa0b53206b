{
  "quorum": 2,
  "columns": ["mensah", "owusu", "rejected"],
  "regions": {
    "ashanti": ["F010101", "F010102"],
    "volta": ["D010101"]
  }
}
