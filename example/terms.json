{
  "award": "RIVER-26",
  "start": "2026-01-01",
  "end": "2027-12-31",
  "categories": ["salaries", "travel", "supplies", "partners"],
  "ceiling": 250000,
  "match_percent": 20,
  "overhead_rates": [
    {"from": "2026-01-01", "percent": 10},
    {"from": "2026-04-01", "percent": 12.5}
  ],
  "subawards": [{"name": "Delta Lab", "cap": 25000}],
  "subaward_categories": ["partners"]
}
