{
  "name": "City Marathon",
  "starts_at": "2027-03-01T08:00:00Z",
  "courses": [
    {"name": "marathon", "stops": [
      {"checkpoint": "start", "meters": 0},
      {"checkpoint": "10k", "meters": 10000},
      {"checkpoint": "30k", "meters": 30000},
      {"checkpoint": "finish", "meters": 42195}
    ]},
    {"name": "half", "stops": [
      {"checkpoint": "start", "meters": 0},
      {"checkpoint": "10k", "meters": 10000},
      {"checkpoint": "finish", "meters": 21098}
    ]}
  ],
  "age_groups": [30, 40],
  "award_places": 2,
  "team_size": 2
}
