{
  "outage_cap": 2,
  "wind_threshold": 6.0,
  "twist_limit": 720,
  "turn_back": 720,
  "yaw_rate": 30,
  "turbines": [
    {"name": "T01", "starting_twist": 360},
    {"name": "T02", "starting_twist": -1080},
    {"name": "T03", "starting_twist": 540},
    {"name": "T04"}
  ]
}
