{
  "start": "2027-01-10 00:00",
  "spreading": {"layer_mm": 20, "max_cover_mm": 60},
  "shifts": [],
  "flights": [
    {"name": "Basler", "from": "2027-01-10 00:30", "to": "2027-01-10 01:00"},
    {"name": "C-17", "from": "2027-01-10 09:30", "to": "2027-01-10 11:00"}
  ],
  "sections": [
    {"name": "threshold", "snow_mm": 60, "dust": 0, "probes": [{"depth_cm": 10, "temp_c": -8}],
      "pockets": [{"top_cm": 3, "bottom_cm": 6, "water": 0.2}]},
    {"name": "touchdown", "snow_mm": 0, "dust": 0.5, "probes": [{"depth_cm": 10, "temp_c": -2}],
      "pockets": [{"top_cm": 12, "bottom_cm": 27, "water": 0.5}]},
    {"name": "rollout", "snow_mm": 0, "dust": 0.5, "probes": [{"depth_cm": 10, "temp_c": -2}]},
    {"name": "apron", "snow_mm": 80, "dust": 0, "probes": [
      {"depth_cm": 10, "temp_c": -6}, {"depth_cm": 150, "temp_c": 0}, {"depth_cm": 200, "temp_c": -4}]}
  ],
  "outlooks": [
    {
      "name": "clear",
      "sunlight_w_m2": [600, 600, 600, 600, 600, 600, 600, 600, 600, 600, 600, 600],
      "air_c": [-6, -6, -6, -6, -6, -6, -6, -6, -6, -6, -6, -6],
      "wind_m_s": [4, 4, 4, 4, 4, 4, 4, 4, 4, 4, 4, 4],
      "cloud": [0.1, 0.1, 0.1, 0.1, 0.1, 0.1, 0.1, 0.1, 0.1, 0.1, 0.1, 0.1]
    },
    {
      "name": "dull",
      "sunlight_w_m2": [150, 150, 150, 150, 150, 150, 150, 150, 150, 150, 150, 150],
      "air_c": [-9, -9, -9, -9, -9, -9, -9, -9, -9, -9, -9, -9],
      "wind_m_s": [6, 6, 6, 6, 6, 6, 6, 6, 6, 6, 6, 6],
      "cloud": [0.9, 0.9, 0.9, 0.9, 0.9, 0.9, 0.9, 0.9, 0.9, 0.9, 0.9, 0.9]
    }
  ]
}
