{
  "start": "2027-01-10 00:00",
  "spreading": {"layer_mm": 20, "max_cover_mm": 80},
  "shifts": [
    {"from": "2027-01-10 06:00", "to": "2027-01-10 12:30"},
    {"from": "2027-01-11 06:00", "to": "2027-01-11 10:00"}
  ],
  "flights": [
    {"name": "Basler", "from": "2027-01-10 08:30", "to": "2027-01-10 09:15"},
    {"name": "C-17", "from": "2027-01-11 13:00", "to": "2027-01-11 16:00"}
  ],
  "sections": [
    {"name": "threshold", "snow_mm": 0, "dust": 0.15, "probes": [
      {"depth_cm": 10, "temp_c": -3.5}, {"depth_cm": 40, "temp_c": -4.5}, {"depth_cm": 200, "temp_c": -9}]},
    {"name": "touchdown", "snow_mm": 0, "dust": 0.6, "probes": [
      {"depth_cm": 10, "temp_c": -2.5}, {"depth_cm": 40, "temp_c": -3.5}, {"depth_cm": 200, "temp_c": -8}]},
    {"name": "mid-1", "snow_mm": 0, "dust": 0, "probes": [
      {"depth_cm": 10, "temp_c": -7}, {"depth_cm": 40, "temp_c": -8}, {"depth_cm": 200, "temp_c": -12}]},
    {"name": "mid-2", "snow_mm": 20, "dust": 0.3, "probes": [
      {"depth_cm": 10, "temp_c": -4}, {"depth_cm": 40, "temp_c": -5}, {"depth_cm": 200, "temp_c": -9}]},
    {"name": "mid-3", "snow_mm": 80, "dust": 0.1, "probes": [
      {"depth_cm": 10, "temp_c": -6}, {"depth_cm": 40, "temp_c": -7}, {"depth_cm": 200, "temp_c": -11}]},
    {"name": "rollout", "snow_mm": 10, "dust": 0.5, "probes": [
      {"depth_cm": 10, "temp_c": -3}, {"depth_cm": 40, "temp_c": -4}, {"depth_cm": 200, "temp_c": -8}]},
    {"name": "turnaround", "snow_mm": 40, "dust": 0.2, "probes": [
      {"depth_cm": 10, "temp_c": -1.5}, {"depth_cm": 40, "temp_c": 0}, {"depth_cm": 200, "temp_c": -6}]},
    {"name": "apron", "snow_mm": 0, "dust": 0.9, "probes": [
      {"depth_cm": 10, "temp_c": -2}, {"depth_cm": 40, "temp_c": -3}, {"depth_cm": 200, "temp_c": -8}]}
  ],
  "outlooks": [
    {
      "name": "clear",
      "sunlight_w_m2": [
        180, 170, 180, 200, 250, 300, 360, 430, 500, 560, 610, 660, 680, 690, 680, 660, 610, 560, 500, 430, 360, 300, 250, 200,
        180, 170, 180, 200, 250, 300, 360, 430, 500, 560, 610, 660, 680, 690, 680, 660, 610, 560, 500, 430, 360, 300, 250, 200,
        180, 170, 180, 200, 250, 300, 360, 430, 500, 560, 610, 660, 680, 690, 680, 660, 610, 560, 500, 430, 360, 300, 250, 200
      ],
      "air_c": [
        -11, -11, -11, -12, -11, -11, -11, -10, -10, -9, -8, -8, -7, -7, -7, -6, -7, -7, -7, -8, -8, -9, -10, -10,
        -10, -10, -10, -10, -10, -10, -10, -9, -9, -8, -7, -7, -6, -6, -6, -6, -6, -6, -6, -7, -7, -8, -9, -9,
        -9, -9, -9, -10, -9, -9, -9, -8, -8, -7, -6, -6, -5, -5, -5, -4, -5, -5, -5, -6, -6, -7, -8, -8
      ],
      "wind_m_s": [
        5, 5, 5, 5, 5, 4, 4, 4, 4, 4, 3, 3, 3, 3, 3, 3, 3, 4, 4, 4, 4, 4, 5, 5,
        4, 4, 4, 4, 4, 4, 3, 3, 3, 2, 2, 2, 2, 2, 2, 2, 2, 2, 3, 3, 3, 4, 4, 4,
        4, 4, 4, 4, 4, 4, 3, 3, 3, 2, 2, 2, 2, 2, 2, 2, 2, 2, 3, 3, 3, 4, 4, 4
      ],
      "cloud": [
        0, 0, 0, 0, 0, 0, 0, 0, 0, 0, 0, 0, 0, 0, 0, 0, 0, 0, 0, 0, 0, 0, 0, 0,
        0, 0, 0, 0, 0, 0, 0, 0, 0, 0, 0, 0, 0, 0, 0, 0, 0, 0, 0, 0, 0, 0, 0, 0,
        0, 0, 0, 0, 0, 0, 0, 0, 0, 0, 0, 0, 0, 0, 0, 0, 0, 0, 0, 0, 0, 0, 0, 0
      ]
    },
    {
      "name": "windy",
      "sunlight_w_m2": [
        170, 170, 170, 200, 240, 290, 350, 420, 490, 550, 600, 640, 660, 670, 660, 640, 600, 550, 490, 420, 350, 290, 240, 200,
        170, 160, 170, 190, 230, 280, 340, 410, 470, 530, 580, 620, 640, 650, 640, 620, 580, 530, 470, 410, 340, 280, 230, 190,
        170, 170, 170, 200, 240, 290, 350, 420, 490, 550, 600, 640, 660, 670, 660, 640, 600, 550, 490, 420, 350, 290, 240, 200
      ],
      "air_c": [
        -12, -12, -12, -12, -12, -12, -12, -11, -11, -10, -9, -9, -8, -8, -8, -8, -8, -8, -8, -9, -9, -10, -11, -11,
        -13, -13, -13, -14, -13, -13, -13, -12, -12, -11, -10, -10, -9, -9, -9, -8, -9, -9, -9, -10, -10, -11, -12, -12,
        -13, -13, -13, -14, -13, -13, -13, -12, -12, -11, -10, -10, -9, -9, -9, -8, -9, -9, -9, -10, -10, -11, -12, -12
      ],
      "wind_m_s": [
        9, 9, 9, 9, 9, 8, 8, 8, 8, 8, 7, 7, 7, 7, 7, 7, 7, 8, 8, 8, 8, 8, 9, 9,
        11, 11, 11, 11, 11, 10, 10, 10, 10, 10, 9, 9, 9, 9, 9, 9, 9, 10, 10, 10, 10, 10, 11, 11,
        10, 10, 10, 10, 10, 10, 9, 9, 9, 8, 8, 8, 8, 8, 8, 8, 8, 8, 9, 9, 9, 10, 10, 10
      ],
      "cloud": [
        0.2, 0.2, 0.2, 0.2, 0.2, 0.2, 0.2, 0.2, 0.2, 0.2, 0.2, 0.2, 0.2, 0.2, 0.2, 0.2, 0.2, 0.2, 0.2, 0.2, 0.2, 0.2, 0.2, 0.2,
        0.3, 0.3, 0.3, 0.3, 0.3, 0.3, 0.3, 0.3, 0.3, 0.3, 0.3, 0.3, 0.3, 0.3, 0.3, 0.3, 0.3, 0.3, 0.3, 0.3, 0.3, 0.3, 0.3, 0.3,
        0.2, 0.2, 0.2, 0.2, 0.2, 0.2, 0.2, 0.2, 0.2, 0.2, 0.2, 0.2, 0.2, 0.2, 0.2, 0.2, 0.2, 0.2, 0.2, 0.2, 0.2, 0.2, 0.2, 0.2
      ]
    },
    {
      "name": "clouding over",
      "sunlight_w_m2": [
        170, 160, 170, 190, 230, 280, 340, 410, 470, 530, 580, 620, 640, 650, 640, 620, 580, 530, 470, 410, 340, 280, 230, 190,
        110, 100, 110, 130, 150, 180, 220, 260, 310, 340, 380, 400, 420, 430, 420, 400, 380, 340, 310, 260, 220, 180, 150, 130,
        70, 70, 70, 80, 100, 120, 150, 170, 200, 220, 250, 260, 270, 280, 270, 260, 250, 220, 200, 170, 150, 120, 100, 80
      ],
      "air_c": [
        -11, -11, -11, -12, -11, -11, -11, -10, -10, -9, -8, -8, -7, -7, -7, -6, -7, -7, -7, -8, -8, -9, -10, -10,
        -9, -9, -9, -10, -9, -9, -9, -8, -8, -7, -6, -6, -5, -5, -5, -4, -5, -5, -5, -6, -6, -7, -8, -8,
        -9, -9, -9, -10, -9, -9, -9, -8, -8, -7, -6, -6, -5, -5, -5, -4, -5, -5, -5, -6, -6, -7, -8, -8
      ],
      "wind_m_s": [
        5, 5, 5, 5, 5, 4, 4, 4, 4, 4, 3, 3, 3, 3, 3, 3, 3, 4, 4, 4, 4, 4, 5, 5,
        6, 6, 6, 6, 6, 6, 5, 5, 5, 4, 4, 4, 4, 4, 4, 4, 4, 4, 5, 5, 5, 6, 6, 6,
        7, 7, 7, 7, 7, 6, 6, 6, 6, 6, 5, 5, 5, 5, 5, 5, 5, 6, 6, 6, 6, 6, 7, 7
      ],
      "cloud": [
        0.3, 0.3, 0.3, 0.3, 0.3, 0.3, 0.3, 0.3, 0.3, 0.3, 0.3, 0.3, 0.3, 0.3, 0.3, 0.3, 0.3, 0.3, 0.3, 0.3, 0.3, 0.3, 0.3, 0.3,
        0.8, 0.8, 0.8, 0.8, 0.8, 0.8, 0.8, 0.8, 0.8, 0.8, 0.8, 0.8, 0.8, 0.8, 0.8, 0.8, 0.8, 0.8, 0.8, 0.8, 0.8, 0.8, 0.8, 0.8,
        1, 1, 1, 1, 1, 1, 1, 1, 1, 1, 1, 1, 1, 1, 1, 1, 1, 1, 1, 1, 1, 1, 1, 1
      ]
    }
  ]
}
