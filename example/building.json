{
  "bill": 1260.00,
  "rules": {
    "area_percent": 30,
    "comfort_c": 20,
    "heating_below_c": 12,
    "neighbor_percent": 100,
    "exposure_percent": 50,
    "cap": {"amount": 120.00}
  },
  "months": [
    {"month": "2025-11", "outdoor_c": 5.2},
    {"month": "2025-12", "outdoor_c": 1.4},
    {"month": "2026-01", "outdoor_c": -0.6},
    {"month": "2026-02", "outdoor_c": 1.1}
  ],
  "apartments": [
    {"name": "1 West", "area_m2": 82, "outside_w_per_k": 24.5,
     "heat_kwh": [260, 385, 440, 350], "indoor_c": [21.2, 21.0, 21.1, 21.0]},
    {"name": "1 Middle", "area_m2": 64, "outside_w_per_k": 12.0,
     "heat_kwh": [0, 0, 0, 0], "indoor_c": [20.1, 19.5, 19.2, 19.4]},
    {"name": "1 East", "area_m2": 82, "outside_w_per_k": 24.5,
     "heat_kwh": [245, 360, null, 330], "indoor_c": [20.9, 20.8, 20.8, 20.9]},
    {"name": "Top", "area_m2": 120, "outside_w_per_k": 46.0,
     "heat_kwh": [410, 600, 690, 555], "indoor_c": [20.8, null, 20.6, 20.7]}
  ],
  "walls": [
    {"between": ["1 West", "1 Middle"], "w_per_k": 38},
    {"between": ["1 Middle", "1 East"], "w_per_k": 38},
    {"between": ["1 West", "Top"], "w_per_k": 17},
    {"between": ["1 Middle", "Top"], "w_per_k": 38},
    {"between": ["1 East", "Top"], "w_per_k": 17}
  ]
}
