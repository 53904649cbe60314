{
  "crew": {"days": ["mon", "tue", "wed", "thu", "fri"], "strips_from": 7, "strips_until": 7},
  "forms": [
    {"name": "tables", "rent_per_day": 385, "r_value": 0.9, "move_hours": 16}
  ],
  "mixes": [
    {
      "name": "fast", "extra_per_yard": 18.75, "cement_lb_per_yard": 650, "set_hours": 4,
      "half_heat_hours": 14,
      "strength": [
        {"days": 1, "psi": 2000}, {"days": 3, "psi": 3400},
        {"days": 7, "psi": 4200}, {"days": 28, "psi": 5000}
      ]
    }
  ],
  "blankets": [
    {"name": "R-5", "r_value": 5, "covers_sq_ft": 150, "rent_per_day": 4.25, "setup": 9.0}
  ],
  "heaters": [
    {
      "name": "propane", "thermostat_f": 65, "max_rise_f": 45, "covers_sq_ft": 2000,
      "rent_per_day": 55.0, "fuel_per_hour": 5.4, "setup": 180.0
    }
  ],
  "pours": [
    {
      "name": "Deck", "forms": "tables", "earliest": "2027-01-11", "shape": "deck",
      "thickness_in": 8, "area_sq_ft": 600, "placed_f": 60, "required_psi": 1000, "protect": true,
      "blankets": ["none"], "heaters": ["propane"], "wraps": ["R-5"]
    }
  ]
}
