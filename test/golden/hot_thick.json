{
  "forms": [{"name": "wall panels", "rent_per_day": 385.0, "r_value": 0.9, "move_hours": 16}],
  "mixes": [
    {
      "name": "standard", "cement_lb_per_yard": 540,
      "strength": [
        {"days": 1, "psi": 1000},
        {"days": 3, "psi": 2200},
        {"days": 7, "psi": 3000},
        {"days": 28, "psi": 4200}
      ]
    },
    {
      "name": "fast", "extra_per_yard": 18.75, "cement_lb_per_yard": 650, "set_hours": 4,
      "half_heat_hours": 14,
      "strength": [
        {"days": 1, "psi": 2000},
        {"days": 3, "psi": 3400},
        {"days": 7, "psi": 4200},
        {"days": 28, "psi": 5000}
      ]
    }
  ],
  "blankets": [
    {"name": "R-5", "r_value": 5, "covers_sq_ft": 150, "rent_per_day": 4.25, "setup": 9.0}
  ],
  "heaters": [
    {
      "name": "propane", "thermostat_f": 65, "max_rise_f": 45, "covers_sq_ft": 2000,
      "rent_per_day": 55.0, "fuel_per_hour": 5.4, "setup": 180.0
    }
  ],
  "pours": [
    {
      "name": "Wall", "forms": "wall panels", "earliest": "2027-01-11", "shape": "wall",
      "thickness_in": 36, "area_sq_ft": 600, "placed_f": 80, "required_psi": 1500,
      "mixes": ["fast"]
    }
  ]
}
