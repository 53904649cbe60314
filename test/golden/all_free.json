{
  "crew": {"days": ["mon", "tue", "wed", "thu", "fri"], "strips_from": 7, "strips_until": 15},
  "forms": [
    {"name": "panels", "rent_per_day": 0, "r_value": 0.9, "move_hours": 16}
  ],
  "mixes": [
    {
      "name": "standard", "cement_lb_per_yard": 540,
      "strength": [
        {"days": 1, "psi": 1000}, {"days": 3, "psi": 2200},
        {"days": 7, "psi": 3000}, {"days": 28, "psi": 4200}
      ]
    },
    {
      "name": "fast", "extra_per_yard": 0, "cement_lb_per_yard": 650, "set_hours": 4,
      "half_heat_hours": 14,
      "strength": [
        {"days": 1, "psi": 2000}, {"days": 3, "psi": 3400},
        {"days": 7, "psi": 4200}, {"days": 28, "psi": 5000}
      ]
    },
    {
      "name": "twin", "extra_per_yard": 0, "cement_lb_per_yard": 650, "set_hours": 4,
      "half_heat_hours": 14,
      "strength": [
        {"days": 1, "psi": 2000}, {"days": 3, "psi": 3400},
        {"days": 7, "psi": 4200}, {"days": 28, "psi": 5000}
      ]
    }
  ],
  "blankets": [
    {"name": "R-5", "r_value": 5, "covers_sq_ft": 150, "rent_per_day": 0, "setup": 0},
    {"name": "quilt", "r_value": 5, "covers_sq_ft": 150, "rent_per_day": 0, "setup": 0}
  ],
  "heaters": [
    {
      "name": "propane", "thermostat_f": 65, "max_rise_f": 45, "covers_sq_ft": 2000,
      "rent_per_day": 0, "fuel_per_hour": 0, "setup": 0
    }
  ],
  "pours": [
    {
      "name": "Wall", "forms": "panels", "earliest": "2027-01-11", "shape": "wall",
      "thickness_in": 12, "area_sq_ft": 600, "placed_f": 60, "required_psi": 1500,
      "mixes": ["twin", "fast", "standard"]
    },
    {
      "name": "Deck", "forms": "panels", "earliest": "2027-01-11", "shape": "deck",
      "thickness_in": 6, "area_sq_ft": 600, "placed_f": 60, "required_psi": 2500,
      "blankets": ["quilt", "R-5", "none"]
    }
  ]
}
