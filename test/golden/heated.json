{
  "crew": {"days": ["mon", "tue", "wed", "thu", "fri"], "strips_from": 7, "strips_until": 15},
  "forms": [
    {"name": "panels", "rent_per_day": 385, "r_value": 0.9, "move_hours": 16}
  ],
  "mixes": [
    {
      "name": "standard", "cement_lb_per_yard": 540,
      "strength": [
        {"days": 1, "psi": 1000}, {"days": 3, "psi": 2200},
        {"days": 7, "psi": 3000}, {"days": 28, "psi": 4200}
      ]
    }
  ],
  "blankets": [
    {"name": "R-5", "r_value": 5, "covers_sq_ft": 150, "rent_per_day": 4.25, "setup": 9.0}
  ],
  "heaters": [
    {
      "name": "propane", "thermostat_f": 65, "max_rise_f": 45, "covers_sq_ft": 2000,
      "rent_per_day": 55.0, "fuel_per_hour": 5.4, "setup": 180.0
    }
  ],
  "pours": [
    {
      "name": "Pier", "forms": "panels", "earliest": "2027-01-11", "shape": "wall",
      "thickness_in": 30, "area_sq_ft": 600, "placed_f": 55, "required_psi": 500,
      "protect": true, "blankets": ["none"], "heaters": ["propane"], "wraps": ["none"]
    },
    {
      "name": "Cap", "forms": "panels", "earliest": "2027-01-11", "shape": "deck",
      "thickness_in": 24, "area_sq_ft": 600, "placed_f": 55, "required_psi": 500,
      "protect": true, "blankets": ["none"], "heaters": ["propane"]
    }
  ]
}
