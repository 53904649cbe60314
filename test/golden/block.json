{
  "crew": {"days": ["mon", "tue", "wed", "thu", "fri"], "strips_from": 7, "strips_until": 15},
  "forms": [
    {"name": "panels", "rent_per_day": 385, "r_value": 0}
  ],
  "mixes": [
    {
      "name": "fast", "extra_per_yard": 18.75, "cement_lb_per_yard": 650, "set_hours": 4,
      "half_heat_hours": 14,
      "strength": [
        {"days": 1, "psi": 2000}, {"days": 3, "psi": 3400},
        {"days": 7, "psi": 4200}, {"days": 28, "psi": 5000}
      ]
    }
  ],
  "blankets": [
    {"name": "R-2", "r_value": 2, "covers_sq_ft": 250, "rent_per_day": 3.1, "setup": 14},
    {"name": "R-5", "r_value": 5, "covers_sq_ft": 150, "rent_per_day": 4.25, "setup": 9.0}
  ],
  "pours": [
    {
      "name": "Block", "forms": "panels", "earliest": "2027-01-11", "shape": "wall",
      "thickness_in": 48, "area_sq_ft": 600, "placed_f": 70, "required_psi": 1000,
      "max_gap_f": 25, "protect": true
    }
  ]
}
