{
  "crew": {"days": ["mon", "tue", "wed", "thu", "fri"], "strips_from": 7, "strips_until": 15},
  "forms": [
    {"name": "panels", "rent_per_day": 385, "r_value": 0.9}
  ],
  "mixes": [
    {
      "name": "standard", "cement_lb_per_yard": 540,
      "strength": [
        {"days": 1, "psi": 1000}, {"days": 3, "psi": 2200},
        {"days": 7, "psi": 3000}, {"days": 28, "psi": 4200}
      ]
    }
  ],
  "blankets": [
    {"name": "R-2", "r_value": 2, "covers_sq_ft": 250, "rent_per_day": 3.1, "setup": 14},
    {"name": "R-5", "r_value": 5, "covers_sq_ft": 150, "rent_per_day": 4.25, "setup": 9.0}
  ],
  "pours": [
    {
      "name": "Pier", "forms": "panels", "earliest": "2027-01-11", "shape": "wall",
      "thickness_in": 30, "area_sq_ft": 600, "placed_f": 55, "required_psi": 500,
      "protect": true
    },
    {
      "name": "Wall", "forms": "panels", "earliest": "2027-01-11", "shape": "wall",
      "thickness_in": 10, "area_sq_ft": 600, "placed_f": 55, "required_psi": 500,
      "blankets": ["R-5"]
    }
  ]
}
