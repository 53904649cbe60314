{
  "forms": [
    {"name": "panels", "rent_per_day": 385, "r_value": 0.9}
  ],
  "mixes": [
    {
      "name": "slow", "cement_lb_per_yard": 450,
      "strength": [
        {"days": 1, "psi": 300}, {"days": 3, "psi": 900},
        {"days": 7, "psi": 1800}, {"days": 28, "psi": 3500}
      ]
    }
  ],
  "blankets": [
    {"name": "R-5", "r_value": 5, "covers_sq_ft": 150, "rent_per_day": 4.25, "setup": 9.0}
  ],
  "pours": [
    {
      "name": "Curb", "forms": "panels", "earliest": "2027-01-11", "shape": "wall",
      "thickness_in": 8, "area_sq_ft": 600, "placed_f": 50, "required_psi": 200,
      "protect": true, "blankets": ["R-5"]
    }
  ]
}
