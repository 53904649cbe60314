{
  "forms": [
    {"name": "first set", "rent_per_day": 385, "r_value": 0.9},
    {"name": "second set", "rent_per_day": 385, "r_value": 0.9}
  ],
  "mixes": [
    {
      "name": "standard", "cement_lb_per_yard": 540,
      "strength": [
        {"days": 1, "psi": 1000}, {"days": 3, "psi": 2200},
        {"days": 7, "psi": 3000}, {"days": 28, "psi": 4200}
      ]
    }
  ],
  "pours": [
    {
      "name": "A", "forms": "first set", "earliest": "2027-01-11", "shape": "wall",
      "thickness_in": 8, "area_sq_ft": 600, "placed_f": 60, "required_psi": 1000
    },
    {
      "name": "B", "forms": "second set", "earliest": "2027-01-11", "shape": "wall",
      "thickness_in": 8, "area_sq_ft": 600, "placed_f": 60, "required_psi": 1000, "hour": 18
    }
  ],
  "crew": {"strips_from": 15}
}
