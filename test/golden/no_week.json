{
  "crew": {"strips_from": 15, "strips_until": 15},
  "forms": [
    {"name": "panels", "rent_per_day": 50, "r_value": 0.9}
  ],
  "mixes": [
    {
      "name": "standard", "cement_lb_per_yard": 540,
      "strength": [
        {"days": 1, "psi": 1000}, {"days": 3, "psi": 2200},
        {"days": 7, "psi": 3000}, {"days": 28, "psi": 4200}
      ]
    },
    {
      "name": "fast", "extra_per_yard": 18.75, "cement_lb_per_yard": 650, "set_hours": 4,
      "half_heat_hours": 14,
      "strength": [
        {"days": 1, "psi": 2000}, {"days": 3, "psi": 3400},
        {"days": 7, "psi": 4200}, {"days": 28, "psi": 5000}
      ]
    }
  ],
  "pours": [
    {
      "name": "Wall", "forms": "panels", "earliest": "2027-01-11", "shape": "wall",
      "thickness_in": 8, "area_sq_ft": 600, "placed_f": 55, "required_psi": 1500,
      "protect": true
    }
  ]
}
