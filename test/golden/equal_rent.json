{
  "forms": [
    {"name": "north set", "rent_per_day": 99.99, "r_value": 0.9},
    {"name": "south set", "rent_per_day": 100, "r_value": 0.9}
  ],
  "mixes": [
    {
      "name": "standard", "cement_lb_per_yard": 540,
      "strength": [
        {"days": 1, "psi": 1000}, {"days": 3, "psi": 2200},
        {"days": 7, "psi": 3000}, {"days": 28, "psi": 4200}
      ]
    },
    {
      "name": "fast", "extra_per_yard": 10, "cement_lb_per_yard": 650, "set_hours": 4,
      "half_heat_hours": 14,
      "strength": [
        {"days": 1, "psi": 2000}, {"days": 3, "psi": 3400},
        {"days": 7, "psi": 4200}, {"days": 28, "psi": 5000}
      ]
    }
  ],
  "pours": [
    {
      "name": "South", "forms": "south set", "earliest": "2027-01-11", "shape": "wall",
      "thickness_in": 8, "area_sq_ft": 1215, "placed_f": 60, "required_psi": 2000
    },
    {
      "name": "North", "forms": "north set", "earliest": "2027-01-11", "shape": "wall",
      "thickness_in": 8, "area_sq_ft": 1215, "placed_f": 60, "required_psi": 2000
    }
  ]
}
