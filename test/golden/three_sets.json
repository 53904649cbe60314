{
  "crew": {"days": ["mon", "tue", "wed", "thu", "fri"], "strips_from": 7, "strips_until": 15},
  "forms": [
    {"name": "A", "rent_per_day": 385, "r_value": 0.9, "move_hours": 16, "round_trip": 900},
    {"name": "B", "rent_per_day": 5, "r_value": 0.9, "move_hours": 16, "round_trip": 100},
    {"name": "C", "rent_per_day": 385, "r_value": 0.9, "move_hours": 16, "round_trip": 900}
  ],
  "mixes": [
    {
      "name": "standard", "cement_lb_per_yard": 540,
      "strength": [
        {"days": 1, "psi": 1000}, {"days": 3, "psi": 2200},
        {"days": 7, "psi": 3000}, {"days": 28, "psi": 4200}
      ]
    },
    {
      "name": "fast", "extra_per_yard": 18.75, "cement_lb_per_yard": 650, "set_hours": 4,
      "half_heat_hours": 14,
      "strength": [
        {"days": 1, "psi": 2000}, {"days": 3, "psi": 3400},
        {"days": 7, "psi": 4200}, {"days": 28, "psi": 5000}
      ]
    }
  ],
  "pours": [
    {
      "name": "A 1", "forms": "A", "earliest": "2027-03-01", "shape": "wall", "thickness_in": 12,
      "area_sq_ft": 1200, "placed_f": 60, "required_psi": 2000
    },
    {
      "name": "A 2", "forms": "A", "earliest": "2027-03-29", "shape": "wall", "thickness_in": 12,
      "area_sq_ft": 1200, "placed_f": 60, "required_psi": 2000
    },
    {
      "name": "B 1", "forms": "B", "earliest": "2027-03-01", "shape": "wall", "thickness_in": 12,
      "area_sq_ft": 300, "placed_f": 60, "required_psi": 2000, "mixes": ["fast"]
    },
    {
      "name": "B 2", "forms": "B", "earliest": "2027-03-29", "shape": "wall", "thickness_in": 12,
      "area_sq_ft": 7, "placed_f": 60, "required_psi": 2000
    },
    {
      "name": "C 1", "forms": "C", "earliest": "2027-03-01", "shape": "wall", "thickness_in": 12,
      "area_sq_ft": 300, "placed_f": 60, "required_psi": 2000
    },
    {
      "name": "C 2", "forms": "C", "earliest": "2027-03-29", "shape": "wall", "thickness_in": 12,
      "area_sq_ft": 300, "placed_f": 60, "required_psi": 2000
    }
  ]
}
