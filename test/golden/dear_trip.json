{
  "crew": {"days": ["mon", "tue", "wed", "thu", "fri"], "strips_from": 7, "strips_until": 15},
  "forms": [
    {"name": "panels", "rent_per_day": 385, "r_value": 0.9, "move_hours": 16, "round_trip": 2500}
  ],
  "mixes": [
    {
      "name": "standard", "cement_lb_per_yard": 540,
      "strength": [
        {"days": 1, "psi": 1000}, {"days": 3, "psi": 2200},
        {"days": 7, "psi": 3000}, {"days": 28, "psi": 4200}
      ]
    }
  ],
  "pours": [
    {
      "name": "North wall", "forms": "panels", "earliest": "2027-03-01", "shape": "wall",
      "thickness_in": 12, "area_sq_ft": 1200, "placed_f": 60, "required_psi": 2000
    },
    {
      "name": "South wall", "forms": "panels", "earliest": "2027-03-08", "shape": "wall",
      "thickness_in": 12, "area_sq_ft": 1200, "placed_f": 60, "required_psi": 2000
    }
  ]
}
