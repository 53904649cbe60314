{
  "crew": {"days": ["mon", "tue", "wed", "thu", "fri"], "strips_from": 7, "strips_until": 15},
  "forms": [
    {"name": "panels", "rent_per_day": 385, "r_value": 0.9, "move_hours": 16}
  ],
  "mixes": [
    {
      "name": "lean", "cement_lb_per_yard": 380,
      "strength": [{"days": 3, "psi": 900}, {"days": 28, "psi": 1999}]
    },
    {
      "name": "slag", "extra_per_yard": 2.5, "cement_lb_per_yard": 600, "lab_f": 68,
      "set_hours": 8.5, "heat_btu_per_lb": 140, "half_heat_hours": 30, "activation_k": 5500,
      "strength": [
        {"days": 1, "psi": 1000}, {"days": 3, "psi": 2200},
        {"days": 7, "psi": 3000}, {"days": 28, "psi": 4200}
      ]
    }
  ],
  "pours": [
    {
      "name": "Wall", "forms": "panels", "earliest": "2027-01-11", "shape": "wall",
      "thickness_in": 12, "area_sq_ft": 600, "placed_f": 60, "required_psi": 2000
    }
  ]
}
