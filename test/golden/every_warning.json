{
  "crew": {"days": ["mon", "tue", "wed", "thu", "fri"], "strips_from": 7, "strips_until": 15},
  "forms": [
    {"name": "tables", "rent_per_day": 385, "r_value": 0.9, "move_hours": 16}
  ],
  "mixes": [
    {
      "name": "slow", "cement_lb_per_yard": 700,
      "strength": [{"days": 3, "psi": 300}, {"days": 28, "psi": 600}]
    }
  ],
  "pours": [
    {
      "name": "Slab", "forms": "tables", "earliest": "2027-01-11", "shape": "deck",
      "thickness_in": 36, "area_sq_ft": 600, "placed_f": 80, "required_psi": 300, "max_gap_f": 50
    }
  ]
}
