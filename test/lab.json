{
  "forms": [
    {"name": "panels", "rent_per_day": 400.01, "r_value": 1, "move_hours": 2},
    {"name": "spare", "rent_per_day": 999, "r_value": 1},
    {"name": "tables", "rent_per_day": 50, "r_value": 1}
  ],
  "mixes": [
    {"name": "slow", "cement_lb_per_yard": 0, "strength": [{"days": 4, "psi": 2001.5}]},
    {
      "name": "fast", "extra_per_yard": 20, "cement_lb_per_yard": 0,
      "strength": [{"days": 2, "psi": 2001.5}]
    }
  ],
  "pours": [
    {
      "name": "A", "forms": "panels", "earliest": "2027-01-04", "shape": "wall",
      "thickness_in": 12, "area_sq_ft": 100, "placed_f": 73, "required_psi": 2000
    },
    {
      "name": "Roof", "forms": "tables", "earliest": "2027-01-05", "hour": 6, "shape": "deck",
      "thickness_in": 6, "area_sq_ft": 540, "placed_f": 73, "required_psi": 1000
    },
    {
      "name": "B", "forms": "panels", "earliest": "2027-01-04", "shape": "wall",
      "thickness_in": 12, "area_sq_ft": 2700, "placed_f": 73, "required_psi": 1500
    }
  ]
}
