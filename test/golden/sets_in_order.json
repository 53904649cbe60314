{
  "crew": {"days": ["mon", "tue", "wed", "thu", "fri"], "strips_from": 7, "strips_until": 15},
  "forms": [
    {"name": "spare", "rent_per_day": 100, "r_value": 0.9, "round_trip": 50},
    {"name": "tables", "rent_per_day": 612.5, "r_value": 0.9, "move_hours": 16},
    {"name": "panels", "rent_per_day": 385, "r_value": 0.9, "move_hours": 16}
  ],
  "mixes": [
    {
      "name": "standard", "cement_lb_per_yard": 540,
      "strength": [
        {"days": 1, "psi": 1000}, {"days": 3, "psi": 2200},
        {"days": 7, "psi": 3000}, {"days": 28, "psi": 4200}
      ]
    }
  ],
  "pours": [
    {
      "name": "North", "forms": "panels", "earliest": "2027-01-18", "shape": "wall",
      "thickness_in": 12, "area_sq_ft": 600, "placed_f": 60, "required_psi": 1500
    },
    {
      "name": "Roof", "forms": "tables", "earliest": "2027-01-11", "shape": "deck",
      "thickness_in": 8, "area_sq_ft": 600, "placed_f": 60, "required_psi": 1500
    },
    {
      "name": "South", "forms": "panels", "earliest": "2027-01-11", "shape": "wall",
      "thickness_in": 12, "area_sq_ft": 600, "placed_f": 60, "required_psi": 1500
    }
  ]
}
