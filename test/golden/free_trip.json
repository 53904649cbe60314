{
  "forms": [
    {"name": "panels", "rent_per_day": 200, "r_value": 0.9, "round_trip": 0}
  ],
  "mixes": [
    {
      "name": "fast", "extra_per_yard": 18.75, "cement_lb_per_yard": 650, "set_hours": 4,
      "half_heat_hours": 14,
      "strength": [
        {"days": 1, "psi": 2000}, {"days": 3, "psi": 3400},
        {"days": 7, "psi": 4200}, {"days": 28, "psi": 5000}
      ]
    }
  ],
  "pours": [
    {
      "name": "A", "forms": "panels", "earliest": "2027-03-01", "shape": "wall", "thickness_in": 12,
      "area_sq_ft": 1200, "placed_f": 60, "required_psi": 1000
    },
    {
      "name": "B", "forms": "panels", "earliest": "2027-03-02", "shape": "wall", "thickness_in": 12,
      "area_sq_ft": 1200, "placed_f": 60, "required_psi": 1000
    },
    {
      "name": "C", "forms": "panels", "earliest": "2027-03-04", "shape": "wall", "thickness_in": 12,
      "area_sq_ft": 1200, "placed_f": 60, "required_psi": 1000
    },
    {
      "name": "D", "forms": "panels", "earliest": "2027-03-07", "shape": "wall", "thickness_in": 12,
      "area_sq_ft": 1200, "placed_f": 60, "required_psi": 1000
    },
    {
      "name": "E", "forms": "panels", "earliest": "2027-03-15", "shape": "wall", "thickness_in": 12,
      "area_sq_ft": 1200, "placed_f": 60, "required_psi": 1000
    }
  ]
}
