{
  "crew": {"days": ["mon", "tue", "wed", "thu", "fri"], "strips_from": 7, "strips_until": 15},
  "forms": [
    {"name": "equal", "rent_per_day": 100, "r_value": 0.9, "round_trip": 400},
    {"name": "under", "rent_per_day": 100, "r_value": 0.9, "round_trip": 399.99},
    {"name": "unpriced", "rent_per_day": 100, "r_value": 0.9}
  ],
  "mixes": [
    {
      "name": "fast", "extra_per_yard": 18.75, "cement_lb_per_yard": 650, "set_hours": 4,
      "half_heat_hours": 14,
      "strength": [
        {"days": 1, "psi": 2000}, {"days": 3, "psi": 3400},
        {"days": 7, "psi": 4200}, {"days": 28, "psi": 5000}
      ]
    }
  ],
  "pours": [
    {
      "name": "equal 1", "forms": "equal", "earliest": "2027-03-02", "shape": "wall",
      "thickness_in": 12, "area_sq_ft": 1200, "placed_f": 60, "required_psi": 2000
    },
    {
      "name": "equal 2", "forms": "equal", "earliest": "2027-03-08", "shape": "wall",
      "thickness_in": 12, "area_sq_ft": 1200, "placed_f": 60, "required_psi": 2000
    },
    {
      "name": "under 1", "forms": "under", "earliest": "2027-03-02", "shape": "wall",
      "thickness_in": 12, "area_sq_ft": 1200, "placed_f": 60, "required_psi": 2000
    },
    {
      "name": "under 2", "forms": "under", "earliest": "2027-03-08", "shape": "wall",
      "thickness_in": 12, "area_sq_ft": 1200, "placed_f": 60, "required_psi": 2000
    },
    {
      "name": "unpriced 1", "forms": "unpriced", "earliest": "2027-03-02", "shape": "wall",
      "thickness_in": 12, "area_sq_ft": 1200, "placed_f": 60, "required_psi": 2000
    },
    {
      "name": "unpriced 2", "forms": "unpriced", "earliest": "2027-03-08", "shape": "wall",
      "thickness_in": 12, "area_sq_ft": 1200, "placed_f": 60, "required_psi": 2000
    }
  ]
}
