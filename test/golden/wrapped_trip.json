{
  "crew": {
    "days": ["mon", "tue", "wed", "thu", "fri"], "holidays": ["2027-01-18"], "strips_from": 7,
    "strips_until": 15
  },
  "forms": [
    {"name": "panels", "rent_per_day": 385, "r_value": 0.9, "move_hours": 16, "round_trip": 640.5},
    {"name": "tables", "rent_per_day": 612.5, "r_value": 0.9}
  ],
  "mixes": [
    {
      "name": "standard", "cement_lb_per_yard": 540,
      "strength": [
        {"days": 1, "psi": 1000}, {"days": 3, "psi": 2200},
        {"days": 7, "psi": 3000}, {"days": 28, "psi": 4200}
      ]
    }
  ],
  "blankets": [
    {"name": "R-5", "r_value": 5, "covers_sq_ft": 150, "rent_per_day": 4.25, "setup": 9.0}
  ],
  "pours": [
    {
      "name": "Abutment", "forms": "panels", "earliest": "2027-01-15", "shape": "wall",
      "thickness_in": 42, "area_sq_ft": 600, "placed_f": 55, "required_psi": 1500, "protect": true,
      "blankets": ["none"]
    },
    {
      "name": "Wing wall", "forms": "panels", "earliest": "2027-01-25", "shape": "wall",
      "thickness_in": 12, "area_sq_ft": 1200, "placed_f": 60, "required_psi": 2000,
      "blankets": ["R-5"]
    },
    {
      "name": "Deck", "forms": "tables", "earliest": "2027-01-25", "shape": "deck",
      "thickness_in": 7.5, "area_sq_ft": 1200, "placed_f": 65, "required_psi": 2000,
      "blankets": ["R-5"]
    }
  ]
}
