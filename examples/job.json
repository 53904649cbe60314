{
  "crew": {
    "days": ["mon", "tue", "wed", "thu", "fri"], "holidays": ["2027-01-18"],
    "strips_from": 7, "strips_until": 15
  },
  "forms": [
    {"name": "wall panels", "rent_per_day": 385.00, "r_value": 0.9, "move_hours": 16},
    {"name": "deck tables", "rent_per_day": 612.50, "r_value": 0.9, "move_hours": 24}
  ],
  "mixes": [
    {
      "name": "standard", "cement_lb_per_yard": 540,
      "strength": [
        {"days": 1, "psi": 1000}, {"days": 3, "psi": 2200},
        {"days": 7, "psi": 3000}, {"days": 28, "psi": 4200}
      ]
    },
    {
      "name": "fast", "extra_per_yard": 18.75, "cement_lb_per_yard": 650,
      "set_hours": 4, "half_heat_hours": 14,
      "strength": [
        {"days": 1, "psi": 2000}, {"days": 3, "psi": 3400},
        {"days": 7, "psi": 4200}, {"days": 28, "psi": 5000}
      ]
    }
  ],
  "blankets": [
    {"name": "R-5", "r_value": 5, "covers_sq_ft": 150, "rent_per_day": 4.25, "setup": 9.00}
  ],
  "heaters": [
    {
      "name": "propane", "thermostat_f": 65, "max_rise_f": 45, "covers_sq_ft": 2000,
      "rent_per_day": 55.00, "fuel_per_hour": 5.40, "setup": 180.00
    }
  ],
  "pours": [
    {
      "name": "North wall", "forms": "wall panels", "earliest": "2027-01-11", "shape": "wall",
      "thickness_in": 12, "area_sq_ft": 1200, "placed_f": 60, "required_psi": 2000
    },
    {
      "name": "East wall", "forms": "wall panels", "earliest": "2027-01-11", "shape": "wall",
      "thickness_in": 8, "area_sq_ft": 1100, "placed_f": 60, "required_psi": 2000
    },
    {
      "name": "Abutment", "forms": "wall panels", "earliest": "2027-01-11", "shape": "wall",
      "thickness_in": 42, "area_sq_ft": 600, "placed_f": 55, "required_psi": 1500,
      "mixes": ["standard"]
    },
    {
      "name": "Roof deck", "forms": "deck tables", "earliest": "2027-01-25", "shape": "deck",
      "thickness_in": 7.5, "area_sq_ft": 2400, "placed_f": 65, "required_psi": 3000
    }
  ]
}
