{
  "fuels": [
    {"name": "propane", "molar_mass_g_mol": 44.1, "latent_heat_j_g": 375, "specific_heat_j_g_k": 2.5, "heating_value_kj_g": 46.3, "vapor_pressure_c_kpa": [[-50, 70.6], [-30, 167.8], [-10, 345.3], [10, 636.6], [40, 1369]]},
    {"name": "isobutane", "molar_mass_g_mol": 58.1, "latent_heat_j_g": 355, "specific_heat_j_g_k": 2.3, "heating_value_kj_g": 45.6, "vapor_pressure_c_kpa": [[-50, 16.8], [-30, 46.6], [-10, 108.5], [10, 220.6], [40, 531.2]]},
    {"name": "butane", "molar_mass_g_mol": 58.1, "latent_heat_j_g": 385, "specific_heat_j_g_k": 2.3, "heating_value_kj_g": 45.7, "vapor_pressure_c_kpa": [[-50, 9.5], [-30, 28.2], [-10, 69.6], [10, 148.5], [40, 378.5]]}
  ],
  "canisters": [
    {"name": "winter-110", "gas_g": 110, "empty_g": 100, "air_warming_w_k": 0.3, "blend_percent": {"propane": 20, "isobutane": 80}},
    {"name": "winter-230", "gas_g": 230, "empty_g": 150, "air_warming_w_k": 0.45, "blend_percent": {"propane": 20, "isobutane": 80}},
    {"name": "valley-230", "gas_g": 230, "empty_g": 140, "air_warming_w_k": 0.45, "blend_percent": {"propane": 20, "butane": 80}}
  ],
  "stove": {"full_burn_g_min": 2.5, "full_burn_kpa": 100, "min_kpa": 15, "efficiency_percent": 55, "heat_to_canister_percent": 0.2},
  "reserve_g": 100,
  "pack": [
    {"canister": "winter-110"}
  ],
  "days": [
    {"altitude_m": 2000, "temperature_c": 8, "resupply": {"name": "Town", "sells": ["valley-230"]}, "meals": [{"name": "dinner", "water_ml": 2000}]},
    {"altitude_m": 2000, "temperature_c": -23, "meals": [{"name": "breakfast", "water_ml": 500}]}
  ]
}
