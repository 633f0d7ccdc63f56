name,pallet_length_mm,pallet_width_mm,pallet_height_mm,max_height_mm,overhang_mm,min_support_percent,max_cargo_kg
Nordmarkt,1200,800,144,1600,0,80,
Harbor Foods,1219,1016,140,1830,25,75,700
Sakura,1100,1100,150,1400,0,85,500
