// The headings of the three lists, and rows that tests make lists from.

pub const carton_header = "name,length_mm,width_mm,height_mm,weight_kg,max_load_kg\n"

pub const customer_header = "name,pallet_length_mm,pallet_width_mm,pallet_height_mm,max_height_mm,"
  + "overhang_mm,min_support_percent,max_cargo_kg\n"

pub const order_header = "order,customer,carton,quantity\n"
pub const per_pallet_header = "order,customer,carton,quantity,per_pallet\n"

// Cartons. The candles are in inches, and 2,000 bases of pins just cover a deck of 1200 x 800.
pub const candles = "Candles,12,10,8,5,50\n"
pub const cereal = "Cereal,590,390,310,4.2,14\n"
pub const lamp = "Floor lamp,1250,260,240,6,40\n"
pub const oil = "Olive oil,330,215,290,11.2,90\n"
pub const pins = "Pins,30,16,100,0.05,1\n"
pub const plates = "Plates,370,430,250,8,100\n"
pub const putty = "Putty,140,98,209,7,5.11\n"
pub const soup = "Tinned soup,400,300,220,12.5,140\n"
pub const tea = "Tea,245,165,150,1.8,30\n"
pub const towels = "Towels,565,380,390,15,225\n"
pub const wine = "Wine,470,184,204,15,225\n"

// Customers.
pub const euro = "Euro,1200,800,144,1800,0,80,\n"
pub const harbor = "Harbor Foods,1219,1016,140,1830,25,75,700\n"
pub const nordmarkt = "Nordmarkt,1200,800,144,1600,0,80,\n"
pub const sakura = "Sakura,1100,1100,150,1400,0,85,500\n"
pub const square = "Square,1100,1100,144,1857,10,100,\n"
pub const tray = "Tray,1200,800,144,300,0,80,\n"

// A whole list of orders. It has full pallets, a short one, and a carton that's left off.
pub const mixed_order = order_header
  + "007,Nordmarkt,Tinned soup,100\n007,Nordmarkt,Floor lamp,4\n007,Nordmarkt,Cereal,4\n"
