order,customer,carton,quantity
A-17,Nordmarkt,Tinned soup,100
A-17,Nordmarkt,Cereal,32
A-18,Nordmarkt,Tinned soup,93
