name,length_mm,width_mm,height_mm,weight_kg,max_load_kg
Tinned soup,400,300,220,12.5,140
Cereal,590,390,310,4.2,14
Olive oil,330,215,290,11.2,90
Tea,245,165,150,1.8,30
Floor lamp,1250,260,240,6,40
