#!/bin/sh
# Runs the built program, $PROGRAM, in an empty folder.
set -eu

cat > cartons.csv <<END
name,length_mm,width_mm,height_mm,weight_kg,max_load_kg
Box,400,300,250,10,100
END
cat > customers.csv <<END
name,pallet_length_mm,pallet_width_mm,pallet_height_mm,max_height_mm,overhang_mm,min_support_percent,max_cargo_kg
Ann,1200,1000,150,1150,0,75,
END

"$PROGRAM" cartons.csv customers.csv out > table
grep -q 'Ann  *Box  *40  4 x 10  split blocks  interlocked  height' table
