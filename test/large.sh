#!/bin/sh
# Runs the built program, $PROGRAM, on a long catalog, on tiny cartons and on the largest numbers.
set -eu

carton_header=name,length_mm,width_mm,height_mm,weight_kg,max_load_kg
customer_header=name,pallet_length_mm,pallet_width_mm,pallet_height_mm,max_height_mm,overhang_mm,min_support_percent,max_cargo_kg

# Plans one carton for one customer, and expects at least this many placements.
expect_at_least() {
  printf '%s\nbox,%s\n' "$carton_header" "$2" > cartons.csv
  printf '%s\nshop,%s\n' "$customer_header" "$3" > customers.csv
  "$PROGRAM" cartons.csv customers.csv out
  test "$(wc -l < out/sheets/shop/box/placements.csv)" -gt "$1"
}

# Plain rows would hold 82 layers of 800.
expect_at_least 65600 50,30,20,0.02,50 1200,1000,150,1800,25,70,

# The smallest base that this deck allows, at 2,000 to a layer.
expect_at_least 164000 30,16,20,0.02,50 1200,800,144,1800,0,80,

expect_at_least 200 100000,37000,1000,0.001,100000 100000,100000,0,100000,100000,51,100000
expect_at_least 4 100000,37000,1000,100000,100000 100000,100000,0,100000,100000,51,
expect_at_least 1 1,1,1,0.001,0 1,1,0,1,100000,51,

echo "$carton_header" > cartons.csv
for n in $(seq 200); do
  echo "box $n,$((200 + n * 37 % 400)),$((150 + n * 53 % 250)),$((150 + n)),8,$((20 + n))" >> cartons.csv
done
echo "$customer_header" > customers.csv
for n in 1 2 3 4 5; do
  echo "shop $n,1200,$((750 + n * 50)),144,$((1300 + n * 100)),$((n * 5)),75,800" >> customers.csv
done
"$PROGRAM" cartons.csv customers.csv out > table
test "$(ls out/sheets/*/*/sheet.html | wc -l)" -eq 1000

# The largest quantity, at one to a pallet, and then an order for every carton from each customer.
printf 'order,customer,carton,quantity\nA,shop 1,box 1,100000\n' > orders.csv
"$PROGRAM" cartons.csv customers.csv out --orders orders.csv --max-cartons 1
test "$(wc -l < out/pallets.csv)" -eq 100001
test "$(grep -c '<h1>Pallet [0-9]* of 100000<' out/orders/A/labels.html)" -eq 100000

echo order,customer,carton,quantity > orders.csv
for n in $(seq 1000); do
  echo "order $((n % 5)),shop $((n % 5 + 1)),box $(((n + 4) / 5)),$n" >> orders.csv
done
"$PROGRAM" cartons.csv customers.csv out --orders orders.csv > table
tail -n 1 table | grep 'Cartons: 500500. Left off: 0.'

# The largest quantity again, with the smallest and the largest per_pallet. That doesn't fit, so it
# ships only if --max-cartons does.
printf 'order,customer,carton,quantity,per_pallet\nA,shop 1,box 1,100000,1\nB,shop 1,box 1,100000,100000\n' > orders.csv
"$PROGRAM" cartons.csv customers.csv out --orders orders.csv --max-cartons 10 > table
tail -n 1 table | grep 'Pallets: 110000. Cartons: 200000. Left off: 0.'
status=0
"$PROGRAM" cartons.csv customers.csv out --orders orders.csv 2> message || status=$?
test "$status" -eq 1
grep 'line 3: per_pallet' message
test "$(grep -c '^A,' out/pallets.csv)" -eq 100000
