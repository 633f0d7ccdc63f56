#!/bin/sh
# The built program, $PROGRAM, never removes someone's link or pipe, or what's behind a link.
set -eu

cat > cartons.csv <<END
name,length_mm,width_mm,height_mm,weight_kg,max_load_kg
box,400,300,250,10,100
END
cat > customers.csv <<END
name,pallet_length_mm,pallet_width_mm,pallet_height_mm,max_height_mm,overhang_mm,min_support_percent,max_cargo_kg
shop,1200,800,144,1600,0,80,
END

expect_refusal() {
  status=0
  "$PROGRAM" cartons.csv customers.csv "$1" || status=$?
  test "$status" -eq 3
}

"$PROGRAM" cartons.csv customers.csv out
mkdir empty
for target in ../empty sheets ../cartons.csv nowhere; do
  ln -s "$target" out/link
  expect_refusal out
  test "$(readlink out/link)" = "$target"
  rm out/link
done

ln -s out alias
expect_refusal alias
test -L alias
test -s out/sheets/shop/box/placements.csv

# Someone points the packers at a sheet of their own.
echo mine > special.html
ln -sf ../../../../special.html out/sheets/shop/box/sheet.html
expect_refusal out
test -L out/sheets/shop/box/sheet.html

# A run writes only folders and plain files. Anything else is someone's, whatever its name.
"$PROGRAM" cartons.csv customers.csv fresh
for name in $(cd fresh && ls -d .written-files * */* */*/* */*/*/*); do
  for kind in link dangling pipe; do
    rm -r out
    cp -R fresh out
    rm -r "out/$name"
    case $kind in
      link) ln -s "$PWD/fresh/$name" "out/$name" ;;
      dangling) ln -s nowhere "out/$name" ;;
      pipe) mkfifo "out/$name" ;;
    esac
    expect_refusal out
    test -L "out/$name" || test -p "out/$name"
  done
done
