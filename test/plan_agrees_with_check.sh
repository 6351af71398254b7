#!/bin/sh
# Plans for 10,000 trees, 5 m apart, where pollen reaches 30 m, and checks the maps that are saved.
set -eu
. "$(dirname "$0")/helpers.sh"

# Makes an orchard. About `percent` of its trees are copies of the unrelated clone G, and the rest
# are drawn from `clones` full siblings. With 10,000 of those, each tree is a seedling.
plant_siblings() {
  folder=$1 percent=$2 clones=$3
  sibling="$clones == 10000 ? t : int(draw / 100) % $clones"
  clone="draw % 100 < $percent ? \"G\" : \"C\" ($sibling)"
  { printf '%s,,\n' P Q G; seq -f 'C%g,P,Q' 0 $((clones - 1)); } \
    | plant "$folder" 100 '7.5,1 15,0.333333 30,0.1' "$clone"
}

# `options` are for plan alone, and the rest are for check too.
plan_and_check() {
  folder=$1 options=$2
  shift 2
  code=0
  timeout 60 "$PROGRAM" plan "$folder" $options --save "$folder.csv" "$@" > planned || code=$?
  [ "$code" = 1 ] || { echo "plan $folder: exit code $code, where 124 is too slow"; exit 1; }
  proposed=$(grep -c ' clears ' planned || true)
  [ "$proposed" -gt 1000 ] && [ "$proposed" = "$(grep -c ',remove$' "$folder.csv")" ] \
    || { echo "plan $folder: $proposed removals are too few, or aren't those saved"; exit 1; }

  mv "$folder.csv" "$folder/map.csv"
  "$PROGRAM" check "$folder" "$@" > checked || [ $? = 1 ]
  promised=$(sed -n '$s/ without further removals\(.*\) with them/ now\1 after the removals/p' planned)
  [ "$(tail -1 checked)" = "$promised" ] || { tail -n 1 planned checked; exit 1; }
  if grep 'would create' checked; then exit 1; fi
}

# Thousands of trees are needed as partners.
plant_siblings grafts 0 25
plan_and_check grafts '--min-copies 1' --min-partners 22

# G is soon at its limit, and then most of the seedlings are barred at one turn in five.
plant_siblings seedlings 19 10000
plan_and_check seedlings '--min-copies 0'

# Three clones of 25 can go altogether.
cull='--cull C1 --cull C2 --cull C3'
plant_siblings culled 0 25
plan_and_check culled "$cull"
if grep ',C[123],.*,alive$' culled/map.csv; then exit 1; fi

# Three of six can't, or the rest would be dominant. So thousands are passed over at every turn.
plant_siblings crowded 0 6
plan_and_check crowded "$cull"
left=$(grep -c ',C[123],.*,alive$' crowded/map.csv)
[ "$left" -gt 1000 ] && tr -d , < planned | grep -qx "Culled trees that must stay ($left):" \
  || { echo "plan crowded: $left culled trees are too few, or aren't those listed"; exit 1; }
