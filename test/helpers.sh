# Shared by the scripts here, which run the built program, $PROGRAM. This has no #! line, so it
# isn't run as a test.

# Makes an orchard in a new folder, with the pedigree's rows from standard input. All its clones
# flower together, and its trees, T0 onward, stand 5 m apart in a square of `side` by `side`.
# `bands` has the rows of weights.csv, with spaces between them. `clone` and `status` are awk
# expressions, which can use the tree's number t, its column x, its row y, and a random `draw`.
plant() {
  folder=$1 side=$2 bands=$3 clone=$4 status=${5:-'"alive"'}
  mkdir "$folder"
  printf '%s\n' up_to,weight $bands > "$folder/weights.csv"
  { echo clone,mother,father; cat; } > "$folder/pedigree.csv"
  awk -F, 'NR == 1 { print "clone,start,end" } NR > 1 { print $1 ",2026-05-01,2026-05-20" }' \
    "$folder/pedigree.csv" > "$folder/flowering.csv"
  awk -v side="$side" 'BEGIN {
    print "tree,clone,x,y,status"
    for (t = 0; t < side * side; t++) {
      x = t % side; y = int(t / side); draw = (draw * 1237 + 12345) % 1000003
      print "T" t "," ('"$clone"') "," 5 * x "," 5 * y "," ('"$status"')
    }
  }' > "$folder/map.csv"
}

# Plants 25 unrelated clones that repeat in blocks of 5 by 5, so a tree's neighbors all differ.
plant_blocks() {
  folder=$1 side=$2 bands=$3 status=${4:-}
  seq -f 'C%g,,' 0 24 | plant "$folder" "$side" "$bands" '"C" (y % 5) * 5 + x % 5' "$status"
}

# Runs a command, saves what it prints in the files out and err, and checks its exit code.
expect_exit() {
  expected_code=$1
  shift
  code=0
  "$@" > out 2> err || code=$?
  if [ "$code" != "$expected_code" ]; then
    echo "$*: expected exit code $expected_code, but got $code: $(cat err)"
    exit 1
  fi
}
