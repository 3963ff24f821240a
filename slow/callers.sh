#!/bin/sh
# Proves and releases README.md's examples, and a program for every choice among the package's ways
# of making a picture. It takes some minutes. Run it from the package's folder.
set -e

. test/caller.inc

failures=0

# Takes a name, and then what `expect_released` does.
try() {
  if report=$(expect_released "$2" "$3" 2>&1); then
    echo "released: $1"
  else
    echo "FAILED: $1: $(echo "$report" | tail -n 1)"
    failures=$((failures + 1))
  fi
}

example() {
  awk -v wanted="$1" '/^```/ { is_in = $0 == "```stet" && ++count == wanted; next } is_in' README.md
}

test "$(grep -c '^```stet' README.md)" = 3
try "example 1" "$(example 1)" "$(printf '60 by 40\n188\ntrue')"
try "example 2" "$(example 2)" "$(printf '125 by 150\n125 by 150\n200 by 150\ntrue')"
try "example 3" "$(example 3)" "$(printf '250 by 300\n150 by 180')"

# Sets the lines that use the package in one way, and the levels that they show.
describe() {
  cuts='[Cut { area: Area(0, 0, 2, 2), size: :exactly(scan.dimensions), turn: :quarter }]'
  same='[10, 20, 30, 40]' turned='[30, 10, 40, 20]'
  case $1 in
    thumbnail) levels=$same lines='show(lanczos.thumbnail(scan, scan.dimensions))' ;;
    scale) levels=$same lines='show(lanczos.scale(scan, scan.dimensions))' ;;
    cut_up) levels=$turned lines="show(lanczos.cut_up(scan, $cuts)[0])" ;;
    Scaler) levels=$same lines='var scaler = Scaler(scan.dimensions, scan.dimensions, :gray)
  for y in 0..2 { scaler.add_row(scan.row(y)) }
  show(scaler.finish())' ;;
    Cutter) levels=$turned lines="var cutter = Cutter(scan.dimensions, $cuts, :gray)
  for y in 0..2 { cutter.add_row(scan.row(y)) }
  show(cutter.finish()[0])" ;;
  esac
}

# Takes any number of those ways. The program shows its scan, and then what each makes of it.
try_ways() {
  body='show(scan)' expected='[10, 20, 30, 40]'
  for way; do
    describe "$way"
    body=$(printf '%s\n  %s' "$body" "$lines") expected=$(printf '%s\n%s' "$expected" "$levels")
  done

  names=$(echo "Dimensions Image $body" | grep -owE 'Area|Cut|Cutter|Dimensions|Image|Scaler' | sort -u)
  try "${*:-no way at all}" "import stamps/lanczos { $(echo $names | sed 's/ /, /g') }

fn show(picture: Image) { Console.print(\"{picture.pixels.map(level => Int(level))}\") }

fn main() {
  scan = Image(Dimensions(2, 2), :gray, [10, 20, 30, 40])
  $body
}" "$expected"
}

for a in "" thumbnail; do
  for b in "" scale; do
    for c in "" Scaler; do
      for d in "" cut_up; do
        for e in "" Cutter; do try_ways $a $b $c $d $e; done
      done
    done
  done
done

test $failures = 0
