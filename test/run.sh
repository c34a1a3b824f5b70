#!/bin/sh
# Runs the built program, $PROGRAM, on a real disk. It starts in an empty folder.
set -eu

# Makes a file that holds its own path.
add() {
  mkdir -p "$(dirname "all/$1")"
  printf '%s\n' "$1" > "all/$1"
}

for branch in Bath Hull Leeds; do
  add "$branch/Finance/Invoices/2023/03/invoice-1.pdf"
  add "$branch/Finance/Payroll/payslip-1.xlsx"
  add "$branch/Staff/rota.csv"
done

not_utf8=$(printf 'Mon\351y')
add "York/$not_utf8/Invoces/2023/March/invoice-2.pdf"
add "York/$not_utf8/Payroll/payslip-2.xlsx"
add "York/Staff/rota.csv"
chmod 700 "all/York/$not_utf8"
chmod 750 "all/York/$not_utf8/Invoces"
ln -s Bath all/Shortcut
ln -s ../Bath/Staff all/York/Shared

"$PROGRAM" learn all > template.txt 2> errors
grep -q '^folder "Finance/Invoices/<YYYY>/<MM>" *# 4 branches$' template.txt
grep -qF 'skipped "Shortcut", which is a link' errors

"$PROGRAM" plan all template.txt plans
sed 's/^approved no/approved yes/' plans/York.txt > approved.txt
"$PROGRAM" apply all approved.txt
test -f all/York/Finance/Invoices/2023/03/invoice-2.pdf
test -L all/York/Shared

# A renamed folder keeps its permissions, even if a folder in it was renamed too.
ls -ld all/York/Finance | grep -q '^drwx------'
ls -ld all/York/Finance/Invoices | grep -q '^drwxr-x---'

# No plan gets a file to or from another branch through a link.
expect_refused() {
  printf 'branch "%s"\napproved yes\nmove "%s" -> "%s"\n' "$@" > crossing.txt
  code=0
  "$PROGRAM" apply all crossing.txt || code=$?
  test "$code" = 1
}

ls -R all > before
expect_refused York Staff Shared
expect_refused York Staff Shared/York
expect_refused York Shared Staff
expect_refused Shortcut Staff People
ls -R all | diff before -

# Two names for one file aren't made into two files, or into one name.
mkdir all/York/People
ln all/York/Staff/rota.csv all/York/People/rota.csv
ls -R all > before
expect_refused York People Staff
ls -R all | diff before -
