#!/bin/sh
# Runs the built program, $PROGRAM, on a real disk. It starts in an empty folder.
set -eu

for branch in Bath Hull Leeds; do
  mkdir -p "all/$branch/Finance/Invoices/2023/03" "all/$branch/Staff"
  echo "$branch" > "all/$branch/Finance/Invoices/2023/03/invoice-1.pdf"
done

ln -s Bath all/Shortcut

"$PROGRAM" learn all > template.txt 2> errors
grep -q '^folder "Finance/Invoices/<YYYY>/<MM>" *# 3 branches$' template.txt
grep -qF 'skipped "Shortcut", which is a link' errors
