#!/bin/sh
# Stores the sample poems with the built program, and expands them with the old module's own command.
set -e
project=$(dirname "$0")/..

"$PROGRAM" archive "$project"/samples/*.txt --variants "$project/samples/spellings.list" > printed
diff - printed <<'END'
dil-e-nadan: refrain in 4 lines: کیا ہے
hasti: refrain in 3 lines: ki si hai
naghma: no refrain
indexed 3 poems, 2 with a refrain
END

tail -n +2 archive/refrain-index.csv > rows
diff - rows <<'END'
کیا ہے,ا,dil-e-nadan
ki si hai,ab,hasti
,از,naghma
END

for poem in "$project"/samples/*.txt; do
  stored=archive/$(basename "$poem" .txt).ghazal.json
  python3 "$project/legacy/ghazal_store.py" expand "$stored" | cmp - "$poem"
done
