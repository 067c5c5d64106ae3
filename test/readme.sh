#!/bin/sh
# Checks that README.md's example prints what's shown below it.
set -e
block() { sed -n "/^\`\`\`$1\$/,/^\`\`\`\$/p" README.md | sed '1d;$d'; }

mkdir -p tmp/readme
block stet | sed 's|local/rangecuts|rangecuts|' > tmp/readme/main.stet
block text > tmp/readme/shown.txt
stet run tmp/readme/main.stet > tmp/readme/printed.txt
diff tmp/readme/shown.txt tmp/readme/printed.txt
