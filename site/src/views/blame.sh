git -c core.quotePath=false ls-files | while read -r file; do
  git blame --line-porcelain -- "$file" | awk -v file="$file" '
    /^author / { name = substr($0, 8) }
    /^author-mail / { lines[name " " $2]++ }
    END { for (who in lines) print file "\t" who "\t" lines[who] }'
done > table.tsv
