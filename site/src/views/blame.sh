git ls-files -z | while IFS= read -r -d '' file; do
  git blame --line-porcelain -- "$file" | FILE="$file" awk '
    BEGIN { file = ENVIRON["FILE"] }
    BEGIN { if (gsub(/"/, "\"\"", file) || file ~ /\t/) file = "\"" file "\"" }
    /^author / { name = substr($0, 8) }
    /^author-mail / { lines[name " " $2]++ }
    END { for (who in lines) print file "\t" who "\t" lines[who] }'
done > table.tsv
