if [ "$(git rev-parse --is-shallow-repository)" = true ]; then
  echo "No table was written. This clone is shallow, and the whole history is" \
    "needed to tell who wrote what. Run: git fetch --unshallow" >&2
  false
else
  git ls-files -z | while IFS= read -r -d '' file; do
    git blame -C --line-porcelain -- "$file" | FILE="$file" awk '
      BEGIN { file = ENVIRON["FILE"] }
      BEGIN { if (gsub(/"/, "\"\"", file) || file ~ /\t/) file = "\"" file "\"" }
      /^author / { name = substr($0, 8) }
      /^author-mail / { lines[name " " $2]++ }
      END { for (who in lines) print file "\t" who "\t" lines[who] }'
  done > table.tsv
fi
