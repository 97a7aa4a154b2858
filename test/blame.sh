#!/bin/bash
# Runs the paste dialog's script on a repository whose files have every awkward character in turn.
set -euo pipefail

if ! command -v git > /dev/null; then
  echo "git isn't installed" > "$SKIP_FILE"
  exit 0
fi

script=$PWD/site/src/views/blame.sh
folder=$(mktemp -d)
trap 'rm -rf "$folder"' EXIT
cd "$folder"
export GIT_CONFIG_GLOBAL=/dev/null GIT_CONFIG_NOSYSTEM=1
git init -q repository
cd repository

for mark in x é ' ' , '"' "'" '\n' '*' $'\t' -; do
  file="${mark}a${mark}"
  printf 'one\ntwo\n' > "./$file"
  if [[ $file == *[\"$'\t']* ]]; then file="\"${file//\"/\"\"}\""; fi
  printf '%s\tLi, Bo <bo@x.example>\t2\n' "$file" >> ../expected
done

git add .
git -c user.name='Li, Bo' -c user.email=bo@x.example commit -qm 'Add the files'
bash "$script"
diff <(sort ../expected) <(sort table.tsv)
