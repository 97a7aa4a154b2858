#!/bin/bash
# Runs the paste dialog's script on repositories whose true authors are known.
set -euo pipefail

if ! command -v git > /dev/null; then
  echo "git isn't installed" > "$SKIP_FILE"
  exit 0
fi

script=$PWD/site/src/views/blame.sh
folder=$(mktemp -d)
trap 'rm -rf "$folder"' EXIT
cd "$folder"
export GIT_CONFIG_GLOBAL=/dev/null GIT_CONFIG_NOSYSTEM=1
git init -q repository
cd repository

# These files have every awkward character in turn.
for mark in x é ' ' , '"' "'" '\n' '*' $'\t' -; do
  file="${mark}a${mark}"
  printf 'one\ntwo\n' > "./$file"
  if [[ $file == *[\"$'\t']* ]]; then file="\"${file//\"/\"\"}\""; fi
  printf '%s\tLi, Bo <bo@x.example>\t2\n' "$file" >> ../expected
done

git add .
git -c user.name='Li, Bo' -c user.email=bo@x.example commit -qm 'Add the files'
bash "$script"
diff <(sort ../expected) <(sort table.tsv)

# Begins a repository, and goes into it.
start() {
  git init -q "$folder/$1"
  cd "$folder/$1"
  mkdir core
}

# Commits everything as the person who's named.
commit_as() {
  git add -A
  git -c user.name="$1" -c user.email="${1,}@x.example" commit -qm "Work by $1"
}

functions() {
  for n in $(seq "$1" "$2"); do echo "int function_number_$n(void) { return $n; }"; done
}

# Ann's lines stay hers when Bo moves half of them.
start moved
functions 1 200 > core/a.c
commit_as Ann
functions 1 100 > core/a.c
functions 101 200 > core/b.c
commit_as Bo
bash "$script"
diff <(printf 'core/%s.c\tAnn <ann@x.example>\t100\n' a b) table.tsv

# A shallow clone would give them all to Bo.
git clone -q --depth 1 "file://$PWD" ../shallow
cd ../shallow
if bash "$script" 2> ../said; then exit 1; fi
grep -q 'whole history' ../said
test ! -e table.tsv

# However Bo moves lines, he gets just the seven that he wrote. Each way gives what the files hold
# afterward, as a file's name and the ranges of functions in it.
ways=(
  'a:1:20 b:41:80 new:21:40'
  'a:1:20 b:21:80'
  'a:1:20 a:61:80 b:41:60 b:21:40'
  'a:21:40 a:1:20 b:41:80'
  'b:1:80'
  'renamed:1:40 b:41:80'
  'new:1:10 new:71:80 other:11:70'
)

for at in "${!ways[@]}"; do
  start "way$at"
  functions 1 40 > core/a.c
  commit_as Ann
  functions 41 80 > core/b.c
  commit_as Cy
  rm core/*
  for part in ${ways[at]}; do
    IFS=: read -r name from to <<< "$part"
    functions "$from" "$to" >> "core/$name.c"
  done

  seq -f '// Remark %g, by Bo.' 7 >> "core/$name.c"
  commit_as Bo
  echo 'Read me.' > README
  commit_as Di

  # A clone that lacks any of the four commits gets no table. One that has them all is exact.
  for depth in 1 2 3 9; do
    git clone -q --depth "$depth" "file://$folder/way$at" "$folder/way$at-$depth"
    cd "$folder/way$at-$depth"
    if ((depth < 4)); then
      if bash "$script" 2> /dev/null || test -e table.tsv; then
        echo "A clone of depth $depth got a table."
        exit 1
      fi
    else
      bash "$script"
      diff <(printf '%s\n' 'Ann 40' 'Bo 7' 'Cy 40' 'Di 1') \
        <(awk '{ lines[$2] += $4 } END { for (who in lines) print who, lines[who] }' table.tsv | sort)
    fi
  done
done
