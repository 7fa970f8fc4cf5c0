#!/bin/sh
# Runs the built program, $PROGRAM, on a real disk. It starts in an empty folder.
set -e
umask 022

"$PROGRAM" --site site init herald post
test "$(stat -c %a site/private)" = 700
test "$(stat -c %a site/public/herald)" = 755

# The private folder is closed even if the operator had made it already.
mkdir -p prepared/private
"$PROGRAM" --site prepared init herald
test "$(stat -c %a prepared/private)" = 700

mkdir draft
echo first > draft/index.html
head -c 100000000 /dev/urandom > draft/film.mp4
cat > draft/plan.json <<PLAN
{
  "story": "budget",
  "files": ["index.html", "film.mp4"],
  "titles": {"herald": {"embargo": "2020-01-01T00:00:00Z"}, "post": {"embargo": "9999-01-01T00:00:00Z"}}
}
PLAN
"$PROGRAM" --site site submit draft

# What's published is the copy that was submitted, and a web server can read it.
echo second > draft/index.html
"$PROGRAM" --site site catch-up
test "$(cat site/public/herald/budget/index.html)" = first
test "$(stat -c %a site/public/herald/budget)" = 755
test "$(stat -c %a site/public/herald/budget/index.html)" = 444
cmp draft/film.mp4 site/public/herald/budget/film.mp4
test -z "$(ls -A site/public/post)"

"$PROGRAM" --site site submit draft
test "$(cat site/public/herald/budget/index.html)" = second

# A link in a draft can't be used to publish some other file.
ln -sf ../site/private/records/budget.json draft/index.html
if "$PROGRAM" --site site submit draft; then exit 1; fi
test "$(cat site/public/herald/budget/index.html)" = second

"$PROGRAM" --site site withdraw budget
test -z "$(ls -A site/public/herald)"
