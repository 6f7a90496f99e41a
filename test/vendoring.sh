#!/bin/sh
# Adds the Go package to a new module as README.md says, and vendors it. It starts in the project's
# folder.
set -eu

# The package is a copy, since hosts.sh builds into the real one at the same time.
rm -rf tmp/vendoring
mkdir -p tmp/vendoring/package tmp/vendoring/app
for path in hosts/go/*; do
  [ "$path" = hosts/go/lib ] || cp -R "$path" tmp/vendoring/package
done
stet build chatroom.stet --lib c -o tmp/vendoring/package/lib

# The new module is the practice app, which makes every kind of call.
cp hosts/go/cmd/practice/*.go tmp/vendoring/app
cd tmp/vendoring/app
go mod init app
go mod edit -require chatroom@v0.0.0 -replace chatroom=../package
go build -o ../plain .

# With the package gone, the build has only what was vendored.
go mod vendor
rm -r ../package
go build -o ../vendored .

cd ..
for program in plain vendored; do
  printf 'wait 130\nslow 10\ndelete 100\ntimeout badger3 60\nwarn dove4\njoin\n' | "./$program" -seed 7 > "$program.txt"
done
cmp plain.txt vendored.txt
grep -q '^Report card' vendored.txt
