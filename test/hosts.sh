#!/bin/sh
# Builds the library into the Go package, and runs the Go tests. It starts in the project's folder.
set -eu

stet build chatroom.stet --lib c -o hosts/go/lib
cd hosts/go
go vet ./...
go test -race -count=1 ./...

# The built app plays five minutes for 10,000 viewers, and gives the same chat both times.
mkdir -p ../../tmp
go build -o ../../tmp/practice ./cmd/practice
cd ../../tmp
for run in first second; do
  printf 'wait 130\nslow 10\ndelete 900\ntimeout badger3 60\nwarn dove4\njoin\n' | ./practice -viewers 10000 > "$run.txt"
done
cmp first.txt second.txt
grep -q '^\*\* the deletion of #900' first.txt
grep -q '^Squabble, sparked by the easy mode switch' first.txt
grep -q '^At 2:10, a warning for dove4 was undeserved' first.txt
grep -q '^-- otter10000 joined' first.txt

# README.md's two examples run as shown, and print what it says. `block N` prints its Nth fenced block.
cd ..
block() { awk -v wanted="$1" '/^```/ { fences++; next } fences == 2 * wanted - 1' README.md; }
block 1 | sh -e > tmp/practice.txt
block 2 | diff - tmp/practice.txt
rm -rf tmp/first-chat
block 3 | sh -e
block 4 > tmp/first-chat/main.go
go run -C tmp/first-chat . > tmp/first-chat.txt
block 5 | diff - tmp/first-chat.txt
