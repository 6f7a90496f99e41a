#!/bin/sh
# Builds the library into the Go package, and runs the Go tests. It starts in the project's folder.
set -eu

stet build chatroom.stet --lib c -o hosts/go/lib
cd hosts/go
go vet ./...
go test -race -count=1 ./...
