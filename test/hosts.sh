#!/bin/sh
# Builds the library, and runs the tests of the Go package that calls it.
set -e

stet build nestform.stet --lib c -o hosts/go/lib
cd hosts/go
go vet ./...
go test -count=1 ./...
