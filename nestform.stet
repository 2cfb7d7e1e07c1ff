// Turns a flat form submission with bracketed names into a nested record. This file has what the Go
// package in hosts/go calls.

import ./src/body

export fn read_entries(content_type: Str, bytes: [u8]) -> List<body.Entry> fails body.BadBody {
  body.read_entries(content_type, bytes)
}
