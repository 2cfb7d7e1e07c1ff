// Turns a flat form submission with bracketed names into a nested record. This file has what the Go
// package in hosts/go calls.

import ./src/body { BadBody }
import ./src/description { BadDescription }
import ./src/form { Form }

// Lets a server find a mistake in its description when it starts.
export fn check(description_json: Str) fails BadDescription {
  _ = description.parse(description_json)
}

// A mistake in an input doesn't fail the call. It's one of the form's errors.
export fn decode(description_json: Str, content_type: Str, bytes: [u8]) -> Form
    fails BadDescription | BadBody {
  form.decode(description.parse(description_json), body.read_entries(content_type, bytes))
}
