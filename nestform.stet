// Turns a flat form submission with bracketed names into a nested record. This file has what the Go
// package in hosts/go calls.

import ./src/body { BadBody }
import ./src/description { BadDescription }
import ./src/form { Form }
import ./src/problems { Problem }

// Lets a server find a mistake in its description when it starts.
export fn check(description_json: Str) fails BadDescription {
  _ = description.parse(description_json)
}

// A mistake in an input doesn't fail the call. It's one of the form's errors.
export fn decode(description_json: Str, content_type: [u8], bytes: [u8]) -> Form
    fails BadDescription | BadBody {
  fields = description.parse(description_json)

  // The header comes from the client, and Go doesn't check that it's UTF-8.
  type_text = content_type.utf8() else fail BadBody.unsupported_type
  form.decode(fields, body.read_entries(type_text, bytes))
}

// Returns a problem's name, such as not_a_number.
export fn problem_code(problem: Problem) -> Str { problem.name }

// Returns a problem's words, such as "must be a number".
export fn problem_message(problem: Problem) -> Str { problem.message }
