// Compares the decoder with the slow model in any_form/, on random descriptions and bodies, in both
// encodings.

import json
import ../nestform
import ../src/body { BadBody }
import ../src/description { Shape }
import ../src/form { Form }
import ../src/problems { Problem }
import ../src/records { Value }
import ./any_form/generators {
  limited_submission, random_submission, submission_with_boxes, submission_with_defaults,
  submission_with_options,
}
import ./any_form/model { Expected, Submission, spell, starts_checked }

fn flatten(path: [Text], value: Value) -> List<Text> {
  match value {
    :record(members) => members.flat_map(member => flatten(path + [member.name], member.value))
    :list(items) => ["{spell(path)} has {items.size}"]
      + List.filled_by(items.size, i => flatten(path + ["{i}"], items[i])).join([])
    :deletion(members) => ["{spell(path)} is deleted"] + flatten(path, :record(members))
    :empty => ["{spell(path)}="]
    :text(text) => ["{spell(path)}={text}"]
    :integer(number) => ["{spell(path)}={number}"]
    :decimal(amount) => ["{spell(path)}={amount.units} hundredths"]
    :date(date) => ["{spell(path)}={date}"]
    :checkbox(is_checked) => ["{spell(path)}={is_checked}"]
    :file(at) => ["{spell(path)}=file {at}"]
  }
}

fn multipart_body(entries: [(Text, Text, Bool)]) -> Text {
  parts = entries.map(((name, text, is_file)) => {
    file = if is_file { "; filename=\"f\"" } else { "" }
    "--B\r\nContent-Disposition: form-data; name=\"{name}\"{file}\r\n\r\n{text}\r\n"
  })

  parts.join("") + "--B--\r\n"
}

// Decodes the entries in each encoding that can carry them, and expects the same form from both.
fn submit(form: Shape, entries: [(Text, Text, Bool)]) -> Form? {
  :record(fields) = form else panic("a form is a record")
  described = json.encode_deep(fields)
  pairs = entries.map(((name, text, _)) => "{name.percent_encode()}={text.percent_encode()}")
  from_pairs = if entries.any(((_, _, is_file)) => is_file) {
    none
  } else {
    some(nestform.decode(described, "application/x-www-form-urlencoded", pairs.join("&")))
  }

  (parts_type, parts) = ("multipart/form-data; boundary=B", multipart_body(entries))
  if entries.any(((name, _, _)) => name.is_empty()) {
    expect nestform.decode(described, parts_type, parts) fails BadBody.malformed(_)
    return from_pairs
  }

  from_parts = nestform.decode(described, parts_type, parts)
  expect from_pairs is none or from_pairs == from_parts
  from_parts
}

fn expect_agreement(submission: Submission) -> Form? {
  model = submission.model()
  entries = model.entries()
  decoded = try submit(submission.form, entries)
  expect entries == decoded.entries.map(entry => match entry.content {
    :text(bytes) => (entry.name, bytes.utf8_lossy(), false)
    :file(file) => (entry.name, file.bytes.utf8_lossy(), true)
  })

  var expected = Expected {}, errors = List<Text>()
  model.expand(submission.form, [], edit expected)
  for at in 0..entries.size {
    address = model.targets[at]?.address else []
    if model.refusal(at) is some(problem) and model.remains(address, problem) {
      errors.push("entry {at} {problem.name}")
    }

    if expected.blanks.has(at) { errors.push("entry {at} required") }
  }

  expect decoded.paths == model.targets.map(target => target.map(to => {
    model.path(model.unread_at(to.address) else to.address)
  }))

  expect flatten([], :record(decoded.record)) == expected.values
  expect errors + expected.absent == decoded.errors.map(error => match error.input {
    :entry(at) => "entry {at} {error.problem.name}"
    :absent(place) => "{place.name} {place.path} {error.problem.name}"
  })

  decoded
}

fn is_over_limit(form: Form) -> Bool { form.errors.any(error => error.problem is :too_many_rows) }

test "the decoder agrees with the model on any form" (seed: Int) {
  _ = expect_agreement(random_submission(seed))
}

test "the decoder agrees with the model on any form whose lists have limits" (seed: Int) {
  _ = expect_agreement(limited_submission(seed))
}

test "the decoder agrees with the model on any form with options" (seed: Int) {
  _ = expect_agreement(submission_with_options(seed))
}

test "the random options are met, and nest" {
  submissions = List.filled_by(1000, submission_with_options)
  for submission in submissions { _ = expect_agreement(submission) }

  models = submissions.map(submission => submission.model())
  expect models.count(model => model.blanks.size > 0) > 100
  expect models.count(model => model.blanks.any(address => address.size > 3)) > 10
  expect models.count(model => model.blanks.any(address => address.last() is some(:field(_)))) > 20
  expect models.count(model => model.deletions.size > 0) > 100
  expect models.any(model => model.deletions.any(inner => {
    inner.mark.key is not none
      and model.is_deleted(inner.address.first_items(2))
      and inner.address.size > 2
  }))
}

test "the decoder agrees with the model on any form with defaults" (seed: Int) {
  _ = expect_agreement(submission_with_defaults(seed))
}

test "the random defaults are taken, and make rows and groups blank" {
  var filled_count = 0, blanked_count = 0
  for seed in 0..1000 {
    (preset, plain) = (submission_with_defaults(seed), submission_with_options(seed))
    decoded = expect_agreement(preset) else continue
    if preset.model().blanks != plain.model().blanks {
      blanked_count += 1
    } else if submit(plain.form, preset.model().entries()) != decoded {
      filled_count += 1
    }
  }

  expect filled_count > 100 and blanked_count > 100
}

test "the decoder agrees with the model on any form of checkboxes" (seed: Int) {
  _ = expect_agreement(submission_with_boxes(seed))
}

test "the random boxes that start checked are unchecked, and are checked again by their copies" {
  var kept_count = 0, skipped_count = 0
  for seed in 0..1200 {
    submission = submission_with_boxes(seed)
    _ = expect_agreement(submission)

    model = submission.model()
    for at in model.positions(to => starts_checked(to) and to.skippable.size > 1) {
      if model.all[at].typed is not (:blank | :off) { continue }
      if model.is_blank(at) { skipped_count += 1 } else { kept_count += 1 }
    }
  }

  expect kept_count > 50 and skipped_count > 50
}

test "limits change a form just if it says that a list has too many rows" (seed: Int) {
  (limited, unlimited) = (limited_submission(seed), random_submission(seed))
  entries = unlimited.model().entries()
  decoded = submit(limited.form, entries) else return
  expect (submit(unlimited.form, entries) != decoded) == is_over_limit(decoded)
}

test "the random limits are met, and are passed by inner lists and beside clashes" {
  forms = List.filled_by(500, limited_submission).filter_map(sent => expect_agreement(sent))
  over = forms.filter(is_over_limit)
  errors = over.flat_map(form => form.errors)
  expect 100 < over.size < forms.size - 100
  expect errors.any(error => error.problem is :clash)
  expect errors.any(error => {
    error.problem is :too_many_rows and error.input is :absent(place) and place.path.contains("[1]")
  })
}

test "the random forms reach nested rows, files, good forms and each kind of error" {
  forms = List.filled_by(1000, random_submission).filter_map(sent => expect_agreement(sent))
  good = forms.filter(form => form.errors.is_empty())
  good_paths = good.flat_map(form => form.paths.filter_map(path => path))
  expect good.size > 100
  expect good_paths.any(path => path.contains("[1][1]"))
  expect good_paths.any(path => path.contains("[1][a][1]"))
  expect good.any(form => flatten([], :record(form.record)).any(line => line.contains("]=file")))

  // These forms have no limits. The other problems are about how a number or a text is written,
  // which values.tests covers.
  unseen = Problem.all.filter(problem => {
    not forms.any(form => form.errors.any(error => error.problem == problem))
  })

  expect unseen == [:too_many_rows, :not_utf8, :not_whole, :too_many_places, :out_of_range]
}
